// Gives each message its date, which is the earliest among its files when it's first listed.
part of history

// How far a file server's clock may run ahead of ours before a file counts as dated in the future.
const clock_tolerance = 1m

// Where a file could be any of several messages, the lowest rank gets it. That's the oldest, so the
// order of the folders doesn't decide, and late mail isn't hidden. One with no date may be late.
pub fn Message.rank(self) -> Int { @written?.micros() else Int.min_value() }

// Whether it has the better right to an id that both have had.
fn Message.outranks(self, other: Message) -> Bool {
  @last > other.last or (@last == other.last and @rank() <= other.rank())
}

// Some mailers date a file with its next attempt. That says nothing about its age, so it's dropped.
fn Message.backdate(edit self, date: Moment, now: Size, ended: Moment) {
  if @first == now and date <= ended + clock_tolerance { @written = min(date, @written else date) }
}

// Moves each arrival's date back to the earliest of its files among these.
fn backdate(edit messages: List<Message>, owners: Owners, files: [File], now: Size, ended: Moment) {
  proved require every _, owner in owners { owner < messages.size }
  claim has_only_dated(messages, old messages, now)
  claim every index, before in old messages {
    before.first != now
      or is_earliest(messages[index].written, before.written, index, owners, files, ended)
  }

  for file in files {
    invariant has_only_dated(messages, old messages, now)

    owner = owners.get(file.fingerprint) else continue
    messages[owner].backdate(file.date(), now, ended)
  }
}

// Has the latest listing's arrivals take the dates of their files among these, if they're earlier.
pub fn History.backdate(edit self, files: [File], ended: Moment) {
  require @listings >= 1
  claim @is_redated(old self)
  claim every index, before in old @messages {
    before.first != @listings - 1 or @is_dated_by(index, before.written, files, ended)
  }

  backdate(edit @messages, @owners, files, @listings - 1, ended)
}

// Gives one of the latest listing's arrivals the date that it had before it reached the spool.
pub fn History.restore_date(edit self, index: Size, written: Moment?) {
  require index < @messages.size, @messages[index].first == @listings - 1
  claim @is_redated(old self)
  claim every at, before in old @messages {
    @messages[at].written == if at == index { written } else { before.written }
  }

  @messages[index].written = written
}

// Has the latest listing's arrivals take these dates for their files, where they're earlier.
pub fn History.share_dates(edit self, dates: Map<Fingerprint, Moment>, ended: Moment) {
  require @listings >= 1
  claim @is_redated(old self)
  claim every index, before in old @messages {
    if before.written is some(date) { is_by(@messages[index].written, date) }
  }

  for fingerprint, date in dates {
    owner = @owners.get(fingerprint) else continue
    @messages[owner].backdate(date, @listings - 1, ended)
  }
}

// Nothing has changed but the dates of the latest listing's arrivals.
pub spec fn History.is_redated(self, before: History) -> Bool {
  @listings == before.listings
    and identical(@owners, before.owners)
    and has_only_dated(@messages, before.messages, @listings - 1)
}

pub spec fn History.is_dated_by(
  self,
  index: Int,
  had: Moment?,
  files: [File],
  ended: Moment,
) -> Bool {
  0 <= index < @messages.size
    and is_earliest(@messages[index].written, had, index, @owners, files, ended)
}

spec fn has_only_dated(after: [Message], before: [Message], now: Int) -> Bool {
  after.size == before.size and every index, message in after {
    message == Message { ..before[index], written: message.written }
      and (message.first == now or message.written == before[index].written)
  }
}

// `written` is the earliest of the date that the message `had`, and those of its files among these.
// A file that's dated over a minute ahead has no date.
spec fn is_earliest(
  written: Moment?,
  had: Moment?,
  index: Int,
  owners: Owners,
  files: [File],
  ended: Moment,
) -> Bool {
  (if had is some(date) { is_by(written, date) })
    and (every file in files {
      spec modified = file.fingerprint.modified.moment()
      not owns(index, file, owners) or modified > ended + 1m or is_by(written, modified)
    })
    and (written == had or any file in files {
      spec modified = file.fingerprint.modified.moment()
      owns(index, file, owners) and modified <= ended + 1m and written == modified
    })
}

spec fn is_by(written: Moment?, limit: Moment) -> Bool { written is some(date) and date <= limit }
