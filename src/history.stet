// Follows each message from one listing to the next. Listings are numbered from 0.
part adoption, aging, holding

import ./dating { Dates, is_earliest }
import ./listing { File, Fingerprint, Glimpses, Timing }
import ./matching { Owners, has_namesake, is_listed, is_named_like, is_owned_below, keeps, owns }
import ./seniority { by_date }

// A message is in the spool at every listing from `first` to `last`, even one that missed it. So
// when a missing message comes back, its departure is undone.
pub data Message {
  file: File,                  // As it was last seen.
  other_ids: List<Text> = [],  // Those of any other names that it had when it was last listed.
  first: Size,
  last: Size,
  counted_from: Size,  // The first listing that hasn't found it too young, which may be the next.
  first_name: Text,
  // Its date, from the first listing that had it, since a retry may touch a file. See dating.stet.
  written: Moment?,
  retried_at: List<Size> = [],
}

pub fn Message.is_waiting(self, listing: Int) -> Bool { @counted_from <= listing <= @last }

// Whether any listing counts it as waiting.
pub fn Message.is_counted(self) -> Bool { @counted_from <= @last }

// The listings that found it retried since it came of age.
pub fn Message.counted_retries(self) -> List<Size> {
  @retried_at.filter(listing => listing > @counted_from)
}

pub spec fn Message.has_id(self, id: Str) -> Bool {
  @file.id == id or any other in @other_ids { other == id }
}

// A retry comes after the listing that first had the message, and never after it has departed.
pub spec fn Message.is_retried_while_waiting(self) -> Bool {
  every listing in @retried_at { @first < listing <= @last }
}

pub type History {
  pub readonly messages: List<Message> = [],
  pub readonly listings: Size = 0,
  pub readonly owners: Owners = Map(),
}
  claim every message in @messages { message.first <= message.last < @listings }
  claim every message in @messages { message.first <= message.counted_from <= @listings }
  claim every message in @messages { message.is_retried_while_waiting() }
  claim every _, owner in @owners { owner < @messages.size }
  claim every index, message in @messages { @owners.get(message.file.fingerprint) == index }

pub fn History.new() -> History { History {} }

// The number of the latest listing, which is -1 until there has been one.
pub fn History.latest(self) -> Int {
  claim result + 1 == @listings

  @listings - 1
}

// Adds the next listing, which ended at the time `ended`.
pub fn History.record(edit self, found: [File], ended: Moment) {
  spec known = old @messages.size
  claim @listings == old @listings + 1
  claim @messages.size >= known

  // A file never passes to another message. Every listed file's message is waiting, and will be
  // looked for under that file's id next time.
  claim keeps(@owners, old @owners)
  claim every file in found {
    @owners.get(file.fingerprint) is some(owner)
      and @messages[owner].last == old @listings
      and @messages[owner].has_id(file.id)
  }

  // No message is left as departed while its file is still there, under whatever name. Nor while a
  // file has its id, unless that's the file of another known message.
  claim every index, before in old @messages {
    @messages[index].last == old @listings or every file in found {
      file.fingerprint != before.file.fingerprint
        and (not before.has_id(file.id) or is_owned_below(file, @owners, known))
    }
  }

  // A known message is only waiting if a listed file was its own already, or has its id.
  claim every index, before in old @messages {
    @messages[index].last != old @listings
      or is_listed(index, old @owners, found)
      or any file in found { before.has_id(file.id) }
  }

  claim every index, before in old @messages {
    is_followed_or_left(before, @messages[index], found, old @listings)
  }

  // The others are arrivals, whose files were never seen before.
  claim every index in known..@messages.size {
    spec message = @messages[index]
    message.first == old @listings
      and message.counted_from == message.first
      and found.has(message.file)
      and message.first_name == message.file.name
      and not (old @owners).has(message.file.fingerprint)
  }

  // An arrival's date is the earliest among its files.
  claim every index in known..@messages.size {
    is_earliest(@messages[index].written, none, index, @owners, found, ended)
  }

  // No message is counted twice: an arrival's id is neither another's nor that of a known file.
  claim every index in known..@messages.size {
    spec id = @messages[index].file.id
    (every other in known..index { @messages[other].file.id != id })
      and every file in found { file.id != id or not (old @owners).has(file.fingerprint) }
  }

  // Nor was an arrival listed under any other name that has a known file's id.
  claim every file in found {
    is_owned_below(file, @owners, known) or every other in found {
      other.id != file.id or not (old @owners).has(other.fingerprint)
    }
  }

  // A new file is an arrival, unless it has the id of its message or of another of its files.
  claim every fingerprint, owner in @owners {
    (old @owners).has(fingerprint)
      or has_namesake(fingerprint, @owners, found)
      or if owner < known {
        is_named_like(fingerprint, (old @messages)[owner], found)
      } else {
        @messages[owner].file.fingerprint == fingerprint
      }
  }

  // A retry is never split into a departure and an arrival.
  claim every gone in 0..known {
    every arrived in known..@messages.size {
      @messages[gone].last == old @listings
        or not resembles(@messages[gone].file, @messages[arrived].file)
    }
  }

  now = @listings
  matching.follow_rewrites(edit @owners, @messages, found, now)
  arrived = matching.admit(edit @owners, found, @messages)
  @messages.append(arrived.map(position => arrival(found[position], now)))
  if not arrived.is_empty() {
    set_dates(edit @messages, dating.by_own_files(@messages.size, @owners, found, ended), now)
  }

  move_to_files(edit @messages, @owners, found, now)
  @listings += 1
}

spec fn resembles(a: File, b: File) -> Bool { a.id == b.id or a.fingerprint == b.fingerprint }

// A message that's followed keeps its age and its first name. It's retried once if its file has
// moved or changed, or if the last listing missed it, and otherwise not at all.
spec fn is_followed_or_left(before: Message, after: Message, found: [File], now: Size) -> Bool {
  if before.last == now {
    after == Message { ..before, other_ids: after.other_ids }
  } else if after.last == now {
    (after.first, after.counted_from, after.first_name, after.written)
        == (before.first, before.counted_from, before.first_name, before.written)
      and found.has(after.file)
      and after.retried_at
        == if after.file == before.file and before.last == now - 1 {
          before.retried_at
        } else {
          before.retried_at + [now]
        }
  } else {
    after == before
  }
}

fn arrival(file: File, now: Size) -> Message {
  Message { file, first: now, last: now, counted_from: now, first_name: file.name, written: none }
}

// Gives new dates to the latest listing's arrivals. No other message's date can change.
pub fn History.redate(edit self, dates: Dates) {
  require dates.size == @messages.size
  claim @is_redated(old self)
  claim every index, message in @messages {
    message.first != @latest() or message.written == dates[index]
  }

  set_dates(edit @messages, dates, @latest())
}

fn set_dates(edit messages: List<Message>, dates: Dates, now: Int) {
  require dates.size == messages.size
  claim has_only_dated(messages, old messages, now)
  claim every index, message in messages { message.first != now or message.written == dates[index] }

  for index, edit message in messages {
    if message.first == now { message.written = dates[index] }
  }
}

// Nothing has changed but the dates of the latest listing's arrivals.
pub spec fn History.is_redated(self, before: History) -> Bool {
  @listings == before.listings
    and identical(@owners, before.owners)
    and has_only_dated(@messages, before.messages, @latest())
}

spec fn has_only_dated(after: [Message], before: [Message], now: Int) -> Bool {
  after.size == before.size and every index, message in after {
    message == Message { ..before[index], written: message.written }
      and (message.first == now or message.written == before[index].written)
  }
}

// Marks each listed file's message as waiting. If it has several, the latest sighting stands.
fn move_to_files(edit messages: List<Message>, owners: Owners, found: [File], now: Size) {
  proved require every _, owner in owners { owner < messages.size }
  proved require every message in messages { message.last <= now }
  claim messages.size == old messages.size
  claim every index, before in old messages {
    is_followed_or_left(before, messages[index], found, now)
  }

  claim every file in found {
    owners.get(file.fingerprint) is some(owner)
      and messages[owner].last == now
      and messages[owner].has_id(file.id)
  }

  claim every index, before in old messages {
    messages[index] == before or is_listed(index, owners, found)
  }

  claim every index, before in old messages {
    messages[index].file == before.file or owners.get(messages[index].file.fingerprint) == index
  }

  for file in reverse found {
    owner = owners.get(file.fingerprint) else panic("every listed file has a message")
    messages[owner].see(file, now)
  }
}

fn Message.see(edit self, file: File, now: Size) {
  if @last == now {
    if file.id != @file.id { @other_ids.push(file.id) }
    return
  }

  if file != @file or @last + 1 < now {
    @retried_at.push(now)
    @file = file
  }

  @other_ids.clear()
  @last = now
}

// Adds the names that the latest listing couldn't look up. A message that's retried faster than
// that is never among the listed files, though its name shows that it was waiting.
pub fn History.add_glimpses(edit self, glimpses: Glimpses) {
  require @listings >= 1
  claim @listings == old @listings and @messages.size == old @messages.size

  // If a known message has a name's id, a message with that id is waiting.
  claim every before in old @messages {
    not glimpses.has(before.file.id)
      or any one in @messages { one.file.id == before.file.id and one.last == @latest() }
  }

  // Nothing else changes, and no age does.
  claim every index, before in old @messages {
    is_glimpsed_or_left(before, @messages[index], glimpses, @latest())
  }

  if glimpses.is_empty() { return }

  // A glimpse stands in for the file that a message is shown under, so it has to have that one's
  // id.
  holders = @holders(Set.of(glimpses.keys()), :shown_name)
  keep_holders(edit @messages, holders, glimpses, @latest())
}

spec fn is_glimpsed_or_left(
  before: Message,
  after: Message,
  glimpses: Glimpses,
  now: Size,
) -> Bool {
  after == before
    or (glimpses.has(before.file.id)
      and after.last == now
      and (after.file.id, after.file.fingerprint) == (before.file.id, before.file.fingerprint)
      and is_followed_or_left(before, after, [after.file], now))
}

fn keep_holders(
  edit messages: List<Message>,
  holders: Map<Text, Size>,
  glimpses: Glimpses,
  now: Size,
) {
  proved require every message in messages { message.last <= now }
  claim messages.size == old messages.size
  claim every index, before in old messages {
    is_glimpsed_or_left(before, messages[index], glimpses, now)
      and (holders.get(before.file.id) != index or messages[index].last == now)
  }

  for index, edit message in messages {
    if message.last == now or holders.get(message.file.id) != index { continue }
    glimpse = glimpses.get(message.file.id) else panic("only a glimpsed id has a holder")
    message.see(File { ..message.file, folder: glimpse.folder, name: glimpse.name }, now)
  }
}

// Counts the files that share a message with another of these, which have all been recorded.
pub fn History.count_extra(self, files: [File]) -> Size {
  var firsts: List<Size?> = List.filled(@messages.size, none), extra = Set<Fingerprint>()
  for position, file in files {
    owner = @owners.get(file.fingerprint) else panic("the file has been recorded")
    if firsts[owner] is some(first) {
      if not files[first].fingerprint.has_inode_of(file.fingerprint) { extra.add(file.fingerprint) }
    } else {
      firsts[owner] = position
    }
  }

  extra.size
}
