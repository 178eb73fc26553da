// Keeps track of what became of each message.
//
// Mail is followed in two histories, which record the same listings. The spool's, called `seen`,
// has each message that was ever listed in the spool, and the report's counts come from it. The
// ledger's own, `others`, has the mail that was first listed in a sent or failed folder. One of
// those that's later put in the spool is in both, and from then on it's the spool's.
part outcomes, traces

import ./dating { Dates }
import ./history { History, Message }
import ./listing { File, Fingerprint, Glimpses, Role }

pub type State = waiting | failed | sent | untraced

// A message, by its index in the spool's history, or else among the ledger's others.
pub type Mail = queued(Size) | other(Size)

pub type Ledger {
  // The mail that was finished when it was first listed. Here, "waiting" only means listed.
  pub readonly others: History = History(),

  // For each of those that was later put in the spool, its index in the spool's history.
  pub readonly requeued: Map<Size, Size> = Map(),
  traces: Map<Mail, Trace> = Map(),
}
  claim every _, trace in @traces { trace.listing < @others.listings }

pub fn Ledger.new() -> Ledger { Ledger {} }

// Adds a listing's finished files. `seen` has already recorded `waiting`, which are the spool's.
pub fn Ledger.record(
  edit self,
  edit seen: History,
  waiting: [File],
  finished: [File],
  glimpses: Glimpses,
  ended: Moment,
) {
  require seen.listings == @others.listings + 1
  require finished.all(file => file.role != :spool)
  proved require every file in waiting { seen.is_in_latest(file) }

  // This changes none of the spool's counts, dates or retries.
  claim seen.extends(old seen)

  // Each listed file's message is waiting, failed or sent, and the first of those that fits.
  claim every file in waiting { @state_of(seen, file) == :waiting }
  claim every file in finished {
    @state_of(seen, file) is some(state)
      and state != :untraced
      and (file.role != :failed or state != :sent)
  }

  // No message is called sent or failed unless this listing found it in such a folder.
  claim every mail, trace in @traces {
    trace.listing < seen.latest()
      or @has_file(seen, mail, trace.role, finished)
      or @was_glimpsed(seen, mail, trace.role, glimpses)
  }

  // Nor is one called sent if this listing found it in the spool, or in a failed folder.
  claim every mail, _ in @traces {
    @state(seen, mail) != :sent
      or ((every file in waiting { @owner(seen, file.fingerprint) != mail })
        and not @has_file(seen, mail, :failed, finished))
  }

  @find_owners(edit seen, waiting, finished, ended)

  // Among equals the last trace stands, so the glimpses go first, and give way to real files.
  @keep_traces(seen, @glimpsed(seen, finished, glimpses))
  @keep_traces(seen, finished)
}

spec fn Ledger.state_of(self, seen: History, file: File) -> State? {
  if @owner(seen, file.fingerprint) is some(mail) { @state(seen, mail) } else { none }
}

// Gives each finished file to a message, in one history or the other.
fn Ledger.find_owners(
  edit self,
  edit seen: History,
  waiting: [File],
  finished: [File],
  ended: Moment,
) {
  claim seen.extends(old seen)

  // The spool's messages get the first pick, but a file that's already one of the others' stays so.
  // The waiting files are passed too, to show which messages have a file in this listing.
  if not finished.is_empty() {
    seen.adopt(
      waiting + finished.filter(file => @owner(seen, file.fingerprint) is not some(:other(_)))
    )
  }

  // What's left is the others'. Only once it's recorded can they all be looked for in the spool.
  @others.record(finished.filter(file => seen.owner(file.fingerprint) is none), ended)
  @find_requeued(seen, waiting)

  // The files of those that were found there go to the spool's messages that they've become.
  for file in finished {
    if @owner_or_panic(seen, file.fingerprint) is :queued(index) {
      seen.give(file.fingerprint, index)
    }
  }

  // This comes last, so that each of the spool's messages learns the names of all its files.
  seen.add_names(finished)
}

// One of the others has been put in the spool if its file is there, or an arrival has its id.
fn Ledger.find_requeued(edit self, seen: History, waiting: [File]) {
  if @others.messages.is_empty() { return }
  var arrivals = Map<Text, Size>()
  for file in waiting {
    index = seen.owner(file.fingerprint) else panic("the spool's files have been recorded")
    if @others.owner(file.fingerprint) is some(other) {
      _ = @requeued.get_or_insert(other, index)
    } else if seen.messages[index].first == seen.latest() {
      arrivals[file.id] = index
    }
  }

  for id, other in @others.holders(Set.of(arrivals.keys()), :any_name) {
    _ = @requeued.get_or_insert(other, arrivals.get(id) else panic("only those ids have holders"))
  }
}

// Gives new dates to the others that the latest listing was the first to have.
pub fn Ledger.redate_others(edit self, dates: Dates) { @others.redate(dates) }

// The message that a file belongs to, if it was ever listed.
pub fn Ledger.owner(self, seen: History, fingerprint: Fingerprint) -> Mail? {
  if seen.owner(fingerprint) is some(index) { return :queued(index) }
  other = try @others.owner(fingerprint)
  if @requeued.get(other) is some(index) { :queued(index) } else { :other(other) }
}

// The same, for a file that's known to have been listed.
pub fn Ledger.owner_or_panic(self, seen: History, listed: Fingerprint) -> Mail {
  @owner(seen, listed) else panic("every listed file has a message")
}

pub fn Ledger.message(self, seen: History, mail: Mail) -> read Message {
  match mail {
    :queued(index) => seen.messages[index]
    :other(index) => @others.messages[index]
  }
}

// The state at the last listing.
pub fn Ledger.state(self, seen: History, mail: Mail) -> State {
  claim (result == :waiting)
    == (mail is :queued(index) and seen.messages[index].last == seen.latest())
  claim if result is :sent | :failed {
    @traces.get(mail) is some(trace)
      and trace.listing == seen.latest()
      and trace.role == if result == :sent { Role.sent } else { Role.failed }
  }

  now = seen.latest()
  if mail is :queued(index) and seen.messages[index].last == now { return :waiting }
  match role_at(@traces.get(mail), now) {
    some(:failed) => :failed
    some(:sent) => :sent
    else => :untraced
  }
}

// The file that decided the message's state, in the last listing that had it.
pub fn Ledger.path(self, seen: History, mail: Mail) -> Text {
  if mail is :queued(index) and @was_last_in_spool(seen, index) {
    return seen.messages[index].file.path()
  }

  @traces.get(mail)?.path else panic("a message that was never in the spool was found finished")
}

fn Ledger.was_last_in_spool(self, seen: History, index: Size) -> Bool {
  not (@traces.get(:queued(index)) is some(trace) and trace.listing > seen.messages[index].last)
}

// Whether a message was last seen in the spool, and too young. Finished mail is never left out.
pub fn Ledger.is_left_out(self, seen: History, mail: Mail) -> Bool {
  require seen.listings == @others.listings
  claim if @state(seen, mail) is :sent | :failed { not result }

  // A message that's in the spool is shown just when it's counted as waiting.
  claim if mail is :queued(index) and @state(seen, mail) == :waiting {
    result != seen.messages[index].is_waiting(seen.latest())
  }

  mail is :queued(index)
    and not seen.messages[index].is_counted()
    and @was_last_in_spool(seen, index)
}
