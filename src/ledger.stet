// Keeps track of what became of each message.
import ./history { History }
import ./listing { File, Fingerprint, Glimpses, Role }

pub type State = waiting | failed | sent | untraced

// A message, by its index in the spool's history, or else among the ledger's others.
pub type Mail = queued(Size) | other(Size)

// The file that decided a message's state, in the last listing that found it finished.
data Trace { role: Role, path: Text, listing: Size }

pub type Ledger {
  others: History = History(),  // Follows the finished mail that the spool was never seen with.
  // For each of those that it then was, its index in the spool's.
  requeued: Map<Size, Size> = Map(),
  traces: Map<Mail, Trace> = Map(),
}

pub fn Ledger.new() -> Ledger { Ledger {} }

// Adds a listing's finished files. `seen` has already recorded `waiting`, which are the spool's.
pub fn Ledger.record(
  edit self,
  edit seen: History,
  waiting: [File],
  finished: [File],
  glimpses: Glimpses,
  ended: Moment,
) {
  require seen.listings == @others.listings + 1

  // A file that was seen before stays with its message, so the others' files can't be adopted.
  if not finished.is_empty() {
    seen.adopt(
      waiting + finished.filter(file => @owner(seen, file.fingerprint) is not some(:other(_)))
    )
  }

  @others.record(finished.filter(file => seen.owner(file.fingerprint) is none), ended)
  @find_requeued(seen, waiting)
  for file in @glimpsed(seen, finished, glimpses) {
    keep_trace(edit @traces, @owner_of(seen, file.fingerprint), file, seen.listings - 1)
  }

  for file in finished {
    owner = @owner_of(seen, file.fingerprint)
    if owner is :queued(index) { seen.give(file.fingerprint, index) }
    keep_trace(edit @traces, owner, file, seen.listings - 1)
  }

  seen.add_names(finished)
}

// The message that a file belongs to, if it was ever listed.
fn Ledger.owner(self, seen: History, fingerprint: Fingerprint) -> Mail? {
  if seen.owner(fingerprint) is some(index) { return :queued(index) }
  other = try @others.owner(fingerprint)
  if @requeued.get(other) is some(index) { :queued(index) } else { :other(other) }
}

pub fn Ledger.owner_of(self, seen: History, listed: Fingerprint) -> Mail {
  @owner(seen, listed) else panic("every listed file has a message")
}

// A name that was gone before it could be looked up stands for a file of the message that has its
// id, unless a later sweep caught up with it.
fn Ledger.glimpsed(self, seen: History, finished: [File], glimpses: Glimpses) -> List<File> {
  var ids = Set.of(glimpses.keys()), files = List<File>()
  for file in finished {
    if glimpses.get(file.id)?.role == file.role { ids.swap_remove(file.id) }
  }

  (queued, others) = (seen.holders(ids), @others.holders(ids))
  for id, glimpse in glimpses {
    fingerprint = if queued.get(id) is some(index) {
      seen.messages[index].file.fingerprint
    } else {
      @others.messages[others.get(id) else continue].file.fingerprint
    }

    files.push(File {
      id,
      folder: glimpse.folder,
      name: glimpse.name,
      fingerprint,
      role: glimpse.role,
    })
  }

  files
}

// One of the others has been put in the spool if its file is there, or an arrival has its id.
fn Ledger.find_requeued(edit self, seen: History, waiting: [File]) {
  if @others.messages.is_empty() { return }
  var arrivals = Map<Text, Size>()
  for file in waiting {
    index = seen.owner(file.fingerprint) else panic("the spool's files have been recorded")
    if @others.owner(file.fingerprint) is some(other) {
      _ = @requeued.get_or_insert(other, index)
    } else if seen.messages[index].first == seen.listings - 1 {
      arrivals[file.id] = index
    }
  }

  for id, other in @others.holders(Set.of(arrivals.keys())) {
    _ = @requeued.get_or_insert(other, arrivals.get(id) else panic("only those ids have holders"))
  }
}

// A failed file outranks a sent one, and otherwise the latest sighting stands.
fn keep_trace(edit traces: Map<Mail, Trace>, owner: Mail, file: File, now: Size) {
  if file.role != :failed and role_at(traces.get(owner), now) == :failed { return }
  traces[owner] = Trace { role: file.role, path: file.path(), listing: now }
}

fn role_at(trace: read Trace?, listing: Int) -> Role? {
  if trace is some(last) and last.listing == listing { last.role } else { none }
}

// The state at the last listing.
pub fn Ledger.state(self, seen: History, mail: Mail) -> State {
  now = seen.listings - 1
  if mail is :queued(index) and seen.messages[index].last == now { return :waiting }
  match role_at(@traces.get(mail), now) {
    some(:failed) => :failed
    some(:sent) => :sent
    else => :untraced
  }
}

// The file that decided the message's state, in the last listing that had it.
pub fn Ledger.path(self, seen: History, mail: Mail) -> Text {
  trace = @traces.get(mail)
  if mail is :queued(index)
      and not (trace is some(last) and last.listing > seen.messages[index].last) {
    return seen.messages[index].file.path()
  }

  trace?.path else panic("a message that was never in the spool was found finished")
}

pub data Tally { sent: Size, failed: Size, untraced: Size }

pub data Outcomes {
  departed: Tally,
  // Those that finished after the first listing, and were never listed in the spool.
  unseen: Tally,
  failed_paths: List<Text>,
}

pub fn Ledger.outcomes(self, seen: History) -> Outcomes {
  queued = List.filled_by(seen.messages.size, index => Mail.queued(index))
  var unseen = List<Mail>()
  for index, message in @others.messages {
    if message.first > 0 and not @requeued.has(index) { unseen.push(:other(index)) }
  }

  failed = (queued + unseen).filter(mail => @state(seen, mail) == :failed)
  Outcomes {
    departed: @tally(seen, queued),
    unseen: @tally(seen, unseen),
    failed_paths: failed.map(mail => @path(seen, mail)),
  }
}

fn Ledger.tally(self, seen: History, mail: [Mail]) -> Tally {
  Tally {
    sent: mail.count(one => @state(seen, one) == :sent),
    failed: mail.count(one => @state(seen, one) == :failed),
    untraced: mail.count(one => @state(seen, one) == :untraced),
  }
}
