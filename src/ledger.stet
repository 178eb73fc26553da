// Keeps track of what became of each message.
import ./history { History }
import ./listing { File, Role }

pub type State = waiting | failed | sent | untraced

// The file that decided a message's state, in the last listing that found it finished.
data Trace { role: Role, path: Text, listing: Size }

pub type Ledger {
  traces: Map<Size, Trace> = Map(),  // By the message's index in the spool's history.
}

pub fn Ledger.new() -> Ledger { Ledger {} }

// Adds a listing's finished files. `seen` has already recorded `waiting`, which are the spool's.
pub fn Ledger.record(edit self, edit seen: History, waiting: [File], finished: [File]) {
  require seen.listings >= 1

  if finished.is_empty() { return }
  seen.adopt(waiting + finished)
  seen.add_names(finished)
  for file in finished {
    owner = seen.owner(file.fingerprint) else continue
    keep_trace(edit @traces, owner, file, seen.listings - 1)
  }
}

// A failed file outranks a sent one, and otherwise the latest sighting stands.
fn keep_trace(edit traces: Map<Size, Trace>, owner: Size, file: File, now: Size) {
  if file.role != :failed and role_at(traces.get(owner), now) == :failed { return }
  traces[owner] = Trace { role: file.role, path: file.path(), listing: now }
}

fn role_at(trace: read Trace?, listing: Int) -> Role? {
  if trace is some(last) and last.listing == listing { last.role } else { none }
}

// The state at the last listing.
pub fn Ledger.state(self, seen: History, index: Size) -> State {
  now = seen.listings - 1
  if seen.messages[index].last == now { return :waiting }
  match role_at(@traces.get(index), now) {
    some(:failed) => :failed
    some(:sent) => :sent
    else => :untraced
  }
}

pub data Tally { sent: Size, failed: Size, untraced: Size }

pub fn Ledger.departures(self, seen: History) -> Tally {
  tally(List.filled_by(seen.messages.size, index => @state(seen, index)))
}

fn tally(states: [State]) -> Tally {
  Tally {
    sent: states.count(state => state == :sent),
    failed: states.count(state => state == :failed),
    untraced: states.count(state => state == :untraced),
  }
}
