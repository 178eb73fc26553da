// Keeps track of what became of each message.
import ./dating { Dates }
import ./history { History, Message }
import ./listing { File, Fingerprint, Glimpses, Role }

pub type State = waiting | failed | sent | untraced

// A message, by its index in the spool's history, or else among the ledger's others.
pub type Mail = queued(Size) | other(Size)

// The file that decided a message's state, in the last listing that found it finished.
data Trace { role: Role, path: Text, listing: Size }

pub type Ledger {
  // The mail that was finished when it was first listed. Here, "waiting" only means listed.
  pub readonly others: History = History(),

  // For each of those that was later put in the spool, its index in the spool's history.
  pub readonly requeued: Map<Size, Size> = Map(),
  traces: Map<Mail, Trace> = Map(),
}
  claim every _, trace in @traces { trace.listing < @others.listings }

pub fn Ledger.new() -> Ledger { Ledger {} }

// Adds a listing's finished files. `seen` has already recorded `waiting`, which are the spool's.
pub fn Ledger.record(
  edit self,
  edit seen: History,
  waiting: [File],
  finished: [File],
  glimpses: Glimpses,
  ended: Moment,
) {
  require seen.listings == @others.listings + 1
  require finished.all(file => file.role != :spool)
  proved require every file in waiting { seen.is_in_latest(file) }

  // This changes none of the spool's counts, dates or retries.
  claim seen.extends(old seen)

  // Each listed file's message is waiting, failed or sent, and the first of those that fits.
  claim every file in waiting { @state_of(seen, file) == :waiting }
  claim every file in finished {
    @state_of(seen, file) is some(state)
      and state != :untraced
      and (file.role != :failed or state != :sent)
  }

  // No message is called sent or failed unless this listing found it in such a folder.
  claim every mail, trace in @traces {
    trace.listing < seen.listings - 1
      or @has_file(seen, mail, trace.role, finished)
      or @was_glimpsed(seen, mail, trace.role, glimpses)
  }

  // Nor is one called sent if this listing found it in the spool, or in a failed folder.
  claim every mail, _ in @traces {
    @state(seen, mail) != :sent
      or ((every file in waiting { @owner(seen, file.fingerprint) != mail })
        and not @has_file(seen, mail, :failed, finished))
  }

  // A file that was seen before stays with its message, so the others' files can't be adopted.
  if not finished.is_empty() {
    seen.adopt(
      waiting + finished.filter(file => @owner(seen, file.fingerprint) is not some(:other(_)))
    )
  }

  @others.record(finished.filter(file => seen.owner(file.fingerprint) is none), ended)
  @find_requeued(seen, waiting)
  for file in finished {
    if @owner_of(seen, file.fingerprint) is :queued(index) { seen.give(file.fingerprint, index) }
  }

  seen.add_names(finished)
  @keep_traces(seen, @glimpsed(seen, finished, glimpses))
  @keep_traces(seen, finished)
}

// Gives new dates to the others that the latest listing was the first to have.
pub fn Ledger.redate_others(edit self, dates: Dates) { @others.redate(dates) }

spec fn Ledger.state_of(self, seen: History, file: File) -> State? {
  if @owner(seen, file.fingerprint) is some(mail) { @state(seen, mail) } else { none }
}

// The message that a file belongs to, if it was ever listed.
pub fn Ledger.owner(self, seen: History, fingerprint: Fingerprint) -> Mail? {
  if seen.owner(fingerprint) is some(index) { return :queued(index) }
  other = try @others.owner(fingerprint)
  if @requeued.get(other) is some(index) { :queued(index) } else { :other(other) }
}

pub fn Ledger.owner_of(self, seen: History, listed: Fingerprint) -> Mail {
  @owner(seen, listed) else panic("every listed file has a message")
}

pub fn Ledger.message(self, seen: History, mail: Mail) -> read Message {
  match mail {
    :queued(index) => seen.messages[index]
    :other(index) => @others.messages[index]
  }
}

// A name that was gone before it could be looked up stands for a file of the message that has its
// id, unless a later sweep caught up with it.
fn Ledger.glimpsed(self, seen: History, finished: [File], glimpses: Glimpses) -> List<File> {
  claim every file in result {
    glimpses.get(file.id)?.role == file.role and any message in seen.messages + @others.messages {
      message.has_id(file.id) and message.file.fingerprint == file.fingerprint
    }
  }

  var ids = Set.of(glimpses.keys()), files = List<File>()
  for file in finished {
    if glimpses.get(file.id)?.role == file.role { ids.swap_remove(file.id) }
  }

  (queued, others) = (seen.holders(ids, :any_name), @others.holders(ids, :any_name))
  for id, glimpse in glimpses {
    fingerprint = if queued.get(id) is some(index) {
      seen.messages[index].file.fingerprint
    } else {
      @others.messages[others.get(id) else continue].file.fingerprint
    }

    files.push(File {
      id,
      folder: glimpse.folder,
      name: glimpse.name,
      fingerprint,
      role: glimpse.role,
    })
  }

  files
}

// One of the others has been put in the spool if its file is there, or an arrival has its id.
fn Ledger.find_requeued(edit self, seen: History, waiting: [File]) {
  if @others.messages.is_empty() { return }
  var arrivals = Map<Text, Size>()
  for file in waiting {
    index = seen.owner(file.fingerprint) else panic("the spool's files have been recorded")
    if @others.owner(file.fingerprint) is some(other) {
      _ = @requeued.get_or_insert(other, index)
    } else if seen.messages[index].first == seen.listings - 1 {
      arrivals[file.id] = index
    }
  }

  for id, other in @others.holders(Set.of(arrivals.keys()), :any_name) {
    _ = @requeued.get_or_insert(other, arrivals.get(id) else panic("only those ids have holders"))
  }
}

// A failed file outranks a sent one, and otherwise the latest sighting stands.
fn Ledger.keep_traces(edit self, seen: History, files: [File]) {
  require @others.listings >= 1
  claim every mail, trace in @traces {
    (old @traces).get(mail) == trace
      or (trace.listing == @others.listings - 1 and @has_file(seen, mail, trace.role, files))
  }

  claim every file in files { @is_traced(seen, file, files) }

  now = @others.listings - 1
  for at, file in files {
    invariant every _, trace in @traces { trace.listing <= now }
    invariant every mail, trace in @traces {
      (old @traces).get(mail) == trace
        or (trace.listing == now and @has_file(seen, mail, trace.role, files))
    }

    invariant every earlier in files[..at] { @is_traced(seen, earlier, files) }

    owner = @owner_of(seen, file.fingerprint)
    if file.role != :failed and role_at(@traces.get(owner), now) == :failed { continue }
    @traces[owner] = Trace { role: file.role, path: file.path(), listing: now }
  }
}

// The file's message was traced in the latest listing: as failed, or else by one of these files.
spec fn Ledger.is_traced(self, seen: History, file: File, files: [File]) -> Bool {
  @owner(seen, file.fingerprint) is some(mail)
    and role_at(@traces.get(mail), @others.listings - 1) is some(role)
    and (role == :failed or (file.role != :failed and @has_file(seen, mail, role, files)))
}

spec fn Ledger.has_file(self, seen: History, mail: Mail, role: Role, files: [File]) -> Bool {
  any file in files { file.role == role and @owner(seen, file.fingerprint) == mail }
}

// A folder of this role had a name with the message's id, which was gone before it was looked up.
spec fn Ledger.was_glimpsed(
  self,
  seen: History,
  mail: Mail,
  role: Role,
  glimpses: Glimpses,
) -> Bool {
  any id, glimpse in glimpses {
    glimpse.role == role and any message in seen.messages + @others.messages {
      message.has_id(id) and @owner(seen, message.file.fingerprint) == mail
    }
  }
}

fn role_at(trace: read Trace?, listing: Int) -> Role? {
  if trace is some(last) and last.listing == listing { last.role } else { none }
}

// The state at the last listing.
pub fn Ledger.state(self, seen: History, mail: Mail) -> State {
  claim (result == :waiting)
    == (mail is :queued(index) and seen.messages[index].last == seen.listings - 1)
  claim if result is :sent | :failed {
    @traces.get(mail) is some(trace)
      and trace.listing == seen.listings - 1
      and trace.role == if result == :sent { Role.sent } else { Role.failed }
  }

  now = seen.listings - 1
  if mail is :queued(index) and seen.messages[index].last == now { return :waiting }
  match role_at(@traces.get(mail), now) {
    some(:failed) => :failed
    some(:sent) => :sent
    else => :untraced
  }
}

// The file that decided the message's state, in the last listing that had it.
pub fn Ledger.path(self, seen: History, mail: Mail) -> Text {
  if mail is :queued(index) and @was_last_in_spool(seen, index) {
    return seen.messages[index].file.path()
  }

  @traces.get(mail)?.path else panic("a message that was never in the spool was found finished")
}

fn Ledger.was_last_in_spool(self, seen: History, index: Size) -> Bool {
  not (@traces.get(:queued(index)) is some(trace) and trace.listing > seen.messages[index].last)
}

// Whether a message was last seen in the spool, and too young. Finished mail is never left out.
pub fn Ledger.is_left_out(self, seen: History, mail: Mail) -> Bool {
  require seen.listings == @others.listings
  claim if @state(seen, mail) is :sent | :failed { not result }

  // A message that's in the spool is shown just when it's counted as waiting.
  claim if mail is :queued(index) and @state(seen, mail) == :waiting {
    result != seen.messages[index].is_waiting(seen.listings - 1)
  }

  mail is :queued(index)
    and not seen.messages[index].is_counted()
    and @was_last_in_spool(seen, index)
}

pub data Tally { sent: Size, failed: Size, untraced: Size }

pub data Outcomes {
  departed: Tally,
  // Those that finished after the first listing, and were never counted as waiting.
  unseen: Tally,
  failed_paths: List<Text>,
}

pub fn Ledger.outcomes(self, seen: History) -> Outcomes {
  // Every departure is exactly one of sent, failed and untraced.
  claim result.departed.sent + result.departed.failed + result.departed.untraced
    == seen.messages.count(message => message.counted_from <= message.last < seen.listings - 1)

  claim result.departed.sent == @count_queued(seen, :sent, seen.messages.size)
  claim result.departed.failed == @count_queued(seen, :failed, seen.messages.size)
  claim result.failed_paths.size == result.departed.failed + result.unseen.failed

  var queued = List<Mail>(), unseen = List<Mail>()
  for index, message in seen.messages {
    invariant queued.count(mail => @state(seen, mail) == :sent) == @count_queued(seen, :sent, index)
    invariant queued.count(mail => @state(seen, mail) == :failed)
      == @count_queued(seen, :failed, index)

    if message.is_counted() { queued.push(:queued(index)) } else { unseen.push(:queued(index)) }
  }

  for index, message in @others.messages {
    if message.first > 0 and not @requeued.has(index) { unseen.push(:other(index)) }
  }

  failed = (queued + unseen).filter(mail => @state(seen, mail) == :failed)
  Outcomes {
    departed: @tally(seen, queued),
    unseen: @tally(seen, unseen),
    failed_paths: failed.map(mail => @path(seen, mail)),
  }
}

// How many of the first `size` messages were counted as waiting, and are now in this state.
spec fn Ledger.count_queued(self, seen: History, state: State, size: Int) -> Int {
  range_list(0, size).count(index => {
    seen.messages[index].is_counted() and @state(seen, :queued(index)) == state
  })
}

fn Ledger.tally(self, seen: History, mail: [Mail]) -> Tally {
  claim result.sent + result.failed + result.untraced
    == mail.count(one => @state(seen, one) != :waiting)

  Tally {
    sent: mail.count(one => @state(seen, one) == :sent),
    failed: mail.count(one => @state(seen, one) == :failed),
    untraced: mail.count(one => @state(seen, one) == :untraced),
  }
}
