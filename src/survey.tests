// Tests surveys of folders that change during a listing, and has a helper for other modules' tests.
import glob { GitPattern }
import io
import system { At, FakeDisk }
import tasks
import ./flow
import ./ledger { State, Tally }
import ./listing { File, Glimpses, Role, Sweep }
import ./naming { Naming }
import ./report
import ./samples { timings_of, today }

// Records a listing of these files and glimpses, each in the kind of folder that its role gives.
// It needs no disk.
pub fn record_sample(edit taken: Survey, files: [File], glimpses: Glimpses = Map()) {
  listing = Listing {
    spool: at_rest(files, glimpses, [:spool]),
    finished: at_rest(files, glimpses, [:sent, :failed]),
    timing: timings_of(taken.seen.listings + 1)[taken.seen.listings],
  }

  taken.record(listing, today)
}

// The part of a listing that has these roles, if its files were all there throughout.
fn at_rest(files: [File], take glimpses: Glimpses, roles: [Role]) -> Snapshot {
  found = files.filter(file => roles.has(file.role))
  glimpses.retain((_, glimpse) => roles.has(glimpse.role))
  positions = List.filled_by(found.size, position => Size(position))
  sweeps: List<Sweep> = [Sweep { fresh: positions }, Sweep { steady: positions }]
  Snapshot { found, first_sweep_size: found.size, glimpses, sweeps }
}

type Player = mailer(Mailer) | sorter(Sorter)

fn Player.play(edit self, turn: Size) {
  match edit self {
    :mailer(mailer) => for action in copy (mailer.turns.get(turn) else []) { mailer.act(action) }
    :sorter(sorter) => for shift in copy (sorter.turns.get(turn) else []) {
      sorter.shift(shift, turn)
    }
  }
}

// Gives a player a turn each time that a folder is read, at the worst moment: after the survey has
// the folder's names, and before it looks them up.
type Meddler { player: Player, reads: Size = 0 }

Meddler is Fs {
  forward begin,
    read,
    write,
    list_with_stat,
    stat_path,
    prefetch,
    mkdir,
    mkdir_above,
    rename,
    remove

  fn list(edit self, at: At) -> Fs.list {
    names = Fs.list(at)
    @player.play(@reads) catch e { panic("{e}") }
    @reads += 1
    names
  }
}

const backlog = 4

type Slot = Int where 0 <= it < backlog

// None of these changes the number of messages.
type Action =
  | retry(Slot)
  | rewrite(Slot)
  | move(Slot)                // To an unrelated name.
  | replace(Slot)             // One departs, and another arrives.
  | replace_like(Slot, Slot)  // The one that arrives is named like a retry of the second.

// Keeps the spool level.
type Mailer {
  turns: List<List<Action>>,
  names: List<Text> = List.filled_by(backlog, slot => "m{slot}"),
  actions: Int = 0,
}

fn Mailer.act(edit self, action: Action) {
  match action {
    :retry(slot) => @move(slot, @retry_name(slot))
    :rewrite(slot) => @replace(slot, @retry_name(slot))
    :move(slot) => @move(slot, "moved{@actions}")
    :replace(slot) => @replace(slot, "new{@actions}")
    :replace_like(slot, other) => @replace(slot, @retry_name(other))
  }

  @actions += 1
}

fn Mailer.retry_name(self, slot: Slot) -> Text { "{@names[slot].cut('.').0}.retry{@actions}" }

fn Mailer.move(edit self, slot: Slot, take name: Text) {
  io.rename("spool/{@names[slot]}", "spool/{name}")
  @names[slot] = name
}

// The new file has a size of its own, so it's never mistaken for one whose inode it got.
fn Mailer.replace(edit self, slot: Slot, take name: Text) {
  io.remove("spool/{@names[slot]}")
  io.save("spool/{name}", "mail".repeat(2 + @actions))
  @names[slot] = name
}

with Fs, Disk, FileInfo, FileControl = FakeDisk.new()

// A listing reads the folder twice if nothing changes, and four times at most.
fn survey_with(turns: [List<Action>], listings: Int, ignored: [GitPattern] = []) -> Survey {
  for slot in 0..backlog { Fs.write_file("spool/m{slot}", "mail") }
  var taken = Survey()
  with Fs = Meddler { player: :mailer(Mailer { turns }) } {
    taken.run(Spool(["spool"], ignored, Naming {}), listings, 10s)
  }

  taken
}

fn times(count: Size, action: Action) -> List<List<Action>> { List.filled(count, [action]) }

const quiet_listing = List.filled(2, List<Action>())

test "a message that's retried faster than it can be looked up hasn't departed" {
  [interval] = flow.intervals(survey_with(quiet_listing + times(4, :retry(0)), 2).seen) else {
    panic("two listings have one interval")
  }

  expect (interval.departed, interval.retried, interval.later) == (0, 1, 4)
}

test "an ignored name keeps no message waiting" {
  ignored = GitPattern.parse("*.retry*") else panic("the pattern is valid")

  // The first retry comes after the first listing has looked the message up.
  taken = survey_with([List<Action>()] + times(7, :retry(0)), 2, [ignored])
  expect flow.intervals(taken.seen).map(one => (one.earlier, one.later)) == [(4, 3)]
}

type Retries = List<(Slot, Bool)> where it.size <= 4

test "nothing departs while the mailer only retries" (retries: [Retries; 12]) {
  turns = retries.map(turn => turn.map(((slot, is_rewritten)) => {
    if is_rewritten { Action.rewrite(slot) } else { Action.retry(slot) }
  }))

  intervals = flow.intervals(survey_with(turns, 3).seen)
  expect intervals.all(one => one.departed == 0)
}

fn has_finishing_time(taken: Survey) -> Bool { report.render(taken, 1).contains("will be empty") }

test "a level queue gets no finishing time for the traffic during its first listing" {
  expect not has_finishing_time(survey_with([[], [:replace(0), :replace(1)]], 2))
}

test "a level queue gets no finishing time for an arrival that's named like a retry" {
  expect not has_finishing_time(survey_with(quiet_listing + times(1, :replace_like(0, 1)), 3))
}

test "a level queue gets no finishing time for a message that moves too fast to follow" {
  expect not has_finishing_time(survey_with(quiet_listing + times(8, :move(0)), 3))
}

type Turn = List<Action> where it.size <= 4
type Listings = Int where 2 <= it <= 4

test "a level queue never gets a finishing time" (turns: [Turn; 16], listings: Listings) {
  expect not has_finishing_time(survey_with(turns.map(turn => copy turn[..]), listings))
}

fn has_guessed(taken: Survey) -> Bool { report.render(taken, 1).contains("an unrelated name") }

test "a rename in the middle of a listing gets a note, unless it's a retry" (
  moment: Slot,
  slot: Slot,
) {
  action = each(Action.move(slot), Action.retry(slot), Action.rewrite(slot))

  // At the first read, the old name is gone before it's looked up, so there's nothing to follow.
  taken = survey_with(List.filled(moment, List<Action>()) + times(1, action), 3)
  expect has_guessed(taken) == (action is :move(_) and moment > 0)
}

// Half of the messages are late, and are only ever renamed. The others are fresh, and come and go.
fn spares_late_mail(action: Action) -> Action {
  match action {
    :rewrite(slot) | :replace(slot) | :replace_like(slot, _) if slot < backlog / 2 => :move(slot)
    else => action
  }
}

test "level late mail never gets a finishing time" (turns: [Turn; 16], listings: Listings) {
  io.make_folders("spool")
  for slot in 0..backlog {
    if slot == backlog / 2 { expect tasks.sleep(1h) is :woke }
    io.save("spool/m{slot}", "mail")
  }

  var taken = Survey(older_than: 15m)
  with Fs = Meddler {
    player: :mailer(Mailer { turns: turns.map(turn => turn.map(spares_late_mail)) }),
  } {
    taken.run(Spool(["spool"], [], Naming {}), listings, 10s)
  }

  expect not has_finishing_time(taken)
  expect flow.intervals(taken.seen).all(one => one.later <= backlog / 2)
  if turns.all(turn => turn.is_empty()) {
    expect flow.intervals(taken.seen)[0].later == backlog / 2
  }
}

test "a headcount is a range while names come and go, and exact when they rest" {
  taken = survey_with([[], [:replace(0)], [:replace(1)], [:replace(2)]], 2)
  expect taken.headcounts.map(one => (one.fewest, one.most)) == [(3, 4), (4, 4)]
}

test "a message that three sweeps miss is found, and one that four miss gets a note" {
  missed = each(3, 4)
  taken = survey_with(times(missed, :move(0)), 2)
  expect flow.intervals(taken.seen)[0].earlier == if missed == 3 { 4 } else { 3 }
  expect report.render(taken, 1).contains("Note: some names changed faster") == (missed == 4)
}

data Shift { slot: Slot, to: Role, is_retried: Bool }

// Moves messages from one kind of folder to another, and may retry them as it does.
type Sorter {
  turns: List<List<Shift>>,
  roles: List<Role> = List.filled(backlog, Role.spool),
  names: List<Text> = List.filled_by(backlog, slot => "m{slot}"),
}

fn Sorter.shift(edit self, shift: Shift, turn: Size) {
  Shift { slot, to, is_retried } = shift
  name = if is_retried { "m{slot}.retry{turn + 1}" } else { @names[slot] }
  io.rename("./{@roles[slot].name}/{@names[slot]}", "./{to.name}/{name}")
  @roles[slot] = to
  @names[slot] = name
}

// The mailer rests during the first of two listings, which reads each of three folders twice.
fn sort_with(turns: [List<Shift>]) -> Survey {
  for slot in 0..backlog { Fs.write_file("spool/m{slot}", "mail") }
  for folder in ["sent", "failed"] { Fs.write_file("{folder}/.keep", "") }
  var taken = Survey()
  with Fs = Meddler { player: :sorter(Sorter { turns: List.filled(6, List<Shift>()) + turns }) } {
    taken.run(Spool(["spool"], [], Naming {}, ["sent"], ["failed"]), 2, 10s)
  }

  taken
}

type ReadIndex = Int where 0 <= it < 14

test "a message that's moved straight to a folder is never untraced, whenever that is" (
  moments: [ReadIndex; backlog],
  failures: [Bool; backlog],
  retries: [Bool; 14],
) {
  var turns = List.filled(14, List<Shift>())
  for slot in 0..backlog {
    to = if failures[slot] { Role.failed } else { Role.sent }
    for at in moments[slot]..14 {
      if at == moments[slot] or retries[at] {
        turns[at].push(Shift { slot, to, is_retried: retries[at] })
      }
    }
  }

  taken = sort_with(turns)
  for index, message in taken.seen.messages {
    is_failed = failures[message.first_name[1] - '0']
    state = taken.ledger.state(taken.seen, :queued(index))
    expect state == :waiting or state == if is_failed { State.failed } else { State.sent }
  }

  expect taken.seen.messages.size == backlog
  expect taken.ledger.outcomes(taken.seen).unseen == Tally { sent: 0, failed: 0, untraced: 0 }
}

test "a sent message that's renamed faster than it can be looked up is still sent" {
  taken = sort_with(List.filled(14, [Shift { slot: 0, to: :sent, is_retried: true }]))
  expect taken.ledger.outcomes(taken.seen).departed == Tally { sent: 1, failed: 0, untraced: 0 }
  expect report.render(taken, 1).contains("Note: some names changed faster")
}
