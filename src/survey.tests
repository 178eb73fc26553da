// In these tests the mailer acts at the worst moment: after the survey has read the folder's names,
// and before it looks them up.
import glob { GitPattern }
import io
import system { At, FakeDisk }
import ./flow
import ./naming { Naming }
import ./report

const backlog = 4

type Slot = Int where 0 <= it < backlog

// None of these changes the number of messages.
type Action =
  | retry(Slot)
  | rewrite(Slot)
  | move(Slot)                // To an unrelated name.
  | replace(Slot)             // One departs, and another arrives.
  | replace_like(Slot, Slot)  // The one that arrives is named like a retry of the second.

// Takes one turn for each time that the folder is read.
type Mailer {
  turns: List<List<Action>>,
  names: List<Text> = List.filled_by(backlog, slot => "m{slot}"),
  reads: Int = 0,
  actions: Int = 0,
}

fn Mailer.act(edit self, action: Action) {
  match action {
    :retry(slot) => @move(slot, @retry_name(slot))
    :rewrite(slot) => @replace(slot, @retry_name(slot))
    :move(slot) => @move(slot, "moved{@actions}")
    :replace(slot) => @replace(slot, "new{@actions}")
    :replace_like(slot, other) => @replace(slot, @retry_name(other))
  }

  @actions += 1
}

fn Mailer.retry_name(self, slot: Slot) -> Text { "{@names[slot].cut('.').0}.retry{@actions}" }

fn Mailer.move(edit self, slot: Slot, take name: Text) {
  io.rename("spool/{@names[slot]}", "spool/{name}")
  @names[slot] = name
}

// The new file has a size of its own, so it's never mistaken for one whose inode it got.
fn Mailer.replace(edit self, slot: Slot, take name: Text) {
  io.remove("spool/{@names[slot]}")
  io.save("spool/{name}", "mail".repeat(2 + @actions))
  @names[slot] = name
}

Mailer is Fs {
  forward begin,
    read,
    write,
    list_with_stat,
    stat_path,
    prefetch,
    mkdir,
    mkdir_above,
    rename,
    remove

  fn list(edit self, at: At) -> Fs.list {
    names = Fs.list(at)
    turn = copy (@turns.get(@reads) else [])
    @reads += 1
    for action in turn {
      @act(action) catch e { panic("{e}") }
    }

    names
  }
}

with Fs, Disk, FileInfo, FileControl = FakeDisk.new()

// A listing reads the folder twice if nothing changes, and four times at most.
fn survey_with(turns: [List<Action>], listings: Int, ignored: [GitPattern] = []) -> Survey {
  for slot in 0..backlog { Fs.write_file("spool/m{slot}", "mail") }
  var taken = Survey()
  with Fs = Mailer { turns } {
    taken.run(Spool(["spool"], ignored, Naming {}), listings, 10s)
  }

  taken
}

fn times(count: Size, action: Action) -> List<List<Action>> { List.filled(count, [action]) }

const quiet_listing = List.filled(2, List<Action>())

test "a message that's retried faster than it can be looked up hasn't departed" {
  [interval] = flow.intervals(survey_with(quiet_listing + times(4, :retry(0)), 2).seen) else {
    panic("two listings have one interval")
  }

  expect (interval.departed, interval.retried, interval.later) == (0, 1, 4)
}

test "an ignored name keeps no message waiting" {
  ignored = GitPattern.parse("*.retry*") else panic("the pattern is valid")

  // The first retry comes after the first listing has looked the message up.
  taken = survey_with([List<Action>()] + times(7, :retry(0)), 2, [ignored])
  expect flow.intervals(taken.seen).map(one => (one.earlier, one.later)) == [(4, 3)]
}

type Retries = List<(Slot, Bool)> where it.size <= 4

test "nothing departs while the mailer only retries" (retries: [Retries; 12]) {
  turns = retries.map(turn => turn.map(((slot, is_rewritten)) => {
    if is_rewritten { Action.rewrite(slot) } else { Action.retry(slot) }
  }))

  intervals = flow.intervals(survey_with(turns, 3).seen)
  expect intervals.all(one => one.departed == 0)
}

fn has_finishing_time(taken: Survey) -> Bool { report.render(taken, 1).contains("will be empty") }

test "a level queue gets no finishing time for the traffic during its first listing" {
  expect not has_finishing_time(survey_with([[], [:replace(0), :replace(1)]], 2))
}

test "a level queue gets no finishing time for an arrival that's named like a retry" {
  expect not has_finishing_time(survey_with(quiet_listing + times(1, :replace_like(0, 1)), 3))
}

test "a level queue gets no finishing time for a message that moves too fast to follow" {
  expect not has_finishing_time(survey_with(quiet_listing + times(8, :move(0)), 3))
}

type Turn = List<Action> where it.size <= 4
type Listings = Int where 2 <= it <= 4

test "a level queue never gets a finishing time" (turns: [Turn; 16], listings: Listings) {
  expect not has_finishing_time(survey_with(turns.map(turn => copy turn[..]), listings))
}

test "a headcount is a range while names come and go, and exact when they rest" {
  taken = survey_with([[], [:replace(0)], [:replace(1)], [:replace(2)]], 2)
  expect taken.headcounts.map(one => (one.fewest, one.most)) == [(3, 4), (4, 4)]
}

test "a message that three sweeps miss is found, and one that four miss gets a note" {
  missed = each(3, 4)
  taken = survey_with(times(missed, :move(0)), 2)
  expect flow.intervals(taken.seen)[0].earlier == if missed == 3 { 4 } else { 3 }
  expect report.render(taken, 1).contains("Note: some names changed faster") == (missed == 4)
}
