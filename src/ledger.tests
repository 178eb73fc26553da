import ./flow
import ./listing { Glimpse }
import ./samples { dated, failed, file, sent, today }
import ./survey { Survey, record_sample }

fn survey_of(listings: [List<File>], older_than: Duration? = none) -> Survey {
  var taken = Survey(older_than: older_than)
  for files in listings { record_sample(edit taken, files) }
  taken
}

// For each message that was in the spool, its first name, the listings it waited in and its state.
fn stories(listings: [List<File>]) -> List<Text> {
  taken = survey_of(listings)
  (seen, ledger) = (taken.seen, taken.ledger)
  List
    .filled_by(seen.messages.size, index => {
      message = seen.messages[index]
      "{message.first_name} {message.first}-{message.last} {ledger.state(seen, :queued(index))}"
    })
    .sorted()
}

test "a finished message is recognized by its unchanged file, or by its name" {
  queued: List<File> = [file("a", 1, 10), file("b", 2, 20), file("c", 3, 30)]
  expect stories([queued, [sent("z", 1, 10), failed("b.retry9", 4, 40), sent("y", 3, 50)]])
    == ["a 0-0 sent", "b 0-0 failed", "c 0-0 untraced"]
}

test "waiting outranks failed, which outranks sent" {
  (queued, done, bounced) = (file("a", 1, 10), sent("a", 2, 20), failed("a", 3, 30))
  finished: List<File> = each([done, bounced], [bounced, done])
  expect stories([[queued], [queued] + finished]) == ["a 0-1 waiting"]
  expect stories([[queued], finished]) == ["a 0-0 failed"]
}

test "only the last listing decides" {
  queued = file("a", 1, 10)
  expect stories([[queued], [sent("a", 1, 10)], []]) == ["a 0-0 untraced"]
  expect stories([[queued], [failed("a", 1, 10)], [sent("a", 1, 10)]]) == ["a 0-0 sent"]
  expect stories([[queued], [], [], [sent("a", 2, 20)]]) == ["a 0-0 sent"]
}

test "a message that returns has waited all along, whatever was done to it meanwhile" {
  (parked, back) =
    each((failed("a", 2, 20), file("z", 2, 20)), (failed("z", 1, 10), file("z.retry1", 2, 20)))

  expect stories([[file("a", 1, 10)], [parked], [back]]) == ["a 0-2 waiting"]
}

test "a finished name that a message has given up is free for another" {
  z = sent("z", 1, 10)
  expect stories([[file("a", 1, 10)], [sent("y", 1, 10)], [z], [file("y", 2, 20), z]])
    == ["a 0-0 sent", "y 3-3 waiting"]
}

test "of two messages with one id, the one that left gets the finished file" {
  (a, b) = (file("b.retry1", 1, 10), file("b", 2, 20))
  before: List<List<File>> = [[file("a", 1, 10), b], [a, b]]
  expect stories(before + [[a, sent("b", 3, 30)]]) == ["a 0-2 waiting", "b 0-1 sent"]
  expect stories(before + [[b, sent("b", 3, 30)]]) == ["a 0-1 sent", "b 0-2 waiting"]
  expect stories(before + [[sent("b", 3, 30), sent("b.retry", 4, 40)]])
    == ["a 0-1 sent", "b 0-1 sent"]
}

test "a sent copy under an old name doesn't hide that a message then failed" {
  done = sent("a", 2, 20)
  expect stories([[file("a", 1, 10), done], [file("z", 1, 10), done], [failed("z", 3, 30), done]])
    == ["a 0-1 failed"]
}

// How many were never seen waiting and are sent or failed, and the paths of all that failed.
fn unseen(listings: [List<File>]) -> Text {
  taken = survey_of(listings)
  outcomes = taken.ledger.outcomes(taken.seen)
  "{outcomes.unseen.sent} sent, {outcomes.unseen.failed} failed: {outcomes.failed_paths.join(" ")}"
}

test "mail that finishes unseen is counted once, unless it was there at the first listing" {
  earlier: List<File> = [sent("a", 1, 10), failed("b", 2, 20)]
  expect unseen([
    earlier,
    earlier + [sent("c", 3, 30), sent("d", 4, 40), sent("cleared", 5, 50)],
    [
      failed("a", 1, 10),
      failed("b.retry", 6, 60),
      sent("z", 3, 30),
      failed("d", 7, 70),
      sent("d", 4, 40),
    ],
  ]) == "1 sent, 1 failed: failed/d"
}

test "failed mail that's put back is an arrival, and is then no longer unseen" {
  parked = failed("a", 1, 10)
  start: List<List<File>> = each([[parked], [parked]], [[], [parked]])
  back = each(file("z", 1, 10), file("a.retry1", 2, 20))
  again = File { ..back, folder: "failed", role: :failed }
  expect stories(start + [[back]]) == ["{back.name} 2-2 waiting"]
  expect unseen(start + [[back, parked]]) == "0 sent, 0 failed: "
  expect unseen(start + [[back], [again]]) == "0 sent, 0 failed: failed/{back.name}"
}

test "mail that's put back has the date of the first listing that had it, even if that's unknown" {
  (parked, written): (Int, Moment?) = each((20, Moment.from_seconds(20)), (1 << 40, none))
  listings: List<List<File>> = [
    [failed("a", 1, parked)],
    [sent("a", 2, 5)],
    [file("a", 3, each(10, 30))],
  ]
  expect survey_of(listings).seen.messages[0].written == written
}

test "an arrival that's two finished messages is dated by the one that was listed first" {
  back: List<File> = [file("a", 4, 40), file("b", 4, 40)]
  (a, b) = (failed("a", 1, 20), failed("b", 2, 10))
  (before, written): (List<List<File>>, Int) =
    each(([[a], [b]], 20), ([[a, b]], 10), ([[b, a]], 10))
  expect survey_of(before + [back]).seen.messages[0].written == Moment.from_seconds(written)
}

test "finished mail that hard links tie together is put back with the earliest of its dates" {
  // These are taken for two messages, though "a" is a name of both.
  parked: List<File> = [failed("a", 1, 10), failed("a.retry1", 2, 20), failed("z", 1, 10)]
  back = file("y", 2, 20)
  expect survey_of([parked, [back]]).seen.messages[0].written == Moment.from_seconds(10)
}

test "a message that's copied back and sent has failed while its old file stays" {
  parked = failed("a", 1, 10)
  expect stories([[parked], [file("a", 2, 20), parked], [sent("a", 2, 20), parked]])
    == ["a 1-1 failed"]
}

test "a message that's renamed to look like earlier mail is still its own message" {
  earlier = sent("b", 2, 20)
  expect stories([[file("a", 1, 10), earlier], [file("b", 1, 10), earlier], [earlier]])
    == ["a 0-1 untraced"]
}

// The state and path of the first listing's first message, after a listing with a glimpse of "a".
fn after_glimpse(first: List<File>, finished: [File], role: Role) -> Text {
  var taken = survey_of([first])
  glimpses: Glimpses = Map.of_pairs([("a", Glimpse { folder: "{role}", name: "a.retry1", role })])
  record_sample(edit taken, finished, glimpses)
  (seen, ledger) = (taken.seen, taken.ledger)
  mail = ledger.owner(seen, first[0].fingerprint) else panic("the file was listed")
  "{ledger.path(seen, mail)}: {ledger.state(seen, mail)}"
}

test "a finished name that couldn't be looked up still traces a known message" {
  first = each(file("a", 1, 10), sent("a", 1, 10))
  expect after_glimpse([first], [], :sent) == "sent/a.retry1: sent"
  expect after_glimpse([first], [sent("z", 1, 10)], :sent) == "sent/z: sent"
  expect after_glimpse([first], [sent("a", 2, 20)], :failed) == "failed/a.retry1: failed"
  expect after_glimpse([file("b", 1, 10)], [], :sent) == "spool/b: untraced"
}

test "a finished name that turned out to be other mail's doesn't make a message sent" {
  (own, other) = (file("z", 1, 10), sent("a", 2, 20))
  var taken = survey_of([[own, other], [file("a", 1, 10), other]])
  glimpses: Glimpses = Map.of_pairs([("a", Glimpse { folder: "sent", name: "a", role: :sent })])
  record_sample(edit taken, [sent("a.retry1", 2, 20)], glimpses)
  expect taken.ledger.state(taken.seen, :queued(0)) == :untraced
}

type Slot = Int where 0 <= it < 4

type Step =
  | write(Role)
  | move(Slot, Role)
  | rename(Slot, Role)  // To an unrelated name.
  | rewrite(Slot, Role)
  | duplicate(Slot, Role)
  | remove(Slot)
  | list

// The mailer numbers its messages, so it knows which is which without looking at their files.
data Held { number: Int, file: File }

fn placed(one: File, role: Role) -> File { File { ..one, folder: role.name, role } }

// Returns the listings. Between two, no message gets both an unrelated name and a new file, and
// one with several files keeps its name, since nothing would be left to recognize it by.
fn play(steps: [Step]) -> List<List<Held>> {
  var held = List<Held>(), listings = List<List<Held>>(), changed = Set<Int>()
  for clock, step in steps {
    match step {
      :write(role) =>
        held.push(Held { number: clock, file: placed(file("m{clock}", clock, clock), role) })
      :move(slot, role) => if slot < held.size { held[slot].file = placed(held[slot].file, role) }
      :rename(slot, role) => if held.get(slot) is some(one)
          and not changed.has(one.number)
          and held.count(other => other.number == one.number) == 1 {
        changed.add(one.number)
        held[slot].file =
          placed(File { ..file("moved{clock}", 0, 0), fingerprint: one.file.fingerprint }, role)
      }
      :rewrite(slot, role) | :duplicate(slot, role) => if held.get(slot) is some(one)
          and not changed.has(one.number) {
        changed.add(one.number)
        held.push(Held { ..one, file: placed(file("{one.file.name}.retry", clock, clock), role) })
        if step is :rewrite(_, _) { held.remove(slot) }
      }
      :remove(slot) => if slot < held.size { held.remove(slot) }
      :list => {
        listings.push(held)
        changed.clear()
      }
    }
  }

  listings + [held]
}

fn holds(listing: [Held], number: Int, role: Role) -> Bool {
  listing.any(one => one.number == number and one.file.role == role)
}

// A message is the first that fits of waiting, failed, sent and untraced.
fn state_in(listing: [Held], number: Int) -> State {
  if holds(listing, number, :spool) { return :waiting }
  if holds(listing, number, :failed) { return :failed }
  if holds(listing, number, :sent) { :sent } else { :untraced }
}

fn count_states(states: [State]) -> Tally {
  Tally {
    sent: states.count(one => one == :sent),
    failed: states.count(one => one == :failed),
    untraced: states.count(one => one == :untraced),
  }
}

// Whether a message was old enough at any listing that had it in the spool. Its date is the
// earliest among its files in the first listing that has it, and listings are ten seconds apart.
fn was_late(listings: [List<Held>], number: Int, min_age: Duration) -> Bool {
  var written: Moment? = none
  for at, listing in listings {
    own = listing.filter(one => one.number == number)
    earliest = own.map(one => one.file.date()).min() else continue
    date = written else earliest
    if holds(listing, number, :spool) and today + 10s * at - date >= min_age { return true }
    written = date
  }

  false
}

fn check_outcomes(listings: [List<Held>], older_than: Duration?) {
  taken = survey_of(listings.map(listing => listing.map(one => one.file)), older_than)
  (seen, ledger) = (taken.seen, taken.ledger)
  var known = Map<Int, Mail>(), queued = List<State>(), quick = List<State>()
  for at, listing in listings {
    for one in listing {
      mail = ledger.owner_or_panic(seen, one.file.fingerprint)
      state = state_in(listings[listings.size - 1], one.number)
      expect ledger.state(seen, mail) == state
      if known.get(one.number) is some(earlier) {
        expect mail == earlier
        continue
      }

      expect not known.values().has(mail)
      known[one.number] = mail
      if listings.find_where(each => holds(each, one.number, :spool)) is some(arrived) {
        expect mail is :queued(index) and seen.messages[index].first == arrived
        is_young = older_than is some(min_age) and not was_late(listings, one.number, min_age)
        if is_young { quick.push(state) } else { queued.push(state) }
      } else if at > 0 {
        quick.push(state)
      }
    }
  }

  outcomes = ledger.outcomes(seen)
  expect (outcomes.departed, outcomes.unseen) == (count_states(queued), count_states(quick))
  expect outcomes.failed_paths.size == outcomes.departed.failed + outcomes.unseen.failed
  expect flow.intervals(seen).sum(one => one.departed) == queued.count(state => state != :waiting)
}

test "the outcomes agree with the mailer's own records" (first: Role, steps: List<Step>) {
  check_outcomes(play([Step.write(:spool), Step.write(first)] + steps), none)
}

// The mailer's clock starts at 0, and the first listing counts what it had written by this second.
type Cutoff = Int where -25 <= it <= 10

test "they agree for late mail too" (first: Role, steps: List<Step>, cutoff: Cutoff) {
  listings = play([Step.write(:spool), Step.write(first)] + steps)
  check_outcomes(listings, today - Moment.from_seconds(cutoff))
}

test "young mail is left out unless it was last seen finished" {
  young = dated("a", 1, 0s)
  (done, bounced) = (placed(young, :sent), placed(young, :failed))
  (later, is_left_out): (List<List<File>>, Bool) = each(
    ([[young]], true),
    ([[]], true),
    ([[young, done]], true),
    ([[bounced], [young]], true),
    ([[done]], false),
    ([[bounced]], false),
    ([[done], []], false),
  )

  first: List<List<File>> = [[young]]
  taken = survey_of(first + later, 1m)
  expect taken.ledger.is_left_out(taken.seen, :queued(0)) == is_left_out
}

type Written = Int where 0 <= it < 5
type Clue = rewritten | rewritten_beside | glimpsed | put_back

// Three messages of these dates, in the order that they're listed, which then come to share an id.
fn namesakes(dates: [Written], role: Role) -> List<List<File>> {
  ["m", "m.retry"].map(stem => {
    List.filled_by(dates.size, n => placed(file("{stem}{n}", n, dates[n]), role))
  })
}

test "a file that could be any of several messages is the oldest's, in any order" (
  dates: [Written; 3],
  clue: Clue,
) {
  before = namesakes(dates, if clue is :put_back { :failed } else { :spool })
  fresh = file("m", 99, 90)
  after: List<List<File>> = match clue {
    :rewritten | :put_back => [[fresh]]
    :rewritten_beside => [before[1] + [fresh], [fresh]]
    :glimpsed => [[]]
  }

  var seen = survey_of(before + after).seen
  if clue is :glimpsed {
    seen.add_glimpses(Map.of_pairs([("m", Glimpse { folder: "spool", name: "m" })]))
  }

  waiting = seen.messages.filter(message => message.last == seen.latest())
  expect waiting.map(message => message.written?.seconds()) == [dates.min().map(date => Int(date))]
}

fn dates_after(dates: [Written], rewritten: List<File>) -> Map<Text, Moment?> {
  seen = survey_of(namesakes(dates, :spool) + [rewritten]).seen
  Map.of(seen.messages, message => (message.file.name, message.written))
}

test "namesakes that are all rewritten get the same files in any order" (dates: [Written; 3]) {
  rewritten = List.filled_by(3, n => file("m.try{n}", 90 + n, 90))
  expect dates_after(dates.reversed(), rewritten) == dates_after(dates, rewritten)
  expect dates_after(dates, rewritten.reversed()) == dates_after(dates, rewritten)
}
