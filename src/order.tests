import random
import ./listing { File }
import ./samples { dated, file, history_of, late_history_of }

// Returns messages from the oldest to the newest, with names that say nothing of their ages.
fn backlog(count: Size) -> List<File> {
  List.filled_by(count, n => file("m{(n * 389 % 1009).zero_pad(4)}", n, n))
}

// Serves from the front of `line`, a batch in each interval.
fn serve(line: [File], batch: Size, intervals: Size) -> Finding {
  infer(history_of(List.filled_by(intervals + 1, at => copy line[at * batch..])))
}

test "each order is recognized, even from two listings" {
  intervals = each(1, 5)
  line = backlog(60)
  expect serve(line, 6, intervals).verdict == :fits([:oldest])
  expect serve(line.reversed(), 6, intervals).verdict == :fits([:newest])
  expect serve(line.sorted_by(one => one.name[..]), 6, intervals).verdict == :fits([:alphabetical])
}

test "numbered names fit two orders" {
  line = List.filled_by(60, n => file("m{n.zero_pad(2)}", n, n))
  expect serve(line, 6, 5).verdict == :fits([:oldest, :alphabetical])
}

test "files of one age say nothing about age" {
  line = List.filled_by(60, n => file("m{n.zero_pad(2)}", n, 10))
  expect serve(line, 6, 5).verdict == :fits([:alphabetical])
  expect serve(line.reversed(), 6, 5).verdict == :too_little_evidence
}

test "a random mailer fits no order" {
  var line = backlog(200), rng = random.new(each(0..20))
  rng.shuffle(edit line)
  expect serve(line, 20, 5).verdict == :none_fits
}

test "one delivery settles nothing" {
  expect serve(backlog(60), each(0, 1), 1).verdict == :too_little_evidence
}

test "a pile of stuck messages doesn't make the order look like newest first" {
  all = backlog(230)
  expect serve(all[200..] + all[..200], 6, 5).verdict == :fits([:oldest])
  expect serve(all[225..] + all[..225], 1, 5).verdict == :too_little_evidence
}

test "a failed attempt shows the order as well as a delivery does" {
  line = backlog(60)
  listings = List.filled_by(6, at => {
    line[..at * 6].map(one => File { ..one, name: "{one.name}.retry{at}" }) + line[at * 6..]
  })

  expect infer(history_of(listings)).verdict == :fits([:oldest])
}

// Judges 1,000 pairs, of which this many fit oldest first, and this many alphabetically first.
fn verdict_on(oldest: Int, alphabetical: Int, deviation: F64) -> Verdict {
  fits: List<(Order, Int)> = [
    (:oldest, oldest),
    (:newest, 1000 - oldest),
    (:alphabetical, alphabetical),
  ]
  judge(fits.map(((order, agreeing)) => Evidence {
    order,
    agreeing,
    opposing: 1000 - agreeing,
    variance: deviation * deviation,
  }))
}

test "an order has to fit 80% of the pairs" {
  expect verdict_on(800, 500, 10.0) == :fits([:oldest])
  expect verdict_on(200, 500, 10.0) == :fits([:newest])
  expect verdict_on(500, 800, 10.0) == :fits([:alphabetical])
  expect verdict_on(each(799, 700, 201), 799, 10.0) == :none_fits
}

test "an order has to be more than three standard deviations from chance" {
  expect verdict_on(875, 500, 124.0) == :fits([:oldest])
  expect verdict_on(875, 500, 125.0) == :too_little_evidence
}

test "the orders are only ruled out if a fit of 80% would have shown" {
  expect verdict_on(500, 500, 99.0) == :none_fits
  expect verdict_on(500, 500, 101.0) == :too_little_evidence
}

test "a second order is named if it fits within two points of the best" {
  expect verdict_on(900, each(880, 920), 10.0) == :fits([:oldest, :alphabetical])
  expect verdict_on(900, 879, 10.0) == :fits([:oldest])
  expect verdict_on(900, 921, 10.0) == :fits([:alphabetical])
  expect verdict_on(800, 799, 10.0) == :fits([:oldest])
}

test "a message that an earlier listing had is older, whatever the dates say" {
  // The first 30 are dated after the others, which are moved in from elsewhere before any is
  // served.
  all = backlog(60)
  line = all[30..] + all[..30]
  listings = [copy line[..30]] + List.filled_by(6, at => copy line[at * 10..])
  finding = infer(history_of(listings))
  expect finding.verdict == :fits([:oldest])
  expect finding.evidence[0].opposing == 0
}

test "alphabetical order goes by the name that a message had first" {
  // The mailer renames each message that it tries, to a name that sorts before the last one's.
  line = backlog(60).sorted_by(one => one.name[..])
  tried = List.filled_by(
    60,
    n => file("tried{999 - n}", line[n].fingerprint.inode, line[n].fingerprint.inode),
  )
  listings = List.filled_by(6, at => tried[..at * 6] + line[at * 6..])
  expect infer(history_of(listings)).verdict == :fits([:alphabetical])
}

type Small = Int where 0 <= it <= 3

test "counting pairs in one pass agrees with trying each" (stays: List<(Small, Small, Small)>) {
  waits = stays.map(((a, b, second)) => Wait {
    first: min(a, b),
    last: max(a, b),
    is_taken: max(a, b) < 3,
    seniority: (0, second),
    name: "",
  })

  var agreeing = 0, opposing = 0
  for taken in waits {
    for left in waits {
      if not (left.first <= taken.last < left.last) { continue }
      if taken.seniority < left.seniority { agreeing += 1 }
      if taken.seniority > left.seniority { opposing += 1 }
    }
  }

  counted = count_pairs(:oldest, waits, 4, (a, b) => a.seniority < b.seniority)
  expect (counted.agreeing, counted.opposing) == (agreeing, opposing)
}

// A message that's listed from `first` to `last` of four listings, and may be renamed in between.
// One with no date is dated in the future.
data Stay { first: Small, last: Small, renamed: Small?, date: Small?, name: Small }
  where first <= last

// The last listing in which it was untouched.
fn Stay.turn(self) -> Int {
  if @renamed is some(at) and @first < at <= @last { at - 1 } else { @last }
}

fn listings_of(stays: [Stay]) -> List<List<File>> {
  var listings = List.filled(4, List<File>())
  for n, stay in stays {
    for at in stay.first..=stay.last {
      name = if at > stay.turn() { "moved{9 - stay.name}" } else { "m{stay.name}" }
      one = file(name, n, stay.date else 999_999)
      listings[at].push(File { ..one, id: "{n}/{name}", folder: "{n}" })
    }
  }

  listings
}

test "the evidence agrees with comparing every pair in the listings" (stays: List<Stay>) {
  finding = infer(history_of(listings_of(stays)))
  counted =
    stays.filter(stay => stay.date is not none and (finding.counts_unmoved or stay.turn() < 3))
  var older = 0, younger = 0, before = 0, after = 0, twelve_variances = 0
  for listing in 0..3 {
    taken = counted.filter(stay => stay.turn() == listing)
    left = counted.filter(stay => stay.first <= listing < stay.turn())
    twelve_variances += taken.size * left.size * (taken.size + left.size + 1)
    for one in taken {
      age = one.first * 4 + (one.date else 0)
      older += left.count(other => age < other.first * 4 + (other.date else 0))
      younger += left.count(other => age > other.first * 4 + (other.date else 0))
      before += left.count(other => one.name < other.name)
      after += left.count(other => one.name > other.name)
    }
  }

  expect finding.evidence.map(one => (one.order, one.agreeing, one.opposing))
    == [(:oldest, older, younger), (:newest, younger, older), (:alphabetical, before, after)]
  expect finding.evidence.all(one => (one.variance * 12.0).round() == F64(twelve_variances))
}

// The pairs that fit oldest first and those that don't, among mail that's a minute old.
fn late_pairs(listings: [List<File>]) -> (Int, Int) {
  oldest = infer(late_history_of(listings, 1m)).evidence[0]
  (oldest.agreeing, oldest.opposing)
}

test "a message is no evidence until it comes of age" {
  (early, late, young) = (dated("a", 1, 2h), dated("b", 2, 1h), dated("c", 3, 50s))
  expect late_pairs([[early, late, young], [early, late]]) == (0, 0)
  expect late_pairs([[early, late, young], [late, young], [young]]) == (2, 0)
}

test "a message that was only retried while it was young is still in line" {
  (late, young, retry) = (dated("a", 1, 1h), dated("b", 2, 50s), dated("b.retry1", 2, 50s))
  expect late_pairs([[late, young], [late, retry], [retry]]) == (1, 0)
  expect late_pairs([[late, young], [late, young], [late, retry]]) == (0, 1)
}

test "a message that comes of age is still ahead of one that came after it" {
  (young, moved_in) = (dated("a", 1, 40s), dated("b", 2, 1h))
  expect late_pairs([[young], [young, moved_in], [young, moved_in], [moved_in]]) == (1, 0)
}
