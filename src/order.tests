import random
import ./listing { File }
import ./samples { file, history_of }

// Returns messages from the oldest to the newest, with names that say nothing of their ages.
fn backlog(count: Size) -> List<File> {
  List.filled_by(count, n => file("m{(n * 389 % 1009).zero_pad(4)}", n, n))
}

// Serves from the front of `line`, a batch in each interval.
fn serve(line: [File], batch: Size, intervals: Size) -> Finding {
  infer(history_of(List.filled_by(intervals + 1, at => copy line[at * batch..])))
}

test "each order is recognized, even from two listings" {
  intervals = each(1, 5)
  line = backlog(60)
  expect serve(line, 6, intervals).verdict == :fits([:oldest])
  expect serve(line.reversed(), 6, intervals).verdict == :fits([:newest])
  expect serve(line.sorted_by(one => one.name[..]), 6, intervals).verdict == :fits([:alphabetical])
}

test "numbered names fit two orders" {
  line = List.filled_by(60, n => file("m{n.zero_pad(2)}", n, n))
  expect serve(line, 6, 5).verdict == :fits([:oldest, :alphabetical])
}

test "files of one age say nothing about age" {
  line = List.filled_by(60, n => file("m{n.zero_pad(2)}", n, 10))
  expect serve(line, 6, 5).verdict == :fits([:alphabetical])
  expect serve(line.reversed(), 6, 5).verdict == :too_little_evidence
}

test "a random mailer fits no order" {
  var line = backlog(200), rng = random.new(each(0..20))
  rng.shuffle(edit line)
  expect serve(line, 20, 5).verdict == :none_fits
}

test "one delivery settles nothing" {
  expect serve(backlog(60), each(0, 1), 1).verdict == :too_little_evidence
}

test "a pile of stuck messages doesn't make the order look like newest first" {
  all = backlog(230)
  expect serve(all[200..] + all[..200], 6, 5).verdict == :fits([:oldest])
  expect serve(all[225..] + all[..225], 1, 5).verdict == :too_little_evidence
}

test "a failed attempt shows the order as well as a delivery does" {
  line = backlog(60)
  listings = List.filled_by(6, at => {
    line[..at * 6].map(one => File { ..one, name: "{one.name}.retry{at}" }) + line[at * 6..]
  })

  expect infer(history_of(listings)).verdict == :fits([:oldest])
}

type Small = Int where 0 <= it <= 3

test "counting pairs in one pass agrees with trying each" (stays: List<(Small, Small, Small)>) {
  waits = stays.map(((a, b, second)) => Wait {
    first: min(a, b),
    last: max(a, b),
    is_taken: max(a, b) < 3,
    written: Moment.from_seconds(second),
    name: "",
  })

  var agreeing = 0, opposing = 0
  for taken in waits {
    for left in waits {
      if not (left.first <= taken.last < left.last) { continue }
      if taken.written < left.written { agreeing += 1 }
      if taken.written > left.written { opposing += 1 }
    }
  }

  counted = count_pairs(:oldest, waits, 4, (a, b) => a.written < b.written)
  expect (counted.agreeing, counted.opposing) == (agreeing, opposing)
}
