import ./samples { dated, late_history_of, timings_of }

// For each message, the listings that count it. They're ten seconds apart.
fn counted_in(listings: [List<File>], min_age: Duration) -> List<List<Int>> {
  late_history_of(listings, min_age).messages.map(message => {
    List.filled_by(listings.size, at => Int(at)).filter(at => message.is_waiting(at))
  })
}

fn stays(age: Duration, min_age: Duration) -> List<Int> {
  counted_in(List.filled(4, [dated("a", 1, age)]), min_age)[0]
}

test stays {
  60s, 1m       => [0, 1, 2, 3]
  60s, 60001ms  => [1, 2, 3]
  40s, 1m       => [2, 3]
  29s, 1m       => []
  0s - 60s, 20s => [2, 3]        // Dated a little ahead, so it's as old as it's been watched.
  0s - 61s, 1h  => [0, 1, 2, 3]  // Its age is unknown.
}

test "a message that leaves too young is never counted, however long ago that was" {
  expect counted_in([[dated("a", 1, 55s)], [], [], []], 1m) == [[]]
}

test "a message that's rewritten keeps its age" {
  retry = dated("a.retry1", 2, 0s)
  expect counted_in([[dated("a", 1, 1h)], [retry], [retry]], 1m) == [[0, 1, 2]]
  expect counted_in([[dated("a", 1, 45s)], [retry], [retry]], 1m) == [[2]]
}

test "a message that comes back came of age while it was missing" {
  one = dated("a", 1, 45s)
  expect counted_in([[one], [], [], [one]], 1m) == [[2, 3]]
}

test "the time that a listing takes makes no message older" {
  start = timings_of(1)[0]
  timings: List<Timing> = [
    Timing { ..start, ended: start.began + 20s },
    Timing { date: start.date + 30s, began: start.began + 30s, ended: start.began + 50s },
  ]

  // It was written as the first listing ended, and may have left as the second began.
  one = dated("a", 1, 0s - 20s)
  min_age = each(10s, 11s)
  var seen = History()
  for at, timing in timings {
    seen.record([one], timing.date + 20s)
    seen.leave_out_young(min_age, timings[..=at])
  }

  expect seen.messages[0].is_waiting(1) == (min_age == 10s)
}
