// Says whether the queue is draining, and if so when it should be empty.
import ./flow { Interval }
import ./listing { Headcount }

pub type Forecast =
  | empty
  | growing
  | level
  | failing  // It fell, but by no more than the messages that failed.
  | stalled  // It's smaller than it was, but has stopped shrinking.
  | unclear  // The count fell, but the listings may be out by as much.
  | draining(seconds_left: Int)

// `elapsed_ms` is the time from the first listing to the last, and `failed` is how many of the
// departures failed.
//
// The count of messages can fall while the queue doesn't, since a slow listing counts too many, and
// a message can be missed or taken for another. So the listings' headcounts have to bear it out.
pub fn predict(
  intervals: [Interval],
  headcounts: [Headcount],
  elapsed_ms: Int,
  failed: Size,
) -> Forecast {
  require intervals.size > 0, headcounts.size == intervals.size + 1, elapsed_ms > 0

  spec first = intervals[0].earlier
  spec last = intervals[intervals.size - 1].later
  spec third = intervals.size * 2 / 3
  spec most_left = headcounts[intervals.size].most

  // A time is given exactly when messages are left, and both counts fell over the whole survey and
  // over its last third, with at least half of the whole fall beyond doubt, and not all from
  // failure.
  claim (result is :draining(_))
    == (0 < last < first - failed
      and last < intervals[third].earlier
      and most_left < headcounts[third].fewest
      and 2 * (headcounts[0].fewest - most_left) >= first - last)

  // However the messages were counted, no time is given unless the spool has lost names.
  claim if result is :draining(_) { most_left < headcounts[0].fewest }
  claim (result is :failing) == (0 < first - last <= failed)
  claim (result is :empty) == (last == 0 and result is not :failing)

  // A queue that would have held its size, had the failed mail stayed in it, never gets good news.
  claim if failed > 0 and last + failed >= first and first > 0 {
    result is not (:draining(_) | :empty)
  }

  // It's the first whole second by which the survey's net rate would clear what's left.
  claim if result is :draining(seconds) {
    seconds > 0
      and (first - last) * 1000 * seconds >= last * elapsed_ms
      and (first - last) * 1000 * (seconds - 1) < last * elapsed_ms
  }

  at_start = intervals[0].earlier
  recent = intervals.size - intervals.size.ceil_div(3)
  left = intervals[intervals.size - 1].later
  if 0 < at_start - left <= failed { return :failing }
  if left == 0 { return :empty }
  if left > at_start { return :growing }
  if left == at_start { return :level }
  if left >= intervals[recent].earlier { return :stalled }

  most = headcounts[intervals.size].most
  sure_fall = headcounts[0].fewest - most
  if most >= headcounts[recent].fewest or 2 * sure_fall < at_start - left { return :unclear }
  :draining((left * elapsed_ms).ceil_div((at_start - left) * 1000))
}

// If departures only kept pace with random arrivals, the count would still wander, with a variance
// of twice the arrivals. Returns whether its change is within two standard deviations of that.
pub fn may_be_chance(arrived: Int, departed: Int) -> Bool {
  (departed - arrived).pow(2) < 4 * 2 * arrived
}
