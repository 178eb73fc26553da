// Says whether the queue is draining, and if so when it should be empty.
import ./flow { Interval }

pub type Forecast =
  | empty
  | growing
  | level
  | stalled  // It's smaller than it was, but has stopped shrinking.
  | draining(seconds_left: Int)

// `elapsed_ms` is the time from the first listing to the last.
pub fn predict(intervals: [Interval], elapsed_ms: Int) -> Forecast {
  require intervals.size > 0, elapsed_ms > 0

  spec first = intervals[0].earlier
  spec last = intervals[intervals.size - 1].later

  // A time is given exactly when messages are left, and the count fell both over the whole survey
  // and over its last third.
  claim (result is :draining(_))
    == (0 < last < first and last < intervals[intervals.size * 2 / 3].earlier)
  claim (result is :empty) == (last == 0)

  // It's the first whole second by which the survey's net rate would clear what's left.
  claim if result is :draining(seconds) {
    seconds > 0
      and (first - last) * 1000 * seconds >= last * elapsed_ms
      and (first - last) * 1000 * (seconds - 1) < last * elapsed_ms
  }

  at_start = intervals[0].earlier
  lately = intervals[intervals.size - intervals.size.ceil_div(3)].earlier
  left = intervals[intervals.size - 1].later
  if left == 0 { return :empty }
  if left > at_start { return :growing }
  if left == at_start { return :level }
  if left >= lately { return :stalled }
  :draining((left * elapsed_ms).ceil_div((at_start - left) * 1000))
}

// If departures only kept pace with random arrivals, the count would still wander, with a variance
// of twice the arrivals. Returns whether its change is within two standard deviations of that.
pub fn may_be_chance(arrived: Int, departed: Int) -> Bool {
  (departed - arrived).pow(2) < 4 * 2 * arrived
}
