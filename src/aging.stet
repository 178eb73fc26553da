// Decides when each message is old enough to be counted.
part of history

// Leaves the messages that are younger than `min_age` out of the latest listing's count. They're
// still followed, so that a retry can't make one look new. `timings` has one for each listing.
pub fn History.leave_out_young(edit self, min_age: Duration, timings: [Timing]) {
  require @listings >= 1, timings.size == @listings

  // A missing message ages too, since it may come back.
  now = @listings - 1
  for edit message in @messages {
    if message.counted_from == now
        and message.is_younger_than(min_age, timings[message.first], timings[now]) {
      message.counted_from = @listings
    }
  }
}

// A listing can take seconds, so this is the least that the age can be when it meets the message.
// Whatever its date says, a message is at least as old as the time that it's been watched.
fn Message.is_younger_than(self, min_age: Duration, first: Timing, now: Timing) -> Bool {
  written = @written else return false
  max(now.date - written, now.began - first.ended) < min_age
}
