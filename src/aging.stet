// Decides when each message is old enough to be counted.
part of history

// Leaves the messages that are younger than `min_age` out of the latest listing's count. They're
// still followed, so that a retry can't make one look new. `timings` has one for each listing.
pub fn History.leave_out_young(edit self, min_age: Duration, timings: [Timing]) {
  require @listings >= 1, timings.size == @listings
  claim @listings == old @listings and identical(@owners, old @owners)
  claim @messages.size == old @messages.size

  // A message that's counted stays so, and nothing else about any message changes.
  claim every index, before in old @messages {
    spec latest = @latest()
    spec is_young = before.counted_from == latest and not before.is_of_age(min_age, timings, latest)
    @messages[index]
      == Message { ..before, counted_from: if is_young { @listings } else { before.counted_from } }
  }

  // A missing message ages too, since it may come back.
  now = @latest()
  for edit message in @messages {
    if message.counted_from == now
        and message.is_younger_than(min_age, timings[message.first], timings[now]) {
      message.counted_from = @listings
    }
  }
}

// A listing can take seconds, so this is the least that the age can be when it meets the message.
// Whatever its date says, a message is at least as old as the time that it's been watched.
fn Message.is_younger_than(self, min_age: Duration, first: Timing, now: Timing) -> Bool {
  written = @written else return false
  max(now.date - written, now.began - first.ended) < min_age
}

// Its age is unknown, or at this listing its date or the time that it's been watched is enough.
pub spec fn Message.is_of_age(self, min_age: Duration, timings: [Timing], listing: Int) -> Bool {
  written = @written else return true
  0 <= listing < timings.size
    and @first < timings.size
    and (timings[listing].date - written >= min_age
      or timings[listing].began - timings[@first].ended >= min_age)
}

// It's counted from the first of these listings at which it was of age, if there has been one.
pub spec fn Message.is_counted_once_of_age(self, min_age: Duration, timings: [Timing]) -> Bool {
  (@counted_from == timings.size or @is_of_age(min_age, timings, @counted_from))
    and every listing in @first..@counted_from { not @is_of_age(min_age, timings, listing) }
}
