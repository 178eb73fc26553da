// Finds the messages that keep being overtaken.
import ./history { History, Message }
import ./seniority { Seniority, at_oldest, at_youngest }

// Parallel workers often overtake a message once.
const min_intervals = 2

// `overtakers` younger messages departed ahead of this one, in `intervals` different intervals.
pub data PassedOver { message: Message, intervals: Int, overtakers: Int }

// Two messages of one listing can only be compared if both have a date.
spec fn is_younger(one: Message, than: Message) -> Bool {
  one.first > than.first
    or (one.first == than.first and one.written is some(a) and than.written is some(b) and a > b)
}

// How many younger messages departed after this listing, if both were old enough to count by then.
spec fn overtakers_after(listing: Int, message: Message, messages: [Message]) -> Int {
  if listing < message.counted_from { return 0 }
  messages.count(other => {
    other.last == listing and other.counted_from <= listing and is_younger(other, message)
  })
}

// The same, for each interval.
spec fn overtakers_of(message: Message, seen: History) -> [Int] {
  range_list(0, seen.listings - 1).map(listing => overtakers_after(listing, message, seen.messages))
}

spec fn is_passed_over(message: Message, seen: History) -> Bool {
  message.last == seen.latest() and overtakers_of(message, seen).count(count => count > 0) >= 2
}

spec fn is_true_of(one: PassedOver, seen: History) -> Bool {
  seen.messages.has(one.message)
    and is_passed_over(one.message, seen)
    and one.intervals == overtakers_of(one.message, seen).count(count => count > 0)
    and one.overtakers == overtakers_of(one.message, seen).sum()
}

spec fn has_seen_one_leave(message: Message, messages: [Message]) -> Bool {
  any other in messages {
    message.first <= other.first <= other.last < message.last
      and message.is_waiting(other.last)
      and other.is_waiting(other.last)
  }
}

proof fn an_overtaker_has_left(message: Message, seen: History) {
  require is_passed_over(message, seen)
  claim has_seen_one_leave(message, seen.messages)

  counts = overtakers_of(message, seen)
  count_range(counts, count => count > 0)
}

// Returns the worst cases first.
pub fn passed_over(seen: History) -> List<PassedOver> {
  require seen.listings >= 1
  claim every one in result { one.message.last == seen.latest() and one.intervals >= 2 }

  // Those that are reported are just the ones that were passed over, with their true counts.
  claim every one in result { is_true_of(one, seen) }
  claim every message in seen.messages {
    not is_passed_over(message, seen) or any one in result { one.message == message }
  }

  claim result.size == seen.messages.count(message => is_passed_over(message, seen))
  claim every at in 1..result.size { result[at - 1].overtakers >= result[at].overtakers }

  // No message is called passed over unless one that came no earlier left while it was waiting.
  claim every one in result { has_seen_one_leave(one.message, seen.messages) }

  departures = List.filled_by(seen.listings - 1, listing => departures_after(seen, listing))
  var found = List<PassedOver>()
  for at, message in seen.messages {
    invariant every one in found { is_true_of(one, seen) }
    invariant every earlier in seen.messages[..at] {
      not is_passed_over(earlier, seen) or any one in found { one.message == earlier }
    }

    invariant found.size == seen.messages[..at].count(earlier => is_passed_over(earlier, seen))

    if message.last != seen.latest() { continue }
    own = at_youngest(message)
    younger = List.filled_by(departures.size, listing => {
      if message.is_waiting(listing) { count_above(departures[listing], own) } else { 0 }
    })

    prove every listing, count in younger {
      count == overtakers_after(listing, message, seen.messages)
    }

    prove younger == overtakers_of(message, seen)
    intervals = younger.count(count => count > 0)
    if intervals >= min_intervals {
      found.push(PassedOver { message, intervals, overtakers: younger.sum() })
    }
  }

  found.sort_by(one => (-one.overtakers, at_youngest(one.message), one.message.file.name[..]))
  prove every one in found { has_seen_one_leave(one.message, seen.messages) } by {
    an_overtaker_has_left(one.message, seen)
  }

  found
}

// Departures are taken at their oldest, and waiting messages at their youngest. So one with no date
// neither overtakes nor is overtaken by one that came in the same listing.
fn departures_after(seen: History, listing: Int) -> List<Seniority> {
  claim result.is_sorted()
  claim every message in seen.messages {
    listing < message.counted_from
      or result.count(other => other > at_youngest(message))
        == overtakers_after(listing, message, seen.messages)
  }

  var departed = List<Seniority>()
  for at, message in seen.messages {
    invariant every waiting in seen.messages {
      listing < waiting.counted_from
        or departed.count(other => other > at_youngest(waiting))
          == overtakers_after(listing, waiting, seen.messages[..at])
    }

    if message.last == listing and message.is_counted() { departed.push(at_oldest(message)) }
  }

  departed.sort()
  departed
}

fn count_above(sorted: [Seniority], own: Seniority) -> Int {
  proved require sorted.is_sorted()
  claim result == sorted.count(other => other > own)

  sorted.size - sorted.partition_point(other => other <= own)
}
