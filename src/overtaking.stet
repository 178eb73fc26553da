// Finds the messages that keep being overtaken.
import ./history { History, Message }

// Parallel workers often overtake a message once.
const min_intervals = 2

// `overtakers` younger messages departed ahead of this one, in `intervals` different intervals.
pub data PassedOver { message: Message, intervals: Int, overtakers: Int }

// Orders messages by the listing that first had them, and then by their dates.
type Seniority = (Int, Int)

// Returns the worst cases first.
pub fn passed_over(seen: History) -> List<PassedOver> {
  require seen.listings >= 1
  claim every one in result { one.message.last == seen.listings - 1 and one.intervals >= 2 }

  departures = List.filled_by(seen.listings - 1, listing => departures_after(seen, listing))
  var found = List<PassedOver>()
  for message in seen.messages {
    if message.last != seen.listings - 1 { continue }
    own = at_youngest(message)
    younger = departures.map(left => left.size - left.partition_point(other => other <= own))
    intervals = younger.count(count => count > 0)
    if intervals >= min_intervals {
      found.push(PassedOver { message, intervals, overtakers: younger.sum() })
    }
  }

  found.sort_by(one => (-one.overtakers, at_youngest(one.message), one.message.file.name[..]))
  found
}

fn departures_after(seen: History, listing: Int) -> List<Seniority> {
  var departed = List<Seniority>()
  for message in seen.messages {
    if message.last == listing { departed.push(at_oldest(message)) }
  }

  departed.sort()
  departed
}

// A message with no usable date gets the benefit of the doubt on each side, so it neither overtakes
// nor is overtaken by one that came in the same listing.
fn at_oldest(message: Message) -> Seniority {
  (message.first, message.written?.micros() else Int.min_value())
}

fn at_youngest(message: Message) -> Seniority {
  (message.first, message.written?.micros() else Int.max_value())
}
