// Counts what came and went between listings.
import ./history { History, Message }

// Each number is counted by itself, and none is worked out from the others.
pub type Interval {
  pub readonly earlier: Size,
  pub readonly arrived: Size,
  pub readonly departed: Size,
  pub readonly retried: Size,
  pub readonly later: Size,
}
  claim @earlier + @arrived - @departed == @later

  // No message counts as both retried and departed.
  claim @retried + @departed <= @earlier

// Returns the interval after each listing but the last.
pub fn intervals(seen: History) -> List<Interval> {
  require seen.listings >= 1
  claim result.size == seen.listings - 1
  claim every start, one in result { describes(one, seen.messages, start) }

  List.filled_by(seen.listings - 1, start => interval_after(seen.messages, start))
}

// Only a message that's never seen again has departed. One that's retried is in both listings. One
// that's too young is in no count, and arrives when it comes of age.
spec fn describes(one: Interval, messages: [Message], start: Int) -> Bool {
  one.departed == messages.count(message => message.counted_from <= start and message.last == start)
    and one.arrived
      == messages.count(message => message.counted_from == start + 1 and start < message.last)
    and one.earlier == messages.count(message => message.counted_from <= start <= message.last)
    and one.retried == messages.count(message => {
      message.counted_from <= start < message.last
        and any listing in message.retried_at { listing == start + 1 }
    })
}

fn interval_after(messages: [Message], start: Size) -> Interval {
  proved require every message in messages { message.is_retried_while_waiting() }
  claim describes(result, messages, start)

  Interval {
    earlier: messages.count(message => message.is_waiting(start)),
    arrived: messages.count(message => message.is_counted() and message.counted_from == start + 1),
    departed: messages.count(message => message.is_counted() and message.last == start),
    retried: messages.count(
      message => message.is_waiting(start) and message.retried_at.has(Size(start + 1))
    ),
    later: messages.count(message => message.is_waiting(start + 1)),
  }
}
