// Says which of two messages is older. Each function gives a key that's lower for the older one.
//
// They differ in whether the listing that first had a message counts, and in where they put one
// whose age is unknown. Each caller takes the one that can't turn that doubt into a wrong finding.
import ./history { Message }

// A message's place in line: the listing that first had it, and then its date.
pub type Seniority = (Int, Int)

// With no date, a message goes ahead of those that came in the same listing.
pub fn at_oldest(message: Message) -> Seniority { (message.first, by_date(message)) }

// With no date, it goes behind them. For a message that has one, this is the same as `at_oldest`.
pub fn at_youngest(message: Message) -> Seniority {
  (message.first, message.written?.micros() else Int.max_value())
}

// Where a file could be any of several messages, the oldest by this key gets it, so that the order
// of the folders doesn't decide, and late mail isn't hidden. The listing is left out, since mail
// can be late when it arrives. A message with no date may be late, so it comes first.
pub fn by_date(message: Message) -> Int { message.written?.micros() else Int.min_value() }
