import ./listing { File }
import ./samples { dated, file, history_of, late_history_of }

fn summary(listings: [List<File>]) -> List<Text> { summary_of(history_of(listings)) }

fn summary_of(seen: History) -> List<Text> {
  passed_over(seen).map(one => "{one.message.file.name}: {one.overtakers} in {one.intervals}")
}

fn files(numbers: [Int]) -> List<File> { numbers.map(n => file("m{n}", n, n)) }

test "nobody is overtaken when the oldest go first" {
  expect summary([files([1, 2, 3, 4]), files([2, 3, 4, 5]), files([4, 5])]).is_empty()
}

test "the most overtaken come first, and once isn't enough" {
  expect summary([files([1, 2, 3, 4, 5, 6]), files([1, 3, 5, 6]), files([1, 3, 5])])
    == ["m1: 3 in 2", "m3: 2 in 2"]
}

test "a message that left in the end isn't reported" {
  expect summary([files([1, 2, 3]), files([1, 2]), files([1]), []]).is_empty()
}

test "a rewritten retry keeps its place in line" {
  retry = file("m1.retry", 9, 50)
  expect summary([files([1, 2, 3]), [retry, file("m3", 3, 3)], [retry]]) == ["m1.retry: 2 in 2"]
}

test "a later arrival overtakes, even with an older date, and ties are named oldest first" {
  expect summary([files([8, 9]), files([8, 9, 1]), files([8, 9, 2]), files([8, 9])])
    == ["m8: 2 in 2", "m9: 2 in 2"]
}

type Small = Int where 0 <= it <= 3

// A message with no date is dated in the future.
data Stay { first: Small, last: Small, date: Small? } where first <= last

fn Stay.is_younger_than(self, other: Stay) -> Bool {
  @first > other.first
    or (@first == other.first and @date is some(a) and other.date is some(b) and a > b)
}

test "it agrees with comparing every pair" (stays: List<Stay>) {
  var listings = List.filled(4, List<File>()), expected = List<Text>()
  for n, stay in stays {
    for at in stay.first..=stay.last { listings[at].push(file("m{n}", n, stay.date else 999_999)) }
    ahead = stays.filter(other => other.last < 3 and other.is_younger_than(stay))
    intervals = Set.of(ahead.map(other => other.last)).size
    if stay.last == 3 and intervals >= 2 { expected.push("m{n}: {ahead.size} in {intervals}") }
  }

  expect summary(listings).sorted() == expected.sorted()
}

test "young mail overtakes nobody" {
  (stuck, a, b) = (dated("stuck", 1, 1h), dated("a", 2, 30s), dated("b", 3, 20s))
  listings: List<List<File>> = [[stuck, a, b], [stuck, b], [stuck]]
  expect summary_of(late_history_of(listings, 30s)) == ["stuck: 2 in 2"]
  expect summary_of(late_history_of(listings, 31s)).is_empty()
}

test "a message is only overtaken once it has come of age" {
  stuck = dated("stuck", 0, 0s)
  listings = List.filled_by(6, at => [stuck] + if 0 < at < 5 { files([at]) } else { files([]) })
  expect summary_of(late_history_of(listings, 10s)) == ["stuck: 4 in 4"]
  expect summary_of(late_history_of(listings, 30s)) == ["stuck: 2 in 2"]
  expect summary_of(late_history_of(listings, 1m)).is_empty()
}

test "a message that comes of age doesn't overtake one that came after it" {
  (a, b, moved_in) = (dated("a", 1, 40s), dated("b", 2, 40s), dated("c", 3, 1h))
  all: List<File> = [a, b, moved_in]
  expect summary_of(late_history_of([[a, b], all, all, [b, moved_in], [moved_in]], 1m)).is_empty()
}
