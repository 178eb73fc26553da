import ./listing { File }
import ./samples { file, history_of }

// Names some messages from the oldest to the youngest. "late" has the earliest date but comes in
// the second listing, and "undated" is dated in the future.
fn names_by<K: Ordered>(key: fn(Message) -> K) -> List<Text> {
  first: List<File> = [file("fresh", 1, 30), file("undated", 2, 1 << 40), file("stale", 3, 20)]
  history_of([first, [file("late", 4, 10)]]).messages.sorted_by(key).map(one => one.first_name)
}

test "a place in line goes by the listing before the date" {
  expect names_by(at_oldest) == ["undated", "stale", "fresh", "late"]
  expect names_by(at_youngest) == ["stale", "fresh", "undated", "late"]
}

test "a tie for a file goes by the date alone" {
  expect names_by(by_date) == ["undated", "late", "stale", "fresh"]
}
