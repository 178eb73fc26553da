import ./samples { file, listing_of }

fn names(files: [File]) -> List<Text> {
  listing_of(files).files.values().map(found => found.name).sorted()
}

test "a file that's seen under two names is listed once" {
  expect names([file("a", 1, 10), file("b", 1, 10)]) == ["b"]
}

test "a message that's seen beside its rewritten retry is listed once" {
  expect names([file("a", 1, 10), file("a.retry1", 2, 20)]) == ["a.retry1"]
}

test "two files that only share an inode are two messages" {
  expect names([file("a", 1, 10), file("b", 1, 20)]) == ["a", "b"]
}

test "a file that was replaced can't displace its successor" {
  expect names([file("a", 1, 10), file("a", 2, 20), file("b", 1, 10)]) == ["a", "b"]
}
