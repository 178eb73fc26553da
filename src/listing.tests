import ./samples { file, history_of }

// Names the messages that a first listing with these files holds.
fn names(files: [File]) -> List<Text> {
  history_of([files]).messages.map(message => message.file.name).sorted()
}

test "a file that's seen under two names is listed once" {
  expect names([file("a", 1, 10), file("b", 1, 10)]) == ["b"]
}

test "a message that's seen beside its rewritten retry is listed once" {
  expect names([file("a", 1, 10), file("a.retry1", 2, 20)]) == ["a.retry1"]
}

test "two files that only share an inode are two messages" {
  expect names([file("a", 1, 10), file("b", 1, 20)]) == ["a", "b"]
}

test "a file that was replaced can't displace its successor" {
  expect names([file("a", 1, 10), file("a", 2, 20), file("b", 1, 10)]) == ["a", "b"]
}

test "a byte that isn't UTF-8 sorts as that byte" {
  stray = system.decode_file_name([0x80])
  expect path_order("z") < path_order(stray) and path_order(stray) < path_order("é")
}

test "a headcount leaves out the files that aren't counted, but no name that was gone" {
  sweeps: List<Sweep> = [
    Sweep { fresh: [0, 1, 2, 3], gone: 1 },
    Sweep { steady: [0, 2, 3], fresh: [4, 5, 6] },
  ]

  expect headcount(sweeps, _ => true) == Headcount { fewest: 3, most: 6 }
  expect headcount(sweeps, position => position < 3) == Headcount { fewest: 2, most: 4 }
}
