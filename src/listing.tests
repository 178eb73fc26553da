test "a byte that isn't UTF-8 sorts as that byte" {
  stray = system.decode_file_name([0x80])
  expect path_order("z") < path_order(stray) and path_order(stray) < path_order("é")
}

test "a headcount leaves out the files that aren't counted, but no name that was gone" {
  sweeps: List<Sweep> = [
    Sweep { fresh: [0, 1, 2, 3], gone: 1 },
    Sweep { steady: [0, 2, 3], fresh: [4, 5, 6] },
  ]

  expect headcount(sweeps, _ => true) == Headcount { fewest: 3, most: 6 }
  expect headcount(sweeps, position => position < 3) == Headcount { fewest: 2, most: 4 }
}
