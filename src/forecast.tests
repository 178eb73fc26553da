import ./samples { exactly, file, history_of }

// Makes a forecast from listings of these sizes, ten seconds apart.
fn from_counts(counts: [Size]) -> Forecast { with_headcounts(counts, exactly(counts)) }

fn with_headcounts(counts: [Size], headcounts: [Headcount], failed: Size = 0) -> Forecast {
  listings = counts.map(count => List.filled_by(count, n => file("m{n}", n, n)))
  intervals =
    List.filled_by(counts.size - 1, at => { flow.intervals(history_of(listings[at..at + 2]))[0] })

  predict(intervals, headcounts, intervals.size * 10_000, failed)
}

test from_counts {
  [30, 20, 10]             => :draining(10)
  [4, 1]                   => :draining(4)
  [30, 35, 25, 26, 21, 20] => :draining(100)
  [30, 20, 10, 5, 5, 5]    => :stalled
  [30, 5, 10, 15]          => :stalled
  [10, 30, 20]             => :growing
  [0, 1]                   => :growing
  [10, 20, 10]             => :level
  [5, 0]                   => :empty
  [0, 0]                   => :empty
}

fn with_failures(counts: [Size], failed: Size) -> Forecast {
  with_headcounts(counts, exactly(counts), failed)
}

test with_failures {
  [20, 18], 1  => :draining(90)
  [20, 18], 2  => :failing
  [20, 18], 3  => :failing
  [5, 0], 4    => :empty
  [5, 0], 5    => :failing
  [9, 5, 5], 4 => :failing
  [9, 9], 4    => :level
  [9, 10], 4   => :growing
  [0, 3, 0], 3 => :empty
}

// The count of messages goes from 100 to 80 and then 60, and the names are in these ranges.
fn from_names(first_fewest: Size, second_fewest: Size, last_most: Size) -> Forecast {
  with_headcounts(
    [100, 80, 60],
    [
      Headcount { fewest: first_fewest, most: 100 },
      Headcount { fewest: second_fewest, most: 100 },
      Headcount { fewest: 0, most: last_most },
    ],
  )
}

test from_names {
  80, 61, 60  => :draining(30)
  79, 61, 60  => :unclear
  100, 60, 60 => :unclear
  100, 80, 79 => :draining(30)
  100, 80, 80 => :unclear
}

test may_be_chance {
  0, 1     => false
  500, 501 => true
  50, 69   => true
  50, 70   => false
}
