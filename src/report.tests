import ./order { Evidence }
import ./samples { exactly, file, history_of }

// The outlook for a queue of 100 in which this many came and went in a minute.
fn outlook_after(arrived: Size, departed: Size) -> Text {
  all = List.filled_by(100 + arrived, n => file("m{n}", n, n))
  intervals = flow.intervals(history_of([copy all[..100], copy all[departed..]]))
  outlook(intervals, exactly([100, all.size - departed]), 1m, 0)
}

test "a fall that random arrivals could explain is marked" {
  expect outlook_after(50, 69).ends_with("in about 4m 16s, though so small a fall may be chance.\n")
  expect outlook_after(50, 70).ends_with("in about 4m 0s.\n")
}

test "a fall that the headcounts don't bear out gets no time" {
  intervals = flow.intervals(history_of([[file("a", 1, 1), file("b", 2, 2)], [file("a", 1, 1)]]))
  expect outlook(intervals, exactly([2, 2]), 1m, 0) == """
    Unclear: the count fell from 2 to 1 in 1m 0s, but the listings may be out by as much.
    A longer --interval may settle it.

    """
}

test "a tie names both orders, and shares are rounded down" {
  evidence: List<Evidence> = [
    Evidence { order: :oldest, agreeing: 801, opposing: 199 },
    Evidence { order: :newest, agreeing: 199, opposing: 801 },
    Evidence { order: :alphabetical, agreeing: 800, opposing: 200 },
  ]

  finding = Finding { verdict: :fits([:oldest, :alphabetical]), evidence, counts_unmoved: false }
  expect service_order(finding) == """
    Service order: oldest first or alphabetically first (both fit what was seen).
      oldest first fits 80% of 1,000 pairs
      newest first fits 19% of 1,000 pairs
      alphabetically first fits 80% of 1,000 pairs

    """
}

test "no order is named if none fits, and one with no pairs gets no line" {
  evidence: List<Evidence> = [Evidence { order: :oldest }]
  expect service_order(Finding { verdict: :none_fits, evidence, counts_unmoved: false })
    == "Service order: not by age, and not alphabetical.\n"
}
