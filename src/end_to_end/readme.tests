// Runs the whole tool, to test that README.md is right about which names are taken for a retry.
import server/scenarios { remove_file, write_file }
import /src/main { interval_counts, survey_while, with_tool }

const readme: Str = embed "../../README.md"

fn section(title: Str) -> Text {
  readme.split_text("\n## ").first_where(text => text.starts_with("{title}\n")) else {
    panic("README.md has the section {title}")
  }
}

data Example { first: Text, later: Text, is_retry: Bool }

// Reads the table of names, whose rows look like: | `17.eml` | `17.eml.2` | Yes |
fn examples() -> List<Example> {
  rows = section("How a retry is recognized").lines().filter(line => line.starts_with("| `"))
  rows.map(row => {
    [_, first, later, answer, _] = row.split('|').map(cell => cell.trim().trim_chars("`")) else {
      panic("a row has three cells")
    }

    Example { first, later, is_retry: answer.starts_with("Yes") }
  })
}

// An interval's arrivals, departures, retries and waiting messages.
const one_retry = "0 0 1 1"
const one_departure_and_arrival = "1 1 0 1"

// Rewrites the only message under a new name, and returns the counts of that interval.
fn counts_after_rewrite(first: Str, later: Str, options: Str = "") -> Text {
  write_file("spool/{first}", "mail")
  process = survey_while("spool {options}", turn => if turn == 0 {
    write_file("spool/{later}", "mail, tried again")
    remove_file("spool/{first}")
  })

  interval_counts(process.stdout())[0]
}

test "README.md warns of marks that look built in, and aren't recognized" with scenarios {
  (first, later) = each(
    ("ann.eml", "ann.eml_retry2"),
    ("ann.eml", "ann-retry2.eml"),
    ("order-1.eml.retry999", "order-1.eml.retry1000"),
  )

  with_tool(() => {
    expect counts_after_rewrite(first, later) == one_departure_and_arrival
  })

  for title in ["How a retry is recognized", "Limits"] {
    expect section(title).contains("`{later}`")
  }
}

test "README.md has examples of names that are taken for a retry, and of names that aren't" {
  is_retry = each(true, false)
  expect examples().any(example => example.is_retry == is_retry)
}

test "each of README.md's examples is counted as it says" with scenarios {
  example = each(examples())
  expected = if example.is_retry { one_retry } else { one_departure_and_arrival }
  with_tool(() => {
    expect counts_after_rewrite(example.first, example.later) == expected
  })
}

test "--retry-mark recognizes the marks that README.md's limits suggest it for" with scenarios {
  (first, later, options) = each(
    ("ann.eml", "ann.eml_retry2", "--retry-mark _retry"),
    ("order-1.eml.retry999", "order-1.eml.retry1000", "--retry-mark .retry"),
  )

  with_tool(() => {
    expect counts_after_rewrite(first, later, options) == one_retry
  })
}
