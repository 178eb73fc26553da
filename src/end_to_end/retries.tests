// Runs the whole tool, to test how a message is followed through its retries.
import server/scenarios { main_host, remove_file, wait, write_file }
import /src/main { answers_for, interval_counts, rename, survey_while, with_tool }

test "each built-in retry mark ties a file to its sent copy" with scenarios {
  with_tool(() => {
    output = answers_for("--sent sent --failed failed --find order spool", [
      "spool/order-1-try-2.eml", "sent/order-1.eml", "spool/cur/order-2.eml:2,S",
      "sent/order-2.eml", "failed/order-3.msg.4", "sent/order-3.msg", "failed/order-4.eml_deferred",
      "sent/order-4.eml",
    ])
    expect output == """
      failed/order-3.msg.4: failed
      failed/order-4.eml_deferred: failed
      spool/cur/order-2.eml:2,S: waiting, under 1m old, retries seen: 0
      spool/order-1-try-2.eml: waiting, under 1m old, retries seen: 0

      """
  })
}

test "a counter of four digits doesn't tie a file to its sent copy" with scenarios {
  with_tool(() => {
    after_word = answers_for("--sent sent --find order-1 --find order-2 spool", [
      "spool/order-1.eml.retry999", "sent/order-1.eml", "spool/order-2.eml.retry1000",
      "sent/order-2.eml",
    ])
    expect after_word == """
      spool/order-1.eml.retry999: waiting, under 1m old, retries seen: 0
      sent/order-2.eml: sent
      spool/order-2.eml.retry1000: waiting, under 1m old, retries seen: 0

      """

    after_extension = answers_for("--sent sent --find order-3 --find order-4 spool", [
      "spool/order-3.eml.999", "sent/order-3.eml", "spool/order-4.eml.1000", "sent/order-4.eml",
    ])
    expect after_extension == """
      spool/order-3.eml.999: waiting, under 1m old, retries seen: 0
      sent/order-4.eml: sent
      spool/order-4.eml.1000: waiting, under 1m old, retries seen: 0

      """
  })
}

test "in a name with no digit, a mark is joined by a dot and not by _" with scenarios {
  with_tool(() => {
    output = answers_for("--sent sent --find ann --find bob spool", [
      "spool/ann.eml_retry2", "sent/ann.eml", "spool/bob.eml.retry2", "sent/bob.eml",
    ])
    expect output == """
      sent/ann.eml: sent
      spool/ann.eml_retry2: waiting, under 1m old, retries seen: 0
      spool/bob.eml.retry2: waiting, under 1m old, retries seen: 0

      """
  })
}

test "a mark that's joined by - needs a digit somewhere before it" with scenarios {
  with_tool(() => {
    output = answers_for("--sent sent --find ann --find bob spool", [
      "spool/ann-try-2.eml", "sent/ann.eml", "spool/7-bob-try-2.eml", "sent/7-bob.eml",
    ])
    expect output == """
      sent/ann.eml: sent
      spool/ann-try-2.eml: waiting, under 1m old, retries seen: 0
      spool/7-bob-try-2.eml: waiting, under 1m old, retries seen: 0

      """
  })
}

test "a digit in a folder's name doesn't let a mark be joined by -" with scenarios {
  with_tool(() => {
    output = answers_for("--sent sent --find ann spool", [
      "spool/2027/ann-retry2.eml", "sent/2027/ann.eml",
    ])
    expect output == """
      sent/2027/ann.eml: sent
      spool/2027/ann-retry2.eml: waiting, under 1m old, retries seen: 0

      """
  })
}

test "an operator's retry mark has to follow the extension" with scenarios {
  with_tool(() => {
    output = answers_for("--retry-mark # --sent sent --find 17 --find 18 --find 3 spool", [
      "spool/17.eml#3", "sent/17.eml", "spool/18#1.eml", "sent/18.eml",
    ])
    expect output == """
      spool/17.eml#3: waiting, under 1m old, retries seen: 0
      sent/18.eml: sent
      spool/18#1.eml: waiting, under 1m old, retries seen: 0
      3: not found

      """
  })
}

test "a message that's renamed to look like another's retry hasn't departed" with scenarios {
  with_tool(() => {
    for name in ["a", "b", "c"] { write_file("spool/{name}.eml", "mail") }
    output = survey_while("spool", turn => if turn == 2 {
      rename("spool/a.eml", "spool/b.eml.retry1")
    }).stdout()

    expect output.starts_with("Not draining: the queue went from 3 to 3 in 30s.\n\n")
    expect output.contains("Departures:  0.0 a minute (0 seen)\nRetries:     2.0 a minute (1 seen)")
    expect not output.contains("taken to be the same message")
  })
}

test "a rewrite in the middle of a listing is one retry, and no shared name" with scenarios {
  with_tool(() => {
    for name in ["a.eml", "slow/b.eml"] { write_file("spool/{name}", "mail") }

    // The second listing has seen a.eml when it stalls, and meets its successor in the next sweep.
    output = survey_while("spool", turn => if turn == 0 {
      main_host().set_disk_fault(:stalled("spool/slow"))
      wait(6s)
      write_file("spool/a.eml.retry1", "mail, tried again")
      remove_file("spool/a.eml")
      main_host().set_disk_fault(:ok)
    }).stdout()

    expect output.starts_with("Not draining: the queue went from 2 to 2")
    expect interval_counts(output) == ["0 0 1 2", "0 0 0 2", "0 0 0 2"]
    expect not output.contains("taken to be the same message")
  })
}

test "a rewrite that could be either of two messages doesn't hide the late one" with scenarios {
  folders = each("north south", "south north")
  with_tool(() => {
    write_file("north/order-1.eml", "mail")
    wait(3h)
    write_file("south/order-2.eml", "mail")
    process = survey_while("--older-than 15m --find order {folders}", turn => match turn {
      0 => rename("south/order-2.eml", "south/order-1.eml")
      1 => {
        remove_file("south/order-1.eml")
        write_file("north/order-1.eml", "mail, tried again")
      }
      else => {}
    })

    expect process.stdout() == "north/order-1.eml: waiting, 3h 0m old, retries seen: 1\n"
  })
}
