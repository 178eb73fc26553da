// Runs the whole tool, to test --find.
import sim
import server/scenarios { remove_file, run_command, wait, write_file }
import /src/main { answers_for, far_future, rename, set_date, survey_while, with_tool }

test "each text is answered in turn, and a number is only found whole" with scenarios {
  with_tool(() => {
    output = answers_for(
      "--sent spool/sent --failed spool/failed --find 19 --find 17 --find 18 --find 3 spool",
      [
        "spool/new/order-17.eml", "spool/new/order-170.eml", "spool/new/order-217.eml",
        "spool/sent/order-18.eml", "spool/failed/order-19.eml.retry3",
      ],
    )
    expect output == """
      spool/failed/order-19.eml.retry3: failed
      spool/new/order-17.eml: waiting, under 1m old, retries seen: 0
      spool/sent/order-18.eml: sent
      3: not found

      """
  })
}

test "--find needs no sent folder" with scenarios {
  with_tool(() => {
    output = answers_for("--find 17 --find order-17 spool", [
      "spool/sent/order-17.eml", "spool/170-17.eml", "spool/order-171.eml",
    ])
    expect output == """
      spool/170-17.eml: waiting, under 1m old, retries seen: 0
      spool/sent/order-17.eml: waiting, under 1m old, retries seen: 0
      spool/sent/order-17.eml: waiting, under 1m old, retries seen: 0

      """
  })
}

test "--find misses an order number that looks like a retry counter" with scenarios {
  with_tool(() => {
    output = answers_for("--find 17 --find 18 --find 1001 spool", [
      "spool/order-retry-17.eml", "spool/acme-2027-processing-18.eml", "spool/order.retry.1001",
    ])
    expect output == """
      spool/order-retry-17.eml: waiting, under 1m old, retries seen: 0
      18: not found
      spool/order.retry.1001: waiting, under 1m old, retries seen: 0

      """
  })
}

test "answers follow the innermost folder, and ignore --top, folders' names and other cases"
    with scenarios {
  with_tool(() => {
    output = answers_for(
      "--top 1 --sent done --failed done/bounced --find .eml --find bounced --find Order done/queue",
      ["done/order-1.eml", "done/bounced/order-2.eml", "done/queue/order-3.eml"],
    )
    expect output == """
      done/bounced/order-2.eml: failed
      done/order-1.eml: sent
      done/queue/order-3.eml: waiting, under 1m old, retries seen: 0
      bounced: not found
      Order: not found

      """
  })
}

test "with --names-per-folder, each folder's message is found, but not by its folder"
    with scenarios {
  with_tool(() => {
    output = answers_for("--names-per-folder --find 1001 --find north spool", [
      "spool/north/1001.eml", "spool/south/1001.eml",
    ])
    expect output == """
      spool/north/1001.eml: waiting, under 1m old, retries seen: 0
      spool/south/1001.eml: waiting, under 1m old, retries seen: 0
      north: not found

      """
  })
}

test "--find follows messages through the survey" with scenarios {
  sim.set_max_delay(0ms)
  with_tool(() => {
    write_file("spool/order-17.eml", "mail")
    wait(1h)
    for number in 18..22 { write_file("spool/order-{number}.eml", "mail") }
    wait(2m)
    options = "spool --sent sent --failed failed --find order --find 21 --find 3 --find retry"
    process = survey_while(options, turn => {
      rename(
        if turn == 0 { "spool/order-17.eml" } else { "spool/order-17.eml.retry{turn}" },
        "spool/order-17.eml.retry{turn + 1}",
      )
      match turn {
        0 => {
          rename("spool/order-18.eml", "sent/order-18.eml")
          rename("spool/order-21.eml", "sent/unrelated")
        }
        1 => {
          rename("spool/order-19.eml", "failed/order-19.eml")
          remove_file("sent/unrelated")
        }
        else => remove_file("spool/order-20.eml")
      }
    })

    expect process.exit_code() == 0
    expect process.stdout() == """
      failed/order-19.eml: failed
      sent/order-18.eml: sent
      sent/unrelated: untraced
      spool/order-17.eml.retry3: waiting, 1h 2m old, retries seen: 3, passed over
      spool/order-20.eml: untraced
      sent/unrelated: untraced
      3: not found
      retry: not found

      """
  })
}

test "a message that's put back is answered once, and found by its failed name" with scenarios {
  with_tool(() => {
    write_file("failed/order-9.eml", "mail")
    process = survey_while("spool --failed failed --find 9 --find .eml", turn => if turn == 1 {
      rename("failed/order-9.eml", "spool/again.eml")
    })

    expect process.stdout() == "spool/again.eml: waiting, under 1m old, retries seen: 0\n".repeat(2)
  })
}

test "an answer has one line, and no age if it's dated in the future" with scenarios {
  with_tool(() => {
    write_file("spool/two\nlines", "mail")
    set_date("spool/two\nlines", far_future)

    expect run_command("spool --names-per-folder --find two --find spool").stdout
      == "spool/two\u{fffd}lines: waiting, age unknown, retries seen: 0\nspool: not found\n"
  })
}
