// Runs the whole tool, to test what's said of sent and failed mail.
import sim
import server/scenarios { write_file }
import /src/main { answers_for, deliver, enqueue, finish, survey_while, with_tool }

test "the report says what became of the departures" with scenarios {
  (options, counts) = each(
    ("--sent sent --failed failed", "9 sent, 3 failed, 6 untraced"),
    ("--sent sent", "9 sent, 0 failed, 9 untraced"),
    ("--failed failed", "0 sent, 3 failed, 15 untraced"),
  )

  with_tool(() => {
    enqueue(0, 30)
    output = survey_while("spool {options}", turn => {
      finish(turn * 6, turn * 6 + 3, "sent")
      finish(turn * 6 + 3, turn * 6 + 4, "failed")
      deliver(turn * 6 + 4, turn * 6 + 6)
    }).stdout()

    expect output.contains("between two listings.\n\nDeparted: {counts}.\n")
  })
}

test "failed mail is named in byte order and counted, and unseen mail is in no rate"
    with scenarios {
  sim.set_max_delay(0ms)
  with_tool(() => {
    write_file("failed/earlier.eml", "mail")
    enqueue(0, 9)
    output = survey_while("spool --sent sent --failed failed --top 2", turn => {
      finish(turn * 2, turn * 2 + 2, if turn == 1 { "failed" } else { "sent" })
      write_file("sent/quick-{turn}.eml", "mail")
      if turn == 2 { write_file("failed/Two\nlines", "mail") }
    }).stdout()

    expect output.starts_with("""
      Draining: the queue fell from 9 to 3 in 30s.
      At that rate it will be empty in about 15s.
      Failed during the survey: 3.

      Time  Arrived  Departed  Retried  Waiting
        0s                                    9
       10s        0         2        0        7
       20s        0         2        0        5
       30s        0         2        0        3

      Arrivals:    0.0 a minute (0 seen)
      Departures:  12.0 a minute (6 seen)
      Retries:     0.0 a minute (0 seen)
      These leave out any message that came and went between two listings.

      Departed: 4 sent, 2 failed, 0 untraced.
      Never seen waiting: 3 sent, 1 failed.
        failed/Two\u{fffd}lines
        failed/order-010.eml
      and 1 more (see --top)

      Service order:
      """)
  })
}

test "a spool that gives up on its mail isn't draining, even if it empties" with scenarios {
  sim.set_max_delay(0ms)
  backlog = each(20, 3)
  with_tool(() => {
    enqueue(0, backlog)
    process = survey_while("spool --failed failed", turn => finish(turn, turn + 1, "failed"))
    expect process.stdout().starts_with("""
      Not draining: the queue fell from {backlog} to {backlog - 3} in 30s, but only because mail failed.
      Failed during the survey: 3.

      Time
      """)
  })
}

test "mail that fails unseen doesn't stop a queue from draining" with scenarios {
  with_tool(() => {
    enqueue(0, 9)
    output = survey_while("spool --failed failed", turn => {
      deliver(turn, turn + 1)
      write_file("failed/quick-{turn}.eml", "mail")
    }).stdout()

    expect output.starts_with("Draining") and output.contains("Failed during the survey: 3.\n\n")
  })
}

test "a message that's in several folders has the first state that fits" with scenarios {
  with_tool(() => {
    output = answers_for("--sent sent --failed failed --find order spool", [
      "spool/order-5.eml.retry1", "sent/order-5.eml", "sent/order-6.eml",
      "failed/order-6.eml.retry2", "spool/order-7.eml", "failed/order-7.eml", "sent/order-8.eml",
    ])
    expect output == """
      failed/order-6.eml.retry2: failed
      sent/order-8.eml: sent
      spool/order-5.eml.retry1: waiting, under 1m old, retries seen: 0
      spool/order-7.eml: waiting, under 1m old, retries seen: 0

      """
  })
}

test "with --names-per-folder, a sent namesake is another message" with scenarios {
  with_tool(() => {
    output =
      answers_for("--names-per-folder --sent sent --find 17 spool", ["spool/17.eml", "sent/17.eml"])
    expect output == """
      sent/17.eml: sent
      spool/17.eml: waiting, under 1m old, retries seen: 0

      """
  })
}
