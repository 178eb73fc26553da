// Runs the whole tool, to test --older-than.
import sim
import server/scenarios { CommandResult, main_host, remove_file, run_command, wait, write_file }
import /src/main {
  answers_for, deliver, enqueue, far_future, finish, path_of, set_date, survey_while, table_rows,
  with_tool,
}

test "fresh mail that's leaving doesn't hide late mail that's stuck" with scenarios {
  sim.set_max_delay(0ms)
  with_tool(() => {
    enqueue(0, 30)
    wait(3h)
    enqueue(30, 60)
    process = survey_while("spool --older-than 15m --sent sent --failed failed", turn => {
      finish(30 + turn * 9, 37 + turn * 9, "sent")
      finish(37 + turn * 9, 38 + turn * 9, "failed")
      deliver(38 + turn * 9, 39 + turn * 9)
    })

    expect process.stdout() == """
      Only mail at least 15m 0s old is counted.
      Not draining: the queue went from 30 to 30 in 30s.
      Failed during the survey: 3.

      Time  Arrived  Departed  Retried  Waiting
        0s                                   30
       10s        0         0        0       30
       20s        0         0        0       30
       30s        0         0        0       30

      Arrivals:    0.0 a minute (0 seen)
      Departures:  0.0 a minute (0 seen)
      Retries:     0.0 a minute (0 seen)
      These leave out any message that came and went between two listings.

      Departed: 0 sent, 0 failed, 0 untraced.
      Never seen waiting: 21 sent, 3 failed.
        failed/order-015.eml
        failed/order-056.eml
        failed/order-086.eml

      Service order: too little was seen to tell.

      Passed over: no message was seen to be overtaken repeatedly.

      """
  })
}

test "late mail that's clearing gets a time, while fresh mail piles up and fails" with scenarios {
  sim.set_max_delay(0ms)
  with_tool(() => {
    enqueue(0, 9)
    wait(1h)
    output = survey_while("spool --older-than 15m --failed failed", turn => {
      deliver(turn, turn + 1)
      enqueue(10 + turn * 10, 20 + turn * 10)
      if turn > 0 { finish(turn * 10, turn * 10 + 2, "failed") }
    }).stdout()

    expect output.starts_with("""
      Only mail at least 15m 0s old is counted.
      Draining: the queue fell from 9 to 6 in 30s.
      At that rate it will be empty in about 1m 0s.
      Failed during the survey: 4.

      """)
  })
}

test "fresh mail that leaves doesn't bear out a fall in the late mail" with scenarios {
  with_tool(() => {
    enqueue(0, 9)
    wait(1h)
    enqueue(10, 20)
    output = survey_while("spool --older-than 15m", turn => {
      // Each late message is given a name that makes it look like another's retry.
      write_file("{path_of(8)}.retry{turn}", "mail, tried again")
      deliver(turn, turn + 1)
      deliver(10 + turn * 3, 13 + turn * 3)
    }).stdout()

    expect output.contains("counted.\nUnclear: the count fell from 9 to 6")
  })
}

test "a message that comes of age shows its whole age, but only what happened since"
    with scenarios {
  sim.set_max_delay(0ms)
  (options, ending) = each(
    ("", " 2     2 of 2        2  1m 20s  spool/stuck.retry3\n"),
    ("--find stuck", "spool/stuck.retry3: waiting, 1m 20s old, retries seen: 2, passed over\n"),
  )

  with_tool(() => {
    write_file("spool/stuck.retry0", "mail")
    wait(50s)
    output = survey_while("spool --older-than 1m {options}", turn => {
      remove_file("spool/stuck.retry{turn}")
      write_file("spool/stuck.retry{turn + 1}", "mail, tried again")

      // Mail of an unknown age is counted at once, and each one leaves in the next interval.
      if turn > 0 { deliver(turn - 1, turn) }
      enqueue(turn, turn + 1)
      set_date(path_of(turn), far_future + turn)  // Or they'd be one unchanged file.
    }).stdout()

    expect output.ends_with(ending)
  })
}

test "setting the date back neither drops late mail nor stops young mail from aging"
    with scenarios {
  sim.set_max_delay(0ms)
  with_tool(() => {
    enqueue(0, 1)
    wait(1m)
    enqueue(1, 2)
    output = survey_while("spool --older-than 20s", turn => if turn == 0 {
      main_host().move_clock(0s - 1h)
    }).stdout()

    expect output.contains("counted.\nNot draining: the queue grew from 1 to 2 in 30s.\n\nTime")
    expect table_rows(output) == ["0s 1", "10s 0 0 0 1", "20s 1 0 0 2", "30s 0 0 0 2"]
  })
}

test "young mail in the spool isn't found" with scenarios {
  with_tool(() => {
    output = answers_for("--older-than 15m --find order --find 17 spool", [
      "spool/order-17.eml", "spool/new/order-18.eml",
    ])
    expect output == "order: not found\n17: not found\n"
  })
}

test "mail that comes of age during the survey is found" with scenarios {
  with_tool(() => {
    for path in ["spool/order-17.eml", "spool/new/order-18.eml"] { write_file(path, "mail {path}") }
    expect run_command("-n 2 -i 1500ms --older-than 1s --find 18 --find order spool")
      == CommandResult {
        exit_code: 0,
        stdout: """
          spool/new/order-18.eml: waiting, under 1m old, retries seen: 0
          spool/new/order-18.eml: waiting, under 1m old, retries seen: 0
          spool/order-17.eml: waiting, under 1m old, retries seen: 0

          """,
      }
  })
}

test "sent and failed mail is found whatever its age" with scenarios {
  with_tool(() => {
    output = answers_for(
      "--older-than 1h30m --sent sent --failed failed --find order --find 5 spool",
      ["spool/order-5.eml", "sent/order-6.eml", "failed/order-7.eml"],
    )
    expect output == "failed/order-7.eml: failed\nsent/order-6.eml: sent\n5: not found\n"
  })
}

test "young mail in a spool that's inside the sent folder isn't sent" with scenarios {
  with_tool(() => {
    output = answers_for(
      "--older-than 2d --sent done --failed done/bounced --find .eml done/queue",
      ["done/order-1.eml", "done/bounced/order-2.eml", "done/queue/order-3.eml"],
    )
    expect output == "done/bounced/order-2.eml: failed\ndone/order-1.eml: sent\n"
  })
}

test "an ignored or hidden file never comes of age" with scenarios {
  with_tool(() => {
    for name in ["order-8.eml", "order-8.lock", ".order-9.eml", "sent/order-10.eml"] {
      write_file("spool/{name}", "mail spool/{name}")
    }

    expect run_command(
      "-n 4 -i 500ms --older-than 1s -x *.lock --sent spool/sent --find order spool"
    )
      == CommandResult {
        exit_code: 0,
        stdout: """
          spool/order-8.eml: waiting, under 1m old, retries seen: 0
          spool/sent/order-10.eml: sent

          """,
      }
  })
}
