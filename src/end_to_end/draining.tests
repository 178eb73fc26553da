// Runs the whole tool, to test the report's headline, counts, rates, order and overtaking.
import sim
import server/scenarios { main_host, remove_file, start_command, wait, write_file }
import /src/main {
  build_backlog, deliver, enqueue, far_future, path_of, set_date, survey_while, table_rows,
  with_tool,
}

test "the report on a draining queue with one failing message" with scenarios {
  sim.set_max_delay(0ms)  // The report shows measured times.
  with_tool(() => {
    build_backlog(30)
    process = survey_while("spool", turn => {
      deliver(1 + turn * 5, 6 + turn * 5)
      enqueue(30 + turn * 2, 32 + turn * 2)
      remove_file(if turn == 0 { path_of(0) } else { "{path_of(0)}.retry{turn}" })
      write_file("{path_of(0)}.retry{turn + 1}", "mail, tried again")
    })

    expect process.exit_code() == 0
    expect process.stdout() == """
      Draining: the queue fell from 30 to 21 in 30s.
      At that rate it will be empty in about 1m 10s.

      Time  Arrived  Departed  Retried  Waiting
        0s                                   30
       10s        2         5        1       27
       20s        2         5        1       24
       30s        2         5        1       21

      Arrivals:    12.0 a minute (6 seen)
      Departures:  30.0 a minute (15 seen)
      Retries:     6.0 a minute (3 seen)
      These leave out any message that came and went between two listings.

      Service order: oldest first.
        oldest first fits 100% of 85 pairs
        newest first fits 0% of 85 pairs
        alphabetically first fits 48% of 85 pairs

      Passed over: 1 message keeps being overtaken.
      Overtaken by  Intervals  Retries      Age  Message
                15     3 of 3        3  30m 30s  spool/order-000.eml.retry3

      """
  })
}

type Few = Int where 0 <= it <= 3

test "the printed counts are the mailer's, and only a shrinking queue gets a time" (
  arrivals: [Few; 3],
  departures: [Few; 3],
) with scenarios {
  with_tool(() => {
    enqueue(0, 9)
    var written = 9, sent = 0, counts = List<Int>()
    output = survey_while("spool", turn => {
      deliver(sent, sent + departures[turn])
      enqueue(written, written + arrivals[turn])
      sent += departures[turn]
      written += arrivals[turn]
      counts.push(written - sent)
    }).stdout()

    rows = table_rows(output)
    for turn, count in counts {
      expect rows.has("{turn + 1}0s {arrivals[turn]} {departures[turn]} 0 {count}")
    }

    expect output.contains("will be empty") == (0 < counts[2] < min(9, counts[1]))
  })
}

test "each way of not draining is named" with scenarios {
  (arrivals, departures, headline) = each(
    (0, 0, "Not draining: the queue went from 3 to 3 in 30s."),
    (1, 0, "Not draining: the queue grew from 3 to 4 in 30s."),
    (0, 1, "Not draining: the queue fell from 3 to 2 in 30s, but has stopped shrinking."),
    (0, 3, "Empty: the queue went from 3 to 0 in 30s."),
  )

  with_tool(() => {
    enqueue(0, 3)
    process = survey_while("spool", turn => if turn == 0 {
      enqueue(3, 3 + arrivals)
      deliver(0, departures)
    })

    expect process.stdout().starts_with("{headline}\n\n")
  })
}

test "a slow listing is timed by the clock, at its middle" with scenarios {
  sim.set_max_delay(0ms)
  with_tool(() => {
    enqueue(0, 30)
    process = start_command("-n 4 -i 10s spool")
    wait(15s)
    deliver(0, 5)

    // The third listing begins at 20s and ends at 40s, so the fourth is at 50s. A stalled call
    // resumes a little late, so it's the pause that sets the end.
    main_host().set_disk_fault(:stalled("spool"))
    wait(10s)
    main_host().pause(15s)
    main_host().set_disk_fault(:ok)
    wait(20s)
    deliver(5, 10)
    expect process.wait_for_exit(1m) == 0
    expect process.stdout().starts_with("""
      Draining: the queue fell from 30 to 20 in 50s.
      At that rate it will be empty in about 1m 40s.

      Time  Arrived  Departed  Retried  Waiting
        0s                                   30
       10s        0         0        0       30
       30s        0         5        0       25
       50s        0         5        0       20

      Arrivals:    0.0 a minute (0 seen)
      Departures:  12.0 a minute (10 seen)
      """)
  })
}

test "a queue that drains during a slow listing still gets a finishing time" with scenarios {
  with_tool(() => {
    enqueue(0, 30)
    write_file("spool/slow/.keep", "")

    // The second listing has seen 25 messages when it stalls, and its later sweeps find 20.
    output = survey_while("spool", turn => {
      deliver(turn * 10, turn * 10 + 5)
      if turn == 0 {
        main_host().set_disk_fault(:stalled("spool/slow"))
        wait(6s)
        deliver(5, 10)
        main_host().set_disk_fault(:ok)
      }
    }).stdout()

    expect output.starts_with("Draining: the queue fell from 30 to 10 in ")
    expect output.contains("will be empty")
  })
}

test "setting the date changes no rate, and makes no message younger than the survey"
    with scenarios {
  sim.set_max_delay(0ms)
  with_tool(() => {
    build_backlog(9)
    output = survey_while("spool --top 1", turn => {
      deliver(1 + turn, 2 + turn)
      if turn == 1 { main_host().move_clock(0s - 1h) }
    }).stdout()

    expect output.starts_with("Draining: the queue fell from 9 to 6 in 30s.\n")
    expect output.contains("Departures:  6.0 a minute (3 seen)\n")
    expect output.ends_with("3 of 3        0  30s  spool/order-000.eml\n")
  })
}

test "a newest-first mailer starves the backlog" with scenarios {
  with_tool(() => {
    write_file("spool/two\nlines", "mail")
    wait(1m)
    build_backlog(20)
    output = survey_while("spool --top 1", turn => {
      if turn > 0 { deliver(15 + turn * 5, 20 + turn * 5) }
      enqueue(20 + turn * 5, 25 + turn * 5)
    }).stdout()

    expect output.contains("Service order: newest first.\n")
    expect output.contains("This counts messages that never moved")
    expect output.contains("Passed over: 21 messages keep being overtaken.\n")
    expect output.ends_with("spool/two\u{fffd}lines\nand 20 more (see --top)\n")
  })
}

test "a late arrival that's dated in the future is passed over with an unknown age" with scenarios {
  with_tool(() => {
    process = start_command("-n 5 -i 10s spool")
    wait(5s)
    write_file("spool/stuck", "mail")
    set_date("spool/stuck", far_future)

    for turn in 0..3 {
      wait(10s)
      enqueue(turn, turn + 1)
      if turn > 0 { deliver(turn - 1, turn) }
    }

    expect process.wait_for_exit(1m) == 0
    expect process.stdout().ends_with(" 2     2 of 3        0  unknown  spool/stuck\n")
  })
}
