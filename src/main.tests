// These tests run the real main on a simulated machine, where the test plays the mailer.
import file_details
import sim
import system { FileTime }
import server/scenarios {
  CommandResult, HostProcess, main_host, remove_file, run_command, start_command, wait, write_file,
}

pub fn with_tool(scene: fn()) {
  scenarios.run(
    main,
    autostart: false,
    files: [("spool/.keep", ""), ("sent/.keep", ""), ("failed/.keep", "")],
    scene,
  )
}

// The names say nothing of the messages' ages.
pub fn path_of(number: Int) -> Text { "spool/order-{(number * 37 % 101).zero_pad(3)}.eml" }

pub fn enqueue(from: Int, to: Int) {
  for number in from..to { write_file(path_of(number), "mail") }
}

pub fn deliver(from: Int, to: Int) {
  for number in from..to { remove_file(path_of(number)) }
}

pub fn rename(from: Path, to: Path) {
  main_host().run_function(() => io.rename(from, to) catch e { panic("{e}") })
}

pub fn make_link(target: Path, at: Path) {
  main_host().run_function(() => file_details.make_symlink(target, at) catch e { panic("{e}") })
}

// A date that's too far ahead to give a message an age.
pub const far_future = 1 << 33

// Dates a file this many seconds after 1970.
pub fn set_date(path: Str, seconds: Int) {
  date = FileTime.from_seconds(seconds)
  main_host().run_function(() => {
    file_details.set_times(system.any_path(path), date, date) catch e { panic("{e}") }
  })
}

pub fn finish(from: Int, to: Int, folder: Path) {
  for number in from..to {
    name = path_of(number).trim_prefix("spool/")
    rename("spool/{name}", "{folder}/{name}")
  }
}

// Queues a message a minute.
pub fn build_backlog(count: Int) {
  for number in 0..count {
    enqueue(number, number + 1)
    wait(1m)
  }
}

// Takes four listings, ten seconds apart, and calls `mailer` in the middle of each interval.
pub fn survey_while(options: Str, mailer: fn(Int)) -> HostProcess {
  process = start_command("-n 4 -i 10s {options}")
  wait(5s)
  for interval in 0..3 {
    mailer(interval)
    wait(10s)
  }

  process
}

// Surveys these files while nothing happens to them, and returns what's printed.
pub fn answers_for(options: Str, paths: [Str]) -> Text {
  for path in paths { write_file(path, "mail {path}") }
  result = run_command("-n 2 -i 10ms {options}")
  expect (result.exit_code, result.stderr) == (0, "")
  result.stdout
}

// The rows of the report's table of counts, with one space between their cells.
pub fn table_rows(output: Str) -> List<Text> {
  counts = output.split_text("\n\n")
      .first_where(section => section.trim().starts_with("Time")) else {
    panic("the report has a table")
  }

  counts.lines()[1..].map(line => line.words().list().join(" "))
}

// Each interval's row, without its time.
pub fn interval_counts(output: Str) -> List<Text> {
  table_rows(output)[1..].map(row => row.words().list()[1..].join(" "))
}

test "a wrong command line exits with 2" with scenarios {
  options = each(
    "",
    "spool -n 1",
    "spool -i 0s",
    "spool --top 0",
    "spool -x [",
    "spool --retry-mark=",
    "spool --find=",
  )
  with_tool(() => { expect run_command(options).exit_code == 2 })
}

test "a spool that isn't a folder exits with 1" with scenarios {
  with_tool(() => {
    expect run_command("spool x")
      == CommandResult { exit_code: 1, stderr: "spool-survey: \"x\": no such file or folder\n" }
    expect run_command("spool/.keep") == CommandResult {
      exit_code: 1,
      stderr: "spool-survey: \"spool/.keep\": it isn't a folder\n",
    }
  })
}

test "a folder of two kinds exits with 2, and a missing failed folder with 1" with scenarios {
  with_tool(() => {
    write_file("done/order-2.eml", "mail")
    clash = run_command("--sent done --failed ./done/ spool")
    expect (clash.exit_code, clash.stdout) == (2, "")
    expect clash.stderr.contains("\"./done/\" is named as both a sent folder and a failed folder")
    expect run_command("--failed nowhere spool") == CommandResult {
      exit_code: 1,
      stderr: "spool-survey: \"nowhere\": no such file or folder\n",
    }
  })
}

test "a folder that becomes unreadable ends the survey, and nothing departs" with scenarios {
  with_tool(() => {
    write_file("spool/new/a", "mail")
    process = survey_while("spool", turn => if turn == 1 {
      main_host().edit_disk(disk => disk.denied.push("spool/new"))
    })

    expect process.exit_code() == 1
    expect process.stdout().starts_with("Not draining: the queue went from 1 to 1 in 10s.\n")
    expect process.stderr() == """
      spool-survey: "spool/new": access is denied
      spool-survey: stopped after 2 of 4 listings

      """
  })
}

test "Ctrl-C reports on the listings so far, if there are two" with scenarios {
  finished = each(1, 2)
  with_tool(() => {
    process = start_command("spool -i 10s")
    wait(10s * finished - 5s)
    process.signal(:int)
    expect process.wait_for_exit(1s) == 130
    expect process.stdout().is_empty() == (finished == 1)
    expect process.stderr() == "spool-survey: stopped after {finished} of 7 listings\n"
  })
}

test "a reader that goes away ends the tool with 141" with scenarios {
  with_tool(() => {
    process = start_command("spool")
    process.close_output()
    expect process.wait_for_exit(1m) == 141
  })
}

test "young mail in the spool isn't found" with scenarios {
  with_tool(() => {
    output = answers_for("--older-than 15m --find order --find 17 spool", [
      "spool/order-17.eml", "spool/new/order-18.eml",
    ])
    expect output == "order: not found\n17: not found\n"
  })
}

test "mail that comes of age during the survey is found" with scenarios {
  with_tool(() => {
    for path in ["spool/order-17.eml", "spool/new/order-18.eml"] { write_file(path, "mail {path}") }
    expect run_command("-n 2 -i 1500ms --older-than 1s --find 18 --find order spool")
      == CommandResult {
        exit_code: 0,
        stdout: """
          spool/new/order-18.eml: waiting, under 1m old, retries seen: 0
          spool/new/order-18.eml: waiting, under 1m old, retries seen: 0
          spool/order-17.eml: waiting, under 1m old, retries seen: 0

          """,
      }
  })
}

test "sent and failed mail is found whatever its age" with scenarios {
  with_tool(() => {
    output = answers_for(
      "--older-than 1h30m --sent sent --failed failed --find order --find 5 spool",
      ["spool/order-5.eml", "sent/order-6.eml", "failed/order-7.eml"],
    )
    expect output == "failed/order-7.eml: failed\nsent/order-6.eml: sent\n5: not found\n"
  })
}

test "young mail in a spool that's inside the sent folder isn't sent" with scenarios {
  with_tool(() => {
    output = answers_for(
      "--older-than 2d --sent done --failed done/bounced --find .eml done/queue",
      ["done/order-1.eml", "done/bounced/order-2.eml", "done/queue/order-3.eml"],
    )
    expect output == "done/bounced/order-2.eml: failed\ndone/order-1.eml: sent\n"
  })
}

test "an ignored or hidden file never comes of age" with scenarios {
  with_tool(() => {
    for name in ["order-8.eml", "order-8.lock", ".order-9.eml", "sent/order-10.eml"] {
      write_file("spool/{name}", "mail spool/{name}")
    }

    expect run_command(
      "-n 4 -i 500ms --older-than 1s -x *.lock --sent spool/sent --find order spool"
    )
      == CommandResult {
        exit_code: 0,
        stdout: """
          spool/order-8.eml: waiting, under 1m old, retries seen: 0
          spool/sent/order-10.eml: sent

          """,
      }
  })
}

test "--older-than takes a time of at least 1ms" with scenarios {
  time = each("0s", "15", "999us", "-1s", "soon")
  with_tool(() => {
    write_file("spool/order-1.eml", "mail")
    result = run_command("-n 2 -i 10ms --older-than {time} spool")
    expect (result.exit_code, result.stdout) == (2, "")
    expect result.stderr.contains("--older-than")
    expect run_command("-n 2 -i 10ms --older-than 1ms spool").exit_code == 0
  })
}

test "fresh mail that's leaving doesn't hide late mail that's stuck" with scenarios {
  sim.set_max_delay(0ms)
  with_tool(() => {
    enqueue(0, 30)
    wait(3h)
    enqueue(30, 60)
    process = survey_while("spool --older-than 15m --sent sent --failed failed", turn => {
      finish(30 + turn * 9, 37 + turn * 9, "sent")
      finish(37 + turn * 9, 38 + turn * 9, "failed")
      deliver(38 + turn * 9, 39 + turn * 9)
    })

    expect process.stdout() == """
      Only mail at least 15m 0s old is counted.
      Not draining: the queue went from 30 to 30 in 30s.
      Failed during the survey: 3.

      Time  Arrived  Departed  Retried  Waiting
        0s                                   30
       10s        0         0        0       30
       20s        0         0        0       30
       30s        0         0        0       30

      Arrivals:    0.0 a minute (0 seen)
      Departures:  0.0 a minute (0 seen)
      Retries:     0.0 a minute (0 seen)
      These leave out any message that came and went between two listings.

      Departed: 0 sent, 0 failed, 0 untraced.
      Never seen waiting: 21 sent, 3 failed.
        failed/order-015.eml
        failed/order-056.eml
        failed/order-086.eml

      Service order: too little was seen to tell.

      Passed over: no message was seen to be overtaken repeatedly.

      """
  })
}

test "late mail that's clearing gets a time, while fresh mail piles up and fails" with scenarios {
  sim.set_max_delay(0ms)
  with_tool(() => {
    enqueue(0, 9)
    wait(1h)
    output = survey_while("spool --older-than 15m --failed failed", turn => {
      deliver(turn, turn + 1)
      enqueue(10 + turn * 10, 20 + turn * 10)
      if turn > 0 { finish(turn * 10, turn * 10 + 2, "failed") }
    }).stdout()

    expect output.starts_with("""
      Only mail at least 15m 0s old is counted.
      Draining: the queue fell from 9 to 6 in 30s.
      At that rate it will be empty in about 1m 0s.
      Failed during the survey: 4.

      """)
  })
}

test "fresh mail that leaves doesn't bear out a fall in the late mail" with scenarios {
  with_tool(() => {
    enqueue(0, 9)
    wait(1h)
    enqueue(10, 20)
    output = survey_while("spool --older-than 15m", turn => {
      // Each late message is given a name that makes it look like another's retry.
      write_file("{path_of(8)}.retry{turn}", "mail, tried again")
      deliver(turn, turn + 1)
      deliver(10 + turn * 3, 13 + turn * 3)
    }).stdout()

    expect output.contains("counted.\nUnclear: the count fell from 9 to 6")
  })
}

test "a message that comes of age shows its whole age, but only what happened since"
    with scenarios {
  sim.set_max_delay(0ms)
  (options, ending) = each(
    ("", " 2     2 of 2        2  1m 20s  spool/stuck.retry3\n"),
    ("--find stuck", "spool/stuck.retry3: waiting, 1m 20s old, retries seen: 2, passed over\n"),
  )

  with_tool(() => {
    write_file("spool/stuck.retry0", "mail")
    wait(50s)
    output = survey_while("spool --older-than 1m {options}", turn => {
      remove_file("spool/stuck.retry{turn}")
      write_file("spool/stuck.retry{turn + 1}", "mail, tried again")

      // Mail of an unknown age is counted at once, and each one leaves in the next interval.
      if turn > 0 { deliver(turn - 1, turn) }
      enqueue(turn, turn + 1)
      set_date(path_of(turn), far_future + turn)  // Or they'd be one unchanged file.
    }).stdout()

    expect output.ends_with(ending)
  })
}

test "setting the date back neither drops late mail nor stops young mail from aging"
    with scenarios {
  sim.set_max_delay(0ms)
  with_tool(() => {
    enqueue(0, 1)
    wait(1m)
    enqueue(1, 2)
    output = survey_while("spool --older-than 20s", turn => if turn == 0 {
      main_host().move_clock(0s - 1h)
    }).stdout()

    expect output.contains("counted.\nNot draining: the queue grew from 1 to 2 in 30s.\n\nTime")
    expect table_rows(output) == ["0s 1", "10s 0 0 0 1", "20s 1 0 0 2", "30s 0 0 0 2"]
  })
}

test "a fresh marker doesn't hide a late message" with scenarios {
  with_tool(() => {
    enqueue(0, 20)
    wait(3h)
    for number in 0..20 { write_file("{path_of(number)}.sending", "") }
    expect run_command("--older-than 15m spool").stdout
      .contains("counted.\nNot draining: the queue went from 20 to 20")
  })
}

test "a fresh working copy doesn't make a message younger, whichever is shown" with scenarios {
  (first, last) = each(("new", "work"), ("work", "new"))
  with_tool(() => {
    write_file("new/order-10.eml", "mail")
    wait(3h)
    for number in [10, 11] { write_file("work/order-{number}.eml", "mail") }
    expect run_command("--older-than 15m --find 10 --find 11 {first} {last}").stdout
      == "{last}/order-10.eml: waiting, 3h 0m old, retries seen: 0\n11: not found\n"
  })
}

test "delivering the oldest from working copies passes nobody over" with scenarios {
  with_tool(() => {
    build_backlog(20)
    copies = [0, 1].map(number => path_of(number).replace("spool/", "work/"))
    for path in copies { write_file(path, "mail") }
    output = survey_while("spool work", turn => if turn < 2 {
      deliver(turn, turn + 1)
      remove_file(copies[turn])
    }).stdout()

    expect output.contains("Passed over: no message")
  })
}

test "a marker doesn't make a message younger if it's also linked under another name"
    with scenarios {
  (folders, shown): (Str, List<Text>) = each(
    ("new work", ["new/order-10.eml.sending", "work/job-5"]),
    ("work new", ["new/order-10.eml.sending"]),
  )

  with_tool(() => {
    for path in ["new/order-10.eml", "work/.keep"] { write_file(path, "mail") }
    wait(3h)
    write_file("new/order-10.eml.sending", "")
    main_host().run_function(() => {
      file_details.make_hard_link("new/order-10.eml", "work/job-5") catch e { panic("{e}") }
    })

    expect run_command("--find 10 {folders}").stdout
      == shown.map(path => "{path}: waiting, 3h 0m old, retries seen: 0\n").join("")
  })
}

test "failed mail that's copied back keeps its age, before the survey or during it" with scenarios {
  is_early = each(true, false)
  with_tool(() => {
    write_file("failed/order-17.eml", "mail")
    wait(3h)
    if is_early { write_file("spool/order-17.eml", "mail") }
    process = survey_while("--older-than 15m --failed failed --find 17 spool", turn => {
      if turn == 1 and not is_early { write_file("spool/order-17.eml", "mail") }
    })

    expect process.stdout() == "spool/order-17.eml: waiting, 3h 0m old, retries seen: 0\n"
  })
}

test "failed mail that's put back is a late arrival, even if its old file has gone" with scenarios {
  with_tool(() => {
    write_file("failed/order-17.eml", "mail")
    wait(3h)
    output = survey_while("--older-than 15m --failed failed spool", turn => match turn {
      0 => remove_file("failed/order-17.eml")
      1 => write_file("spool/order-17.eml", "mail")
      else => {}
    }).stdout()

    expect output.contains("counted.\nNot draining: the queue grew from 0 to 1 in 30s.\n\nTime")
    expect interval_counts(output) == ["0 0 0 0", "1 0 0 1", "0 0 0 1"]
  })
}

test "a copy takes its age from sent or failed mail, unless names are per folder" with scenarios {
  with_tool(() => {
    for path in ["failed/order-17.eml", "sent/order-19.eml"] { write_file(path, "mail {path}") }
    wait(4s)
    output = answers_for(
      "--older-than 3s --sent sent --failed failed --find 17 --find 18 --find 19 again",
      ["again/order-17.eml", "again/order-18.eml", "again/order-19.eml"],
    )
    expect output == """
      again/order-17.eml: waiting, under 1m old, retries seen: 0
      18: not found
      again/order-19.eml: waiting, under 1m old, retries seen: 0

      """

    options = "--older-than 3s --names-per-folder --failed failed --find 17 other"
    expect answers_for(options, ["other/order-17.eml"]) == "failed/order-17.eml: failed\n"
  })
}

test "a pattern that begins with ! is refused" with scenarios {
  with_tool(() => {
    write_file("spool/order-1.eml", "mail")
    result = run_command("-n 2 -i 10ms -x !order* spool")
    expect (result.exit_code, result.stdout) == (2, "")
    expect result.stderr.contains("pattern")
  })
}
