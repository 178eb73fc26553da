// These tests run the real main on a simulated machine, where the test plays the mailer. This file
// has the helpers, and then tests the command line and the exit codes. Each other subject has a
// file in end_to_end/.
import file_details
import sim
import system { FileTime }
import server/scenarios {
  CommandResult, HostProcess, main_host, remove_file, run_command, start_command, wait, write_file,
}

pub fn with_tool(scene: fn()) {
  scenarios.run(
    main,
    autostart: false,
    files: [("spool/.keep", ""), ("sent/.keep", ""), ("failed/.keep", "")],
    scene,
  )
}

// The names say nothing of the messages' ages.
pub fn path_of(number: Int) -> Text { "spool/order-{(number * 37 % 101).zero_pad(3)}.eml" }

pub fn enqueue(from: Int, to: Int) {
  for number in from..to { write_file(path_of(number), "mail") }
}

pub fn deliver(from: Int, to: Int) {
  for number in from..to { remove_file(path_of(number)) }
}

pub fn rename(from: Path, to: Path) {
  main_host().run_function(() => io.rename(from, to) catch e { panic("{e}") })
}

pub fn make_link(target: Path, at: Path) {
  main_host().run_function(() => file_details.make_symlink(target, at) catch e { panic("{e}") })
}

// A date that's too far ahead to give a message an age.
pub const far_future = 1 << 33

// Dates a file this many seconds after 1970.
pub fn set_date(path: Str, seconds: Int) {
  date = FileTime.from_seconds(seconds)
  main_host().run_function(() => {
    file_details.set_times(system.any_path(path), date, date) catch e { panic("{e}") }
  })
}

pub fn finish(from: Int, to: Int, folder: Path) {
  for number in from..to {
    name = path_of(number).trim_prefix("spool/")
    rename("spool/{name}", "{folder}/{name}")
  }
}

// Queues a message a minute.
pub fn build_backlog(count: Int) {
  for number in 0..count {
    enqueue(number, number + 1)
    wait(1m)
  }
}

// Takes four listings, ten seconds apart, and calls `mailer` in the middle of each interval.
pub fn survey_while(options: Str, mailer: fn(Int)) -> HostProcess {
  process = start_command("-n 4 -i 10s {options}")
  wait(5s)
  for interval in 0..3 {
    mailer(interval)
    wait(10s)
  }

  process
}

// Surveys these files while nothing happens to them, and returns what's printed.
pub fn answers_for(options: Str, paths: [Str]) -> Text {
  for path in paths { write_file(path, "mail {path}") }
  result = run_command("-n 2 -i 10ms {options}")
  expect (result.exit_code, result.stderr) == (0, "")
  result.stdout
}

// The rows of the report's table of counts, with one space between their cells.
pub fn table_rows(output: Str) -> List<Text> {
  counts = output.split_text("\n\n")
      .first_where(section => section.trim().starts_with("Time")) else {
    panic("the report has a table")
  }

  counts.lines()[1..].map(line => line.words().list().join(" "))
}

// Each interval's row, without its time.
pub fn interval_counts(output: Str) -> List<Text> {
  table_rows(output)[1..].map(row => row.words().list()[1..].join(" "))
}

test "a wrong command line exits with 2" with scenarios {
  options = each(
    "",
    "spool -n 1",
    "spool -i 0s",
    "spool --top 0",
    "spool -x [",
    "spool --retry-mark=",
    "spool --find=",
  )
  with_tool(() => { expect run_command(options).exit_code == 2 })
}

test "--older-than takes a time of at least 1ms" with scenarios {
  time = each("0s", "15", "999us", "-1s", "soon")
  with_tool(() => {
    write_file("spool/order-1.eml", "mail")
    result = run_command("-n 2 -i 10ms --older-than {time} spool")
    expect (result.exit_code, result.stdout) == (2, "")
    expect result.stderr.contains("--older-than")
    expect run_command("-n 2 -i 10ms --older-than 1ms spool").exit_code == 0
  })
}

test "a pattern that begins with ! is refused" with scenarios {
  with_tool(() => {
    write_file("spool/order-1.eml", "mail")
    result = run_command("-n 2 -i 10ms -x !order* spool")
    expect (result.exit_code, result.stdout) == (2, "")
    expect result.stderr.contains("pattern")
  })
}

test "a spool that isn't a folder exits with 1" with scenarios {
  with_tool(() => {
    expect run_command("spool x")
      == CommandResult { exit_code: 1, stderr: "spool-survey: \"x\": no such file or folder\n" }
    expect run_command("spool/.keep") == CommandResult {
      exit_code: 1,
      stderr: "spool-survey: \"spool/.keep\": it isn't a folder\n",
    }
  })
}

test "a folder of two kinds exits with 2, and a missing failed folder with 1" with scenarios {
  with_tool(() => {
    write_file("done/order-2.eml", "mail")
    clash = run_command("--sent done --failed ./done/ spool")
    expect (clash.exit_code, clash.stdout) == (2, "")
    expect clash.stderr.contains("\"./done/\" is named as both a sent folder and a failed folder")
    expect run_command("--failed nowhere spool") == CommandResult {
      exit_code: 1,
      stderr: "spool-survey: \"nowhere\": no such file or folder\n",
    }
  })
}

test "a folder that becomes unreadable ends the survey, and nothing departs" with scenarios {
  with_tool(() => {
    write_file("spool/new/a", "mail")
    process = survey_while("spool", turn => if turn == 1 {
      main_host().edit_disk(disk => disk.denied.push("spool/new"))
    })

    expect process.exit_code() == 1
    expect process.stdout().starts_with("Not draining: the queue went from 1 to 1 in 10s.\n")
    expect process.stderr() == """
      spool-survey: "spool/new": access is denied
      spool-survey: stopped after 2 of 4 listings

      """
  })
}

test "Ctrl-C reports on the listings so far, if there are two" with scenarios {
  finished = each(1, 2)
  with_tool(() => {
    process = start_command("spool -i 10s")
    wait(10s * finished - 5s)
    process.signal(:int)
    expect process.wait_for_exit(1s) == 130
    expect process.stdout().is_empty() == (finished == 1)
    expect process.stderr() == "spool-survey: stopped after {finished} of 7 listings\n"
  })
}

test "a reader that goes away ends the tool with 141" with scenarios {
  with_tool(() => {
    process = start_command("spool")
    process.close_output()
    expect process.wait_for_exit(1m) == 141
  })
}
