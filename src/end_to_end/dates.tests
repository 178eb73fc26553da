// Runs the whole tool, to test which of a message's files gives it its date.
import file_details
import server/scenarios { main_host, remove_file, run_command, wait, write_file }
import /src/main {
  answers_for, build_backlog, deliver, enqueue, interval_counts, path_of, survey_while, with_tool,
}

test "a fresh marker doesn't hide a late message" with scenarios {
  with_tool(() => {
    enqueue(0, 20)
    wait(3h)
    for number in 0..20 { write_file("{path_of(number)}.sending", "") }
    expect run_command("--older-than 15m spool").stdout
      .contains("counted.\nNot draining: the queue went from 20 to 20")
  })
}

test "a fresh working copy doesn't make a message younger, whichever is shown" with scenarios {
  (first, last) = each(("new", "work"), ("work", "new"))
  with_tool(() => {
    write_file("new/order-10.eml", "mail")
    wait(3h)
    for number in [10, 11] { write_file("work/order-{number}.eml", "mail") }
    expect run_command("--older-than 15m --find 10 --find 11 {first} {last}").stdout
      == "{last}/order-10.eml: waiting, 3h 0m old, retries seen: 0\n11: not found\n"
  })
}

test "delivering the oldest from working copies passes nobody over" with scenarios {
  with_tool(() => {
    build_backlog(20)
    copies = [0, 1].map(number => path_of(number).replace("spool/", "work/"))
    for path in copies { write_file(path, "mail") }
    output = survey_while("spool work", turn => if turn < 2 {
      deliver(turn, turn + 1)
      remove_file(copies[turn])
    }).stdout()

    expect output.contains("Passed over: no message")
  })
}

test "a marker doesn't make a message younger if it's also linked under another name"
    with scenarios {
  (folders, shown): (Str, List<Text>) = each(
    ("new work", ["new/order-10.eml.sending", "work/job-5"]),
    ("work new", ["new/order-10.eml.sending"]),
  )

  with_tool(() => {
    for path in ["new/order-10.eml", "work/.keep"] { write_file(path, "mail") }
    wait(3h)
    write_file("new/order-10.eml.sending", "")
    main_host().run_function(() => {
      file_details.make_hard_link("new/order-10.eml", "work/job-5") catch e { panic("{e}") }
    })

    expect run_command("--find 10 {folders}").stdout
      == shown.map(path => "{path}: waiting, 3h 0m old, retries seen: 0\n").join("")
  })
}

test "failed mail that's copied back keeps its age, before the survey or during it" with scenarios {
  is_early = each(true, false)
  with_tool(() => {
    write_file("failed/order-17.eml", "mail")
    wait(3h)
    if is_early { write_file("spool/order-17.eml", "mail") }
    process = survey_while("--older-than 15m --failed failed --find 17 spool", turn => {
      if turn == 1 and not is_early { write_file("spool/order-17.eml", "mail") }
    })

    expect process.stdout() == "spool/order-17.eml: waiting, 3h 0m old, retries seen: 0\n"
  })
}

test "failed mail that's put back is a late arrival, even if its old file has gone" with scenarios {
  with_tool(() => {
    write_file("failed/order-17.eml", "mail")
    wait(3h)
    output = survey_while("--older-than 15m --failed failed spool", turn => match turn {
      0 => remove_file("failed/order-17.eml")
      1 => write_file("spool/order-17.eml", "mail")
      else => {}
    }).stdout()

    expect output.contains("counted.\nNot draining: the queue grew from 0 to 1 in 30s.\n\nTime")
    expect interval_counts(output) == ["0 0 0 0", "1 0 0 1", "0 0 0 1"]
  })
}

test "a copy takes its age from sent or failed mail, unless names are per folder" with scenarios {
  with_tool(() => {
    for path in ["failed/order-17.eml", "sent/order-19.eml"] { write_file(path, "mail {path}") }
    wait(4s)
    output = answers_for(
      "--older-than 3s --sent sent --failed failed --find 17 --find 18 --find 19 again",
      ["again/order-17.eml", "again/order-18.eml", "again/order-19.eml"],
    )
    expect output == """
      again/order-17.eml: waiting, under 1m old, retries seen: 0
      18: not found
      again/order-19.eml: waiting, under 1m old, retries seen: 0

      """

    options = "--older-than 3s --names-per-folder --failed failed --find 17 other"
    expect answers_for(options, ["other/order-17.eml"]) == "failed/order-17.eml: failed\n"
  })
}
