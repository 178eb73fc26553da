// Runs the whole tool, to test the report's notes. The one on links is tested in folders.tests.
import sim
import server/scenarios { CommandResult, remove_file, run_command, wait, write_file }
import /src/main { answers_for, deliver, enqueue, rename, set_date, survey_while, with_tool }

// Writes orders that all have one size and date, as `cp -p` does from a batch.
fn copy_orders(from: Int, to: Int) {
  for number in from..to {
    write_file("spool/order-{number}.eml", "mail")
    set_date("spool/order-{number}.eml", 1000)
  }
}

const may_differ = "The old and new names may be different messages of the same size and date.\n"

test "mail that passes through unseen gets a note" with scenarios {
  is_busy = each(true, false)
  with_tool(() => {
    enqueue(0, 1)
    process = survey_while("spool", turn => if is_busy {
      enqueue(turn + 1, turn + 2)
      deliver(turn + 1, turn + 2)
    })

    expect process.stdout().contains("Note: the folders changed") == is_busy
  })
}

test "delivered mail that's kept in the spool gets a note, until it's named or ignored"
    with scenarios {
  options = each("spool", "spool --ignore sent/", "spool --sent spool/sent")
  with_tool(() => {
    write_file("spool/sent/.keep", "")
    write_file("spool/new/a", "mail")
    process = survey_while(options, turn => if turn == 0 {
      write_file("spool/sent/a", "mail")
      remove_file("spool/new/a")
    })

    expect process.stdout().contains("but none left") == (options == "spool")
    expect process.stdout().contains("name its folder with --sent") == (options == "spool")
    expect process.stdout().starts_with("Empty") == (options != "spool")
  })
}

test "a name that two folders share gets a note" with scenarios {
  with_tool(() => {
    for shop in ["north", "south"] { write_file("spool/{shop}/1001.eml", "mail") }
    expect run_command("spool").stdout.contains("Note: 1 file was taken to be the same message")
  })
}

test "the note on a shared name stays after one of the files has gone" with scenarios {
  with_tool(() => {
    for shop in ["north", "south"] { write_file("spool/{shop}/1001.eml", "mail") }
    process = survey_while("spool", turn => if turn == 0 { remove_file("spool/north/1001.eml") })
    expect process.stdout().contains("Note: 1 file was taken to be the same message")
  })
}

test "a lost order is never called sent without a warning" with scenarios {
  with_tool(() => {
    copy_orders(17, 18)
    process = survey_while("--sent sent --find 17 spool", turn => if turn == 0 {
      remove_file("spool/order-17.eml")
      copy_orders(18, 19)
      rename("spool/order-18.eml", "sent/order-18.eml")
    })

    expect (process.exit_code(), process.stdout()) == (0, "sent/order-18.eml: sent\n")
    expect process.stderr()
      == "Note: 1 message was followed to an unrelated name, such as spool/order-17.eml to sent/order-18.eml.\n"
        + may_differ
  })
}

test "a batch that's replaced by the next is never taken for retries without a note"
    with scenarios {
  sim.set_max_delay(0ms)
  with_tool(() => {
    copy_orders(10, 30)
    process = survey_while("spool", turn => if turn == 0 {
      for number in 10..30 { remove_file("spool/order-{number}.eml") }
      copy_orders(30, 50)
    })

    expect process.stdout().contains("(0 seen)\nRetries:     40.0 a minute (20 seen)")
    expect process.stdout().contains("\n\nNote: 20 messages were followed to an unrelated name")
    expect process.stdout().contains(may_differ) and process.stderr() == ""
  })
}

test "--find prints the report's notes on standard error, and only there" with scenarios {
  with_tool(() => {
    write_file("new/order-10.eml", "mail new/order-10.eml")
    wait(4s)
    for number in [10, 11] { write_file("work/order-{number}.eml", "mail") }
    expect run_command("-n 2 -i 10ms --older-than 3s --find 10 --find 11 new work")
      == CommandResult {
        exit_code: 0,
        stdout: "work/order-10.eml: waiting, under 1m old, retries seen: 0\n11: not found\n",
        stderr: """
          Note: 1 file was taken to be the same message as another file.
          If each folder numbers its own messages, pass --names-per-folder.

          """,
      }
  })
}

test "a survey with nothing to note answers quietly" with scenarios {
  with_tool(() => {
    output = answers_for("--sent sent --failed failed --find order new", [
      "new/order-10.eml", "failed/order-17.eml", "sent/order-19.eml",
    ])
    expect output == """
      failed/order-17.eml: failed
      new/order-10.eml: waiting, under 1m old, retries seen: 0
      sent/order-19.eml: sent

      """
  })
}
