// Runs the whole tool, to test named and nested folders, --ignore and links.
import server/scenarios { CommandResult, run_command, write_file }
import /src/main { answers_for, make_link, with_tool }

const link_note = """
  Note: 1 link was skipped, such as spool/new.
  If a link leads to mail, name it as a folder.

  """

test "the options say which files are messages" with scenarios {
  (options, count) = each(
    ("spool", 3),
    ("spool spool/new", 3),
    ("spool/new spool/sent", 2),
    ("spool -x sent/", 2),
    ("spool --sent spool/sent", 2),
    ("spool --failed spool/sent --failed spool/new", 2),
    ("spool --retry-mark @", 2),
    ("spool --names-per-folder", 4),
  )

  with_tool(() => {
    for name in ["a", "a@2", "new/a", "sent/b"] { write_file("spool/{name}", "mail") }
    expect run_command(options).stdout.contains("from {count} to {count}")
  })
}

test "each kind of folder may be named several times" with scenarios {
  with_tool(() => {
    output = answers_for(
      "--sent sent/a --sent sent/b --failed bounced --failed expired --find order spool spool/",
      [
        "sent/a/order-1.eml", "sent/b/order-2.eml", "sent/c/order-3.eml", "bounced/order-4.eml",
        "expired/order-2.eml.attempt5", "spool/order-6.eml",
      ],
    )
    expect output == """
      bounced/order-4.eml: failed
      expired/order-2.eml.attempt5: failed
      sent/a/order-1.eml: sent
      spool/order-6.eml: waiting, under 1m old, retries seen: 0

      """
  })
}

test "named folders are searched even if they're hidden or ignored" with scenarios {
  with_tool(() => {
    output = answers_for(
      "-x sent/ -x *.lock --sent spool/sent --failed spool/.Failed --find order spool",
      [
        "spool/sent/2027/order-8.eml", "spool/sent/order-10.lock", "spool/sent/.order-11.eml",
        "spool/.Failed/order-9.eml",
      ],
    )
    expect output == """
      spool/.Failed/order-9.eml: failed
      spool/sent/2027/order-8.eml: sent

      """
  })
}

test "a named subfolder's mail isn't ignored for its parent's sake" with scenarios {
  folders = each("spool spool/hold", "spool/hold spool")
  with_tool(() => {
    output = answers_for("-x hold/* --find order {folders}", [
      "spool/hold/order-17.eml", "spool/order-18.eml",
    ])
    expect output == """
      spool/hold/order-17.eml: waiting, under 1m old, retries seen: 0
      spool/order-18.eml: waiting, under 1m old, retries seen: 0

      """
  })
}

test "a pattern that begins with a slash applies at the top of each named folder" with scenarios {
  folders = each("spool spool/new", "spool/new spool")
  with_tool(() => {
    output = answers_for("-x /order* --find order {folders}", [
      "spool/order-1.eml", "spool/new/order-2.eml", "spool/cur/order-3.eml",
      "spool/new/deep/order-4.eml",
    ])
    expect output == """
      spool/cur/order-3.eml: waiting, under 1m old, retries seen: 0
      spool/new/deep/order-4.eml: waiting, under 1m old, retries seen: 0

      """
  })
}

test "patterns begin at a named subfolder, however it's spelled" with scenarios {
  with_tool(() => {
    output = answers_for("-x /order* --find 2 --find 3 ./spool/new spool", [
      "spool/new/order-2.eml", "spool/cur/order-3.eml",
    ])
    expect output == "2: not found\nspool/cur/order-3.eml: waiting, under 1m old, retries seen: 0\n"
  })
}

test "a pattern that matches nothing gets no warning" with scenarios {
  with_tool(() => {
    output = answers_for("-x spool/tmp -x hold/ --find 17 --find 18 spool", [
      "spool/tmp/draft-17", "spool/hold/order-18.eml",
    ])
    expect output == """
      spool/tmp/draft-17: waiting, under 1m old, retries seen: 0
      18: not found

      """
  })
}

test "a spool whose subfolder is a link is only empty with a note" with scenarios {
  with_tool(() => {
    write_file("mail/order-17.eml", "mail")
    make_link("../mail", "spool/new")
    output = run_command("spool").stdout
    expect output.starts_with("Empty") and output.ends_with("\n\n{link_note}")
    expect run_command("--find 17 spool")
      == CommandResult { exit_code: 0, stdout: "17: not found\n", stderr: link_note }
  })
}

test "a link that's named as a folder is followed, and gets no note" with scenarios {
  link = each("spool/new", "./spool/new/")
  with_tool(() => {
    write_file("mail/order-17.eml", "mail")
    make_link("../mail", "spool/new")
    expect answers_for("--find 17 spool {link}", [])
      == "{link.trim_suffix("/")}/order-17.eml: waiting, under 1m old, retries seen: 0\n"
  })
}
