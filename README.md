# spool-survey

Is the spool draining? This Linux tool lists a mail spool several times, without opening or claiming a message. It follows messages through retry renames, and reports the arrival and departure rates, the order of service, the likely time to empty, and the messages that keep being overtaken. Told where the mailer keeps finished mail, it also says what was sent and what failed.

    stet build
    tmp/main /var/spool/orders
    tmp/main -n 13 -i 1m --ignore '*.lock' --sent /var/mail/sent --failed /var/mail/failed /var/spool/orders
    tmp/main --sent /var/mail/sent --failed /var/mail/failed --find 17 /var/spool/orders
    tmp/main --older-than 15m /var/spool/orders

It needs permission to list and search the folders, and none on the messages. A report looks like this:

    Draining: the queue fell from 30 to 21 in 30s.
    At that rate it will be empty in about 1m 10s.

    Time  Arrived  Departed  Retried  Waiting
      0s                                   30
     10s        2         5        1       27
     20s        2         5        1       24
     30s        2         5        1       21

    Arrivals:    12.0 a minute (6 seen)
    Departures:  30.0 a minute (15 seen)
    Retries:     6.0 a minute (3 seen)
    These leave out any message that came and went between two listings.

    Service order: oldest first.
      oldest first fits 100% of 85 pairs
      newest first fits 0% of 85 pairs
      alphabetically first fits 48% of 85 pairs

    Passed over: 1 message keeps being overtaken.
    Overtaken by  Intervals  Retries      Age  Message
              15     3 of 3        3  30m 30s  spool/order-000.eml.retry3

A *pair* is a message that was taken and another that was left waiting at the time.

## Options

Name one or more folders. Together with their subfolders, they're one queue.

| Option | Meaning |
|-|-|
| `--sent FOLDER` | Where the mailer keeps sent mail, inside the spool or outside it. May be repeated. |
| `--failed FOLDER` | Where it keeps mail that it has given up on. May be repeated. |
| `--find TEXT` | In place of the report, say what became of each message with TEXT in its name. May be repeated. |
| `--older-than TIME` | Leave out mail in the spool that's younger than TIME, which is written as for `--interval`, and is at least 1ms. |
| `-n`, `--listings N` | How many listings to take. The default is 7. |
| `-i`, `--interval TIME` | How long to wait between them. The default is 5s. |
| `--top N` | How many passed-over messages to name, and how many failed ones. The default is 10. |
| `-x`, `--ignore PATTERN` | Leave out what matches, as in .gitignore, from the innermost named folder down. Use it for drafts, locks and lost+found. May be repeated. |
| `--retry-mark TEXT` | In a name, this text and all after it may change on a retry. May be repeated. |
| `--names-per-folder` | Files of one name in different folders are different messages. |

It exits with 0 after a whole survey, whatever it found, with 1 if a folder couldn't be read, with 2 for a wrong command line, such as one folder named as two kinds, and with 101 if the report couldn't be written. After Ctrl-C or an unreadable folder, it reports on the listings that it finished, if there are at least two.

## What became of the mail

At the last listing, a message is *waiting* if it's in the spool, or else *failed* if it's in a failed folder, or else *sent* if it's in a sent folder, and otherwise *untraced*. It's recognized in those folders just as a retry is. Only a departure that's sent is a delivery.

With `--sent` or `--failed`, this follows the rates:

    Departed: 9 sent, 2 failed, 4 untraced.
    Never seen waiting: 40 sent, 1 failed.
      failed/order-19.eml
      failed/order-23.eml
    and 1 more (see --top)

The second line is mail that reached those folders after the first listing without being counted as waiting. The paths are the failed messages of both lines, and their number is under the headline too. A queue that fell by no more than its failed departures is "Not draining", and gets no finishing time.

`--find` takes the same survey, and answers each TEXT in turn, with a line for each message or `TEXT: not found`:

    failed/order-19.eml: failed
    sent/order-18.eml: sent
    spool/order-17.eml.retry3: waiting, 1h 2m old, retries seen: 3, passed over
    spool/order-20.eml: untraced

It looks at every name that a message was listed under, without folders and retry marks. Case matters, and 17 doesn't find order-170.eml. The report's notes go to standard error, and change neither the answers nor the exit code.

## Only the late mail

Fresh mail that's leaving can hide late mail that's stuck. With `--older-than 15m`, younger mail in the spool is left out of the counts, the rates, the service order, the overtaking and `--find`, so `--older-than 15m --find order` lists the late orders. The report says so above its headline:

    Only mail at least 15m 0s old is counted.
    Not draining: the queue went from 30 to 30 in 30s.

- Age is judged at each listing. Exactly TIME is old enough, and a message whose age is unknown is included, since it may be late.
- A message that comes of age during the survey is an arrival at that listing, and its earlier retries aren't counted. No retry during the survey makes it younger.
- One that leaves too young is no departure. If it has reached a sent or failed folder, it was never seen waiting.
- Sent and failed mail is reported whatever its age, and the report's notes look at all the mail.

## How a retry is recognized

A file is a message that was seen before if either of these holds:

1. It has the same device, inode, size and modification time, whatever its name. With an unrelated name that's a guess, and the report has a note.
2. It's a file that wasn't seen before, and has the same name, in any folder, apart from retry marks. The built-in marks are `retry`, `try`, `attempt`, `deferred`, `sending` and `processing`, with or without a counter (`17.eml.retry2`, `17-try-2.eml`, `17.eml_retry2`), a counter after `.eml` or `.msg`, and Maildir's `:2,` flags.

## What listings can't show

- A message that comes and goes between two listings is never seen, so the rates are lower bounds. With a newest-first mailer that can be most of the traffic. The time to empty uses the net change, which is unaffected.
- **Two different messages of the same size and date can be taken for one that was renamed, so a lost order can be called sent.** A disk such as ext4 gives a removed file's inode to the next file, and `cp -p` keeps a batch's dates. The match stands, but whenever messages are followed to a name that differs by more than its folder and retry marks, a note counts them, and gives one's old and new paths.
- A retry that both changes the file and gives it an unrelated name looks like a departure and an arrival. With `--older-than` that arrival is young, so the late mail seems to fall.
- Two messages whose names differ only by retry marks are counted as one, unless both were listed before their names came to match.
- Names are taken never to be reused. A new message with the name of one in a sent or failed folder is that message, is as old as it, and has failed for as long as the failed file stays.
- A mark that's given with `--retry-mark` has to follow the extension, so with `#`, `17#1.eml` doesn't match `17.eml`.
- **A link is only followed if it's named as a folder, so a spool whose subfolder is a link can be "Empty".** If any listing skips links that are neither hidden nor ignored, in any kind of folder, a note counts them, and gives one's path.
- A message that's out of sight throughout the last listing looks departed. That includes one that's been given a hidden or ignored name.
- Finished mail that's cleared away before the last listing is untraced. If it was never seen waiting, it's in no count.
- Mail that was sent before the survey, and is moved to a failed folder during it, isn't counted as failed during the survey.
- A draft is a message unless it's ignored. If a listing catches one that then replaces a waiting message, that message looks departed.
- A listing counts every message that it saw while it ran, so a slow one counts too many. If a fall in the count could be due to that, the report calls it unclear, and gives no time to empty. After a slow first listing, a time that is given can be as little as half the true one.
- A message that's renamed many times a second can be missed, and look like an arrival or a departure. The report has a note if it sees names change that fast.
- A message's date is the earliest modification time among its files, in any folder, in the first listing that has it. So one that was rewritten before then, with no older file left, looks younger than it is. **If the mailer rewrites or touches a message at each retry, `--older-than` can leave out mail that's late.**
- A name that's gone before it can be looked up may be late mail's, so very busy fresh mail can make a small fall in the late mail unclear.

A listing of a million messages took about 4 seconds, and a survey of them about 800 MB. Sent and failed folders are listed in full too: with a million more there, a listing took about 9 seconds, and the survey 1.6 GB.

## What's proved, and what's tested

The proofs hold for any listings. They begin with the files that a listing found, and end with the numbers that the report is given. They trust each file's name and metadata, the removal of retry marks, and the survey's own timing and count of names. They don't say that the program never panics.

Below, a name *matches* another if they're the same apart from retry marks.

Proved of the counts:

- In each interval, the earlier count plus the arrivals minus the departures is the later count.
- Without `--older-than`, every file that's listed in the spool belongs to a message that's counted as waiting.
- With `--older-than TIME`, a waiting message is counted from the first listing at which it's TIME old, by its date or by how long it's been watched. One that's dated over a minute ahead has an unknown age, and is counted at once.
- Until then it's followed like any other, but the rules here don't count it: it isn't waiting, arriving, departing or retried, and it neither overtakes nor is overtaken.

Proved of a message's date:

- After the first listing that has it in the spool, nothing changes its date.
- In that listing it's dated in three steps. Each is proved as it's given here, but that they add up to the right date is only tested.
  1. It gets the earliest date among its files in the spool. A file that's dated over a minute ahead has none.
  2. Hard links under unrelated names can move that back, and never forward.
  3. If it's recognized as mail that an earlier listing found sent or failed, it gets that mail's date. Otherwise it gets the earliest date among its sent and failed files, if that's earlier.

Proved of following a message in the spool:

- An unchanged file never passes to another message, and its message hasn't departed while the spool's listing has it, under whatever name.
- Nor has a message departed while a listed file matches its latest name, unless that file belongs to another message that was already known.
- If a name is gone before it can be looked up, and matches the one that a known message is shown under, a message with a matching name is still waiting.
- A known message is only found again by one of its files, or by a matching name.
- A new file is an arrival, unless its name matches the message that it joins, or another of that message's files. No two arrivals in a listing are shown under matching names, and none matches a known file in that listing.
- An interval's retries are the messages that waited at both of its ends, and whose file moved, changed or came back after being missed. None of them is among its departures.

Proved of the finishing time:

- One is given exactly when messages are left and all of these hold:
  - The count of messages fell over the whole survey, by more than the failed departures.
  - The count of names in the spool fell at least half as far.
  - Both fell over the survey's last third.
- It's the time that the survey's net rate needs to clear the messages.
- A fall is put down to failure exactly when it's no more than the failed departures.

Proved of sent and failed mail:

- Every departure is exactly one of sent, failed and untraced.
- A message is called sent only if the last listing found its file in a sent folder, or a matching name there that was gone before it could be looked up.
- It's never called sent if that listing found a file of its in the spool or a failed folder, nor untraced if it found one anywhere. With a file in the spool, it's waiting.
- Adding a listing's sent and failed files changes neither which listings had a message in the spool, nor which found it retried.

Proved of overtaking:

- A message is called passed over exactly when it's still waiting, and younger ones departed in at least two intervals. Here "younger" means first seen in a later listing, or in the same listing with a later date. No retry during the survey changes that.
- Its counts of overtakers and of intervals are exact, and the most overtaken come first.

Proved of unreadable folders:

- A listing fails if a folder or a name can't be read, for any reason but that it has vanished.
- A listing that failed is never recorded, and one that's recorded has all the files that were found.

Checked by the compiler: its only file operations are opening folders, listing names and reading metadata. As it runs, its limits also keep it from writing, and from reading outside the named folders.

Only tested:

- Finding every file, even while the folders change, and stopping if a named folder vanishes or is replaced.
- Following no link that isn't named, and counting those that were skipped.
- Counting the names, so that a level queue gets no finishing time even if the mailer acts during a listing.
- Which kind of folder a file is in and whether it's ignored, where named folders nest, and that a message that moves straight to a sent or failed folder during a listing is found.
- Which message a new file in those folders belongs to, which ones were never seen waiting or were put back, and the path that each is shown under. The states and counts are compared with a model mailer's own records.
- That a message's date is the same in any order of the folders, and which date hard links share.
- `--find`, and its answers.
- Leaving young mail out of the service order, the count of names, `--find` and the retries shown for one message, and counting it as never seen waiting.
- Removing retry marks, and choosing a match where several files or messages have matching names.
- Timing the listings, which the rates and the finishing time depend on, and the rates themselves.
- The service order, against a model that compares every pair, and at the edge of each threshold.
- Which messages were followed to an unrelated name, against a model mailer's own records.
- The printed report, with its notes and its warning that a fall may be chance.

One test renames messages under the built program as it runs, and checks with inotify that none is opened. Another moves them to sent and failed folders, and checks that none is untraced. A third delivers only the fresh mail, and checks that the late mail stays level. Those tests need Python 3.
