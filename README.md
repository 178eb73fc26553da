# spool-survey

Order confirmations wait as files in a *spool*, a set of folders that a mailer empties as it works. When customers complain that mail is late, this Linux tool tells you whether the spool is draining.

It lists the folders several times, without opening or claiming any message, and follows each message through the renames that come with a retry. It then reports how fast mail arrives and departs, when the spool is likely to be empty, which mail is served first, and which messages keep being overtaken. If you tell it where the mailer keeps sent and failed mail, it also says what became of each message.

## Try it

Run these lines in a shell, from the top of this project. They build the tool, make a spool of 30 orders in a temporary folder, and survey it for six seconds while a pretend mailer works in the background.

    stet build
    survey="$PWD/tmp/main"
    cd "$(mktemp -d)"
    mkdir spool sent failed
    for n in $(seq 10 39); do
      echo "order $n" > spool/order-$n.eml
      touch -d "$((100 - n)) minutes ago" spool/order-$n.eml
    done
    (
      sleep 1; mv spool/order-1[1-5].eml sent; mv spool/order-10.eml spool/order-10.eml.retry1
      sleep 2; mv spool/order-1[6-9].eml sent; mv spool/order-20.eml failed
      sleep 2; mv spool/order-2[1-5].eml sent
    ) &
    "$survey" -n 4 -i 2s --sent sent --failed failed spool

The report looks like this, though the times and rates will vary a little:

    Draining: the queue fell from 30 to 15 in 6s.
    At that rate it will be empty in about 7s.
    Failed during the survey: 1.

    Time  Arrived  Departed  Retried  Waiting
      0s                                   30
      2s        0         5        1       25
      4s        0         5        0       20
      6s        0         5        0       15

    Arrivals:    0.0 a minute (0 seen)
    Departures:  149.9 a minute (15 seen)
    Retries:     10.0 a minute (1 seen)
    These leave out any message that came and went between two listings.

    Departed: 14 sent, 1 failed, 0 untraced.
    Never seen waiting: 0 sent, 0 failed.
      failed/order-20.eml

    Service order: oldest first or alphabetically first (both fit what was seen).
      oldest first fits 100% of 85 pairs
      newest first fits 0% of 85 pairs
      alphabetically first fits 100% of 85 pairs

    Passed over: 1 message keeps being overtaken.
    Overtaken by  Intervals  Retries     Age  Message
              15     3 of 3        1  1h 30m  spool/order-10.eml.retry1

Each row of the first table is one *listing* of the folders, and an *interval* is the time between two listings. A *pair* is a message that the mailer took and another that it left waiting at the time. This spool is draining, but order 10 is stuck and order 20 has failed.

To ask about particular orders, go on in the same shell:

    "$survey" -n 2 -i 1s --sent sent --failed failed --find 10 --find 17 --find 20 --find 99 spool

It answers:

    spool/order-10.eml.retry1: waiting, 1h 30m old, retries seen: 0
    sent/order-17.eml: sent
    failed/order-20.eml: failed
    99: not found

To survey a real spool, run `tmp/main FOLDER`, which takes about 30 seconds. It needs permission to list and search the folders, and none on the messages. Read [the limits](#limits) before you act on a report.

## Options

Name one or more folders. Together with their subfolders, they're one queue.

| Option | Meaning |
|-|-|
| `--sent FOLDER` | Where the mailer keeps sent mail, inside the spool or outside it. May be repeated. |
| `--failed FOLDER` | Where it keeps mail that it has given up on. May be repeated. |
| `--find TEXT` | In place of the report, say what became of each message with TEXT in its name. May be repeated. |
| `--older-than TIME` | Leave out mail in the spool that's younger than TIME, which is written as for `--interval`, and is at least 1ms. |
| `-n`, `--listings N` | How many listings to take. The default is 7. |
| `-i`, `--interval TIME` | How long to wait between them. The default is 5s. |
| `--top N` | How many passed-over messages to name, and how many failed ones. The default is 10. |
| `-x`, `--ignore PATTERN` | Leave out what matches, as in .gitignore, from the innermost named folder down. Use it for drafts, locks and lost+found. A pattern can't begin with `!`. May be repeated. |
| `--retry-mark TEXT` | In a name, this text and all after it may change on a retry. May be repeated. |
| `--names-per-folder` | Files of one name in different folders are different messages. |

It exits with 0 after a whole survey, whatever it found, with 1 if a folder couldn't be read or a named one vanished or was replaced, with 2 for a wrong command line, such as one folder named as two kinds, and with 101 if the report couldn't be written. After Ctrl-C or an unreadable folder, it reports on the listings that it finished, if there are at least two.

## What became of the mail

At the last listing, a message is *waiting* if it's in the spool, or else *failed* if it's in a failed folder, or else *sent* if it's in a sent folder, and otherwise *untraced*. It's recognized in those folders just as a retry is. Only a departure that's sent is a delivery.

With `--sent` or `--failed`, the report's "Departed" line divides the departures into sent, failed and untraced. Its "Never seen waiting" line counts the mail that reached those folders after the first listing without being counted as waiting. The failed messages of both lines are named below them, and their number is given under the headline too. A queue that fell by no more than its failed departures is "Not draining", even if it's now empty, and gets no finishing time.

`--find` takes the same survey, and answers each TEXT in turn, with a line for each message or `TEXT: not found`. A waiting message's line ends in "passed over" if it keeps being overtaken. The search looks at every name that a message was listed under, without its folders and retry marks, so a TEXT with a retry mark in it finds nothing. Case matters, and a number is only found whole, so 17 doesn't find order-170.eml. The report's notes go to standard error, and change neither the answers nor the exit code.

## Only the late mail

Fresh mail that's leaving can hide late mail that's stuck. With `--older-than 15m`, younger mail in the spool is left out of the counts, the rates, the service order, the overtaking and `--find`, so `--older-than 15m --find order` lists the late orders. The report says so above its headline:

    Only mail at least 15m 0s old is counted.
    Not draining: the queue went from 30 to 30 in 30s.

- Age is judged at each listing. Exactly TIME is old enough, and a message whose age is unknown is included, since it may be late.
- A message that comes of age during the survey is an arrival at that listing, and its earlier retries aren't counted. No retry during the survey makes it younger.
- One that leaves too young is no departure. If it has reached a sent or failed folder, it was never seen waiting.
- Sent and failed mail is reported whatever its age, and the report's notes look at all the mail.

## How old a message is

A message's *date* is the earliest modification time among its files, in any folder, in the first listing that has it. Its age is the time since that date, or the time that it's been watched in the spool, if that's longer. If the date is over a minute in the future, its age is unknown.

## How a retry is recognized

A file is a message that was seen before if either of these holds:

1. It has the same device, inode, size and modification time, whatever its name. With an unrelated name that's a guess, and the report has a note.
2. It's a file that wasn't seen before, and has the same name, in any folder, apart from retry marks.

The built-in marks are:

- One of the words `retry`, `try`, `attempt`, `deferred`, `sending` and `processing`, in lower case, joined to the name by `.`, `-` or `_`. It may have a counter, either right after it or after `-` or `_`.
- A dot and a counter, after `.eml`, `.msg` or a mark that's joined by a dot.
- Maildir's `:2,` and all that follows it.

A word or a counter is only a mark if it comes before a dot, another mark or the end of the name. Two more rules apply to them, since a number may be all that tells two orders apart:

- **A counter has at most three digits.** So `order-1.eml.retry1000` isn't taken for a retry of `order-1.eml`.
- **A mark that's joined by `-` or `_` is only removed if a digit comes before it.** So `ann.eml_retry2` and `ann-retry2.eml` aren't taken for retries of `ann.eml`, and `order-retry-17` keeps its number. The digit may be anywhere earlier in the file's name, except in a mark that stands between two dots. One in a folder's name doesn't count.

For example, if a message is rewritten under a new name:

| Old name | New name | Is it taken for a retry? |
|-|-|-|
| `17.eml` | `17.eml.retry2` | Yes |
| `17.eml` | `17-try-2.eml` | Yes |
| `17.eml` | `17.eml_retry2` | Yes |
| `17.eml` | `17.attempt.2.eml` | Yes |
| `17.msg` | `17.msg.999` | Yes |
| `17.eml` | `17.eml:2,S` | Yes |
| `ann.eml` | `ann.eml.deferred` | Yes, since a dot needs no digit before it |
| `7-bob.eml` | `7-bob.eml-sending` | Yes, since the 7 comes before the mark |
| `17.eml` | `17-processing-copy.eml` | No, since more of the name follows the word |
| `17.msg` | `17.msg.1000` | No, since the number has four digits |
| `order-1.eml.retry999` | `order-1.eml.retry1000` | No, since the new number has four digits |
| `ann.eml` | `ann.eml_retry2` | No, since no digit comes before the `_` |
| `2027/ann.eml` | `2027/ann-retry2.eml` | No, since a folder's digits don't count |
| `ann.retry1.eml` | `ann.retry1.eml_retry2` | No, since the 1 is in a mark between two dots |

## Limits

The survey sees only names, sizes and dates, and only at each listing. The limits that are most likely to mislead you come first.

### A spool can look healthier than it is

- **A queue that's nearly all failing can be "Draining".** It only has to fall by one more than its failed departures, and the finishing time then counts the failures as progress. Check the number of failures under the headline.
- **Clearing the failed folder during a survey can turn failure into "Draining".** Sent or failed mail that's cleared away before the last listing is untraced.
- **If the mailer rewrites or touches a message at each retry, `--older-than` can leave out mail that's late.** A message that was rewritten before it was first listed, with no older file left, looks younger than it is.
- **A spool whose subfolder is a link can be "Empty",** since a link is only followed if you name it as a folder. If any listing skips links that are neither hidden nor ignored, in any kind of folder, a note counts them, and gives the path of one.
- A retry that both changes the file and gives it an unrelated name looks like a departure and an arrival. With `--older-than` that arrival is young, so the late mail seems to fall.
- **A message that's rewritten with a mark that [isn't recognized](#how-a-retry-is-recognized) looks like a departure and an arrival too,** and no retry is counted. That happens from `ann.eml` to `ann.eml_retry2` or `ann-retry2.eml`, and from `order-1.eml.retry999` to `order-1.eml.retry1000`. If the mark follows the extension, you can name it yourself, as with `--retry-mark _retry` or `--retry-mark .retry`.
- A message that's out of sight throughout the last listing looks departed. That includes one that's been given a hidden or ignored name, such as `.17.eml.sending`.
- A listing counts every message that it saw while it ran, so a slow one counts too many. After a slow first listing, the finishing time can be as little as half the true one. If the whole fall could be due to a slow listing, the report calls it "Unclear", and gives no time.

### The answer about one order can be wrong

- **A lost order can be called sent,** since two messages of the same size and date can be taken for one that was renamed. A disk such as ext4 gives a removed file's inode to the next file, and `cp -p` keeps a batch's dates. Whenever messages are followed to a name that differs by more than its folder and retry marks, a note counts them, and gives the old and new paths of one.
- **`--find` misses an order number that looks like a retry counter.** With `acme-2027-processing-17.eml` or `order.msg.17` waiting, `--find 17` says "not found".
- **Failed mail that's copied back and sent is called failed** for as long as its old copy stays in the failed folder.
- Names are taken never to be reused. A new message with an earlier one's name is taken for that message, even if that one is in a sent or failed folder. It's then as old as that message, and both the arrivals and the departures are too few.
- Two messages whose names differ only by retry marks are counted as one, unless both were listed before their names came to match.

### The rates and the order can be off

- A message that comes and goes between two listings is never seen waiting, so the rates are lower bounds. With a newest-first mailer that can be most of the traffic. The finishing time uses the net change, which is unaffected.
- Requeueing old mail can make an oldest-first mailer look newest first. Mail that reaches the spool during the survey counts as the newest in line, whatever its date.
- Mail that failed before the survey, and is resent between two listings, is in no count.
- Mail that was sent before the survey, and is moved to a failed folder during it, isn't counted as failed during the survey, though `--find` calls it failed.
- Sent or failed mail that was never seen waiting, and is cleared away before the last listing, is in no count. `--find` shows where it last was.
- A message that's renamed many times a second can be missed, and look like an arrival or a departure. The report has a note if it sees names change that fast.
- A name that's gone before it can be looked up may have been a late message's. So with `--older-than`, very busy fresh mail can make a small fall in the late mail "Unclear".

### An option may not do what you meant

- An `--ignore` pattern that matches nothing gets no warning. Patterns begin inside the named folder, so `-x spool/tmp spool` still counts what's in spool/tmp. Write `-x /tmp spool`.
- A draft is a message unless it's ignored. If a listing catches one that then replaces a waiting message, that message looks departed.
- A mark that's given with `--retry-mark` has to follow the extension. With `#`, `17#1.eml` matches `17#2.eml` and `17`, but not `17.eml`.

### A large spool takes time and memory

A listing of a million messages took about 4 seconds, and a survey of them needed about 800 MB. Sent and failed folders are listed in full too. With a million more messages there, a listing took about 10 seconds, and the survey needed 1.6 GB.

## What's proved, and what's only tested

A rule that's proved holds for any listings, while a test only tries some. The proofs begin with the files that a listing found, and end with the numbers that the report is given, so finding the files and printing the report are only tested. The proofs trust each file's name and metadata, the removal of retry marks, and the survey's own timing and count of names. They remove none of the limits above, and they don't say that the program never crashes.

Below, two names *match* if they're the same apart from retry marks.

### What's proved

**The counts add up.**

- In each interval, the earlier count plus the arrivals minus the departures is the later count.
- Without `--older-than`, every file that's listed in the spool belongs to a message that's counted as waiting.
- With `--older-than TIME`, a waiting message is counted from the first listing at which it's TIME old, by its date or by how long it's been watched. One whose age is unknown is counted at once. Until it's counted, a message isn't waiting, arriving, departing or retried, and it neither overtakes nor is overtaken.

**A retry that's recognized is never a departure.**

- An unchanged file always stays with its message. That message hasn't departed while the file is listed in the spool, under whatever name.
- Nor has a message departed while a file in the spool's listing matches its latest name, unless that file belongs to another message that was already known.
- If a name in the spool vanishes before it can be looked up, and matches the one that a known message is shown under, a message with a matching name is still waiting.
- A known message is only found again by one of its files, or by a matching name.
- A new file in the spool is an arrival, unless its name matches the message that it joins, or another of that message's files. No two arrivals in a listing are shown under matching names, and none matches a known file in that listing of the spool.
- An interval's retries are the messages that waited at both of its ends, and whose file moved, changed or came back after being missed. None of them is among its departures.

**Only a shrinking queue gets a finishing time.**

- A time is given exactly when messages are left and three things hold. The count of messages fell over the whole survey, by more than the failed departures. The count of file names in the spool fell at least half as far. Both counts fell over the survey's last third.
- It's the time that the messages would take to clear, if the queue went on falling as it did over the whole survey.
- A fall is put down to failure exactly when it's no more than the failed departures.

**Mail is only called sent if it was found in a sent folder.**

- Every departure is exactly one of sent, failed and untraced.
- A message is called sent only if the last listing found its file in a sent folder, or found a matching name there that vanished before it could be looked up.
- It's never called sent if that listing found one of its files in the spool or a failed folder, nor untraced if it found one anywhere. With a file in the spool, it's waiting.
- Taking in a listing's sent and failed files changes neither which listings had a message in the spool, nor which found it retried.

**The passed-over messages are the right ones.**

- A message is called passed over exactly when it's still waiting, and younger ones departed in at least two intervals. Here "younger" means first seen in the spool in a later listing, or in the same listing with a later date. No retry during the survey changes that.
- Its counts of overtakers and of intervals are exact, and the most overtaken come first.

**A message keeps its date.**

- After the first listing that has a message in the spool, nothing changes its date.
- In that listing it's dated in three steps. Each is proved, but that they add up to the right date is only tested.
  1. It gets the earliest date among its files in the spool, leaving out any that's over a minute in the future.
  2. Hard links under unrelated names can make that date earlier, and never later.
  3. If it's recognized as mail that an earlier listing found sent or failed, it gets that mail's date. Otherwise it gets the earliest date among its sent and failed files, if that's earlier.

**A folder that can't be read isn't taken for an empty one.**

- A listing fails if a folder or a name can't be read, for any reason but that it has vanished.
- A listing that failed is never used, and one that's used has all the files that were found.

The compiler also checks that the program's only file operations are opening folders, listing names and reading metadata, so it never opens or changes a message. As it runs, the limits in package.stet keep it from writing, and from reading outside the named folders.

### What's only tested

- **Listing the folders.** Tests check that every file is found while the folders change, even one that moves straight to a sent or failed folder, and that the survey stops if a named folder vanishes or is replaced. They check which kind of folder a file is in and whether it's ignored, where named folders nest. They also check that no link is followed unless it's named, and that the skipped ones are counted.
- **Matching files to messages.** Tests cover removing retry marks, choosing a match where several files or messages have matching names, and telling which messages were followed to an unrelated name. They also read this page's table of old and new names, and run each row.
- **Dates.** Tests check which date hard links share, and that a message's date is the same in any order of the folders.
- **Sent and failed mail.** Tests check which message a new file in those folders belongs to, which messages were never seen waiting or were put back, and the path that each is shown under. They compare the states and counts with a model mailer's own records.
- **The rates, and what the finishing time rests on.** Tests cover timing the listings, working out the rates, and counting the file names, so that a level queue gets no finishing time even if the mailer acts during a listing.
- **The service order.** Tests compare it with a model that looks at every pair, and try the edge of each threshold.
- **The rest of `--older-than`.** Tests check that young mail is left out of the service order, the count of names, `--find` and the retries shown for one message, and that it's counted as never seen waiting.
- **All that's printed.** That includes `--find` and its answers, and the report with its notes and its warning that a fall may be chance.

Three tests run the built program beside a mailer, and need Python 3. One renames messages, and checks with inotify that none is opened. Another moves them to sent and failed folders, and checks that none is untraced. The third delivers only the fresh mail, and checks that the late mail stays level.

## Working on it

To check a change, run `stet prove --thorough`, and then `stet test --thorough --scripts`. NOTES.md has the rules that must always hold, and the finer ones that this page leaves out.

Start reading at `Survey.record` in src/survey.stet, which takes one listing through each stage. spool.stet lists the folders, history.stet follows the spool's messages, ledger.stet follows the sent and failed mail, dating.stet dates each message, and report.stet puts the findings into words. A module's tests are beside it, and the tests of the whole tool are in src/main.tests and src/end_to_end/.
