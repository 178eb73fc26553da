# Reviews

## 2027-01-08, at fc4dff4

Two bugs, both in a message's age.

Tried on the built program, with nothing else found:
- 800 random surveys against a separate model, with renames, rewrites, hidden names, sent, failed and requeued mail, `--find` and `--older-than`.
- Mail that comes of age under an oldest-first mailer, odd values of TIME, and dates from the year 1 to far past 9999.
- Names that aren't UTF-8, a path of 9,000 bytes, and folders that are linked, nested, named twice or replaced mid-survey.
- 300,000 waiting with 300,000 sent, 50,000 files of one name, 50,000 hard links, and 17,000 listings. None was unduly slow.

A folder without read permission wasn't tried, since the review ran as root.

### Bug 1: a fresh marker or working copy hides a late message

    mkdir spool
    for i in $(seq 10 29); do
      echo m > spool/order-$i.eml; touch -d '3 hours ago' spool/order-$i.eml
      : > spool/order-$i.eml.sending
    done
    tmp/main -n 2 -i 10ms --older-than 15m spool

**Right:** `Not draining: the queue went from 20 to 20`. Each message has a three-hour-old file in the spool that's never rewritten or touched, and only mail younger than TIME may be left out.

**Got:** `Empty: the queue went from 0 to 0`. The only note is that 20 files were taken for others, and suggests `--names-per-folder`. Removing the markers after the first listing still gives "Empty".

It also happens with an old `new/order-10.eml` and a fresh copy at `work/order-10.eml`, and then the answer depends on the order of the arguments:

| Arguments | Answer |
|-|-|
| `--older-than 15m --find 10 work new` | `waiting, 3h 10m old`, which is right |
| `--older-than 15m --find 10 new work` | `10: not found`, with no warning |
| `--find 10 new work` | `waiting, under 1m old` |

It breaks rule 6 of NOTES.md too, with no `--older-than`. Put 20 old messages in `new`, and fresh copies of the oldest two in `work`. Survey with `-n 3 new work`, and deliver one of those two in each interval. Nobody was overtaken, but the report says `Passed over: 18 messages keep being overtaken`.

### Bug 2: failed mail that's copied back to the spool loses its age

    mkdir spool failed
    echo m > failed/order-17.eml; touch -d '3 hours ago' failed/order-17.eml
    (sleep 0.3; cp failed/order-17.eml spool/) &
    tmp/main -n 3 -i 600ms --older-than 15m --failed failed --find 17 spool

**Right:** `spool/order-17.eml: waiting, 3h 0m old, retries seen: 0`. The first listing saw this message with its old date. NOTES.md says that age is "the time since the message's date when it was first seen", and that "no retry makes a message younger".

**Got:** `17: not found`, though it's in both folders. The age is kept if `mv` puts it back, or if the survey saw it in the spool before it failed.

### For the owner to decide

These are stated limits or rules. Each was tried, and could mislead an operator.

1. **A mailer that touches mail at each retry defeats `--older-than`.** Twenty late messages that were touched just before the survey give "Empty", with no note. So do ones dated 30s ahead, though at 90s ahead they're all counted. Should the report say how much mail it left out as young?
2. **Late mail that's rewritten under an unrelated name looks cleared.** With `--older-than 15m`, 15 of 20 were requeued that way and none was delivered. The report said "Draining", and "empty in about 1s", with no note.
3. **`--find` never warns that it took two files for one message.** With different orders at `a/17.eml` and `b/17.eml`, the first was deleted and the second sent. The only answer was `sent/17.eml: sent`. Should it print the report's notes on standard error?
4. **`--find` misses an order number that looks like a retry counter.** With `acme-2027-processing-17.eml` or `order.msg.17` waiting, `--find 17` says `17: not found`.
5. **A queue that's nearly all failing is "Draining".** With 1 message sent and then 15 failed, out of 20, it gets a finishing time that counts the failures as progress. The line below does give the 15.

## 2027-01-08, at d5d6db0

Two more bugs, numbered on from the review above. The code hasn't changed since then, so bugs 1 and 2 are still open.

Tried on the built program, with nothing else found:
- Messages and folders without read or search permission, from the start and from mid-survey. This ran as root, without the capabilities that override permissions.
- 24 surveys of 200,000 messages, cut short by SIGINT or SIGTERM at different moments. None reported part of a listing.
- 300 random `--ignore` patterns, compared with git's answers. One that begins with `!` is refused.
- 80 surveys of mailers that serve the oldest, the newest, the alphabetically first or at random. Each got the right order.
- A subfolder of 1,000 messages that's renamed 50 times a second.
- 65,536 subfolders, 4,096 named folders, 1,500 levels, 200 `--find`s, and 1,000 messages touched through 3,000 listings. None was unduly slow.

### Bug 3: an order gets another order's fate, so a lost one is "sent"

This needs a disk that reuses inodes, as ext4 does, and messages of one size and date that are copied with their dates. A batch from one template can be like that: 40 orders written by a shell loop all got the same date, with no `touch`.

    mkdir batch spool sent
    for i in 17 18; do echo "order $i" > batch/order-$i.eml; done
    touch -r batch/order-17.eml batch/*
    cp -p batch/order-17.eml spool
    (sleep 0.3; rm spool/order-17.eml
     cp -p batch/order-18.eml spool; mv spool/order-18.eml sent) &
    tmp/main -n 2 -i 600ms --sent sent --find 17 spool

**Right:** `spool/order-17.eml: untraced`, which is the answer if the sizes differ. Order 17 was deleted, and order 18 is another file with another name. Rule 8 of NOTES.md lets a message be called sent only if it's found in a sent folder. README.md does give the test of device, inode, size and date, but doesn't warn that two different files can pass it.

**Got:** `sent/order-18.eml: sent`, in 20 runs of 20. The report says `Departed: 1 sent, 0 failed, 0 untraced`, and none never seen waiting.

Two other forms:
- **Deliveries are counted as retries.** With 20 of a batch waiting, remove them all between two listings, and `cp -p` the next 20 in. That's 20 departures and 20 arrivals. The report has none of either, 20 retries, and the note that "none left". Feeding the spool by `mv` from another disk does the same.
- **A sent order is called failed.** With orders 17, 18 and 19 of a batch waiting, finish each in turn by `cp -p` and `rm`: 17 to sent, 18 to failed and 19 to sent. `--find 17` says `failed/order-18.eml: failed`, and `--find 19` says both sent and untraced. This showed in 7 runs of 20, since it depends on where ext4 puts the folders.

### Bug 4: a named folder's mail is ignored if its parent is named first

    mkdir -p spool/hold
    for i in 17 18 19; do echo m > spool/hold/order-$i.eml; done
    tmp/main -n 2 -i 10ms -x 'hold/*' spool spool/hold

**Right:** `Not draining: the queue went from 3 to 3`. NOTES.md says that a named folder is read even if it's ignored, that "patterns are matched from it down", and that the innermost decides. From spool/hold down, `hold/*` matches nothing.

**Got:** `Empty: the queue went from 0 to 0`, and `--find 17` says `17: not found`. The answer is right with `spool/hold spool`, with `spool ./spool/hold`, or with `-x hold/`.

It goes the other way too: `-x '/order*' spool spool/new` counts the files in new that it should ignore, and `spool/new spool` doesn't.

### For the owner to decide

These are stated limits or rules too, and each was tried.

6. **A spool whose subfolder is a link is "Empty".** If spool/new links to a folder elsewhere, its mail is left out with no note, and `--find` says "not found". If it's moved and linked mid-survey, all its mail departs. Only NOTES.md says that links aren't followed. Should the report say that it skipped one?
7. **Clearing the failed folder turns failure into "Draining".** With 15 of 20 failed and none sent, and the folder cleared in each interval, the report gave a finishing time and `Failed during the survey: 5`. It called the other 10 untraced, though it had listed each of them as failed.
8. **Failed mail that's copied back and then sent has "failed during the survey".** With the old copies left in the failed folder, three deliveries gave "Not draining", "only because mail failed". Nothing failed during the survey.
9. **Failed mail that's resent between two listings is in no count.** If it had failed before the survey, and moves to a sent folder, the report says `Never seen waiting: 0 sent`. The settled limit only covers a move the other way.
10. **Requeueing old mail makes an oldest-first mailer "newest first".** With 7 old-dated messages put back in each interval, and served first by their dates, the report said so in 20 runs of 20, and called younger mail passed over. Its only caution was that messages may be stuck.
11. **An `--ignore` pattern that matches nothing is silent.** `-x spool/tmp spool` and `-x ./tmp spool` still count the drafts in spool/tmp, since patterns begin inside the named folder. `--sent` and `--failed` do take such paths.
