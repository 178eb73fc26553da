# Reviews

## 2027-01-08, at fc4dff4

Two bugs, both in a message's age.

Tried on the built program, with nothing else found:
- 800 random surveys against a separate model, with renames, rewrites, hidden names, sent, failed and requeued mail, `--find` and `--older-than`.
- Mail that comes of age under an oldest-first mailer, odd values of TIME, and dates from the year 1 to far past 9999.
- Names that aren't UTF-8, a path of 9,000 bytes, and folders that are linked, nested, named twice or replaced mid-survey.
- 300,000 waiting with 300,000 sent, 50,000 files of one name, 50,000 hard links, and 17,000 listings. None was unduly slow.

A folder without read permission wasn't tried, since the review ran as root.

### Bug 1: a fresh marker or working copy hides a late message

    mkdir spool
    for i in $(seq 10 29); do
      echo m > spool/order-$i.eml; touch -d '3 hours ago' spool/order-$i.eml
      : > spool/order-$i.eml.sending
    done
    tmp/main -n 2 -i 10ms --older-than 15m spool

**Right:** `Not draining: the queue went from 20 to 20`. Each message has a three-hour-old file in the spool that's never rewritten or touched, and only mail younger than TIME may be left out.

**Got:** `Empty: the queue went from 0 to 0`. The only note is that 20 files were taken for others, and suggests `--names-per-folder`. Removing the markers after the first listing still gives "Empty".

It also happens with an old `new/order-10.eml` and a fresh copy at `work/order-10.eml`, and then the answer depends on the order of the arguments:

| Arguments | Answer |
|-|-|
| `--older-than 15m --find 10 work new` | `waiting, 3h 10m old`, which is right |
| `--older-than 15m --find 10 new work` | `10: not found`, with no warning |
| `--find 10 new work` | `waiting, under 1m old` |

It breaks rule 6 of NOTES.md too, with no `--older-than`. Put 20 old messages in `new`, and fresh copies of the oldest two in `work`. Survey with `-n 3 new work`, and deliver one of those two in each interval. Nobody was overtaken, but the report says `Passed over: 18 messages keep being overtaken`.

### Bug 2: failed mail that's copied back to the spool loses its age

    mkdir spool failed
    echo m > failed/order-17.eml; touch -d '3 hours ago' failed/order-17.eml
    (sleep 0.3; cp failed/order-17.eml spool/) &
    tmp/main -n 3 -i 600ms --older-than 15m --failed failed --find 17 spool

**Right:** `spool/order-17.eml: waiting, 3h 0m old, retries seen: 0`. The first listing saw this message with its old date. NOTES.md says that age is "the time since the message's date when it was first seen", and that "no retry makes a message younger".

**Got:** `17: not found`, though it's in both folders. The age is kept if `mv` puts it back, or if the survey saw it in the spool before it failed.

### For the owner to decide

These are stated limits or rules. Each was tried, and could mislead an operator.

1. **A mailer that touches mail at each retry defeats `--older-than`.** Twenty late messages that were touched just before the survey give "Empty", with no note. So do ones dated 30s ahead, though at 90s ahead they're all counted. Should the report say how much mail it left out as young?
2. **Late mail that's rewritten under an unrelated name looks cleared.** With `--older-than 15m`, 15 of 20 were requeued that way and none was delivered. The report said "Draining", and "empty in about 1s", with no note.
3. **`--find` never warns that it took two files for one message.** With different orders at `a/17.eml` and `b/17.eml`, the first was deleted and the second sent. The only answer was `sent/17.eml: sent`. Should it print the report's notes on standard error?
4. **`--find` misses an order number that looks like a retry counter.** With `acme-2027-processing-17.eml` or `order.msg.17` waiting, `--find 17` says `17: not found`.
5. **A queue that's nearly all failing is "Draining".** With 1 message sent and then 15 failed, out of 20, it gets a finishing time that counts the failures as progress. The line below does give the 15.
