# Notes

## Rules that must always hold
1. The survey never opens, claims or changes a message, and follows only the links that are named as folders.
2. Between listings, the earlier count plus the arrivals minus the departures is the later count.
3. A recognized retry is never counted as a delivery.
4. No finishing time is given for a queue that isn't shrinking.
5. A folder that can't be read is never taken for one that has emptied.
6. A message is only called passed over if it's still waiting, and younger ones have left before it.
7. Every departure is exactly one of sent, failed and untraced. It's a delivery only if it's sent.
8. A message is called sent only if the last listing found it in a sent folder, and in neither the spool nor a failed folder.
9. With `--older-than TIME`, no message is counted as waiting before it's TIME old, unless its age is unknown.
10. Without `--older-than`, no message is left out for its age.
11. No newer file, in any folder, makes a message younger.
12. The order of the folders on the command line never changes what's ignored, or a message's age.
13. No message is followed to a name that differs by more than its folder and retry marks without a note.

## Other rules
The owner has settled these as limits:
- A file is the same message if it's the same unchanged file under any name, or if it has the same name apart from a retry mark.
- Names aren't reused. A new message that takes an earlier one's name looks like its retry, and so does one whose name differs only by what looks like a mark. Both arrivals and departures are then too few. Files that were taken for one message stay so, even if they're renamed apart.
- A hidden name is out of sight, so a rename to `.17.eml.sending` is a departure unless the message comes back.
- A new date with an unrelated name is a new message. With `--names-per-folder`, a name in another folder is unrelated.
- The operator's marks follow the extension. With `--retry-mark '#'`, `17#1.eml` matches `17#2.eml` and `17`, but not `17.eml`.
- Mail that was sent before the survey, and is moved to a failed folder during it, isn't counted as failed during the survey. `--find` calls it failed.
- Mail that was never seen waiting, and is cleared away before the last listing, is in no count. `--find` shows where it last was.

The spool:
- Only regular files are messages. Names that begin with a dot are left out, folders too.
- The note on skipped links counts each name once, wherever it leads, and gives the first path by its bytes. A link that's named as a folder isn't skipped. As in .gitignore, a pattern that ends in a slash doesn't match a link.
- Hard links to one file are one message, and so are files whose names differ only by retry marks, unless they were already listed as different messages. An unchanged file stays with its message for the whole survey.
- A rewritten file is matched against the names that a message had when it was last listed, and the one that it was last shown under in the spool, but not against older ones.
- If a new file in the spool could be any of several messages that were last listed together, it's the oldest's, or that of one whose age is unknown.
- Any move, rename or change of a waiting file counts as a retry, even a move to a working folder. At most one is counted for a message in an interval.
- A message that has several files or names at once is shown under the one that was listed last, and only a change to that one is a retry.
- The path that a message is shown under decides which of its unrelated names is followed. If the files of both are rewritten at once, the one with that name is its retry, and the other is an arrival.
- The note on unrelated names counts each message once, and gives the first such rename that was seen. A new hard link to a known file counts, but those that a file had throughout its first listing don't.
- A message that goes missing and comes back counts as waiting all along, and as retried when it returns.
- A name that's gone before it can be looked up still keeps a known message waiting: the last one that had that name, apart from retry marks. It's never an arrival.
- A retry counter has at most three digits. A mark that's joined by `-` or `_` is only removed if a digit comes before it, so `order-retry-17` keeps its number.
- A subfolder that vanishes has emptied. If a folder that the operator named vanishes or is replaced, the survey stops. It's held open meanwhile, which takes a file descriptor, and its disk can only be unmounted lazily.
- An order is named if it fits at least 80% of the pairs, and is more than three standard deviations from chance. If a second fits within two points of it, both are named.
- Order is judged by when each message first departs or is retried. Messages that never moved only count if the others don't settle it, and the report then says so.
- Alphabetical means by the bytes of the file's name as it was first seen, without its folder.
- A message's date is the earliest modification time among its files in the first listing that has it, in the spool or in a sent or failed folder. A file that turns up later doesn't change it, even an older one. If that date is over a minute ahead, its age is unknown, and it's no evidence of order.
- Hard links with unrelated names, and the files that are named like any of them, all get the earliest of their dates, even where they're counted as several messages. Names are taken for hard links if they're there throughout a listing.
- A message is older if an earlier listing had it in the spool, or else if its date is earlier.
- A message is passed over if younger ones departed in at least two intervals. The most overtaken are named first.
- A fall is "unclear", and gets no finishing time, unless the number of names in the spool fell too: over the last third of the survey, and over all of it by at least half as much. That compares the fewest names that the earlier listing is sure of with the most that the last one saw at once.
- A finishing time is marked as possibly chance if the fall is within two standard deviations of what the arrivals would cause in a level queue.

Sent and failed mail:
- Sent and failed folders are listed like the spool's, with the same failures, but what they hold is never waiting. A named folder is read even if it's hidden or ignored. Where named folders nest, the innermost decides the kind. One folder that's named as two kinds is a wrong command line.
- A message is recognized there as a retry is, even by a name that's gone before it can be looked up. At the last listing it's the first that fits of waiting, failed, sent and untraced.
- One that's moved straight there is never untraced. If it moves during a listing that has already seen it in the spool, it's still waiting in that listing.
- One that returns to the spool has waited all along. One that's put there without having been seen waiting is an arrival, and keeps its date.
- "Never seen waiting" is mail that reached those folders after the first listing and was never listed in the spool, or that left the spool too young to be counted. It stays out of the table, the rates, the service order and the overtaking.
- If the queue fell by no more than its failed departures, the headline says so and gives no finishing time, even if the queue is empty.
- Rates are timed by the spool's part of each listing. Of the report's notes, only those on links, unrelated names and fast-changing names look at sent and failed folders.

`--find`:
- It finds each message that was ever listed under a name containing TEXT, leaving out the name's folders and retry marks. TEXT is taken as it is, so one with a retry mark in it finds nothing. Case matters, and a digit at either end mustn't touch another digit.
- An answer shows the file that decided the message's state, or the last listed if several did. An untraced message is shown under the file that last decided it.
- Like the report, answers and notes are printed after a survey that's cut short, if it finished two listings.

`--older-than TIME`:
- Mail in the spool that's younger than TIME is left out of the counts, the rates, the service order, the overtaking and `--find`. Exactly TIME is old enough, and so is an unknown age.
- Age is judged as each listing begins on the spool, so a slow listing counts nothing early. It's the time since the message's date, or since the end of the listing that first had it in the spool, if that's longer. No retry makes a message younger, and once it's counted it stays so, even if the clock is set back.
- A message that comes of age is an arrival at that listing, even one that missed it, if it comes back. Retries up to that listing aren't counted, nor is being overtaken before it. It keeps its place in line: who is older is decided as without `--older-than`.
- One that's too young at the last listing that has it is no departure. If it's then sent or failed, it was never seen waiting, and `--find` shows it, as it does one that was cleared out of those folders. If it just vanished, it's not found.
- A young message that's still in the spool is neither sent nor failed, even if those folders have a copy.
- The names that have to bear out a fall are those of the mail that's counted, and any that were gone before they could be looked up.
- The report's notes look at young mail too.
- The report begins with `Only mail at least 15m 0s old is counted.`, with TIME shown like its other times. `--find` prints no such line.
