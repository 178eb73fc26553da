# Notes

## Rules that must always hold
1. The survey never opens, claims or changes a message, and follows only the links that are named as folders.
2. Between listings, the earlier count plus the arrivals minus the departures is the later count.
3. A recognized retry is never counted as a delivery.
4. No finishing time is given for a queue that isn't shrinking.
5. A folder that can't be read is never taken for one that has emptied.
6. A message is only called passed over if it's still waiting, and younger ones have left before it.
7. Every departure is exactly one of sent, failed and untraced, and only a sent one is a delivery. A message is called sent only if the last listing found it in a sent folder, and in neither the spool nor a failed folder.
8. With `--older-than TIME`, no message is counted as waiting before it's TIME old, unless its age is unknown. Without it, no message is left out for its age.
9. No newer file, in any folder, makes a message younger.
10. The order of the folders on the command line never changes what's ignored, or a message's age.
11. No message is followed to a name that differs by more than its folder and retry marks without a note.
12. What README.md says of the built-in retry marks is what the program does.

## Other rules
These are the rules that neither SPEC.md nor README.md gives.

Listing the folders:
- Only regular files are messages. Names that begin with a dot are left out, folders too.
- A named folder is read even if it's hidden or ignored. Where named folders nest, the innermost decides whether a file is waiting, sent or failed.
- A subfolder that vanishes has emptied. A named folder is held open, which takes a file descriptor, and its disk can only be unmounted lazily.
- As in .gitignore, a pattern that ends in a slash doesn't match a link.

Following a message:
- Hard links to one file are one message. Files that were taken for one message stay so, even if they're renamed apart.
- A rewritten file is matched against the names that a message had when it was last listed, and the one that it was last shown under in the spool, but not against older ones.
- If a new file in the spool could be any of several messages that were last listed together, it's the oldest's, or that of one whose age is unknown.
- A name that's gone before it can be looked up stands for the last message that had it, apart from retry marks. It's never an arrival.
- Any move, rename or change of a waiting file counts as a retry, even a move to a working folder. At most one is counted for a message in an interval.
- A message is shown under the file that decided its state, or the last listed if several did, and only a change to that one is a retry. An untraced message is shown under the file that last decided it.
- The path that a message is shown under decides which of its unrelated names is followed. If the files of both are rewritten at once, the one with that name is its retry, and the other is an arrival.
- A message that leaves the spool and comes back, even from a sent or failed folder, has waited all along, and is retried when it returns.

Dates and ages:
- A file that turns up after a message's first listing doesn't change its date, even if it's older.
- Hard links with unrelated names, and the files that are named like any of them, all get the earliest of their dates, even where they're counted as several messages. Names are taken for hard links if they're there throughout a listing.

The finishing time and the service order:
- The fall in the count of names compares the fewest that the earlier listing is sure of with the most that the last one saw at once. If that doesn't bear out the fall in messages, the headline is "Unclear".
- A finishing time is marked as possibly chance if the fall is within two standard deviations of what the arrivals would cause in a level queue.
- Rates are timed by the spool's part of each listing.
- An order is named if it fits at least 80% of the pairs, and is more than three standard deviations from chance. If a second fits within two points of it, both are named.
- Order is judged by when each message first departs or is retried, and one whose age is unknown is no evidence. Messages that never moved only count if the others don't settle it, and the report then says so.
- Oldest and newest mean the same here as for overtaking. Alphabetical means by the bytes of the file's name as it was first seen, without its folder.

Sent and failed mail:
- Sent and failed folders are listed like the spool's, and fail in the same ways.
- A message that's moved straight there is never untraced. If it moves during a listing that has already seen it in the spool, it's still waiting in that listing.
- One that's put in the spool without having been seen waiting is an arrival.
- Mail that was never seen waiting stays out of the table, the rates, the service order and the overtaking.

`--older-than TIME`:
- Age is judged as each listing begins on the spool, so a slow listing counts nothing early. A message has been watched since the end of the listing that first had it in the spool. Once it's counted it stays so, even if the clock is set back.
- A message comes of age even at a listing that missed it, if it comes back. It keeps its place in line: who is older is decided as without `--older-than`.
- `--find` shows a message that left too young if it was then sent or failed, even if it was later cleared out of those folders. If it just vanished, it's not found.
- A young message that's still in the spool is neither sent nor failed, even if those folders have a copy.
- The names that have to bear out a fall are those of the mail that's counted, and any that were gone before they could be looked up.
- `--find` prints no line about the age limit.

The report's notes:
- Only those on links, unrelated names and fast-changing names look at sent and failed folders.
- The note on skipped links counts each name once, wherever it leads, and gives the first path by its bytes. A link that's named as a folder isn't skipped.
- The note on unrelated names counts each message once, and gives the first such rename that was seen. A new hard link to a known file counts, but those that a file had throughout its first listing don't.
- Like the report, the answers and notes of `--find` are printed after a survey that's cut short, if it finished two listings.
