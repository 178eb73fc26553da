# Notes

## Open questions
- **How does the mailer name a retry?** The spec doesn't say. A file is taken for the same message if it's the same unchanged file under any name, or if it has the same name apart from a retry mark.
- **Are names unique across the spool, and never reused?** We assume so. A new message that takes an earlier one's name during the survey looks like its retry, and so does one whose name differs only by what looks like a mark, as `order.processing.2.eml` does from `order.processing.1.eml`. Both arrivals and departures are then too few. Files that were taken for one message stay so, even if they're renamed apart. The alternative is to count files that are listed side by side as different messages, which would count a retry as a delivery if its old file lingers.
- **Does the mailer give a message a hidden name while it works on it?** We assume not, so a rename to `.17.eml.sending` is a departure unless the message comes back. The alternative is to follow known files to hidden names, which would keep mail in a `.Sent` folder waiting.
- **Does a retry change a file's date and also move it to an unrelated name?** We assume not, and count a departure and an arrival. With `--names-per-folder`, a name in another folder is unrelated. The alternative is to go by the inode, which a new message often gets from a delivered one.
- **Does the operator's retry mark come before the extension?** We assume not. With `--retry-mark '#'`, `17#1.eml` matches `17#2.eml` and `17`, but not `17.eml`. The alternative is to ignore extensions, which would make `17.eml` and `17.pdf` one message.
- **Is a message that leaves the spool delivered?** A listing can't tell a delivery from a bounce or a deletion, so the report says "departed".

## Rules that must always hold
1. The survey never opens, claims or changes a message.
2. Between listings, the earlier count plus the arrivals minus the departures is the later count.
3. A recognized retry is never counted as a delivery.
4. No finishing time is given for a queue that isn't shrinking.
5. A folder that can't be read is never taken for one that has emptied.
6. A message is only called passed over if it's still waiting, and younger ones have left before it.

## Other rules
- Only regular files are messages. Names that begin with a dot are left out, folders too, and no link inside the spool is followed.
- Hard links to one file are one message, and so are files whose names differ only by retry marks, unless they were already listed as different messages. An unchanged file stays with its message for the whole survey.
- A rewritten file is matched against the names that a message had when it was last listed, and not against older ones.
- Any move, rename or change of a waiting file counts as a retry, even a move to a working folder. At most one is counted for a message in an interval.
- A message that has several files or names at once is shown under the one that was listed last, and only a change to that one is a retry.
- A message that goes missing and comes back counts as waiting all along, and as retried when it returns.
- A name that's gone before it can be looked up still keeps a known message waiting: the last one that had that name, apart from retry marks. It's never an arrival.
- A retry counter has at most three digits. A mark that's joined by `-` or `_` is only removed if a digit comes before it, so `order-retry-17` keeps its number.
- A subfolder that vanishes has emptied. If a folder that the operator named vanishes or is replaced, the survey stops. It's held open meanwhile, which takes a file descriptor, and its disk can only be unmounted lazily.
- An order is named if it fits at least 80% of the pairs, and is more than three standard deviations from chance. If a second fits within two points of it, both are named.
- Order is judged by when each message first departs or is retried. Messages that never moved only count if the others don't settle it, and the report then says so.
- Alphabetical means by the bytes of the file's name as it was first seen, without its folder.
- A message is older if an earlier listing had it, or else if its modification time is earlier. One that's dated over a minute ahead has an unknown age, and is no evidence of order.
- A message is passed over if younger ones departed in at least two intervals. The most overtaken are named first.
- A fall is "unclear", and gets no finishing time, unless the number of names in the spool fell too: over the last third of the survey, and over all of it by at least half as much. That compares the fewest names that the earlier listing is sure of with the most that the last one saw at once.
- A finishing time is marked as possibly chance if the fall is within two standard deviations of what the arrivals would cause in a level queue.
