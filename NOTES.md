# Notes

## Open questions
- **How does the mailer name a retry?** The spec doesn't say. A file is taken for the same message if it's the same unchanged file under any name, or if it has the same name apart from a retry mark.
- **Are names unique across the spool, and never reused?** We assume so. A new message that takes an earlier one's name during the survey looks like its retry, which errs toward reporting too few deliveries.
- **Is a message that leaves the spool delivered?** A listing can't tell a delivery from a bounce or a deletion, so the report says "departed".

## Rules that must always hold
1. The survey never opens, claims or changes a message.
2. Between listings, the earlier count plus the arrivals minus the departures is the later count.
3. A recognized retry is never counted as a delivery.
4. No finishing time is given for a queue that isn't shrinking.
5. A folder that can't be read is never taken for one that has emptied.
6. A message is only called passed over if it's still waiting, and younger ones have left before it.
