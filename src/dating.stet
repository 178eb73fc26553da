// Gives each message its date: the earliest among its files, in any folder, in the first listing
// that has it. A file that turns up later changes nothing.
//
// A listing's files are tied to their messages in stages, so an arrival is dated in three steps:
// 1. `by_own_files`, as History.record adds it. This can't wait for the other two, since the ledger
//    breaks ties by date as it matches the sent and failed files.
// 2. `by_hard_links`, once the whole listing is recorded.
// 3. `by_finished_mail`. This comes last, since mail that's put back keeps the date that it had,
//    whatever this listing says.
//
// Each step returns its dates, and changes nothing itself.
import ./hard_links { HardLinks }
import ./history { History }
import ./ledger { Ledger }
import ./listing { File, Fingerprint }
import ./matching { Owners, owns }
import ./seniority { at_youngest }
import ./spool { Listing }

// How far a file server's clock may run ahead of ours before a file counts as dated in the future.
const clock_tolerance = 1m

// A date for each of a history's messages, by its index. Only the arrivals take theirs.
pub type Dates = List<Moment?>

// Takes steps 2 and 3 for the listing that `seen` and `ledger` have just recorded.
pub fn date_arrivals(
  edit seen: History,
  edit ledger: Ledger,
  listing: Listing,
  links: HardLinks,
  ended: Moment,
) {
  claim seen.is_redated(old seen)

  // Each arrival is left with what step 3 makes of a date that's no later than step 1's.
  claim every index, before in old seen.messages {
    spec written = seen.messages[index].written
    before.first != seen.latest() or any had: Moment? {
      (if before.written is some(date) { is_by(had, date) })
        and is_dated_by_finished(written, had, index, seen, ledger, listing.finished.found, ended)
    }
  }

  if not links.is_empty() {
    linked = linked_dates(listing, links)
    seen.redate(by_hard_links(seen, linked, ended))

    // New finished mail needs its date too, in case a later listing finds it put back.
    ledger.redate_others(by_hard_links(ledger.others, linked, ended))
  }

  finished = listing.finished.found
  if finished.is_empty() and ledger.requeued.is_empty() { return }
  seen.redate(by_finished_mail(seen, ledger, finished, ended))
}

// Step 1: each of `count` messages gets the earliest date among its files.
pub fn by_own_files(count: Size, owners: Owners, files: [File], ended: Moment) -> Dates {
  claim result.size == count
  claim every index, date in result { is_earliest(date, none, index, owners, files, ended) }

  earliest_with(List.filled(count, none), owners, files, ended)
}

// Step 2: a date goes back to that of the files that hard links tie the message to.
fn by_hard_links(history: History, linked: Map<Fingerprint, Moment>, ended: Moment) -> Dates {
  claim result.size == history.messages.size
  claim every index, message in history.messages {
    if message.written is some(date) { is_by(result[index], date) }
  }

  var dates = dates_of(history)
  for fingerprint, date in linked {
    owner = history.owner(fingerprint) else continue
    dates[owner] = earlier(dates[owner], date, ended)
  }

  dates
}

// Step 3: an arrival that an earlier listing found finished has the date that it had then. Any
// other's goes back to the earliest among its sent and failed files.
fn by_finished_mail(seen: History, ledger: Ledger, finished: [File], ended: Moment) -> Dates {
  spec now = seen.latest()
  claim result.size == seen.messages.size
  claim every index, message in seen.messages {
    message.first != now
      or is_dated_by_finished(result[index], message.written, index, seen, ledger, finished, ended)
  }

  returned = returned_mail(seen, ledger)
  earliest = earliest_with(dates_of(seen), seen.owners, finished, ended)
  List.filled_by(earliest.size, index => match returned.get(index) {
    some(other) => ledger.others.messages[other].written
    none => earliest[index]
  })
}

fn dates_of(history: History) -> Dates { history.messages.map(message => message.written) }

// For each message, the earliest of the date that it has and those of its files among these.
fn earliest_with(take dates: Dates, owners: Owners, files: [File], ended: Moment) -> Dates {
  claim result.size == (old dates).size
  claim every index, had in old dates {
    is_earliest(result[index], had, index, owners, files, ended)
  }

  for file in files {
    owner = owners.get(file.fingerprint) else continue
    dates[owner] = earlier(dates[owner], file.date(), ended)
  }

  dates
}

// Some mailers date a file with its next attempt. That says nothing about its age, so it's dropped.
fn earlier(written: Moment?, file_date: Moment, ended: Moment) -> Moment? {
  if file_date > ended + clock_tolerance { return written }
  min(file_date, written else file_date)
}

// Hard links tie their ids together. Whether the other files with those ids are then taken for one
// message depends on the order of the folders, so this gives them all the earliest of their dates.
fn linked_dates(listing: Listing, links: HardLinks) -> Map<Fingerprint, Moment> {
  var ties = Map<Text, List<Text>>()
  for _, set in links {
    ids = set.keys()
    for id in ids[1..] {
      ties.get_or_insert(ids[0], []).push(id)
      ties.get_or_insert(id, []).push(ids[0])
    }
  }

  tied = listing.spool.found.filter(file => ties.has(file.id))
    + listing.finished.found.filter(file => ties.has(file.id))

  var earliest = Map<Text, Moment>()
  for file in tied.sorted_by(one => one.date()) {
    var pending: List<Text> = [file.id]
    while pending.pop() is some(id) {
      pending.append(ties.swap_remove(id) else continue)
      earliest[id] = file.date()
    }
  }

  Map.of(tied, file => (file.fingerprint, earliest.get(file.id) else panic("its id was reached")))
}

// For each arrival that an earlier listing found finished, its index among the ledger's others. If
// it was taken for several of them, that's the oldest of those that were listed first. They're
// compared at their youngest, so that a known date wins over an unknown one.
fn returned_mail(seen: History, ledger: Ledger) -> Map<Size, Size> {
  claim every index, other in result { has_returned(ledger, other, index, seen.latest()) }
  claim every other, index in ledger.requeued {
    result.has(index)
      or seen.messages[index].first != seen.latest()
      or not has_returned(ledger, other, index, seen.latest())
  }

  var returned = Map<Size, Size>()
  now = seen.latest()
  others = ledger.others.messages
  for other, index in ledger.requeued {
    if seen.messages[index].first != now or others[other].first == now { continue }
    if returned.get(index) is some(rival)
        and at_youngest(others[rival]) <= at_youngest(others[other]) {
      continue
    }

    returned[index] = other
  }

  returned
}

// The rest of this file defines terms for the claims.

// `written` is what step 3 makes of the date that this arrival `had`.
spec fn is_dated_by_finished(
  written: Moment?,
  had: Moment?,
  index: Int,
  seen: History,
  ledger: Ledger,
  finished: [File],
  ended: Moment,
) -> Bool {
  now = seen.latest()
  if any other, _ in ledger.requeued { has_returned(ledger, other, index, now) } {
    any other, _ in ledger.requeued {
      has_returned(ledger, other, index, now) and written == ledger.others.messages[other].written
    }
  } else {
    is_earliest(written, had, index, seen.owners, finished, ended)
  }
}

spec fn has_returned(ledger: Ledger, other: Size, index: Int, now: Int) -> Bool {
  ledger.requeued.get(other) is some(queued)
    and queued == index
    and other < ledger.others.messages.size
    and ledger.others.messages[other].first != now
}

// `written` is the earliest of the date that the message `had`, and those of its files among these.
// A file that's dated over a minute ahead has no date.
pub spec fn is_earliest(
  written: Moment?,
  had: Moment?,
  index: Int,
  owners: Owners,
  files: [File],
  ended: Moment,
) -> Bool {
  (if had is some(date) { is_by(written, date) })
    and (every file in files {
      spec modified = file.fingerprint.modified.moment()
      not owns(index, file, owners) or modified > ended + 1m or is_by(written, modified)
    })
    and (written == had or any file in files {
      spec modified = file.fingerprint.modified.moment()
      owns(index, file, owners) and modified <= ended + 1m and written == modified
    })
}

spec fn is_by(written: Moment?, limit: Moment) -> Bool { written is some(date) and date <= limit }
