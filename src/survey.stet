// Takes the listings, and keeps what they showed.
import tasks
import ./dating
import ./hard_links
import ./history { History }
import ./ledger { Ledger }
import ./listing { Headcount, Timing, headcount }
import ./search { Search }
import ./signs { Signs }
import ./spool { Listing, Snapshot, Spool }

pub type Survey {
  pub readonly seen: History = History(),
  pub readonly ledger: Ledger = Ledger(),
  pub readonly signs: Signs = Signs(),
  pub readonly searches: List<Search>,
  pub readonly older_than: Duration?,  // Younger mail in the spool is followed, but not counted.
  pub readonly has_finished_folders: Bool = false,
  pub readonly timings: List<Timing> = [],
  pub readonly headcounts: List<Headcount> = [],
  pub readonly ended: Moment,
}
  claim @timings.size == @seen.listings

  // No message is counted as waiting before it's old enough, and none is left out after that.
  claim every message in @seen.messages {
    if @older_than is some(min_age) {
      message.is_counted_once_of_age(min_age, @timings)
    } else {
      message.counted_from == message.first
    }
  }

pub fn Survey.new(sought: [Text] = [], older_than: Duration? = none) -> Survey {
  Survey { searches: sought.map(text => Search(text)), older_than, ended: Clock.now() }
}

pub fn Survey.run(edit self, folders: Spool, listings: Int, pause: Duration) {
  // Only a whole listing is recorded, with all of its files, and only once.
  claim before Survey.record(_, listing, _) {
    (last Spool.list(_) returned whole and identical(listing, whole))
      and Spool.list never failed
      and Survey.record.calls.size == Spool.list.calls.size - 1
  }

  @has_finished_folders = folders.has_finished_folders()
  for index in 0..listings {
    invariant Survey.record.calls.size == Spool.list.calls.size

    if index > 0 and tasks.sleep(pause) is not :woke { return }
    listing = folders.list()
    @record(listing, Clock.now())
  }
}

// Adds the next listing, which ended at the time `ended`.
fn Survey.record(edit self, listing: Listing, ended: Moment) {
  claim before record_spool(_, snapshot, _) { identical(snapshot, listing.spool) }
  claim before Ledger.record(_, _, waiting, finished, glimpses, _) {
    identical(waiting, listing.spool.found)
      and identical(finished, listing.finished.found)
      and identical(glimpses, listing.finished.glimpses)
  }

  claim record_spool.calls.size == 1 and Ledger.record.calls.size == 1
  claim @seen.listings == old @seen.listings + 1
  claim every file in listing.spool.found { @seen.is_in_latest(file) }

  // Later files never change a message's date.
  claim every index, before in old @seen.messages {
    index < @seen.messages.size and @seen.messages[index].written == before.written
  }

  Listing { spool, finished, timing } = listing
  links = hard_links.find(listing)
  @signs.look_through(listing, links, @seen, @ledger)

  // Each of these needs those before it: the ledger looks for the spool's messages among the
  // finished files, a date comes from the files of both, and an age comes from the date.
  record_spool(edit @seen, spool, ended)
  @ledger.record(edit @seen, spool.found, finished.found, finished.glimpses, ended)
  dating.date_arrivals(edit @seen, edit @ledger, listing, links, ended)
  @timings.push(timing)
  if @older_than is some(min_age) { @seen.leave_out_young(min_age, @timings) }

  @ended = ended
  @headcounts.push(@count_names(spool))
  @signs.count_extra_files(spool, @seen)
  for edit search in @searches {
    search.look_through(spool.found)
    search.look_through(finished.found)
  }
}

fn record_spool(edit seen: History, snapshot: Snapshot, ended: Moment) {
  claim before History.record(_, found, _) {
    identical(found, snapshot.found) and History.record.calls.size == 0
  }

  claim before History.add_glimpses(_, glimpses) { identical(glimpses, snapshot.glimpses) }

  seen.record(snapshot.found, ended)
  seen.add_glimpses(snapshot.glimpses)
}

// Young mail's names would hide a fall in the late mail, or bear out one that didn't happen.
fn Survey.count_names(self, snapshot: Snapshot) -> Headcount {
  if @older_than is none { return headcount(snapshot.sweeps, _ => true) }
  is_counted = snapshot.found.map(file => {
    index = @seen.owner(file.fingerprint) else panic("the listing has been recorded")
    @seen.messages[index].is_counted()
  })

  headcount(snapshot.sweeps, position => is_counted[position])
}

// The time from the first listing to this one. A large spool takes seconds to list, so rates use
// measured times and not the pause.
pub fn Survey.elapsed_at(self, listing: Int) -> Duration {
  @timings[listing].middle() - @timings[0].middle()
}
