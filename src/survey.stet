// Takes the listings, and keeps what they showed.
import system { FileTime }
import tasks
import ./history { History }
import ./ledger { Ledger }
import ./listing { Headcount, headcount }
import ./search { Search }
import ./spool { Listing, Snapshot, Spool }

pub type Survey {
  pub readonly seen: History = History(),
  pub readonly ledger: Ledger = Ledger(),
  pub readonly searches: List<Search>,
  pub readonly has_finished_folders: Bool = false,
  pub readonly times: List<MonotonicTime> = [],  // When each listing was taken.
  pub readonly headcounts: List<Headcount> = [],
  pub readonly ended: Moment,
  pub readonly extra_files: Int = 0,  // The most files in a listing that shared another's message.
  pub readonly have_folders_changed: Bool = false,
  pub readonly was_outrun: Bool = false,  // Whether names ever changed too fast to be looked up.
}

pub fn Survey.new(sought: [Text] = []) -> Survey {
  Survey { searches: sought.map(text => Search(text)), ended: Clock.now() }
}

pub fn Survey.run(edit self, folders: Spool, listings: Int, pause: Duration) {
  // Only a whole listing is recorded, with all of its files, and only once.
  claim before Survey.record_spool(_, snapshot) {
    (last Spool.list(_) returned whole and identical(snapshot, whole.spool))
      and Spool.list never failed
      and Survey.record_spool.calls.size == Spool.list.calls.size - 1
  }

  claim before Ledger.record(_, _, waiting, finished, glimpses, _) {
    (last Spool.list(_) returned whole
        and identical(waiting, whole.spool.found)
        and identical(finished, whole.finished.found)
        and identical(glimpses, whole.finished.glimpses))
      and Spool.list never failed
      and Survey.record_spool.calls.size == Spool.list.calls.size
      and Ledger.record.calls.size == Spool.list.calls.size - 1
  }

  claim before History.add_glimpses(_, glimpses) {
    last Spool.list(_) returned whole and identical(glimpses, whole.spool.glimpses)
  }

  @has_finished_folders = folders.has_finished_folders()
  var folder_times = Map<Text, FileTime>()
  for index in 0..listings {
    invariant Survey.record_spool.calls.size == Spool.list.calls.size
    invariant Ledger.record.calls.size == Spool.list.calls.size

    if index > 0 and tasks.sleep(pause) is not :woke { return }
    Listing { spool: snapshot, finished, time } = folders.list()

    // A large spool takes seconds to list, so rates use measured times and not the pause.
    @times.push(time)
    @headcounts.push(headcount(snapshot.sweeps, _ => true))
    @ended = Clock.now()
    if index > 0 and snapshot.folder_times != folder_times { @have_folders_changed = true }
    folder_times = snapshot.folder_times
    if snapshot.is_outrun or finished.is_outrun { @was_outrun = true }
    @record_spool(snapshot)
    @ledger.record(edit @seen, snapshot.found, finished.found, finished.glimpses, @ended)
    for edit search in @searches {
      search.look_through(snapshot.found)
      search.look_through(finished.found)
    }

    // Meeting a file's successor in a later sweep only shows that it has moved.
    extra_files = @seen.count_extra(snapshot.found[..snapshot.first_sweep_size])
    @extra_files = max(@extra_files, extra_files)
  }
}

fn Survey.record_spool(edit self, snapshot: Snapshot) {
  claim before History.record(_, found, _) {
    identical(found, snapshot.found) and History.record.calls.size == 0
  }

  claim @seen.listings == old @seen.listings + 1
  claim every file in snapshot.found { @seen.is_in_latest(file) }

  @seen.record(snapshot.found, @ended)
  @seen.add_glimpses(snapshot.glimpses)
}

// The time from the first listing to this one.
pub fn Survey.elapsed_at(self, listing: Int) -> Duration { @times[listing] - @times[0] }
