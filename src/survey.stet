// Takes the listings, and keeps what they showed.
import tasks
import ./history { History }
import ./spool { Spool }

pub type Survey {
  pub readonly seen: History = History(),
  pub readonly times: List<MonotonicTime> = [],  // When each listing was taken.
  pub readonly ended: Moment,
}

pub fn Survey.new() -> Survey { Survey { ended: Clock.now() } }

pub fn Survey.run(edit self, folders: Spool, listings: Int, pause: Duration) {
  for index in 0..listings {
    if index > 0 and tasks.sleep(pause) is not :woke { return }
    began = Clock.monotonic()
    snapshot = folders.list()

    // A large spool takes seconds to list, so rates use measured times and not the pause.
    @times.push(began + (Clock.monotonic() - began) / 2)
    @ended = Clock.now()
    @seen.record(snapshot.found, @ended)
  }
}

// The time from the first listing to this one.
pub fn Survey.elapsed_at(self, listing: Int) -> Duration { @times[listing] - @times[0] }
