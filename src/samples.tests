// Files and listings for the other modules' tests.
import system { FileTime }
import ./history { History }
import ./listing { File, Fingerprint, Headcount, Timing }
import ./naming { Naming }

pub const today = Moment.from_seconds(100_000)

// Returns a file that was written this many seconds after 1970.
pub fn file(name: Str, inode: Int, written: Int) -> File {
  File {
    id: Naming {}.message_id("spool", name),
    folder: "spool",
    name,
    fingerprint: Fingerprint {
      device: 1,
      inode,
      size: 9,
      modified: FileTime.from_seconds(written),
    },
  }
}

// Returns a file that's this old today.
pub fn dated(name: Str, inode: Int, age: Duration) -> File {
  file(name, inode, (today - age).seconds())
}

pub fn sent(name: Str, inode: Int, written: Int) -> File {
  File { ..file(name, inode, written), folder: "sent", role: :sent }
}

pub fn failed(name: Str, inode: Int, written: Int) -> File {
  File { ..file(name, inode, written), folder: "failed", role: :failed }
}

// The headcounts of listings of these sizes, during which nothing moved.
pub fn exactly(counts: [Size]) -> List<Headcount> {
  counts.map(count => Headcount { fewest: count, most: count })
}

pub fn history_of(listings: [List<File>]) -> History {
  var seen = History()
  for files in listings { seen.record(files, today) }
  seen
}

// Listings that take no time, ten seconds apart from today on.
pub fn timings_of(count: Size) -> List<Timing> {
  List.filled_by(count, at => {
    time = MonotonicTime.distant_past() + 10s * at
    Timing { date: today + 10s * at, began: time, ended: time }
  })
}

pub fn late_history_of(listings: [List<File>], min_age: Duration) -> History {
  var seen = History()
  timings = timings_of(listings.size)
  for at, files in listings {
    seen.record(files, timings[at].date)
    seen.leave_out_young(min_age, timings[..=at])
  }

  seen
}
