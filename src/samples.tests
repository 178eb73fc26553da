// Files and listings for the other modules' tests.
import system { FileTime }
import ./history { History }
import ./listing { File, Fingerprint, Headcount }
import ./naming { Naming }

pub const today = Moment.from_seconds(100_000)

// Returns a file that was written this many seconds after 1970.
pub fn file(name: Str, inode: Int, written: Int) -> File {
  File {
    id: Naming {}.message_id("spool", name),
    folder: "spool",
    name,
    fingerprint: Fingerprint {
      device: 1,
      inode,
      size: 9,
      modified: FileTime.from_seconds(written),
    },
  }
}

pub fn sent(name: Str, inode: Int, written: Int) -> File {
  File { ..file(name, inode, written), folder: "sent", role: :sent }
}

pub fn failed(name: Str, inode: Int, written: Int) -> File {
  File { ..file(name, inode, written), folder: "failed", role: :failed }
}

// The headcounts of listings of these sizes, during which nothing moved.
pub fn exactly(counts: [Size]) -> List<Headcount> {
  counts.map(count => Headcount { fewest: count, most: count })
}

pub fn history_of(listings: [List<File>]) -> History {
  var seen = History()
  for files in listings { seen.record(files, today) }
  seen
}
