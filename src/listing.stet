// What a listing holds: each file that was seen, once for each name that it was seen under, and in
// the order of those sightings. Only the earlier listings can tell which of them are one message.
import system { FileTime }

// What a rename leaves alone. The inode isn't enough, since ext4 and others hand a delivered
// message's inode to the very next file that's created.
pub data Fingerprint { device: Int, inode: Int, size: Int, modified: FileTime }

pub fn Fingerprint.has_inode_of(self, other: Fingerprint) -> Bool {
  @device == other.device and @inode == other.inode
}

// What a folder is for. Mail in a sent or a failed folder is *finished*.
pub type Role = spool | sent | failed

pub data File { id: Text, folder: Text, name: Text, fingerprint: Fingerprint, role: Role = :spool }

pub fn File.path(self) -> Text { "{@folder}/{@name}" }

pub fn File.date(self) -> Moment { @fingerprint.modified.moment() }

// Sorts paths by their bytes on the disk, which needn't be UTF-8.
pub fn path_order(path: Str) -> List<u8> { system.raw_name_bytes(path) }

// A name that a folder had, but that was gone before it could be looked up.
pub data Glimpse { folder: Text, name: Text, role: Role = :spool }

// The latest for each id.
pub type Glimpses = Map<Text, Glimpse>

// How many names the spool held during a listing, whichever messages they belong to. Ignored names
// are left out, and so are those that proved not to be files. The two agree if nothing moved.
pub data Headcount {
  fewest: Size = 0,  // Those that the last sweep found, and that an earlier one had looked up.
  most: Size = 0,    // The most that any one sweep found.
}

// The names that one sweep read. A file's is given by its position among the listing's files.
pub data Sweep {
  steady: List<Size> = [],  // Those that an earlier sweep had looked up.
  fresh: List<Size> = [],
  gone: Size = 0,  // How many were gone before they could be looked up.
}

// Leaves out the files that aren't counted. A name that was gone may have been any message's.
pub fn headcount(sweeps: [Sweep], is_counted: fn(Size) -> Bool) -> Headcount {
  var count = Headcount {}
  for sweep in sweeps {
    count.fewest = sweep.steady.count(is_counted)
    count.most = max(count.most, count.fewest + sweep.fresh.count(is_counted) + sweep.gone)
  }

  count
}

// When the spool's part of a listing was taken, which can take seconds.
pub data Timing {
  date: Moment,  // As it began.
  began: MonotonicTime,
  ended: MonotonicTime,
}

pub fn Timing.middle(self) -> MonotonicTime { @began + (@ended - @began) / 2 }
