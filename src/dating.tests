// Surveys drawn folders twice, and compares each message's date with a plain reading of the rule.
import file_details
import io
import system { FakeDisk, FileTime }
import ./listing { Role }
import ./naming { Naming }
import ./spool { Spool }
import ./survey { Survey }

with Fs, Disk, FileInfo, FileControl = FakeDisk.new()

table Folder | role: Role {
  new        | :spool
  work       | :spool
  sent       | :sent
  failed     | :failed
  bounced    | :failed
}

type Stem = Int where 0 <= it < 4
type Inode = Int where 0 <= it < 6
type Hours = Int where -1 <= it <= 4  // How old a file is. It may be dated ahead.

data Name { folder: Folder, stem: Stem, is_marked: Bool }

fn Name.path(self) -> Path {
  "./{@folder.name}/order-{@stem}.eml{if @is_marked { ".sending" } else { "" }}"
}

// Entries that have one inode are hard links.
data Entry { name: Name, inode: Inode }

data Scene {
  first: List<Entry>,
  ages: [Hours; 6],
  later: List<(Name, Hours)>,  // New files, which are written between the listings.
}

// Where several entries have one name, the first stands.
fn Scene.entries(self) -> List<Entry> {
  @first.filter(entry => @first.first_where(one => one.name == entry.name) == entry)
}

fn Scene.written_later(self) -> Map<Name, Hours> {
  Map.of_pairs(@later.filter(((name, _)) => not @would_split(name)))
}

// Whether a later file of this name could be taken for a new message, though a known one has had
// its stem. That takes a message with a second stem, under which it stays or comes back.
fn Scene.would_split(self, name: Name) -> Bool {
  own = message_of(name.stem, @entries()).map(entry => entry.name)
  other_stems = own.map(one => one.stem).filter(stem => stem != name.stem)
  if own.has(name) { return not other_stems.is_empty() }
  waiting = own.filter(one => one.folder.role == :spool)
  waiting.all(one => one.stem != name.stem)
    and (waiting + @later.map(one => one.0)).any(one => other_stems.has(one.stem))
}

fn write_aged(path: Path, hours: Hours, start: Moment) {
  io.save(path, "mail")
  time = FileTime.of(start - 1h * hours)
  file_details.set_times(path, time, time)
}

fn paths_of(order: [Folder], role: Role) -> List<Path> {
  var paths = List<Path>()
  for folder in order.filter(one => one.role == role) { paths.push("./{folder.name}") }
  paths
}

// For each name that's left in the spool, its message's age in hours, if that's known.
fn surveyed_ages(scene: Scene, order: [Folder]) -> Map<Name, Int?> {
  for folder in Folder.all.map(one => one.name) + ["store"] {
    io.remove_tree("./{folder}")
    io.make_folders("./{folder}")
  }

  start = Clock.now()
  for inode, hours in scene.ages { write_aged("store/{inode}", hours, start) }
  for entry in scene.entries() {
    if not io.exists(entry.name.path()) {
      file_details.make_hard_link("store/{entry.inode}", entry.name.path())
    }
  }

  folders =
    Spool(paths_of(order, :spool), [], Naming {}, paths_of(order, :sent), paths_of(order, :failed))
  var taken = Survey()
  taken.run(folders, 1, 1s)
  for name, hours in scene.written_later() { write_aged(name.path(), hours, start) }
  taken.run(folders, 1, 1s)

  Map.of(folders.list().spool.found, file => {
    index = taken.seen.owner(file.fingerprint) else panic("the file was listed")
    name = Name {
      folder: Folder.from_name(file.folder.trim_prefix("./")) else panic("it was named"),
      stem: file.name[6] - '0',
      is_marked: file.name.ends_with(".sending"),
    }

    (name, taken.seen.messages[index].written.map(date => (start - date).seconds() / 3600))
  })
}

// The entries that have this stem, or are tied to one that does by their stems and inodes.
fn message_of(stem: Stem, entries: [Entry]) -> List<Entry> {
  var own = entries.filter(entry => entry.name.stem == stem)
  for _ in entries {
    own = entries.filter(entry => {
      own.any(one => one.name.stem == entry.name.stem or one.inode == entry.inode)
    })
  }

  own
}

// A message is as old as the oldest of its files in the first listing that has it, in any folder.
fn right_age(scene: Scene, stem: Stem) -> Int? {
  var ages = message_of(stem, scene.entries()).map(entry => scene.ages[entry.inode])
  if ages.is_empty() {
    ages = scene.written_later()
      .filter_map((name, hours) => if name.stem == stem { hours } else { none })
  }

  ages.filter(hours => hours >= 0).max().map(hours => Int(hours))
}

test "a message is as old as its oldest file when it's first listed, in any order of the folders" (
  scene: Scene,
  ranks: [u8; 5],
) {
  for name, age in surveyed_ages(scene, Folder.all.sorted_by(folder => ranks[Int(folder)])) {
    expect (name, age) == (name, right_age(scene, name.stem))
  }
}
