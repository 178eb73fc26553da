// Lists the spool, and the sent and failed folders. This is the only module that touches the disk.
import glob { GitPattern }
import io
import system { FileTime, Stat }
import ./listing { File, Fingerprint, Glimpse, Glimpses, Role, Sweep, Timing }
import ./naming { Naming }

// Reading a folder isn't atomic, so a sweep can miss a message that's being renamed. A listing
// therefore sweeps again until nothing has changed, or this many times if the spool never rests.
const max_sweeps = 4

// The folder is held open, or one that replaced it could be given the same inode.
data Root { path: Path, role: Role, stat: Stat, held: io.Folder }

pub type Spool {
  roots: List<Root> = [],
  finished_roots: List<Root> = [],
  roles: Map<(Int, Int), Role> = Map(),  // Each named folder's, by device and inode.
  named_links: Set<(Int, Int)> = Set(),  // Those that the folders were named by, likewise.
  ignored: List<GitPattern>,
  naming: Naming,
}

// One folder was named for two roles.
pub data Clash { folder: Text, first: Role, second: Role }

pub fn Spool.new(
  paths: [Path],
  ignored: [GitPattern],
  naming: Naming,
  sent: [Path] = [],
  failed: [Path] = [],
) -> Spool {
  var spool = Spool { ignored, naming }
  for path in paths { spool.add_root(path, :spool) }
  for path in sent { spool.add_root(path, :sent) }
  for path in failed { spool.add_root(path, :failed) }
  spool
}

fn Spool.add_root(edit self, path: Path, role: Role) {
  held = io.Folder.open_to_read(path)
  stat = held.stat() else fail io.error(path, :missing)
  first = @roles.get_or_insert((stat.device, stat.inode), role)
  if first != role { fail Clash { folder: held.name, first, second: role } }
  if io.stat_no_follow(path) is some(own) and own.kind is :link {
    @named_links.add((own.device, own.inode))
  }

  edit roots = if role is :spool { @roots } else { @finished_roots }
  roots.push(Root { path, role, stat, held })
}

pub fn Spool.has_finished_folders(self) -> Bool { not @finished_roots.is_empty() }

pub data Listing { spool: Snapshot, finished: Snapshot, timing: Timing }

// All of the files, in the order that they were seen.
pub fn Listing.sightings(self) -> List<read File> {
  var files = List<read File>()
  early = @finished.first_sweep_size
  for part in [@finished.found[..early], @spool.found[..], @finished.found[early..]] {
    for file in part { files.push(file) }
  }

  files
}

// Each link's path, by its folder's device and inode, and its name.
pub type SkippedLinks = Map<(Int, Int, Text), Text>

pub data Snapshot {
  found: List<File> = [],
  first_sweep_size: Size = 0,  // How many of those the first sweep found.
  glimpses: Glimpses = Map(),
  skipped_links: SkippedLinks = Map(),
  sweeps: List<Sweep> = [],
  is_outrun: Bool = false,  // Whether even the last sweep met a name that was already gone.
  folder_times: Map<Text, FileTime> = Map(),  // When each folder's names last changed.
}

// The files whose names both the first sweep and the last one found.
pub fn Snapshot.lasting(self) -> List<read File> {
  last = @sweeps.last() else return []
  last.steady.filter(position => position < @first_sweep_size).map(position => @found[position])
}

// A listing that's under way. Later sweeps only look up new names, which leaves a rename little
// time to slip between reading a name and looking it up.
data Progress {
  snapshot: Snapshot = Snapshot {},
  // Each one's position in `found`, if it's there.
  done_names: Map<Text, Map<Text, Size?>> = Map(),
  // Each folder's part of this sweep, by device and inode.
  tallies: Map<(Int, Int), Sweep> = Map(),
  has_news: Bool = false,
}

// Fails if any folder can't be read, since its messages would look as if they had departed.
pub fn Spool.list(self) -> Listing {
  claim if succeeds { was_all_readable() }

  // Finished mail is looked for both before and after the spool, so that a message that moves
  // either way is found on one side. Sweeping them together would let a large archive draw out the
  // spool's part, which would then count too many.
  var finished = Progress {}
  for root in @finished_roots { @sweep(root, edit finished) }
  first_sweep_size = finished.snapshot.found.size
  (date, began) = (Clock.now(), Clock.monotonic())
  spool = @settle(@roots, Progress {})
  timing = Timing { date, began, ended: Clock.monotonic() }
  settled = @settle(@finished_roots, finished)
  Listing { spool, finished: Snapshot { ..settled, first_sweep_size }, timing }
}

// Nothing failed to be read, but for subfolders and names that had vanished.
spec fn was_all_readable() -> Bool {
  io.Folder.open_to_read never failed
    and (every io.Folder.subfolder(_, _) failed e { e.reason is :missing })
    and (every io.Folder.list_names(_, _) failed e { e.reason is :missing })
    and (every io.Folder.stat(_, _) failed e { e.reason is :missing })
}

// Sweeps these folders until they're at rest.
fn Spool.settle(self, roots: [Root], take progress: Progress) -> Snapshot {
  claim if succeeds { was_all_readable() }

  for sweep in 0..max_sweeps {
    progress.has_news = false
    progress.snapshot.is_outrun = false
    progress.tallies.clear()
    for root in roots { @sweep(root, edit progress) }
    progress.add_sweep()
    if sweep == 0 {
      progress.snapshot.first_sweep_size = progress.snapshot.found.size
    }

    if not progress.has_news { break }
  }

  progress.snapshot
}

fn Progress.add_sweep(edit self) {
  var whole = Sweep {}
  for _, tally in @tallies {
    whole.steady.extend(tally.steady)
    whole.fresh.extend(tally.fresh)
    whole.gone += tally.gone
  }

  @snapshot.sweeps.push(whole)
}

fn Spool.sweep(self, root: Root, edit progress: Progress) {
  claim if succeeds { was_all_readable() }

  top = io.Folder.open_to_read(root.path)

  // A spool that's unmounted leaves an empty folder in its place.
  if not (top.stat() is some(stat) and stat.is_same_file(root.stat)) {
    fail io.error(root.path, :changed)
  }

  var pending = @read_folder(top, Prefix {}, root.role, edit progress)
  while pending.pop() is some(prefix) {
    below = @read_folder(
      top.subfolder(prefix.from_root.trim_suffix("/")),
      prefix,
      root.role,
      edit progress,
    ) catch io.Error { reason: :missing, .. } {
      continue  // Mailers remove subfolders as they empty them.
    }

    pending.append(below)
  }
}

// What comes before a folder's names, in their paths from the root that's being swept, and in those
// from the innermost named folder, which are what patterns match.
data Prefix { from_root: Text = "", from_named: Text = "" }

// Adds the folder's messages, and returns its subfolders.
fn Spool.read_folder(
  self,
  folder: io.Folder,
  prefix: Prefix,
  role: Role,
  edit progress: Progress,
) -> List<Prefix> {
  var subfolders = List<Prefix>(), links = List<Text>()
  place = folder.name.trim_suffix("/")
  var done = progress.done_names.swap_remove(place) else Map(), tally = Sweep {}
  for name in folder.list_names() {
    if name.starts_with(".") { continue }
    if done.get(name) is some(entry) {
      if entry is some(position) { tally.steady.push(position) }
      continue
    }

    path = "{prefix.from_named}{name}"
    stat = folder.stat(name) else {
      if not @ignores(path, is_folder: false) {
        tally.gone += 1
        progress.snapshot.is_outrun = true
        progress.snapshot.glimpses[@naming.message_id(place, name)] = Glimpse {
          folder: place,
          name,
          role,
        }
      }

      progress.has_news = true
      continue
    }

    is_ignored = @ignores(path, stat.kind is :folder)
    if stat.kind is :folder and not is_ignored {
      if not @is_listed_apart(stat, role) {
        is_named = @roles.has((stat.device, stat.inode))
        subfolders.push(Prefix {
          from_root: "{prefix.from_root}{name}/",
          from_named: if is_named { "" } else { "{path}/" },
        })
      }

      continue
    }

    if stat.kind is :link and not is_ignored and not @named_links.has((stat.device, stat.inode)) {
      links.push(name)
    }

    is_message = stat.kind is :file and not is_ignored
    position = progress.snapshot.found.size
    done[name] = if is_message { position } else { none }
    if is_message {
      tally.fresh.push(position)
      id = @naming.message_id(place, name)
      progress.snapshot.found.push(File {
        id,
        folder: place,
        name,
        fingerprint: fingerprint(stat),
        role,
      })

      progress.has_news = true
    }
  }

  progress.done_names[place] = done
  own = folder.stat() else fail folder.error("", :missing)
  progress.tallies[(own.device, own.inode)] = tally
  for name in links {
    progress.snapshot.skipped_links[(own.device, own.inode, name)] = "{place}/{name}"
  }

  if progress.snapshot.folder_times.get(place) != own.modified { progress.has_news = true }
  progress.snapshot.folder_times[place] = own.modified
  subfolders
}

// A subfolder that the operator named decides what's in it, unless it and its parent are both
// spool.
fn Spool.is_listed_apart(self, subfolder: Stat, parent: Role) -> Bool {
  own = @roles.get((subfolder.device, subfolder.inode)) else return false
  own != :spool or parent != :spool
}

fn Spool.ignores(self, path: Str, is_folder: Bool) -> Bool {
  @ignored.any(pattern => pattern.matches(path, is_folder))
}

fn fingerprint(stat: Stat) -> Fingerprint {
  Fingerprint { device: stat.device, inode: stat.inode, size: stat.size, modified: stat.modified }
}
