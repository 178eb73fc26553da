// Lists the spool, and the sent and failed folders. This is the only module that touches the disk.
part progress

import glob { GitPattern }
import io
import system { FileTime, Stat }
import ./listing { File, Fingerprint, Glimpse, Glimpses, Role, Sweep, Timing }
import ./naming { Naming }

// Reading a folder isn't atomic, so a sweep can miss a message that's being renamed. A listing
// therefore sweeps again until nothing has changed, or this many times if the spool never rests.
const max_sweeps = 4

// Tells a folder or a link from every other, however its path is spelled.
pub data Identity { device: Int, inode: Int }

fn identity(stat: Stat) -> Identity { Identity { device: stat.device, inode: stat.inode } }

// The folder is held open, or one that replaced it could be given the same inode.
data Root { path: Path, role: Role, stat: Stat, held: io.Folder }

pub type Spool {
  roots: List<Root> = [],
  finished_roots: List<Root> = [],
  roles: Map<Identity, Role> = Map(),  // Each named folder's.
  named_links: Set<Identity> = Set(),  // The links that the folders were named by.
  ignored: List<GitPattern>,
  naming: Naming,
}

// One folder was named for two roles.
pub data Clash { folder: Text, first: Role, second: Role }

pub fn Spool.new(
  paths: [Path],
  ignored: [GitPattern],
  naming: Naming,
  sent: [Path] = [],
  failed: [Path] = [],
) -> Spool {
  var spool = Spool { ignored, naming }
  for path in paths { spool.add_root(path, :spool) }
  for path in sent { spool.add_root(path, :sent) }
  for path in failed { spool.add_root(path, :failed) }
  spool
}

fn Spool.add_root(edit self, path: Path, role: Role) {
  held = io.Folder.open_to_read(path)
  stat = held.stat() else fail io.error(path, :missing)
  first = @roles.get_or_insert(identity(stat), role)
  if first != role { fail Clash { folder: held.name, first, second: role } }
  if io.stat_no_follow(path) is some(own) and own.kind is :link { @named_links.add(identity(own)) }

  edit roots = if role is :spool { @roots } else { @finished_roots }
  roots.push(Root { path, role, stat, held })
}

pub fn Spool.has_finished_folders(self) -> Bool { not @finished_roots.is_empty() }

pub data Listing { spool: Snapshot, finished: Snapshot, timing: Timing }

// All of the files, in the order that they were seen.
pub fn Listing.sightings(self) -> List<read File> {
  var files = List<read File>()
  early = @finished.first_sweep_size
  for part in [@finished.found[..early], @spool.found[..], @finished.found[early..]] {
    for file in part { files.push(file) }
  }

  files
}

// Each link's path, by its folder and its name.
pub type SkippedLinks = Map<(Identity, Text), Text>

pub data Snapshot {
  found: List<File> = [],
  // How many of those the first sweep found. For finished mail, that's the one before the spool.
  first_sweep_size: Size = 0,
  glimpses: Glimpses = Map(),
  skipped_links: SkippedLinks = Map(),
  sweeps: List<Sweep> = [],
  is_outrun: Bool = false,  // Whether even the last sweep met a name that was already gone.
  folder_times: Map<Text, FileTime> = Map(),  // When each folder's names last changed.
}

// The files whose names both the first sweep and the last one found.
pub fn Snapshot.lasting(self) -> List<read File> {
  last = @sweeps.last() else return []
  last.steady.filter(position => position < @first_sweep_size).map(position => @found[position])
}

// Fails if any folder can't be read, since its messages would look as if they had departed.
pub fn Spool.list(self) -> Listing {
  claim if succeeds { was_all_readable() }

  // Finished mail is looked for both before and after the spool, so that a message that moves
  // either way is found on one side. Sweeping them together would let a large archive draw out the
  // spool's part, which would then count too many.
  var finished = Progress {}
  @sweep_all(@finished_roots, edit finished)
  (date, began) = (Clock.now(), Clock.monotonic())
  spool = @settle(@roots, Progress {})
  timing = Timing { date, began, ended: Clock.monotonic() }
  Listing { spool, finished: @settle(@finished_roots, finished), timing }
}

// Nothing failed to be read, but for subfolders and names that had vanished.
spec fn was_all_readable() -> Bool {
  io.Folder.open_to_read never failed
    and (every io.Folder.subfolder(_, _) failed e { e.reason is :missing })
    and (every io.Folder.list_names(_, _) failed e { e.reason is :missing })
    and (every io.Folder.stat(_, _) failed e { e.reason is :missing })
}

// Sweeps these folders until they're at rest.
fn Spool.settle(self, roots: [Root], take progress: Progress) -> Snapshot {
  claim if succeeds { was_all_readable() }

  for _ in 0..max_sweeps {
    @sweep_all(roots, edit progress)
    progress.keep_sweep()
    if not progress.has_news { break }
  }

  progress.snapshot
}

fn Spool.sweep_all(self, roots: [Root], edit progress: Progress) {
  claim if succeeds { was_all_readable() }

  progress.begin_sweep()
  for root in roots { @sweep(root, edit progress) }
  progress.end_sweep()
}

fn Spool.sweep(self, root: Root, edit progress: Progress) {
  claim if succeeds { was_all_readable() }

  top = io.Folder.open_to_read(root.path)

  // A spool that's unmounted leaves an empty folder in its place.
  if not (top.stat() is some(stat) and stat.is_same_file(root.stat)) {
    fail io.error(root.path, :changed)
  }

  var pending = @read_folder(top, Prefix {}, root.role, edit progress)
  while pending.pop() is some(prefix) {
    below = @read_folder(
      top.subfolder(prefix.from_root.trim_suffix("/")),
      prefix,
      root.role,
      edit progress,
    ) catch io.Error { reason: :missing, .. } {
      continue  // Mailers remove subfolders as they empty them.
    }

    pending.append(below)
  }
}

// What comes before a folder's names, in their paths from the root that's being swept, and in those
// from the innermost named folder, which are what patterns match.
data Prefix { from_root: Text = "", from_named: Text = "" }

// Adds the folder's messages, and returns its subfolders.
fn Spool.read_folder(
  self,
  folder: io.Folder,
  prefix: Prefix,
  role: Role,
  edit progress: Progress,
) -> List<Prefix> {
  var visit = progress.begin_visit(folder.name.trim_suffix("/"), role), subfolders = List<Prefix>()
  for name in folder.list_names() {
    if name.starts_with(".") or visit.count_if_known(name) { continue }
    match @classify(name, folder.stat(name), prefix, role) {
      :message(file) => progress.add_file(edit visit, name, file, @naming)
      :subfolder(below) => subfolders.push(below)
      :listed_apart => {}
      :link => visit.skip_link(name)
      :gone => progress.add_glimpse(edit visit, name, @naming)
      :ignored_and_gone => progress.has_news = true
      :not_mail => visit.leave_out(name)
    }
  }

  own = folder.stat() else fail folder.error("", :missing)
  progress.end_visit(visit, own)
  subfolders
}

// What a name in a folder turned out to be.
type Entry =
  | message(Fingerprint)
  | subfolder(Prefix)
  | listed_apart      // A named folder, which gets a sweep of its own.
  | link              // One that's neither named as a folder nor ignored.
  | gone              // It vanished before it could be looked up.
  | ignored_and_gone  // This may have become a message, so it calls for another sweep too.
  | not_mail

// `found` is none if the name has vanished. `role` is that of the folder that had it.
fn Spool.classify(self, name: Str, found: Stat?, prefix: Prefix, role: Role) -> Entry {
  is_ignored = @ignores(prefix, name, is_folder: found?.kind == :folder)
  stat = found else return if is_ignored { :ignored_and_gone } else { :gone }
  if is_ignored { return :not_mail }
  match stat.kind {
    :file => :message(fingerprint(stat))
    :folder if @is_listed_apart(stat, role) => :listed_apart
    :folder => :subfolder(Prefix {
      from_root: "{prefix.from_root}{name}/",
      from_named: if @roles.has(identity(stat)) { "" } else { "{prefix.from_named}{name}/" },
    })
    :link if not @named_links.has(identity(stat)) => :link
    else => :not_mail
  }
}

// A subfolder that the operator named decides what's in it, unless it and its parent are both
// spool.
fn Spool.is_listed_apart(self, subfolder: Stat, parent: Role) -> Bool {
  own = @roles.get(identity(subfolder)) else return false
  own != :spool or parent != :spool
}

fn Spool.ignores(self, prefix: Prefix, name: Str, is_folder: Bool) -> Bool {
  if @ignored.is_empty() { return false }  // This saves building a path for every file.
  path = "{prefix.from_named}{name}"
  @ignored.any(pattern => pattern.matches(path, is_folder))
}

fn fingerprint(stat: Stat) -> Fingerprint {
  Fingerprint { device: stat.device, inode: stat.inode, size: stat.size, modified: stat.modified }
}
