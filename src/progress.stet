// Keeps what a listing has found so far. It's made of sweeps, and a sweep visits each folder.
part of spool

// The names in a folder that have been looked up, and each message's position in the snapshot.
type KnownNames = Map<Text, Size?>

// A listing that's under way. Later sweeps only look up new names, which leaves a rename little
// time to slip between reading a name and looking it up.
data Progress {
  snapshot: Snapshot = Snapshot {},
  known_names: Map<Text, KnownNames> = Map(),  // By the folder's path.
  // Each folder's part of this sweep. One that's reached by two paths still has one part.
  parts: Map<Identity, Sweep> = Map(),
  has_swept: Bool = false,
  has_news: Bool = false,  // Whether this sweep has met a change, which calls for another.
}

// One sweep's visit to one folder.
data Visit {
  folder: Text,
  role: Role,
  known: KnownNames,
  counted: Sweep = Sweep {},
  skipped_links: List<Text> = [],
}

fn Progress.begin_sweep(edit self) {
  @has_news = false
  @snapshot.is_outrun = false
  @parts.clear()
}

fn Progress.end_sweep(edit self) {
  if not @has_swept { @snapshot.first_sweep_size = @snapshot.found.size }
  @has_swept = true
}

// Adds the names that this sweep read to the snapshot, for its headcount.
fn Progress.keep_sweep(edit self) {
  var whole = Sweep {}
  for _, part in @parts {
    whole.steady.extend(part.steady)
    whole.fresh.extend(part.fresh)
    whole.gone += part.gone
  }

  @snapshot.sweeps.push(whole)
}

fn Progress.begin_visit(edit self, folder: Str, role: Role) -> Visit {
  Visit { folder, role, known: @known_names.swap_remove(folder) else Map() }
}

// `own` is the folder's metadata, from after its names were looked up.
fn Progress.end_visit(edit self, take visit: Visit, own: Stat) {
  Visit { folder, known, counted, skipped_links, .. } = take visit
  @known_names[folder] = known
  @parts[identity(own)] = counted
  for name in skipped_links {
    @snapshot.skipped_links[(identity(own), name)] = "{folder}/{name}"
  }

  if @snapshot.folder_times.get(folder) != own.modified { @has_news = true }
  @snapshot.folder_times[folder] = own.modified
}

// Returns whether the name was looked up before. If it's a message's, this sweep counts it too.
fn Visit.count_if_known(edit self, name: Str) -> Bool {
  entry = @known.get(name) else return false
  if entry is some(position) { @counted.steady.push(position) }
  true
}

fn Visit.leave_out(edit self, name: Str) { @known[name] = none }

fn Visit.skip_link(edit self, name: Str) {
  @skipped_links.push(name)
  @leave_out(name)
}

fn Progress.add_file(edit self, edit visit: Visit, name: Str, file: Fingerprint, naming: Naming) {
  position = @snapshot.found.size
  visit.known[name] = position
  visit.counted.fresh.push(position)
  id = naming.message_id(visit.folder, name)
  @snapshot.found.push(File { id, folder: visit.folder, name, fingerprint: file, role: visit.role })
  @has_news = true
}

// The name stays unknown, so that it's looked up again if a later sweep reads it.
fn Progress.add_glimpse(edit self, edit visit: Visit, name: Str, naming: Naming) {
  id = naming.message_id(visit.folder, name)
  @snapshot.glimpses[id] = Glimpse { folder: visit.folder, name, role: visit.role }
  @snapshot.is_outrun = true
  @has_news = true
  visit.counted.gone += 1
}
