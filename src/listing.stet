// One look at the spool, with a file for each message that's waiting.
import system { FileTime }

// What a rename leaves alone. The inode isn't enough, since ext4 and others hand a delivered
// message's inode to the very next file that's created.
pub data Fingerprint { device: Int, inode: Int, size: Int, modified: FileTime }

pub fn Fingerprint.has_inode_of(self, other: Fingerprint) -> Bool {
  @device == other.device and @inode == other.inode
}

pub data File { id: Text, folder: Text, name: Text, fingerprint: Fingerprint }

pub fn File.path(self) -> Text { "{@folder}/{@name}" }

pub type Listing {
  pub readonly files: Map<Text, File> = Map(),
  ids: Map<Fingerprint, Text> = Map(),
}
  // No message is listed twice, whether under one id or as one file with two names.
  claim every id, file in @files { file.id == id and @ids.get(file.fingerprint) == id }
  claim every fingerprint, id in @ids {
    @files.get(id) is some(file) and file.fingerprint == fingerprint
  }

pub fn Listing.new() -> Listing { Listing {} }

// A message that's renamed during a listing may be seen twice, and the later sighting stands.
pub fn Listing.add(edit self, take file: File) {
  // The file is listed, and it only displaces sightings of the same message.
  claim @holds(old file)
  claim every id, other in old @files {
    id == old file.id or other.fingerprint == old file.fingerprint or @holds(other)
  }

  _ = @take_by_id(file.id)
  _ = @take_by_fingerprint(file.fingerprint)
  @ids[file.fingerprint] = file.id
  id = copy file.id
  @files[id] = file
}

pub spec fn Listing.holds(self, file: File) -> Bool { @files.get(file.id) == file }

// Whether this is the listing `before`, less the file that was taken from it, if any.
pub spec fn Listing.is_rest_of(self, before: Listing, taken: File?) -> Bool {
  file = taken else return identical(@files, before.files)
  before.holds(file)
    and @files.size == before.files.size - 1
    and every id, other in @files { id != file.id and before.files.get(id) == other }
    and every id, other in before.files { id == file.id or @files.get(id) == other }
}

pub fn Listing.take_by_id(edit self, id: Str) -> File? {
  claim @is_rest_of(old self, result)
  claim if result is some(taken) { taken.id == id } else { not @files.has(id) }

  file = try @files.swap_remove(id)
  @ids.swap_remove(file.fingerprint)
  file
}

pub fn Listing.take_by_fingerprint(edit self, fingerprint: Fingerprint) -> File? {
  claim @is_rest_of(old self, result)
  claim if result is some(taken) { taken.fingerprint == fingerprint }
  claim every _, other in @files { other.fingerprint != fingerprint }

  id = try @ids.swap_remove(fingerprint)
  @files.swap_remove(id)
}
