// Notices when a message is followed to an unrelated name. All that shows it to be the same one is
// then its fingerprint, which another message of its size and date can inherit with its inode.
import ./hard_links { HardLinks }
import ./history { History, Message }
import ./ledger { Ledger, Mail }
import ./listing { File, Fingerprint }
import ./naming { bare_name }
import ./spool { Listing }

pub data Rename { old_path: Text, new_path: Text }

// A file stays with its message, so it's enough to remember the files.
pub type Guesses { files: Set<Fingerprint> = Set(), pub readonly first: Rename? = none }

pub fn Guesses.new() -> Guesses { Guesses {} }

// `seen` and `ledger` have recorded the earlier listings, but not yet this one.
pub fn Guesses.look_through(
  edit self,
  listing: Listing,
  links: HardLinks,
  seen: History,
  ledger: Ledger,
) {
  var linked = Set<(Fingerprint, Str)>()
  for fingerprint, ids in links {
    for id in ids { linked.add((fingerprint, bare_name(id))) }
  }

  var new_files = Map<Fingerprint, read File>(), other_names = Map<Mail, Set<Text>>()
  for file in listing.sightings() {
    name = bare_name(file.id)
    if ledger.owner(seen, file.fingerprint) is some(mail) {
      message = ledger.message(seen, mail)
      if name == bare_name(message.file.id) { continue }
      if other_names.get_or_insert_by(mail, () => other_names_of(message)).has(name) { continue }
      @add(file, ledger.path(seen, mail))
    } else {
      // A file can also be renamed during the listing that first has it.
      before = new_files.get_or_insert(file.fingerprint, file)
      names = [bare_name(before.id), name]
      if names[0] == names[1] or names.all(one => linked.has((file.fingerprint, one))) { continue }
      @add(file, before.path())
    }
  }
}

fn other_names_of(message: Message) -> Set<Text> {
  Set.of(message.other_ids.map(id => copy bare_name(id)))
}

fn Guesses.add(edit self, file: File, old_path: Str) {
  @files.add(file.fingerprint)
  if @first is none { @first = Rename { old_path, new_path: file.path() } }
}

// How many messages were followed in this way.
pub fn Guesses.count(self, seen: History, ledger: Ledger) -> Size {
  Set.of(@files.map(file => ledger.owner_or_panic(seen, file))).size
}
