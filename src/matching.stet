// Decides which message each listed file belongs to.
//
// A file that was seen before stays with its message. Only a new one is judged by its name, so that
// this weaker clue can't take a file from the stronger.
import ./history { Message }
import ./listing { File, Fingerprint }
import ./seniority { by_date }

// For each file that was ever listed, the index of its message.
pub type Owners = Map<Fingerprint, Size>

// The listing's new files, by their ids.
type Candidates = Map<Text, List<Fingerprint>>

// Gives each message that has no file in the listing a new file with its id, if there is one.
pub fn follow_rewrites(edit owners: Owners, messages: [Message], found: [File], now: Size) {
  proved require every _, owner in owners { owner < messages.size }
  claim keeps(owners, old owners)
  claim every _, owner in owners { owner < messages.size }
  claim every index, message in messages { is_settled(index, message, owners, found) }
  claim every fingerprint, owner in owners {
    (old owners).has(fingerprint) or is_named_like(fingerprint, messages[owner], found)
  }

  // Those that the last listing had get the first pick, and among equals the oldest does.
  missing = unlisted(owners, messages, found)
    .sorted_by(index => (messages[index].last + 1 < now, by_date(messages[index])))
  if missing.is_empty() { return }

  var candidates = new_files(owners, found)
  for turn, index in missing {
    invariant keeps(owners, old owners)
    invariant every _, owner in owners { owner < messages.size }
    invariant is_drawn_from(candidates, found) and covers(candidates, owners, found)
    invariant every done in missing[..turn] { is_settled(done, messages[done], owners, found) }
    invariant every fingerprint, owner in owners {
      (old owners).has(fingerprint) or is_named_like(fingerprint, messages[owner], found)
    }

    rewritten = take_for(messages[index], edit candidates, owners) else continue
    owners[rewritten] = index
  }
}

// Returns the messages that have no file in the listing yet.
fn unlisted(owners: Owners, messages: [Message], found: [File]) -> List<Size> {
  proved require every _, owner in owners { owner < messages.size }
  claim every index in result { index < messages.size }
  claim every index in 0..messages.size {
    is_listed(index, owners, found) or result.has(Size(index))
  }

  var is_found = List.filled(messages.size, false), missing = List<Size>()
  for file in found {
    invariant every index, flag in is_found { not flag or is_listed(index, owners, found) }

    if owners.get(file.fingerprint) is some(owner) { is_found[owner] = true }
  }

  for index, flag in is_found {
    if not flag { missing.push(index) }
  }

  missing
}

fn new_files(owners: Owners, found: [File]) -> Candidates {
  claim is_drawn_from(result, found) and covers(result, owners, found)

  var candidates = Candidates()
  for at, file in found {
    invariant is_drawn_from(candidates, found) and covers(candidates, owners, found[..at])

    if owners.has(file.fingerprint) { continue }
    candidates.get_or_insert(file.id, []).push(file.fingerprint)
  }

  // The order of the folders mustn't decide which message gets which file.
  for _, edit files in candidates { files.sort_by(one => (one.modified, one.device, one.inode)) }
  candidates
}

// Takes a new file that has one of the message's ids.
fn take_for(message: Message, edit candidates: Candidates, owners: Owners) -> Fingerprint? {
  claim is_rest_of(candidates, old candidates, owners, result)
  claim if result is some(taken) {
    not owners.has(taken)
      and any id, left in old candidates { message.has_id(id) and left.has(taken) }
  } else {
    every id, left in old candidates { not message.has_id(id) or left.all(one => owners.has(one)) }
  }

  ids = [message.file.id] + message.other_ids
  for at, id in ids {
    invariant is_rest_of(candidates, old candidates, owners, none)
    invariant every tried, left in old candidates {
      not ids[..at].has(tried) or left.all(one => owners.has(one))
    }

    if take_unowned(id, edit candidates, owners) is some(taken) { return taken }
  }

  none
}

fn take_unowned(id: Text, edit candidates: Candidates, owners: Owners) -> Fingerprint? {
  edit left = try candidates.get(id)

  // A file that has a second name may have been taken under that.
  while left.pop() is some(fingerprint) {
    if not owners.has(fingerprint) { return fingerprint }
  }

  none
}

// Each file that's left joins a listed message that has its id, or else is a new message. Returns
// the positions in `found` of the new ones, whose indexes follow those of `messages`.
pub fn admit(edit owners: Owners, found: [File], messages: [Message]) -> List<Size> {
  spec known = messages.size
  proved require every _, owner in owners { owner < known }
  claim keeps(owners, old owners)
  claim every file in found { owners.has(file.fingerprint) }
  claim are_arrivals(result, known, owners, old owners, found)
  claim every file in found { has_joined(file, known, owners, old owners, found) }
  claim every fingerprint, owner in owners {
    is_explained(fingerprint, owner, result, known, owners, old owners, found)
  }

  // Where the files of several known messages have one id, a new file joins the oldest.
  var named = Map<Str, Size>(), arrived = List<Size>()
  for at, file in found {
    invariant every earlier in found[..at] {
      not owners.has(earlier.fingerprint) or named.has(earlier.id)
    }

    owner = owners.get(file.fingerprint) else continue
    if named.get(file.id) is some(rival) and by_date(messages[rival]) < by_date(messages[owner]) {
      continue
    }

    named[file.id] = owner
  }

  // Any of a file's names can join it to a message, so all are tried before one is an arrival.
  for at, file in found {
    invariant keeps(owners, old owners)
    invariant every _, owner in owners { owner < known }
    invariant every id, owner in named { is_listed_as(id, owner, owners, found) }
    invariant every one in found { not (old owners).has(one.fingerprint) or named.has(one.id) }
    invariant every earlier in found[..at] { has_joined(earlier, known, owners, old owners, found) }
    invariant every fingerprint, owner in owners {
      is_explained(fingerprint, owner, arrived, known, owners, old owners, found)
    }

    _ = join(file, edit owners, edit named)
  }

  // A file that's renamed during a listing may be seen twice, and the later name stands.
  for position, file in reverse found {
    invariant keeps(owners, old owners)
    invariant every later in position..found.size { owners.has(found[later].fingerprint) }
    invariant every id, owner in named { is_listed_as(id, owner, owners, found) }
    invariant every one in found { not (old owners).has(one.fingerprint) or named.has(one.id) }
    invariant are_arrivals(arrived, known, owners, old owners, found)
    invariant every one in arrived { named.has(found[one].id) }
    invariant every fingerprint, owner in owners {
      is_explained(fingerprint, owner, arrived, known, owners, old owners, found)
    }

    if join(file, edit owners, edit named) { continue }
    owners[file.fingerprint] = messages.size + arrived.size
    named[file.id] = messages.size + arrived.size
    arrived.push(position)
  }

  arrived
}

// Each file that's left joins a listed message that has its id, or else that id's holder, if any.
pub fn join_known(edit owners: Owners, found: [File], holders: Map<Text, Size>) {
  claim keeps(owners, old owners)

  // No message is made up.
  claim every _, owner in owners { is_among(owner, old owners, holders) }

  var named = Map<Str, Size>()
  for file in found {
    if owners.get(file.fingerprint) is some(owner) {
      named[file.id] = owner
    } else if holders.get(file.id) is some(holder) {
      _ = named.get_or_insert(file.id, holder)
    }
  }

  // Any of a file's names can join it to a message, and the others then lead there too.
  for file in found {
    invariant every _, owner in named { is_among(owner, old owners, holders) }
    invariant every _, owner in owners { is_among(owner, old owners, holders) }

    _ = join(file, edit owners, edit named)
  }

  for file in reverse found {
    invariant every _, owner in named { is_among(owner, old owners, holders) }
    invariant every _, owner in owners { is_among(owner, old owners, holders) }

    _ = join(file, edit owners, edit named)
  }
}

// If either the file or its id has a message, gives it to the other too, unless that has its own.
fn join(file: File, edit owners: Owners, edit named: Map<Str, Size>) -> Bool {
  from file

  if owners.get(file.fingerprint) is some(owner) {
    _ = named.get_or_insert(file.id, owner)
  } else {
    owners[file.fingerprint] = named.get(file.id) else return false
  }

  true
}

// The rest of this file defines terms for the claims.

pub spec fn keeps(after: Owners, before: Owners) -> Bool {
  every fingerprint, owner in before { after.get(fingerprint) == owner }
}

spec fn is_among(index: Size, owners: Owners, holders: Map<Text, Size>) -> Bool {
  (any _, owner in owners { owner == index }) or any _, holder in holders { holder == index }
}

pub spec fn owns(index: Int, file: File, owners: Owners) -> Bool {
  owners.get(file.fingerprint) is some(owner) and owner == index
}

pub spec fn is_owned_below(file: File, owners: Owners, limit: Int) -> Bool {
  owners.get(file.fingerprint) is some(owner) and owner < limit
}

pub spec fn is_listed(index: Int, owners: Owners, found: [File]) -> Bool {
  any file in found { owns(index, file, owners) }
}

// Whether this file was listed under one of the message's ids.
pub spec fn is_named_like(fingerprint: Fingerprint, message: Message, found: [File]) -> Bool {
  any file in found { file.fingerprint == fingerprint and message.has_id(file.id) }
}

// Whether this file was listed under the same id as another file of the same message.
pub spec fn has_namesake(fingerprint: Fingerprint, owners: Owners, found: [File]) -> Bool {
  any file in found {
    file.fingerprint == fingerprint and any other in found {
      other.id == file.id
        and other.fingerprint != fingerprint
        and owners.get(other.fingerprint) == owners.get(fingerprint)
    }
  }
}

// The message has a listed file, or else no file with its id is left over.
spec fn is_settled(index: Int, message: Message, owners: Owners, found: [File]) -> Bool {
  is_listed(index, owners, found) or has_no_candidate(message, owners, found)
}

spec fn has_no_candidate(message: Message, owners: Owners, found: [File]) -> Bool {
  every file in found { not message.has_id(file.id) or owners.has(file.fingerprint) }
}

spec fn offers(candidates: Candidates, id: Text, fingerprint: Fingerprint) -> Bool {
  candidates.get(id) is some(left) and left.has(fingerprint)
}

// Nothing was added, and nothing went but the file that was taken and those that have a message.
spec fn is_rest_of(
  after: Candidates,
  before: Candidates,
  owners: Owners,
  taken: Fingerprint?,
) -> Bool {
  (every id, left in after {
    every one in left { offers(before, id, one) }
  })
    and every id, left in before {
      every one in left { offers(after, id, one) or owners.has(one) or taken == one }
    }
}

spec fn is_covered(file: File, candidates: Candidates, owners: Owners) -> Bool {
  owners.has(file.fingerprint) or offers(candidates, file.id, file.fingerprint)
}

spec fn covers(candidates: Candidates, owners: Owners, found: [File]) -> Bool {
  every file in found { is_covered(file, candidates, owners) }
}

spec fn is_drawn_from(candidates: Candidates, found: [File]) -> Bool {
  every id, left in candidates {
    every fingerprint in left {
      any file in found { file.id == id and file.fingerprint == fingerprint }
    }
  }
}

spec fn is_listed_as(id: Str, index: Int, owners: Owners, found: [File]) -> Bool {
  any file in found { file.id == id and owns(index, file, owners) }
}

// The file belongs to a known message, or else no known file has its id.
spec fn has_joined(file: File, known: Int, owners: Owners, before: Owners, found: [File]) -> Bool {
  is_owned_below(file, owners, known)
    or every other in found { other.id != file.id or not before.has(other.fingerprint) }
}

// Each is a new file, whose id is neither another arrival's nor that of a known message's file.
spec fn are_arrivals(
  arrived: [Size],
  known: Int,
  owners: Owners,
  before: Owners,
  found: [File],
) -> Bool {
  every count, position in arrived {
    position < found.size
      and owns(known + count, found[position], owners)
      and every file in found {
        file.id != found[position].id or not before.has(file.fingerprint)
      }
      and every earlier in 0..count {
        arrived[earlier] < found.size and found[arrived[earlier]].id != found[position].id
      }
  }
}

// The file had its message already, or is an arrival, or has joined a namesake's message.
spec fn is_explained(
  fingerprint: Fingerprint,
  owner: Int,
  arrived: [Size],
  known: Int,
  owners: Owners,
  before: Owners,
  found: [File],
) -> Bool {
  if before.has(fingerprint) { return owner < known }
  if owner < known {
    is_listed(owner, before, found) and has_namesake(fingerprint, owners, found)
  } else {
    owner < known + arrived.size
      and (has_namesake(fingerprint, owners, found)
        or found.get(arrived[owner - known])?.fingerprint == fingerprint)
  }
}
