// Tells hard links from renames. Either way a listing has one file under several names, but only
// hard links are all there from its first sweep to its last.
import ./listing { File, Fingerprint }
import ./spool { Listing }

// For each file that had several ids throughout a listing, those ids.
pub type HardLinks = Map<Fingerprint, Set<Text>>

pub fn find(listing: Listing) -> HardLinks {
  var firsts = Map<Fingerprint, Str>(), links = HardLinks()
  for file in listing.spool.lasting() + listing.finished.lasting() {
    first = firsts.get_or_insert(file.fingerprint, file.id)
    if first != file.id {
      links.get_or_insert(file.fingerprint, Set()).extend([first, file.id])
    }
  }

  links
}

// Hard links tie their ids together. Whether the other files with those ids are then taken for one
// message depends on the order of the folders, so this gives them all the earliest of their dates.
pub fn shared_dates(listing: Listing, links: HardLinks) -> Map<Fingerprint, Moment> {
  var ties = Map<Text, List<Text>>()
  for _, set in links {
    ids = set.keys()
    for id in ids[1..] {
      ties.get_or_insert(ids[0], []).push(id)
      ties.get_or_insert(id, []).push(ids[0])
    }
  }

  tied = listing.spool.found.filter(file => ties.has(file.id))
    + listing.finished.found.filter(file => ties.has(file.id))

  var earliest = Map<Text, Moment>()
  for file in tied.sorted_by(one => one.date()) {
    var pending: List<Text> = [file.id]
    while pending.pop() is some(id) {
      pending.append(ties.swap_remove(id) else continue)
      earliest[id] = file.date()
    }
  }

  Map.of(tied, file => (file.fingerprint, earliest.get(file.id) else panic("its id was reached")))
}
