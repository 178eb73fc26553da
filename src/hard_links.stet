// Tells hard links from renames. Either way a listing has one file under several names, but only
// hard links are all there from its first sweep to its last.
import ./listing { Fingerprint }
import ./spool { Listing }

// For each file that had several ids throughout a listing, those ids.
pub type HardLinks = Map<Fingerprint, Set<Text>>

pub fn find(listing: Listing) -> HardLinks {
  var firsts = Map<Fingerprint, Str>(), links = HardLinks()
  for file in listing.spool.lasting() + listing.finished.lasting() {
    first = firsts.get_or_insert(file.fingerprint, file.id)
    if first != file.id {
      links.get_or_insert(file.fingerprint, Set()).extend([first, file.id])
    }
  }

  links
}
