// Gathers the signs that a survey's numbers may mislead, which the report turns into its notes.
import system { FileTime }
import ./guesses { Guesses }
import ./hard_links { HardLinks }
import ./history { History }
import ./ledger { Ledger }
import ./spool { Listing, SkippedLinks, Snapshot }

pub type Signs {
  pub readonly skipped_links: SkippedLinks = Map(),
  pub readonly guesses: Guesses = Guesses(),
  pub readonly extra_files: Int = 0,  // The most files in a listing that shared another's message.
  pub readonly was_outrun: Bool = false,  // Whether names ever changed too fast to be looked up.
  pub readonly have_folders_changed: Bool = false,
  folder_times: Map<Text, FileTime> = Map(),  // The spool's, in the latest listing.
}

pub fn Signs.new() -> Signs { Signs {} }

// `seen` and `ledger` have recorded the earlier listings, but not yet this one.
pub fn Signs.look_through(
  edit self,
  listing: Listing,
  links: HardLinks,
  seen: History,
  ledger: Ledger,
) {
  @add_unread(listing.spool)
  @add_unread(listing.finished)
  @guesses.look_through(listing, links, seen, ledger)
  times = listing.spool.folder_times
  if seen.listings > 0 and times != @folder_times { @have_folders_changed = true }
  @folder_times = times
}

// Adds what a listing skipped, or couldn't look up.
fn Signs.add_unread(edit self, snapshot: Snapshot) {
  for link, path in snapshot.skipped_links { @skipped_links[link] = path }
  if snapshot.is_outrun { @was_outrun = true }
}

// `seen` has recorded this snapshot of the spool.
pub fn Signs.count_extra_files(edit self, snapshot: Snapshot, seen: History) {
  // Meeting a file's successor in a later sweep only shows that it has moved.
  extra_files = seen.count_extra(snapshot.found[..snapshot.first_sweep_size])
  @extra_files = max(@extra_files, extra_files)
}
