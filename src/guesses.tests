// Compares the note on unrelated names with a mailer's own records.
import file_details
import io
import system { FakeDisk }
import ./listing { Role }
import ./naming { Naming }
import ./report
import ./spool { Spool }
import ./survey { Survey }

with Fs, Disk, FileInfo, FileControl = FakeDisk.new()

type Slot = Int where 0 <= it < 4

type Step =
  | write(Role)
  | write_linked(Role, Role)  // Under two unrelated names.
  | retry(Slot, Role)
  | rename(Slot, Role)  // To an unrelated name.
  | rewrite(Slot)
  | remove(Slot)
  | list

type Steps = List<Step> where it.size <= 24

// One of a message's names.
data Held { number: Int, role: Role, stem: Int, tries: Int = 0 }

fn Held.text(self) -> Text { "{@role}/m{@stem}.retry{@tries}" }

fn Held.path(self) -> Path { "./{@role.name}/m{@stem}.retry{@tries}" }

// Each file has a size of its own, so it's never mistaken for one whose inode it got.
fn Held.write(self, clock: Int) { io.save(@path(), "m".repeat(clock)) }

// Lists the folders whenever the steps say so, and returns what they held each time.
fn play(steps: [Step], folders: Spool, edit taken: Survey) -> List<List<Held>> {
  var held = List<Held>(), listings = List<List<Held>>(), changed = Set<Int>()
  for clock, step in steps {
    match step {
      :write(role) | :write_linked(role, _) => {
        one = Held { number: clock, role, stem: clock }
        one.write(clock)
        held.push(one)
        if step is :write_linked(_, second) {
          link = Held { ..one, role: second, stem: 100 + clock }
          file_details.make_hard_link(one.path(), link.path())
          held.push(link)
        }
      }
      // A new name and a new file together would leave nothing to recognize a message by.
      :retry(slot, role) | :rename(slot, role) => if held.get(slot) is some(one)
          and not changed.has(one.number) {
        stem = if step is :rename(_, _) { clock } else { one.stem }
        moved = Held { ..one, role, stem, tries: clock }
        io.rename(one.path(), moved.path())
        changed.add(one.number)
        held[slot] = moved
      }
      :rewrite(slot) => if held.get(slot) is some(one)
          and not changed.has(one.number)
          and held.count(other => other.number == one.number) == 1 {
        one.write(clock)
        changed.add(one.number)
      }
      :remove(slot) => if slot < held.size { io.remove(held.remove(slot).path()) }
      :list => {
        taken.run(folders, 1, 1s)
        listings.push(held)
        changed.clear()
      }
    }
  }

  listings
}

// The renames that call for the note: a message's old and new names, where the new is unrelated.
fn renames_in(listings: [List<Held>]) -> List<(Held, Held)> {
  var renames = List<(Held, Held)>()
  for at in 1..listings.size {
    for after in listings[at] {
      before = listings[at - 1].filter(one => one.number == after.number)
      if before.all(one => one.stem != after.stem) {
        renames.append(before.map(one => (one, after)))
      }
    }
  }

  renames
}

test "the note counts just the messages that were followed to an unrelated name" (
  first: Role,
  steps: Steps,
  is_per_folder: Bool,
  is_named_twice: Bool,
) {
  for role in Role.all { io.make_folders("./{role.name}") }
  spools: List<Path> = if is_named_twice { ["spool", "spool/../spool"] } else { ["spool"] }
  folders = Spool(spools, [], Naming { is_per_folder }, ["sent"], ["failed"])
  var taken = Survey(older_than: each(none, 1h))
  start: List<Step> = [:write(first), :write_linked(:spool, first), :list]
  renames = renames_in(play(start + steps + [Step.list], folders, edit taken))

  notes = report.render(taken, 1).replace("spool/../", "").lines()
  note = notes.first_where(line => line.contains("unrelated name")) else {
    expect renames.is_empty()
    return
  }

  expect note.starts_with("Note: {Set.of(renames.map(pair => pair.0.number)).size} message")
  expect renames.any(((before, after)) => note.ends_with(" {before.text()} to {after.text()}."))
}
