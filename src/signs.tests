// Draws links in every kind of folder, and checks the note on those that were skipped.
import file_details
import glob { GitPattern }
import io
import system { FakeDisk }
import ./naming { Naming }
import ./report
import ./spool { Spool }
import ./survey { Survey }

with Fs, Disk, FileInfo, FileControl = FakeDisk.new()

const link_folders: List<Text> = ["spool", "spool/sub", "sent", "failed", "spool/.old", "spool/tmp"]
const link_names: List<Text> = ["a", "b", ".c", "d.lock"]
const link_targets: List<Path> = ["/mail", "/mail/order-17.eml", "/nowhere"]

type FolderIndex = Int where 0 <= it < 6
type NameIndex = Int where 0 <= it < 4
type TargetIndex = Int where 0 <= it < 3

data Link { folder: FolderIndex, name: NameIndex, target: TargetIndex }

fn Link.text(self) -> Text { "{link_folders[@folder]}/{link_names[@name]}" }

// The note counts a link unless it's hidden or ignored. Here `*.lock` and `tmp/` are ignored.
fn Link.is_in_sight(self) -> Bool {
  ["/.", ".lock", "tmp/"].all(part => not @text().contains(part))
}

type Links = List<Link> where it.size <= 3

test "the note counts each link that any listing skipped, and none is followed" (
  listings: [Links; 3],
  is_named_twice: Bool,
) {
  Fs.write_file("/mail/order-17.eml", "mail")
  for folder in link_folders { Fs.write_file("{folder}/.keep", "") }
  ignored = ["*.lock", "tmp/"].map(text => GitPattern.parse(text) else panic("it's valid"))
  spools: List<Path> = if is_named_twice { ["spool", "./spool/sub"] } else { ["spool"] }
  folders = Spool(spools, ignored, Naming {}, ["sent"], ["failed"])
  var taken = Survey(), skipped = Set<Text>()
  for links in listings {
    for link in links {
      path = system.any_path(link.text())
      io.remove(path)
      file_details.make_symlink(link_targets[link.target], path)
      if link.is_in_sight() { skipped.add(link.text()) }
    }

    taken.run(folders, 1, 1s)
    for link in links { io.remove(system.any_path(link.text())) }
  }

  output = report.render(taken, 1).replace("./", "")
  expect output.starts_with("Empty") and output.contains("Never seen waiting: 0 sent, 0 failed")
  note = output.lines().first_where(line => line.contains("skipped")) else {
    expect skipped.is_empty()
    return
  }

  expect note.starts_with("Note: {skipped.size} link")
  expect skipped.any(path => note.ends_with(" {path}."))
}
