import file_details
import system { FakeDisk }
import tasks
import ./samples { history_of }

with Fs, Disk, FileInfo, FileControl = FakeDisk.new()

fn spool_with(files: [Str], ignored: [Str] = []) -> Spool {
  for path in files { Fs.write_file("spool/{path}", "mail") }
  patterns = ignored.map(text => GitPattern.parse(text) else panic("the pattern is valid"))
  Spool(["spool"], patterns, Naming {})
}

fn paths_in(spool: Spool) -> List<Text> {
  history_of([spool.list().found]).messages.map(message => message.file.path()).sorted()
}

test "only regular files that aren't hidden are messages" {
  spool = spool_with(["a", "deferred/0/b", ".c", ".drafts/d"])
  file_details.make_symlink("deferred", "spool/link")
  file_details.make_pipe("spool/wakeup", 0o600)
  expect paths_in(spool) == ["spool/a", "spool/deferred/0/b"]
}

test "ignored files and folders are left out, even if they can't be read" {
  spool = spool_with(["a", "new/b.lock", "sent/c", "new/sent/d"], ["*.lock", "/sent/"])
  file_details.chmod("spool/sent", 0)
  expect paths_in(spool) == ["spool/a", "spool/new/sent/d"]
}

test "a message that can't be opened is still listed" {
  spool = spool_with(["a"])
  file_details.chmod("spool/a", 0)
  expect paths_in(spool) == ["spool/a"]
}

test "a folder that can't be read or searched fails the listing" {
  spool = spool_with(["a", "new/b"])
  file_details.chmod("spool/new", each(0, 0o100, 0o400))
  expect spool.list() fails io.Error { reason: :denied, .. }
}

test "a spool that's replaced fails the listing" {
  spool = spool_with(["a"])
  io.rename("spool", "elsewhere")
  io.make_folders("spool")
  expect spool.list() fails io.Error { reason: :changed, .. }
}

test "a second file of one name counts as extra, but a second name of one file does not" {
  spool = spool_with(["a", "new/a", "b"])
  file_details.make_hard_link("spool/b", "spool/c")
  snapshot = spool.list()
  seen = history_of([snapshot.found])
  expect (seen.messages.size, seen.count_extra(snapshot.found[..snapshot.first_sweep_size]))
    == (2, 1)
}

test "whatever the disk does, a listing is whole or it fails" {
  spool = spool_with(["a", "new/b", "deferred/0/c"])
  simulate(() => {
    paths = paths_in(spool) catch _ { return }
    expect paths == ["spool/a", "spool/deferred/0/c", "spool/new/b"]
  })
}

test "messages that are renamed during a listing are each listed once" {
  spool = spool_with(["new/a", "deferred/b"])
  simulate(only: [], () => {
    _ = tasks.map([0, 1, 2], max_tasks: 3, actor => match actor {
      0 => { expect paths_in(spool).size == 2 }
      1 => io.rename("spool/new/a", "spool/deferred/x")
      else => io.rename("spool/deferred/b", "spool/new/y")
    })
  })
}

test "a subfolder that's removed during a listing has emptied" {
  spool = spool_with(["a", "deferred/0/b", "new/c"])
  simulate(only: [], () => {
    _ = tasks.map([0, 1], max_tasks: 2, actor => match actor {
      0 => {
        expect paths_in(spool).filter(path => path != "spool/deferred/0/b")
          == ["spool/a", "spool/new/c"]
      }
      else => io.remove_tree("spool/deferred")
    })
  })
}

test "a subfolder that's renamed during a listing loses no message" {
  spool = spool_with(["new/a", "new/0/b"])
  simulate(only: [], () => {
    _ = tasks.map([0, 1], max_tasks: 2, actor => match actor {
      0 => { expect paths_in(spool).size == 2 }
      else => io.rename("spool/new", "spool/active")
    })
  })
}

test "a named folder that vanishes fails the listing" {
  spool = spool_with(["a"])
  io.rename("spool", "elsewhere")
  expect spool.list() fails io.Error { reason: :missing, .. }
}

test "a file is known by its device, inode, size and time" {
  spool = spool_with(["a"])
  stat = io.stat("spool/a") else panic("the file is there")
  expect spool.list().found[0].fingerprint
    == Fingerprint { device: stat.device, inode: stat.inode, size: 4, modified: stat.modified }
}

test "a spool that's removed and made again fails the listing" {
  spool = spool_with(["a"])
  io.remove_tree("spool")
  io.make_folders("spool")
  expect spool.list() fails io.Error { reason: :changed, .. }
}

type Upheaval = remove | make | move_away | move_back

test "a listing succeeds just if the folder is the one that the survey began with" (
  upheavals: List<Upheaval>,
) {
  spool = spool_with(["a"])
  for upheaval in upheavals {
    (is_here, is_away) = (io.exists("spool"), io.exists("away"))
    match upheaval {
      :remove => io.remove_tree("spool")
      :make => io.make_folders("spool")
      :move_away => if is_here and not is_away { io.rename("spool", "away") }
      :move_back => if is_away and not is_here { io.rename("away", "spool") }
    }

    // Only the first folder has a message in it.
    if io.exists("spool/a") {
      expect paths_in(spool) == ["spool/a"]
    } else {
      expect spool.list() fails io.Error { reason: :missing | :changed, .. }
    }
  }
}

test "a headcount has each name of a message once, even if its folder is named twice" {
  _ = spool_with(["a", "a.retry1", "b.lock", ".c", "new/d"])
  file_details.make_hard_link("spool/a", "spool/e")
  file_details.make_pipe("spool/wakeup", 0o600)
  lock = GitPattern.parse("*.lock") else panic("the pattern is valid")
  spool = Spool(["spool", "spool/new", "./spool"], [lock], Naming {})
  expect spool.list().headcount == Headcount { fewest: 4, most: 4 }
}
