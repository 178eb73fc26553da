import file_details
import system { FakeDisk }
import tasks
import ./listing { Headcount, headcount }
import ./samples { history_of }

with Fs, Disk, FileInfo, FileControl = FakeDisk.new()

fn spool_with(files: [Str], ignored: [Str] = []) -> Spool {
  for path in files { Fs.write_file("spool/{path}", "mail") }
  patterns = ignored.map(text => GitPattern.parse(text) else panic("the pattern is valid"))
  Spool(["spool"], patterns, Naming {})
}

fn paths_in(spool: Spool) -> List<Text> {
  history_of([spool.list().spool.found]).messages.map(message => message.file.path()).sorted()
}

test "only regular files that aren't hidden are messages" {
  spool = spool_with(["a", "deferred/0/b", ".c", ".drafts/d"])
  file_details.make_symlink("deferred", "spool/link")
  file_details.make_pipe("spool/wakeup", 0o600)
  expect paths_in(spool) == ["spool/a", "spool/deferred/0/b"]
}

test "ignored files and folders are left out, even if they can't be read" {
  spool = spool_with(["a", "new/b.lock", "sent/c", "new/sent/d"], ["*.lock", "/sent/"])
  file_details.chmod("spool/sent", 0)
  expect paths_in(spool) == ["spool/a", "spool/new/sent/d"]
}

test "a message that can't be opened is still listed" {
  spool = spool_with(["a"])
  file_details.chmod("spool/a", 0)
  expect paths_in(spool) == ["spool/a"]
}

test "a folder that can't be read or searched fails the listing" {
  spool = spool_with(["a", "new/b"])
  file_details.chmod("spool/new", each(0, 0o100, 0o400))
  expect spool.list() fails io.Error { reason: :denied, .. }
}

test "a spool that's replaced fails the listing" {
  spool = spool_with(["a"])
  io.rename("spool", "elsewhere")
  io.make_folders("spool")
  expect spool.list() fails io.Error { reason: :changed, .. }
}

test "a second file of one name counts as extra, but a second name of one file does not" {
  spool = spool_with(["a", "new/a", "b"])
  file_details.make_hard_link("spool/b", "spool/c")
  snapshot = spool.list().spool
  seen = history_of([snapshot.found])
  expect (seen.messages.size, seen.count_extra(snapshot.found[..snapshot.first_sweep_size]))
    == (2, 1)
}

test "whatever the disk does, a listing is whole or it fails" {
  spool = spool_with(["a", "new/b", "deferred/0/c"])
  simulate(() => {
    paths = paths_in(spool) catch _ { return }
    expect paths == ["spool/a", "spool/deferred/0/c", "spool/new/b"]
  })
}

test "messages that are renamed during a listing are each listed once" {
  spool = spool_with(["new/a", "deferred/b"])
  simulate(only: [], () => {
    _ = tasks.map([0, 1, 2], max_tasks: 3, actor => match actor {
      0 => { expect paths_in(spool).size == 2 }
      1 => io.rename("spool/new/a", "spool/deferred/x")
      else => io.rename("spool/deferred/b", "spool/new/y")
    })
  })
}

test "a subfolder that's removed during a listing has emptied" {
  spool = spool_with(["a", "deferred/0/b", "new/c"])
  simulate(only: [], () => {
    _ = tasks.map([0, 1], max_tasks: 2, actor => match actor {
      0 => {
        expect paths_in(spool).filter(path => path != "spool/deferred/0/b")
          == ["spool/a", "spool/new/c"]
      }
      else => io.remove_tree("spool/deferred")
    })
  })
}

test "a subfolder that's renamed during a listing loses no message" {
  spool = spool_with(["new/a", "new/0/b"])
  simulate(only: [], () => {
    _ = tasks.map([0, 1], max_tasks: 2, actor => match actor {
      0 => { expect paths_in(spool).size == 2 }
      else => io.rename("spool/new", "spool/active")
    })
  })
}

test "a named folder that vanishes fails the listing" {
  spool = spool_with(["a"])
  io.rename("spool", "elsewhere")
  expect spool.list() fails io.Error { reason: :missing, .. }
}

test "a file is known by its device, inode, size and time" {
  spool = spool_with(["a"])
  stat = io.stat("spool/a") else panic("the file is there")
  expect spool.list().spool.found[0].fingerprint
    == Fingerprint { device: stat.device, inode: stat.inode, size: 4, modified: stat.modified }
}

test "a spool that's removed and made again fails the listing" {
  spool = spool_with(["a"])
  io.remove_tree("spool")
  io.make_folders("spool")
  expect spool.list() fails io.Error { reason: :changed, .. }
}

type Upheaval = remove | make | move_away | move_back

test "a listing succeeds just if the folder is the one that the survey began with" (
  upheavals: List<Upheaval>,
) {
  spool = spool_with(["a"])
  for upheaval in upheavals {
    (is_here, is_away) = (io.exists("spool"), io.exists("away"))
    match upheaval {
      :remove => io.remove_tree("spool")
      :make => io.make_folders("spool")
      :move_away => if is_here and not is_away { io.rename("spool", "away") }
      :move_back => if is_away and not is_here { io.rename("away", "spool") }
    }

    // Only the first folder has a message in it.
    if io.exists("spool/a") {
      expect paths_in(spool) == ["spool/a"]
    } else {
      expect spool.list() fails io.Error { reason: :missing | :changed, .. }
    }
  }
}

test "a headcount has each name of a message once, even if its folder is named twice" {
  _ = spool_with(["a", "a.retry1", "b.lock", ".c", "new/d"])
  file_details.make_hard_link("spool/a", "spool/e")
  file_details.make_pipe("spool/wakeup", 0o600)
  lock = GitPattern.parse("*.lock") else panic("the pattern is valid")
  spool = Spool(["spool", "spool/new", "./spool"], [lock], Naming {})
  expect headcount(spool.list().spool.sweeps, _ => true) == Headcount { fewest: 4, most: 4 }
}

// Each file's role and path, in the spool's part of a listing and in the finished part.
fn roles_in(spool: Spool) -> (List<Text>, List<Text>) {
  listing = spool.list()
  (roles_of(listing.spool.found), roles_of(listing.finished.found))
}

fn roles_of(files: [File]) -> List<Text> { files.map(one => "{one.role} {one.path()}").sorted() }

test "where named folders nest, the innermost decides, however it's spelled" {
  _ = spool_with(["a", "done/b", "done/old/c", "done/bad/d", "done/bad/again/e"])
  file_details.make_symlink("spool/done/bad", "bad")
  sent: List<Path> = ["spool/done/", "./spool/done/old"]
  spool = Spool(["spool", "spool/done/bad/again"], [], Naming {}, sent, ["bad"])
  (waiting, finished) = roles_in(spool)
  expect waiting == ["spool spool/a", "spool spool/done/bad/again/e"]
  expect finished == ["failed bad/d", "sent ./spool/done/old/c", "sent spool/done/b"]
  expect headcount(spool.list().spool.sweeps, _ => true) == Headcount { fewest: 2, most: 2 }
}

test "a named folder is read even if it's hidden or ignored, but not what's so within it" {
  _ = spool_with(["sent/2027/a", "sent/b.lock", "sent/.c", "sent/sent/d", ".Failed/e"])
  ignored = ["sent/", "*.lock"].map(text => GitPattern.parse(text) else panic("it's valid"))
  (waiting, finished) =
    roles_in(Spool(["spool"], ignored, Naming {}, ["spool/sent"], ["spool/.Failed"]))
  expect waiting.is_empty()
  expect finished == ["failed spool/.Failed/e", "sent spool/sent/2027/a"]
}

test "a folder can't have two roles, by whatever path" {
  _ = spool_with(["done/a"])
  file_details.make_symlink("spool/done", "link")
  alias: Path = each("spool/done", "./spool/done/", "link")
  expect Spool(["spool"], [], Naming {}, ["spool/done"], [alias]) fails Clash {
    first: :sent,
    second: :failed,
    ..,
  }

  expect Spool(["spool/done"], [], Naming {}, [alias]) fails Clash { first: :spool, .. }
  expect Spool(["spool"], [], Naming {}, ["spool/done", alias]).list().spool.found.is_empty()
}

test "a sent folder that's unreadable, gone or replaced fails the listing" {
  _ = spool_with(["sent/old/a"])
  spool = Spool(["spool"], [], Naming {}, ["spool/sent"])
  file_details.chmod("spool/sent/old", 0)
  expect spool.list() fails io.Error { reason: :denied, .. }
  io.rename("spool/sent", "elsewhere")
  expect spool.list() fails io.Error { reason: :missing, .. }
  io.make_folders("spool/sent")
  expect spool.list() fails io.Error { reason: :changed, .. }
}

test "messages that move into and out of the spool during a listing are all found" {
  _ = spool_with(["a", "sent/.keep", "failed/b"])
  spool = Spool(["spool"], [], Naming {}, ["spool/sent"], ["spool/failed"])
  simulate(only: [], () => {
    _ = tasks.map([0, 1, 2], max_tasks: 3, actor => match actor {
      0 => {
        listing = spool.list()
        expect Set.of((listing.spool.found + listing.finished.found).map(one => one.name)).size == 2
      }
      1 => io.rename("spool/a", "spool/sent/a")
      else => io.rename("spool/failed/b", "spool/b")
    })
  })
}

const tree: List<Text> = ["spool", "spool/hold", "spool/hold/deep", "spool/hold/deep/hold"]

const sample_patterns: List<Text> = [
  "hold/*", "hold/", "/order*", "/deep", "*/order*", "deep/*/", "*-2",
]

type Depth = Int where 0 <= it < 4
type PatternIndex = Int where 0 <= it < 7
type Spelling = plain | dotted | slashed | linked

fn spelled(depth: Depth, spelling: Spelling) -> Path {
  match spelling {
    :plain => system.any_path(tree[depth])
    :dotted => system.any_path("./{tree[depth]}")
    :slashed => system.any_path("{tree[depth]}/")
    :linked => "./link-{depth}"
  }
}

// The file at this depth is left out if a pattern matches it, or a folder on the way to it. Paths
// begin inside `top`, which is the innermost named folder above it.
fn is_left_out(depth: Depth, top: Depth, ignored: [GitPattern]) -> Bool {
  folders = tree[top + 1..depth + 1].map(folder => (copy folder, true))
  (folders + [("{tree[depth]}/order-{depth}", false)]).any(((path, is_folder)) => {
    ignored.any(pattern => pattern.matches(path[tree[top].size + 1..], is_folder))
  })
}

test "patterns are matched from the innermost named folder, in any order and spelling" (
  named: [(Depth, Spelling); 3],
  odd_one: (Depth, Role),  // The other folders are the spool's.
  chosen: [PatternIndex; 2],
) {
  var roles = [Role.spool; 4]
  roles[odd_one.0] = odd_one.1
  for depth, folder in tree {
    Fs.write_file("{folder}/order-{depth}", "mail")
    file_details.make_symlink(spelled(depth, :plain), spelled(depth, :linked))
  }

  var paths = List.filled(3, List<Path>())
  for (depth, spelling) in named { paths[Int(roles[depth])].push(spelled(depth, spelling)) }
  ignored =
    chosen.map(at => GitPattern.parse(sample_patterns[at]) else panic("the pattern is valid"))
  listing = Spool(paths[0], ignored, Naming {}, paths[1], paths[2]).list()

  var expected = Set<Text>()
  for depth in 0..tree.size {
    top = named.map(one => one.0).filter(above => above <= depth).max() else continue
    if not is_left_out(depth, top, ignored) { expected.add("{roles[top]} order-{depth}") }
  }

  found = listing.spool.found + listing.finished.found
  expect Set.of(found.map(file => "{file.role} {file.name}")) == expected
}
