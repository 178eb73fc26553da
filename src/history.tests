import ./listing { Glimpse }
import ./samples { file, history_of }

// Gives each message's last name, the listings that it waited in, and how often it was retried.
fn stories(listings: [List<File>]) -> List<Text> {
  messages = history_of(listings).messages.sorted_by(one => (one.first, one.first_name[..]))
  messages.map(message => {
    "{message.file.name} {message.first}-{message.last} x{message.retried_at.size}"
  })
}

// Names the messages that a first listing with these files holds.
fn names(files: [File]) -> List<Text> {
  history_of([files]).messages.map(message => message.file.name).sorted()
}

test "a file that's seen under two names is listed once" {
  expect names([file("a", 1, 10), file("b", 1, 10)]) == ["b"]
}

test "a message that's seen beside its rewritten retry is listed once" {
  expect names([file("a", 1, 10), file("a.retry1", 2, 20)]) == ["a.retry1"]
}

test "two files that only share an inode are two messages" {
  expect names([file("a", 1, 10), file("b", 1, 20)]) == ["a", "b"]
}

test "a file that was replaced can't displace its successor" {
  expect names([file("a", 1, 10), file("a", 2, 20), file("b", 1, 10)]) == ["a", "b"]
}

test "messages stay, depart and arrive" {
  expect stories([[file("a", 1, 10), file("b", 2, 20)], [file("b", 2, 20), file("c", 3, 30)]])
    == ["a 0-0 x0", "b 0-1 x0", "c 1-1 x0"]
}

test "an unchanged file is followed to any name" {
  expect stories([[file("a", 1, 10)], [file("z", 1, 10)]]) == ["z 0-1 x1"]
}

test "a rewritten file is followed by its name, and keeps its age" {
  listings: List<List<File>> = [[file("a", 1, 10)], [file("a.retry1", 2, 20)]]
  expect stories(listings) == ["a.retry1 0-1 x1"]
  expect history_of(listings).messages[0].written == Moment.from_seconds(10)
}

test "a new message that gets a delivered one's inode isn't its retry" {
  expect stories([[file("a", 1, 10)], [file("b", 1, 20)]]) == ["a 0-0 x0", "b 1-1 x0"]
}

test "a message that comes back never departed" {
  back = each(file("z", 1, 10), file("a.retry1", 2, 20), file("a", 1, 10))
  expect stories([[file("a", 1, 10)], [], [], [back]]) == ["{back.name} 0-3 x1"]
}

test "a message that's renamed to a delivered one's name is the one that stays" {
  expect stories([[file("a", 1, 10), file("b", 2, 20)], [file("a", 2, 20)], [file("a", 2, 30)]])
    == ["a 0-0 x0", "a 0-2 x2"]
}

test "two messages that swap names are both retried" {
  expect stories([[file("a", 1, 10), file("b", 2, 20)], [file("b", 1, 10), file("a", 2, 20)]])
    == ["b 0-1 x1", "a 0-1 x1"]
}

test "an unchanged file that's renamed to look like another's retry is still its own message" {
  (a, b, c) = (file("a.eml", 1, 10), file("b.eml", 2, 20), file("c.eml", 3, 30))
  renamed = file("b.eml.retry1", 1, 10)
  second: List<File> = each([b, renamed, c], [renamed, b, c])
  expect stories([[a, b, c], second, second])
    == ["b.eml.retry1 0-2 x1", "b.eml 0-2 x0", "c.eml 0-2 x0"]
}

test "two messages that came to share an id are both followed through a rewrite" {
  expect stories([
    [file("a", 1, 10), file("b", 2, 20)],
    [file("b", 2, 20), file("b.retry1", 1, 10)],
    [file("b.retry2", 3, 30), file("b.retry3", 4, 40)],
  ]).map(story => story.cut(' ').1) == ["0-2 x2", "0-2 x1"]
}

test "either file of a message that was seen beside its retry is followed to any name" {
  (old_file, new_file) = (file("a", 1, 10), file("a.retry1", 2, 20))
  moved = each(file("z", 1, 10), file("z", 2, 20))
  expect stories([[old_file], [old_file, new_file], [moved]]) == ["z 0-2 x2"]
}

test "a rewritten file is followed by any of its names" {
  linked: List<File> = [file("a.retry1", 2, 20), file("z", 2, 20)]
  expect stories([[file("a", 1, 10)], linked]) == ["z 0-1 x1"]
  expect stories([linked, [file(each("a.retry2", "z.retry2"), 3, 30)]]).size == 1
}

test "a name that a message has given up is free for another" {
  z = file("z", 1, 10)
  expect stories([[file("a", 1, 10), z], [z], [file("a", 2, 20)]]) == ["z 0-1 x0", "a 2-2 x0"]
}

test "a date in the future isn't taken for an age" {
  expect history_of([[file("a", 1, 100_060)]]).messages[0].written is not none
  expect history_of([[file("a", 1, each(100_061, 1 << 60))]]).messages[0].written is none
}

test "a retry that's seen beside the old file, and then moves on, is still a retry" {
  (old_file, retry, moved) = (file("a", 1, 10), file("a.retry1", 2, 20), file("z", 2, 20))
  expect stories([[old_file], [old_file, retry, moved], [moved]]) == ["z 0-2 x1"]
  expect stories([[old_file, retry, moved], [moved]]) == ["z 0-1 x0"]
}

type Move = rename | rewrite

// A later sweep adds each new name to the listing, which keeps the earlier ones too.
test "a message is one message, however it moves during a listing" (
  moves: List<Move>,
  is_known: Bool,
) {
  var sightings: List<File> = [file("a", 0, 0)], latest = sightings[0]
  for turn, move in moves {
    latest = match move {
      :rename => File { ..file("moved{turn}", 0, 0), fingerprint: latest.fingerprint }
      :rewrite => file("{latest.name}.retry", turn + 1, turn + 1)
    }

    sightings.push(latest)
  }

  before = if is_known { copy sightings[..1] } else { List<File>() }
  messages = history_of([before, sightings, [latest]]).messages
  expect messages.map(message => (message.file, message.last)) == [(latest, 2)]
}

test "a name that couldn't be looked up keeps only the message that had it last" {
  (first, second) = (file("work", 1, 10), file("work", 2, 20))
  var seen = history_of([[first, file("b", 2, 20), file("c", 3, 30)], [second], []])
  seen.add_glimpses(Map.of_pairs([("work", Glimpse { folder: "spool", name: "work.retry1" })]))
  messages = seen.messages.sorted_by(one => one.first_name[..])
  expect messages.map(one => "{one.file.name} {one.last} x{one.retried_at.size}")
    == ["work.retry1 2 x2", "c 0 x0", "work 0 x0"]
}

test "a name that couldn't be looked up only keeps a message that's shown under its id" {
  (id, last) = each(("shown", 1), ("other", 0))
  var seen = history_of([[file("other", 1, 10), file("shown", 1, 10)], []])
  seen.add_glimpses(Map.of_pairs([(copy id, Glimpse { folder: "spool", name: "{id}.retry1" })]))
  expect seen.messages.map(message => Int(message.last)) == [last]
}
