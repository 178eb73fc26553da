import ./listing { File }
import ./samples { dated, file, history_of, late_history_of }

type Slot = Int where 0 <= it < 4
type Step = arrive | deliver(Slot) | rename(Slot) | rename_like(Slot, Slot) | rewrite(Slot) | list

// As on ext4, a new file gets the lowest inode that's free.
fn free_inode(files: [File]) -> Int {
  var inode = 0
  while files.any(held => held.fingerprint.inode == inode) { inode += 1 }
  inode
}

// The mailer numbers its messages, so it knows which is which without looking at their files.
test "the counts agree with the mailer's own records" (steps: List<Step>) {
  var files = List<File>(), numbers = List<Int>(), retried = List<Int>()
  var listings: List<List<File>> = [[]], listed = List<Int>(), expected = List<List<Int>>()
  for clock, step in steps + [Step.list] {
    match step {
      :arrive => {
        files.push(file("m{clock}", free_inode(files), clock))
        numbers.push(clock)
      }
      :deliver(slot) => if slot < files.size {
        files.remove(slot)
        numbers.remove(slot)
      }
      // A message is retried once between listings, since a new name and a new file together would
      // leave nothing to recognize it by.
      :rename(slot) => if slot < files.size and not retried.has(numbers[slot]) {
        files[slot] = File { ..file("moved{clock}", 0, 0), fingerprint: files[slot].fingerprint }
        retried.push(numbers[slot])
      }
      // Until both have been listed, nothing could tell these two from a message and its retry.
      :rename_like(slot, other) => if max(slot, other) < files.size
          and not retried.has(numbers[slot])
          and [slot, other].all(one => listed.has(numbers[one])) {
        name = "{files[other].name}.retry{clock % 1000}"
        files[slot] = File { ..file(name, 0, 0), fingerprint: files[slot].fingerprint }
        retried.push(numbers[slot])
      }
      :rewrite(slot) => if slot < files.size and not retried.has(numbers[slot]) {
        files[slot] = file("{files[slot].name}.retry", free_inode(files), clock)
        retried.push(numbers[slot])
      }
      :list => {
        expected.push([
          listed.size,
          numbers.count(number => not listed.has(number)),
          listed.count(number => not numbers.has(number)),
          retried.count(number => listed.has(number) and numbers.has(number)),
          numbers.size,
        ])

        listings.push(files)
        listed = numbers
        retried.clear()
      }
    }
  }

  counted = intervals(history_of(listings))
  expect counted.size == expected.size
  for at, one in counted {
    expect expected[at] == [one.earlier, one.arrived, one.departed, one.retried, one.later]
  }
}

test "a message that one listing missed is counted as waiting in it" {
  expect intervals(history_of([[file("a", 1, 10)], [], [file("a.retry1", 1, 10)]])) == [
    Interval { earlier: 1, arrived: 0, departed: 0, retried: 0, later: 1 },
    Interval { earlier: 1, arrived: 0, departed: 0, retried: 1, later: 1 },
  ]
}

type Turn = Int where 0 <= it < 5
type Age = Int where -40 <= it <= 70

// A message that's `age` seconds old at the first listing, and is rewritten before some others.
data Stay { first: Turn, last: Turn, age: Age, is_rewritten: [Bool; 5] } where first <= last

// A message is late if it's in the spool and at least a minute old. Listings are ten seconds apart.
fn Stay.is_late(self, listing: Int) -> Bool {
  @first <= listing <= @last and @age + 10 * listing >= 60
}

test "only late mail is counted, from the listing at which it comes of age" (stays: List<Stay>) {
  var listings = List.filled(5, List<File>())
  for n, stay in stays {
    var held = dated("m{n}", n, 1s * stay.age)
    for at in stay.first..=stay.last {
      if at > stay.first and stay.is_rewritten[at] {
        held = dated("m{n}.retry{at}", n, 0s - 10s * at)
      }

      listings[at].push(held)
    }
  }

  for at, one in intervals(late_history_of(listings, 1m)) {
    expect [one.earlier, one.arrived, one.departed, one.retried, one.later] == [
      stays.count(stay => stay.is_late(at)),
      stays.count(stay => not stay.is_late(at) and stay.is_late(at + 1)),
      stays.count(stay => stay.is_late(at) and not stay.is_late(at + 1)),
      stays.count(stay => stay.is_late(at) and stay.is_late(at + 1) and stay.is_rewritten[at + 1]),
      stays.count(stay => stay.is_late(at + 1)),
    ]
  }
}
