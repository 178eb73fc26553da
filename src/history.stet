// Follows each message from one listing to the next. Listings are numbered from 0.
import ./listing { File, Listing }

// How far a file server's clock may run ahead of ours before a file counts as dated in the future.
const clock_tolerance = 1m

// A message counts as waiting in every listing from `first` to `last`, even one that missed it. So
// when a missing message comes back, its departure is undone.
pub data Message {
  file: File,  // As it was last seen.
  first: Size,
  last: Size,
  first_name: Text,
  written: Moment?,  // As it was first seen, since a retry may touch the file.
  retried_at: List<Size> = [],
}

pub fn Message.is_waiting(self, listing: Int) -> Bool { @first <= listing <= @last }

pub type History { pub readonly messages: List<Message> = [], pub readonly listings: Size = 0 }
  claim every message in @messages { message.first <= message.last < @listings }

pub fn History.new() -> History { History {} }

// The ways to recognize a message, strongest first. Every message gets to try a clue before any
// tries the next, so that a weak match can't take a file from a strong one.
type Clue = same_file | same_id | same_id_after_absence

spec fn resembles(a: File, b: File) -> Bool { a.id == b.id or a.fingerprint == b.fingerprint }

// Adds the next listing, which ended at the time `ended`.
pub fn History.record(edit self, take found: Listing, ended: Moment) {
  claim @listings == old @listings + 1

  // As many messages are waiting as were listed.
  claim @messages.count(message => message.last == old @listings) == old found.files.size

  // A known message is either left as it was, or followed to a listed file that resembles it.
  claim @messages.size >= old @messages.size
  claim every index, known in old @messages {
    is_followed_or_left(known, @messages[index], old found, old @listings)
  }

  // The others are arrivals.
  claim every index in old @messages.size..@messages.size {
    @messages[index].first == old @listings and (old found).holds(@messages[index].file)
  }

  // A retry is never split into a departure and an arrival.
  claim every gone in 0..old @messages.size {
    every arrived in old @messages.size..@messages.size {
      @messages[gone].last == old @listings
        or not resembles(@messages[gone].file, @messages[arrived].file)
    }
  }

  now = @listings
  var unclaimed = found
  proof count_range(@messages, message => message.last == now)
  follow(edit @messages, edit unclaimed, now, :same_file)
  follow(edit @messages, edit unclaimed, now, :same_id)
  follow(edit @messages, edit unclaimed, now, :same_id_after_absence)

  arrivals = unclaimed.files.values().map(file => arrival(file, now, ended))
  prove arrivals.count(message => message.last == now) == unclaimed.files.size
  proof count_join(@messages, arrivals, message => message.last == now)
  @messages.append(arrivals)
  @listings += 1
}

spec fn is_followed_or_left(before: Message, after: Message, found: Listing, now: Int) -> Bool {
  if after.last == now and before.last != now {
    after.first == before.first and found.holds(after.file) and resembles(before.file, after.file)
  } else {
    after == before
  }
}

spec fn is_exhausted(clue: Clue, file: File, unclaimed: Listing) -> Bool {
  match clue {
    :same_file => every _, other in unclaimed.files { other.fingerprint != file.fingerprint }
    :same_id => true  // It skips absent messages, which the next clue covers.
    :same_id_after_absence => not unclaimed.files.has(file.id)
  }
}

// Gives each message that has no file yet the one that this clue leads to, if any.
fn follow(edit messages: List<Message>, edit unclaimed: Listing, now: Size, clue: Clue) {
  claim messages.size == old messages.size
  claim messages.count(message => message.last == now) + unclaimed.files.size
    == (old messages).count(message => message.last == now) + old unclaimed.files.size
  claim every id, file in unclaimed.files { (old unclaimed).files.get(id) == file }
  claim every index, before in old messages {
    is_followed_or_left(before, messages[index], old unclaimed, now)
  }

  claim every message in messages {
    message.last == now or is_exhausted(clue, message.file, unclaimed)
  }

  for at, edit message in messages {
    invariant messages.count(each => each.last == now) + unclaimed.files.size
      == (old messages).count(each => each.last == now) + old unclaimed.files.size
    invariant every id, left in unclaimed.files { (old unclaimed).files.get(id) == left }
    invariant every index in 0..at {
      is_followed_or_left((old messages)[index], messages[index], old unclaimed, now)
    }

    invariant every index in 0..at {
      messages[index].last == now or is_exhausted(clue, messages[index].file, unclaimed)
    }

    invariant every index in at..messages.size { messages[index] == (old messages)[index] }

    if message.last == now { continue }
    file = take_match(edit unclaimed, message, now, clue) else continue
    if file != message.file or message.last + 1 < now { message.retried_at.push(now) }
    message.file = file
    message.last = now
  }
}

fn take_match(edit unclaimed: Listing, message: Message, now: Size, clue: Clue) -> File? {
  claim unclaimed.is_rest_of(old unclaimed, result)
  claim if result is some(file) {
    resembles(message.file, file)
  } else {
    is_exhausted(clue, message.file, unclaimed)
  }

  match clue {
    :same_file => unclaimed.take_by_fingerprint(message.file.fingerprint)
    :same_id if message.last + 1 < now => none
    :same_id | :same_id_after_absence => unclaimed.take_by_id(message.file.id)
  }
}

// Some mailers date a file with its next attempt. That says nothing about its age, so it's dropped.
fn arrival(file: File, now: Size, ended: Moment) -> Message {
  modified = file.fingerprint.modified.moment()
  written = if modified <= ended + clock_tolerance { modified } else { none }
  Message { file, first: now, last: now, first_name: file.name, written }
}
