// Follows messages that were listed in the spool to their files in sent and failed folders.
part of history

// The index of the message that this file belongs to.
pub fn History.owner(self, fingerprint: Fingerprint) -> Size? {
  claim if result is some(index) { index < @messages.size }

  @owners.get(fingerprint)
}

// Whether the file belongs to a message that the latest listing counts as waiting.
pub spec fn History.is_in_latest(self, file: File) -> Bool {
  @owner(file.fingerprint) is some(index) and @messages[index].last == @latest()
}

// Finished files were added, and no message has arrived, departed, been retried or changed its age.
pub spec fn History.extends(self, before: History) -> Bool {
  @listings == before.listings
    and keeps(@owners, before.owners)
    and @messages.size == before.messages.size
    and every index, message in @messages {
      message == Message { ..before.messages[index], other_ids: message.other_ids }
    }
}

// Gives a file to this message, unless it has one already.
pub fn History.give(edit self, fingerprint: Fingerprint, index: Size) {
  require index < @messages.size
  claim @extends(old self)

  _ = @owners.get_or_insert(fingerprint, index)
}

// Gives each new file in the latest listing to a known message that has its id, if there is one.
// The files that are left over are no arrivals, and nothing starts or stops waiting.
pub fn History.adopt(edit self, listed: [File]) {
  require @listings >= 1
  claim @extends(old self)

  // Where messages share an id, those that have no file get the first pick.
  matching.follow_rewrites(edit @owners, @messages, listed, @latest())
  var ids = Set<Text>()
  for file in listed {
    if not @owners.has(file.fingerprint) { ids.add(file.id) }
  }

  if not ids.is_empty() {
    matching.join_known(edit @owners, listed, @holders(ids, :any_name))
  }
}

// Has each message that owns one of the latest listing's finished files be looked for under that
// name next time. One that has left the spool gives up its earlier finished names.
pub fn History.add_names(edit self, finished: [File]) {
  claim @extends(old self) and identical(@owners, old @owners)

  for file in finished {
    owner = @owners.get(file.fingerprint) else continue
    if @messages[owner].last < @latest() { @messages[owner].other_ids.clear() }
  }

  for file in finished {
    owner = @owners.get(file.fingerprint) else continue
    if file.id != @messages[owner].file.id { @messages[owner].other_ids.push(file.id) }
  }
}
