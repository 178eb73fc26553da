// Remembers where each message was last found finished.
part of ledger

// The file that decided a message's state, in the last listing that found it finished.
data Trace { role: Role, path: Text, listing: Size }

// A name that was gone before it could be looked up stands for a file of the message that has its
// id, unless a later sweep caught up with it.
fn Ledger.glimpsed(self, seen: History, finished: [File], glimpses: Glimpses) -> List<File> {
  claim every file in result {
    glimpses.get(file.id)?.role == file.role and any message in seen.messages + @others.messages {
      message.has_id(file.id) and message.file.fingerprint == file.fingerprint
    }
  }

  var ids = Set.of(glimpses.keys()), files = List<File>()
  for file in finished {
    if glimpses.get(file.id)?.role == file.role { ids.swap_remove(file.id) }
  }

  (queued, others) = (seen.holders(ids, :any_name), @others.holders(ids, :any_name))
  for id, glimpse in glimpses {
    fingerprint = if queued.get(id) is some(index) {
      seen.messages[index].file.fingerprint
    } else {
      @others.messages[others.get(id) else continue].file.fingerprint
    }

    files.push(File {
      id,
      folder: glimpse.folder,
      name: glimpse.name,
      fingerprint,
      role: glimpse.role,
    })
  }

  files
}

// A failed file outranks a sent one, and otherwise the latest sighting stands.
fn Ledger.keep_traces(edit self, seen: History, files: [File]) {
  require seen.listings >= 1, seen.listings == @others.listings
  claim every mail, trace in @traces {
    (old @traces).get(mail) == trace
      or (trace.listing == seen.latest() and @has_file(seen, mail, trace.role, files))
  }

  claim every file in files { @is_traced(seen, file, files) }

  now = seen.latest()
  for at, file in files {
    invariant every _, trace in @traces { trace.listing <= now }
    invariant every mail, trace in @traces {
      (old @traces).get(mail) == trace
        or (trace.listing == now and @has_file(seen, mail, trace.role, files))
    }

    invariant every earlier in files[..at] { @is_traced(seen, earlier, files) }

    owner = @owner_or_panic(seen, file.fingerprint)
    if file.role != :failed and role_at(@traces.get(owner), now) == :failed { continue }
    @traces[owner] = Trace { role: file.role, path: file.path(), listing: now }
  }
}

// The file's message was traced in the latest listing: as failed, or else by one of these files.
spec fn Ledger.is_traced(self, seen: History, file: File, files: [File]) -> Bool {
  @owner(seen, file.fingerprint) is some(mail)
    and role_at(@traces.get(mail), seen.latest()) is some(role)
    and (role == :failed or (file.role != :failed and @has_file(seen, mail, role, files)))
}

spec fn Ledger.has_file(self, seen: History, mail: Mail, role: Role, files: [File]) -> Bool {
  any file in files { file.role == role and @owner(seen, file.fingerprint) == mail }
}

// A folder of this role had a name with the message's id, which was gone before it was looked up.
spec fn Ledger.was_glimpsed(
  self,
  seen: History,
  mail: Mail,
  role: Role,
  glimpses: Glimpses,
) -> Bool {
  any id, glimpse in glimpses {
    glimpse.role == role and any message in seen.messages + @others.messages {
      message.has_id(id) and @owner(seen, message.file.fingerprint) == mail
    }
  }
}

fn role_at(trace: read Trace?, listing: Int) -> Role? {
  if trace is some(last) and last.listing == listing { last.role } else { none }
}
