// Counts how much of the mail was sent, failed or is untraced.
part of ledger

// How many messages there are in each state but waiting.
pub data Tally { sent: Size, failed: Size, untraced: Size }

pub data Outcomes {
  departed: Tally,
  // Those that finished after the first listing, and were never counted as waiting.
  unseen: Tally,
  failed_paths: List<Text>,
}

pub fn Ledger.outcomes(self, seen: History) -> Outcomes {
  // Every departure is exactly one of sent, failed and untraced.
  claim result.departed.sent + result.departed.failed + result.departed.untraced
    == seen.messages.count(message => message.counted_from <= message.last < seen.latest())

  claim result.departed.sent == @count_queued(seen, :sent, seen.messages.size)
  claim result.departed.failed == @count_queued(seen, :failed, seen.messages.size)
  claim result.failed_paths.size == result.departed.failed + result.unseen.failed

  var queued = List<Mail>(), unseen = List<Mail>()
  for index, message in seen.messages {
    invariant queued.count(mail => @state(seen, mail) == :sent) == @count_queued(seen, :sent, index)
    invariant queued.count(mail => @state(seen, mail) == :failed)
      == @count_queued(seen, :failed, index)

    if message.is_counted() { queued.push(:queued(index)) } else { unseen.push(:queued(index)) }
  }

  for index, message in @others.messages {
    if message.first > 0 and not @requeued.has(index) { unseen.push(:other(index)) }
  }

  failed = (queued + unseen).filter(mail => @state(seen, mail) == :failed)
  Outcomes {
    departed: @tally(seen, queued),
    unseen: @tally(seen, unseen),
    failed_paths: failed.map(mail => @path(seen, mail)),
  }
}

// How many of the first `size` messages were counted as waiting, and are now in this state.
spec fn Ledger.count_queued(self, seen: History, state: State, size: Int) -> Int {
  range_list(0, size).count(index => {
    seen.messages[index].is_counted() and @state(seen, :queued(index)) == state
  })
}

fn Ledger.tally(self, seen: History, mail: [Mail]) -> Tally {
  claim result.sent + result.failed + result.untraced
    == mail.count(one => @state(seen, one) != :waiting)

  Tally {
    sent: mail.count(one => @state(seen, one) == :sent),
    failed: mail.count(one => @state(seen, one) == :failed),
    untraced: mail.count(one => @state(seen, one) == :untraced),
  }
}
