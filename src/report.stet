// Puts a survey's findings into words.
import printf
import unicode
import ./flow { Interval }
import ./forecast
import ./history { Message }
import ./ledger { Mail, Outcomes, Tally }
import ./listing { Fingerprint, Headcount, path_order }
import ./order { Finding }
import ./overtaking
import ./survey { Survey }

// `top` is the most passed-over messages to name, and the most failed ones.
pub fn render(taken: Survey, top: Int) -> Text {
  require taken.seen.listings >= 2

  intervals = flow.intervals(taken.seen)
  elapsed = taken.elapsed_at(intervals.size)
  outcomes = taken.ledger.outcomes(taken.seen)
  var sections: List<Text> = [
    age_limit(taken)
      + outlook(intervals, taken.headcounts, elapsed, outcomes.departed.failed)
      + failure_count(outcomes),
    counts_table(taken, intervals),
    rates(intervals, elapsed),
  ]

  if taken.has_finished_folders { sections.push(finished_mail(outcomes, top)) }
  sections.push(service_order(order.infer(taken.seen)))
  sections.push(passed_over(taken, top))
  (sections + notes_on(taken)).join("\n")
}

fn age_limit(taken: Survey) -> Text {
  min_age = taken.older_than else return ""
  "Only mail at least {time_span(min_age)} old is counted.\n"
}

fn outlook(
  intervals: [Interval],
  headcounts: [Headcount],
  elapsed: Duration,
  failed: Size,
) -> Text {
  first = intervals[0].earlier.with_commas()
  last = intervals[intervals.size - 1].later.with_commas()
  change = "from {first} to {last} in {time_span(elapsed)}"
  match forecast.predict(intervals, headcounts, elapsed.ms(), failed) {
    :empty => "Empty: the queue went {change}.\n"
    :growing => "Not draining: the queue grew {change}.\n"
    :level => "Not draining: the queue went {change}.\n"
    :failing => "Not draining: the queue fell {change}, but only because mail failed.\n"
    :stalled => "Not draining: the queue fell {change}, but has stopped shrinking.\n"
    :unclear => """
      Unclear: the count fell {change}, but the listings may be out by as much.
      A longer --interval may settle it.

      """
    :draining(seconds) => {
      arrived = intervals.sum(one => one.arrived)
      departed = intervals.sum(one => one.departed)
      doubt = if forecast.may_be_chance(arrived, departed) {
        ", though so small a fall may be chance"
      } else {
        ""
      }

      "Draining: the queue fell {change}.\n"
        + "At that rate it will be empty in about {time_span(Duration.from_seconds(seconds))}{doubt}.\n"
    }
  }
}

fn failure_count(outcomes: Outcomes) -> Text {
  count = outcomes.failed_paths.size
  if count > 0 { "Failed during the survey: {count.with_commas()}.\n" } else { "" }
}

fn counts_table(taken: Survey, intervals: [Interval]) -> Text {
  var rows: List<List<Text>> = [
    ["Time", "Arrived", "Departed", "Retried", "Waiting"],
    ["0s", "", "", "", intervals[0].earlier.with_commas()],
  ]

  for index, one in intervals {
    var row = [one.arrived, one.departed, one.retried, one.later].map(n => n.with_commas())
    row.insert(0, time_span(taken.elapsed_at(index + 1)))
    rows.push(row)
  }

  unicode.format_table(rows, [:right; 5])
}

fn rates(intervals: [Interval], elapsed: Duration) -> Text {
  """
    Arrivals:    {rate(intervals.sum(one => one.arrived), elapsed)}
    Departures:  {rate(intervals.sum(one => one.departed), elapsed)}
    Retries:     {rate(intervals.sum(one => one.retried), elapsed)}
    These leave out any message that came and went between two listings.

    """
}

fn rate(count: Int, elapsed: Duration) -> Text {
  per_minute = F64(count) * 60.0 / elapsed.float_seconds()
  shown = if 0.0 < per_minute < 1.0 {
    "{(per_minute * 60.0).to_fixed(1)} an hour"
  } else {
    "{per_minute.to_fixed(1)} a minute"
  }

  "{shown} ({count.with_commas()} seen)"
}

fn finished_mail(outcomes: Outcomes, top: Int) -> Text {
  Outcomes { departed, unseen, failed_paths } = outcomes
  var text = "Departed: {sent_and_failed(departed)}, {departed.untraced.with_commas()} untraced.\n"
  text.add("Never seen waiting: {sent_and_failed(unseen)}.\n")
  for path in failed_paths.sorted_by(path_order).first_items(top) {
    text.add("  {printf.replace_control_chars(path)}\n")
  }

  text + beyond_top(failed_paths.size, top)
}

fn beyond_top(count: Int, top: Int) -> Text {
  if count > top { "and {(count - top).with_commas()} more (see --top)\n" } else { "" }
}

fn sent_and_failed(tally: Tally) -> Text {
  "{tally.sent.with_commas()} sent, {tally.failed.with_commas()} failed"
}

fn service_order(finding: Finding) -> Text {
  conclusion = match finding.verdict {
    :fits([only]) => "{only.title}"
    :fits(orders) => orders.map(one => one.title).join(" or ") + " (both fit what was seen)"
    :none_fits => "not by age, and not alphabetical"
    :too_little_evidence => return "Service order: too little was seen to tell.\n"
  }

  var text = "Service order: {conclusion}.\n"
  for one in finding.evidence {
    if one.pairs() == 0 { continue }
    percent = one.agreeing * 100 / one.pairs()
    text.add("  {one.order.title} fits {percent}% of {one.pairs().with_commas()} pairs\n")
  }

  if finding.counts_unmoved {
    text.add("This counts messages that never moved, so it may be wrong if they're stuck.\n")
  }

  text
}

fn passed_over(taken: Survey, top: Int) -> Text {
  found = overtaking.passed_over(taken.seen)
  if found.is_empty() {
    return "Passed over: no message was seen to be overtaken repeatedly.\n"
  }

  var rows: List<List<Text>> = [["Overtaken by", "Intervals", "Retries", "Age", "Message"]]
  for one in found.first_items(top) {
    message = one.message
    rows.push([
      one.overtakers.with_commas(),
      "{one.intervals} of {message.last - message.counted_from}",
      message.counted_retries().size.with_commas(),
      age_of(message, taken).map(time_span) else "unknown",
      printf.replace_control_chars(message.file.path()),
    ])
  }

  count = found.size.with_noun("message keeps", "messages keep")
  var text = "Passed over: {count} being overtaken.\n"
  text.add(unicode.format_table(rows, [:right, :right, :right, :right, :left]))
  text + beyond_top(found.size, top)
}

// Whatever its date says, a message is at least as old as the time that it's been watched.
fn age_of(message: Message, taken: Survey) -> Duration? {
  watched = taken.elapsed_at(message.last) - taken.elapsed_at(message.first)
  message.written.map(written => max(taken.ended - written, watched))
}

// Says what became of each message that the survey's searches found.
pub fn answers(taken: Survey) -> Text {
  require taken.seen.listings >= 2

  overtaken = Set.of(overtaking.passed_over(taken.seen).map(one => one.message.file.fingerprint))
  var text = ""
  for search in taken.searches {
    owners = search.hits.map(hit => taken.ledger.owner_or_panic(taken.seen, hit))
    found = Set.of(owners.filter(mail => not taken.ledger.is_left_out(taken.seen, mail)))
    if found.is_empty() {
      text.add("{printf.replace_control_chars(search.text)}: not found\n")
    }

    paths = found.map(mail => (taken.ledger.path(taken.seen, mail), mail))
    for (path, mail) in paths.sorted_by(one => path_order(one.0)) {
      text.add("{printf.replace_control_chars(path)}: {answer(mail, taken, overtaken)}\n")
    }
  }

  text
}

// `overtaken` has the file of each message that's passed over.
fn answer(mail: Mail, taken: Survey, overtaken: Set<Fingerprint>) -> Text {
  state = taken.ledger.state(taken.seen, mail)
  (:waiting, :queued(index)) = (state, mail) else return state.name
  message = taken.seen.messages[index]
  age = match age_of(message, taken) {
    some(span) if span < 1m => "under 1m old"
    some(span) => "{time_span(span)} old"
    none => "age unknown"
  }

  remark = if overtaken.has(message.file.fingerprint) { ", passed over" } else { "" }
  "waiting, {age}, retries seen: {message.counted_retries().size.with_commas()}{remark}"
}

// Points out signs that the numbers above may mislead. Young mail is as good a sign as any.
pub fn notes_on(taken: Survey) -> List<Text> {
  signs = taken.signs
  var notes = List<Text>()
  if signs.skipped_links.values().min_by(path_order) is some(path) {
    count = signs.skipped_links.size.with_noun("link was", "links were")
    notes.push("""
      Note: {count} skipped, such as {printf.replace_control_chars(path)}.
      If a link leads to mail, name it as a folder.

      """)
  }

  if signs.guesses.first is some(rename) {
    count = signs.guesses.count(taken.seen, taken.ledger).with_noun("message was", "messages were")
    paths = printf.replace_control_chars("{rename.old_path} to {rename.new_path}")
    notes.push("""
      Note: {count} followed to an unrelated name, such as {paths}.
      The old and new names may be different messages of the same size and date.

      """)
  }

  if signs.extra_files > 0 {
    notes.push("""
      Note: {signs.extra_files.with_noun("file was", "files were")} taken to be the same message as another file.
      If each folder numbers its own messages, pass --names-per-folder.

      """)
  }

  if signs.was_outrun {
    notes.push("""
      Note: some names changed faster than they could be looked up.
      Those messages may be left out, or counted as arrivals or departures.

      """)
  }

  messages = taken.seen.messages
  if messages.any(one => one.last < taken.seen.latest()) { return notes }
  if messages.any(one => not one.retried_at.is_empty()) {
    notes.push("""
      Note: messages were moved or changed, but none left.
      If delivered mail is kept in these folders, name its folder with --sent.

      """)
  } else if signs.have_folders_changed and messages.all(one => one.first == 0) {
    notes.push("""
      Note: the folders changed, though every listing had the same messages.
      Others may be passing them between listings, which a shorter --interval could show.

      """)
  }

  notes
}

// Shows the two largest units.
fn time_span(span: Duration) -> Text {
  seconds = span.seconds()
  if span < 1s { return "{span.round_down(1ms)}" }
  if span < 1m { return "{span.round_down(100ms)}" }
  if span < 1h { return "{seconds / 60}m {seconds % 60}s" }
  if span < 24h { return "{seconds / 3600}h {seconds / 60 % 60}m" }
  "{(seconds / 86_400).with_commas()}d {seconds / 3600 % 24}h"
}

test time_span {
  0s       => "0s"
  250400us => "250ms"
  59.99s   => "59.9s"
  60s      => "1m 0s"
  3725s    => "1h 2m"
  50h      => "2d 2h"
}

test rate {
  0, 1h  => "0.0 a minute (0 seen)"
  2, 1h  => "2.0 an hour (2 seen)"
  5, 20s => "15.0 a minute (5 seen)"
}
