// Decides which message holds an id that several have had, as when many leave under one working
// name.
part of history

// Which of a message's names can make it a holder.
pub type HeldBy = shown_name | any_name

// For each of these ids that a message has, the one that was listed last. Of those that were last
// listed together it's the oldest by date, and of those that are equally old, the first recorded.
pub fn History.holders(self, ids: Set<Text>, held_by: HeldBy) -> Map<Text, Size> {
  claim every id, index in result { ids.has(id) and can_hold(index, id, held_by, @messages) }
  claim every message in @messages { result.has(message.file.id) or not ids.has(message.file.id) }

  var holders = Map<Text, Size>()
  if ids.is_empty() { return holders }
  for index, message in @messages {
    if ids.has(message.file.id) { @offer(edit holders, message.file.id, index) }
    if held_by is :shown_name { continue }
    for id in message.other_ids {
      if ids.has(id) { @offer(edit holders, id, index) }
    }
  }

  holders
}

// Makes this message the id's holder, unless its holder so far has as good a right.
fn History.offer(self, edit holders: Map<Text, Size>, id: Text, index: Size) {
  if holders.get(id) is some(holder) and @messages[holder].outranks(@messages[index]) { return }
  holders[id] = index
}

fn Message.outranks(self, other: Message) -> Bool {
  @last > other.last or (@last == other.last and by_date(self) <= by_date(other))
}

spec fn can_hold(index: Size, id: Text, held_by: HeldBy, messages: [Message]) -> Bool {
  index < messages.size and match held_by {
    :shown_name => messages[index].file.id == id
    :any_name => messages[index].has_id(id)
  }
}
