fn usual_id(name: Str) -> Text { Naming {}.message_id("spool/new", name) }

test "a retry mark doesn't change a message's id" {
  name = each(
    "order-17.eml",
    "order-17.eml.retry",
    "order-17.eml.retry2",
    "order-17.eml.retry-120",
    "order-17.eml.retry.2",
    "order-17.eml.retry1.retry2.sending",
    "order-17.eml.3",
    "order-17.attempt_4.eml",
    "order-17-retry2.eml",
    "order-17_try_2.eml",
    "order-17.eml:2,S",
  )

  expect usual_id(name) == "order-17.eml"
}

test "what only looks like a retry mark is kept" {
  name = each(
    "retry",
    "retry-17.eml",
    "order-retry-17.eml",
    "order.17",
    "17-poetry.eml",
    "17.entry2",
    "17..é1",
    ":2,S",
  )

  expect usual_id(name) == name
}

test "a long number after a retry word is the order's, and not a counter" {
  expect usual_id("order.retry.1001") == "order.1001"
}

test "the operator's mark cuts off the rest of the name" {
  naming = Naming { retry_marks: ["#", "@next="] }
  expect naming.message_id("spool", each("a17", "a17#3", "a17@next=1800000000")) == "a17"
  expect naming.message_id("spool", "#17") == "#17"
}

test "the folder is only part of the id if the operator says so" (is_per_folder: Bool) {
  naming = Naming { is_per_folder }
  expect (naming.message_id("a", "1.eml") != naming.message_id("b", "1.eml")) == is_per_folder
}

test "two orders never share an id, however often they're retried" (a: u16, b: u16, tries: u8) {
  expect (usual_id("order-{a}.eml") == usual_id("order-{b}.eml.retry{tries}")) == (a == b)
}

test "a name that begins with msg or eml has no extension for a counter to follow" {
  name = each("msg.17", "eml.17")
  expect usual_id(name) == name
}

// Any word may begin a name, even one that would be a mark or an extension further on.
const first_words = retry_words + mail_extensions + ["order"]

test "messages that are numbered after one word keep their numbers" (number: u16) {
  for word in first_words {
    for separator in [".", "-", "_", ""] {
      for extension in ["", ".eml", ".msg"] {
        name = "{word}{separator}{number}{extension}"
        expect usual_id(name) == name
      }
    }
  }
}

test "a mark is removed after another mark, and after the extension" {
  expect usual_id(each("17-retry1-retry2.eml", "17.eml.retry1-sending", "17.eml_retry2"))
    == "17.eml"
}

test "the operator's mark is removed from a name that also begins with it" {
  expect Naming { retry_marks: ["#"] }.message_id("spool", "#17#2") == "#17"
}

type Separator = dot | dash | underscore
type WordIndex = Int where 0 <= it < retry_words.size
type Counter = Int where 0 <= it <= 999
data Mark { separator: Separator, word: WordIndex, counter: Counter? }

fn Mark.spelled(self) -> Text {
  counter = @counter.map(number => "{number}") else ""
  "{[".", "-", "_"][Int(@separator)]}{retry_words[@word]}{counter}"
}

test "any run of marks leaves a numbered message its id" (inner: List<Mark>, outer: List<Mark>) {
  (stem, extension) = (each("17", "order-17", "17.order"), each("", ".eml"))
  before = inner.map(mark => mark.spelled()).join("")
  after = outer.map(mark => mark.spelled()).join("")
  expect usual_id("{stem}{before}{extension}{after}") == "{stem}{extension}"
}

// Zeros count as digits too.
const counters: List<Text> = ["0", "17", "007", "999", "1000", "0001", "20270109"]

test "a mark goes exactly if its counter is short, and it follows a dot or an earlier digit" {
  (stem, is_numbered) = each(
    ("ann", false),
    ("ann.eml", false),
    ("a-n_n.x", false),
    ("7-ann", true),
    ("a7n.eml", true),
    ("7.ann.eml", true),
    ("ann.x7", true),
  )
  (joint, word, ending) = (each(".", "-", "_"), each(retry_words), each("", ".txt"))
  for counter in counters + [""] {
    for gap in ["", "-", "_"] {
      name = "{stem}{joint}{word}{gap}{counter}{ending}"
      is_mark = counter.size <= 3 and (joint == "." or is_numbered)
      id = Naming {}.message_id("spool/2027", name)  // A folder's digits never count.
      expect id == if is_mark { "{stem}{ending}" } else { name }
    }
  }
}

test "a counter after a dot goes exactly if it's short, with or without an earlier digit" {
  plain = each("ann", "order-17") + each(".eml", ".msg")
  (mark, counter) = (each("", ".retry"), each(counters))
  expected = if counter.size <= 3 { plain } else { "{plain}.{counter}" }
  expect usual_id("{plain}{mark}.{counter}") == expected
}

test "adding the operator's mark to any name leaves its id" (start: Text, rest: Text) {
  naming = Naming { retry_marks: ["#"] }
  name = each("#", "a", "é") + start
  expect naming.message_id("spool", "{name}#{rest}") == naming.message_id("spool", name)
}
