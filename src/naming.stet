// Works out which message a file belongs to, from its name alone.

// Words that mailers add to a name when they try a message, or put it back for later.
const retry_words: List<Text> = ["retry", "try", "attempt", "deferred", "sending", "processing"]
const mail_extensions: List<Text> = ["eml", "msg"]
const maildir_flags = ":2,"

// A longer number is more likely an order's number than a count of attempts.
const max_counter_digits = 3

pub data Naming {
  retry_marks: List<Text> = [],  // The operator's own marks. A name is cut off where one begins.
  is_per_folder: Bool = false,   // Whether two folders may use one name for different messages.
}

// Returns what stays the same in a message's name through all of its retries.
pub fn Naming.message_id(self, folder: Str, name: Str) -> Text {
  require not name.is_empty()

  var kept = before_mark(name, maildir_flags)
  for mark in @retry_marks { kept = before_mark(kept, mark) }
  id = without_retry_words(kept)
  if @is_per_folder { "{folder}/{id}" } else { id }
}

// The name that an id was made from, without its folder or its retry marks.
pub fn bare_name(id: Str) -> Str { id.cut_last('/').1 else id }

// A mark at the very start is left alone, or all such names would be one message.
fn before_mark(name: Str, mark: Str) -> Str {
  from name

  at = name.bytes[1..].find_bytes(mark) else return name
  name.first_bytes(1 + at)
}

fn without_retry_words(name: Str) -> Text {
  var id = "", may_be_counter = false
  for index, whole in name.split('.').list() {
    part = without_retry_suffixes(whole, has_digit(id))
    if index > 0 and (before_retry_word(part) == "" or (may_be_counter and is_counter(part))) {
      may_be_counter = true
      continue
    }

    if index > 0 { id.push('.') }
    id.add(part)
    may_be_counter = index > 0 and mail_extensions.any(extension => extension == part)
  }

  id
}

// Turns order-17-retry2 into order-17. In order-retry-17 the number is all that tells one message
// from another, so a suffix only goes if a digit is left, in this part or an earlier one.
fn without_retry_suffixes(part: Str, follows_digit: Bool) -> Str {
  var kept: Str = part
  while before_retry_word(kept) is some(before) {
    stem = without_separator(before)
    if stem.size == before.size or not (follows_digit or has_digit(stem)) { break }
    kept = stem
  }

  kept
}

// If the part ends in a retry word, with or without a counter, returns what comes before the word.
fn before_retry_word(part: Str) -> Str? {
  last_other = try part.bytes.find_last_where(byte => not byte.is_digit())
  digits = part.size - last_other - 1
  if digits > max_counter_digits { return none }
  uncounted = without_separator(part.first_bytes(last_other + 1))
  word = try retry_words.first_where(each => uncounted.ends_with(each))
  uncounted.strip_suffix(word)
}

fn without_separator(text: Str) -> Str { text.strip_suffix("-") else text.trim_suffix("_") }

fn has_digit(text: Str) -> Bool { text.bytes.any(byte => byte.is_digit()) }

fn is_counter(part: Str) -> Bool {
  1 <= part.size <= max_counter_digits and part.bytes.all(byte => byte.is_digit())
}
