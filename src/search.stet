// Looks out for the names that the operator asked about.
import ./listing { File, Fingerprint }
import ./naming

// A file stays with its message, so it's enough to remember the files that had a matching name.
pub type Search { pub readonly text: Text, pub readonly hits: Set<Fingerprint> = Set() }

pub fn Search.new(text: Str) -> Search { Search { text } }

pub fn Search.look_through(edit self, files: [File]) {
  for file in files {
    if mentions(naming.bare_name(file.id), @text) { @hits.add(file.fingerprint) }
  }
}

// Whether the name contains the text somewhere that it doesn't cut a number in two.
fn mentions(name: [u8], text: [u8]) -> Bool {
  for at in 0..name.size - text.size + 1 {
    if name[at..].starts_with(text)
        and not splits_number(name, at)
        and not splits_number(name, at + text.size) {
      return true
    }
  }

  false
}

fn splits_number(name: [u8], at: Int) -> Bool {
  0 < at < name.size and name[at - 1].is_digit() and name[at].is_digit()
}

test mentions {
  "order-17.eml", "17"       => true
  "17", "17"                 => true
  "order-170.eml", "17"      => false
  "order-217.eml", "17"      => false
  "170-17.eml", "17"         => true
  "11-1-1", "1-1"            => true
  "order-170.eml", "order-"  => true
  "order-170.eml", ".eml"    => true
  "order-170.eml", "order-1" => false
  "order-17.eml", "Order"    => false
  "1", "1-long"              => false
}
