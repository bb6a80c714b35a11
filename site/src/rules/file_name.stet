// What a plan's file is called. The plan inside it keeps its whole name.
import unicode

const max_stem_bytes = 200

// A browser would change the characters that are changed here, and the page would then send someone
// to look for a file that isn't there.
pub fn of(title: Str) -> Text {
  claim result.size <= max_stem_bytes + ".json".size

  var cleaned = ""
  for c in unicode.trim(title).chars {
    cleaned.push_char(if is_allowed(c) { c } else { '_' })
  }

  (_, start) = unicode.split_prefix_where(cleaned, c => c is '.' | '~' or is_space(c))
  stem = start.first_bytes(max_stem_bytes).trim()
  if stem.is_empty() { "hang.json" } else { "{stem}.json" }
}

fn is_allowed(c: Char) -> Bool {
  c is not '"' | '*' | '/' | ':' | '<' | '>' | '?' | '\\' | '|'
    and (unicode.is_printable(c) or is_space(c))
}

fn is_space(c: Char) -> Bool { unicode.category(c) == :space_separator }

expect of(" Main left ") == "Main left.json" and of("音\u{3000}響") == "音\u{3000}響.json"
expect of("Friday 9/1: left") == "Friday 9_1_ left.json" and of(". .") == "hang.json"
expect of("a".repeat(300)) == "a".repeat(200) + ".json"
expect of("音".repeat(80)) == "音".repeat(66) + ".json"
