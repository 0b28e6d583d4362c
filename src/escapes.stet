// A reader may print colors or a progress line for a terminal, and those aren't text from the page.
import unicode

// Leaves out a terminal's escape sequences, and characters that have no shape.
pub fn what_shows(text: Str) -> Text {
  var shown = ""
  for at, part in text.split('\u{1b}').list() {
    rest = if at == 0 { part } else { after_sequence(part) }
    for c in rest.chars {
      if not unicode.is_default_ignorable(c) { shown.push_char(c) }
    }
  }

  shown
}

// Takes what follows an escape character, and skips the sequence that it begins (ECMA-48).
fn after_sequence(part: Str) -> Str {
  if part.starts_with("]") { return part.cut('\u{7}').1 else "" }
  (_, from_last) = if part.strip_prefix("[") is some(parameters) {
    unicode.split_prefix_where(parameters, c => c is ' '..='?')
  } else {
    unicode.split_prefix_where(part, c => c is ' '..='/')
  }

  from_last.trim_prefix(from_last.first_bytes(1))
}
