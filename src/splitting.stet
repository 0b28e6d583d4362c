// Splits a reader's output, or what the clerk has typed, into words.
import json { Json }
import unicode
import ./letters

// A word as it was split off, before anything is worked out from it.
pub data Written { text: Text, line: Size }

pub Written is Json

// All that stands between the spaces of a reader's output.
pub fn printed_words(text: Str) -> List<Text> {
  lines(text).flat_map(line => unicode.words(line).map(piece => copy piece))
}

fn lines(text: Str) -> List<Str> { text.trim_prefix("\u{feff}").lines() }

// Readers sometimes put a space or a line break before a vowel sign. The sign stays in its letter's
// word, so that no vote can keep one and drop the other.
pub fn split(text: Str) -> List<Written> {
  claim every at in 1..result.size { not letters.is_led_by_mark(result[at].text) }

  var words = List<Written>(), line = 0
  for content in lines(text) {
    pieces = unicode.words(content)
    for piece in pieces {
      if letters.starts_with_mark(piece) and not words.is_empty() {
        at = word_for_mark(words)
        rest = (words.split_off(at + 1).map(word => word.text) + [piece]).join(" ")
        proof letters.only_the_first_piece_leads(words[at].text, rest)
        words[at].text.add(" {rest}")
      } else {
        words.push(Written { text: piece, line })
      }
    }

    // A line that has all been moved up mustn't leave a blank one behind.
    if pieces.is_empty() or words.last()?.line == line { line += 1 }
  }

  words
}

// The word that a strayed mark joins. It's the last, but invisible ones don't keep it from a
// letter.
fn word_for_mark(words: [Written]) -> Size {
  require not words.is_empty()
  claim result < words.size

  for at, word in reverse words {
    last = letters.last_shown(word.text) else continue
    if letters.takes_marks(last) { return at }
    break
  }

  words.size - 1
}
