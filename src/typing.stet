// Finds the readers' words for a passage that the clerk has typed.
import unicode
import ./answers { Typed, TypedWord, breaks }
import ./letters
import ./numbers
import ./page { Page }
import ./splitting

pub const line_break = "//"

pub data UnreadWord { text: Text }

pub fn UnreadWord.message(self) -> Text {
  place = if numbers.has_digit(@text) { "in this passage" } else { "on this page" }
  "no reader has {@text} {place}"
}

// Takes what follows the =. Fails with the first word that can't be used.
pub fn parse(page: Page, stretch: Size, passage: Str) -> Typed {
  require stretch < page.stretch_count()
  claim if succeeds {
    every word in result.words { page.may_type(stretch, word) }
  }

  pieces = unicode.words(passage)
  written =
    splitting.split(pieces.map(piece => if piece == line_break { "\n" } else { piece }).join(" "))
  vocabulary = Vocabulary.of(page, stretch)
  var words = List<TypedWord>(), line = 0
  for word in written {
    invariant every earlier in words { page.may_type(stretch, earlier) }

    // A page from a release before gap closing may only have the word with its gaps.
    text = letters.close_gaps(word.text)
    found = vocabulary.find(text) else vocabulary.find(word.text) else fail UnreadWord { text }
    words.push(TypedWord { ..found, breaks_before: breaks(word.line - line) })
    line = word.line
  }

  end = pieces.find_last_where(piece => piece != line_break).map(at => at + 1) else 0
  Typed { words, breaks_after: breaks(pieces.size - end) }
}

// The words that may be typed in one stretch, each at its first place in the first reading that has
// it.
type Vocabulary { by_key: Map<Text, TypedWord>, by_loose_key: Map<Text, TypedWord> }

spec fn may_type_all(page: Page, stretch: Size, places: Map<Text, TypedWord>) -> Bool {
  every _, place in places { page.may_type(stretch, place) }
}

fn Vocabulary.of(page: Page, stretch: Size) -> Vocabulary {
  require stretch < page.stretch_count()
  claim may_type_all(page, stretch, result.by_key)
    and may_type_all(page, stretch, result.by_loose_key)

  var by_key = Map<Text, TypedWord>(), by_loose_key = Map<Text, TypedWord>()
  for reader, reading in page.readings {
    invariant may_type_all(page, stretch, by_key) and may_type_all(page, stretch, by_loose_key)

    for at, word in reading.words {
      invariant may_type_all(page, stretch, by_key) and may_type_all(page, stretch, by_loose_key)

      place = TypedWord { reader, at }
      if by_key.has(word.key) or not page.may_type(stretch, place) { continue }
      by_key[word.key] = place
      loose = loose_key(word.key)
      if not by_loose_key.has(loose) { by_loose_key[loose] = place }
    }
  }

  Vocabulary { by_key, by_loose_key }
}

fn Vocabulary.find(self, text: Str) -> TypedWord? {
  key = unicode.nfc(text)
  @by_key.get(key) else @by_loose_key.get(loose_key(key))
}

// The joiners can't be seen, so the clerk can't tell whether to type them.
fn loose_key(key: Str) -> Text {
  unicode.nfc(key.replace("\u{200c}", "").replace("\u{200d}", ""))
}
