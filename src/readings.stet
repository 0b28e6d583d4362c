// What one reader made of a page, as a list of words.
import unicode
import ./numbers

pub type Word {
  pub readonly text: Text,  // Exactly as the reader wrote it.
  pub readonly key: Text,   // The same for all the ways of encoding one spelling.
  pub readonly line: Size,  // Its line in the reader's output, counting blank ones.
  pub readonly is_number: Bool,
}
  claim if numbers.has_digit(@text) { @is_number }

pub type Reading {
  pub readonly reader: Text,
  pub readonly text: Text,
  pub readonly words: List<Word>,
}
  // Only a Reading can vote, so nobody votes for a blank page.
  claim @words.size > 0

// Returns none if there's no letter or digit in the text. For a page that they can't read, readers
// print such things as a form feed or a few specks.
pub fn Reading.of(reader: Str, text: Str) -> Reading? {
  claim if result is some(reading) { reading.reader == reader and reading.text == text }

  var words = List<Word>()
  for line, content in text.trim_prefix("\u{feff}").lines() {
    pieces = split_words(content)
    for at, piece in pieces {
      words.push(Word {
        text: piece,
        key: unicode.nfc(piece),
        line,
        is_number: is_number(pieces, at),
      })
    }
  }

  if not words.any(word => word.has_content()) { return none }
  Reading { reader, text, words }
}

// Readers sometimes put a space before a vowel sign. The sign stays in its letter's word, so that
// no vote can keep one and drop the other.
fn split_words(line: Str) -> List<Text> {
  var words = List<Text>()
  for piece in unicode.words(line) {
    if starts_with_mark(piece) and not words.is_empty() {
      words[words.size - 1].add(" {piece}")
    } else {
      words.push(piece)
    }
  }

  words
}

fn starts_with_mark(piece: Str) -> Bool {
  for c in piece.chars {
    return unicode.category(c) is :nonspacing_mark | :spacing_mark | :enclosing_mark
  }

  false
}

// Punctuation beside digits is part of the number, as in "१२ . ५" or "२०८० । ५".
fn is_number(line: [Text], at: Size) -> Bool {
  require at < line.size

  if numbers.has_digit(line[at]) or numbers.is_spelled_out(line[at]) { return true }
  neighbors = line[max(at - 1, 0)..min(at + 2, line.size)]
  not has_letter(line[at]) and neighbors.any(piece => numbers.has_digit(piece))
}

fn has_letter(piece: Str) -> Bool { piece.chars.any(c => unicode.is_letter(c)) }

// Whether it's more than punctuation or a speck.
pub fn Word.has_content(self) -> Bool { has_letter(@text) or numbers.has_digit(@text) }

pub spec fn same_words(a: [Word], b: [Word]) -> Bool {
  a.size == b.size and every i in 0..a.size { a[i].key == b[i].key }
}

// Whether two passages have the same words, wherever their lines break.
pub fn agree(a: [Word], b: [Word]) -> Bool {
  claim result == same_words(a, b)

  if a.size != b.size { return false }
  for i in 0..a.size {
    if a[i].key != b[i].key { return false }
  }

  true
}

pub fn joined(words: [Word]) -> Text { words.map(word => word.text).join(" ") }
