// What one reader made of a page, as a list of words.
import unicode
import unicode/forms
import ./escapes
import ./letters
import ./numbers
import ./splitting { Written, printed_words }

pub type Word {
  pub readonly printed: Text,  // As the reader wrote it, with one space before a strayed mark.
  pub readonly text: Text,     // What's compared, written and shown.
  pub readonly key: Text,      // The same for all the ways of encoding one spelling.
  pub readonly line: Size,     // Its line in the reader's output, counting blank ones.
  pub readonly is_before_danda: Bool,
  pub readonly is_number: Bool,
}
  claim @key == unicode.nfc_spec(@text)
  claim if numbers.has_digit(@text) or numbers.is_spelled_out(@text, @is_before_danda) {
    @is_number
  }

pub type Reading {
  pub readonly reader: Text,
  pub readonly text: Text,
  pub readonly words: List<Word>,
  pub readonly closes_gaps: Bool,  // It's false if a release before gap closing saved it.
}
  // Only a Reading can vote, so nobody votes for a blank page.
  claim @words.size > 0
  // Its words are all that the reader printed, in order.
  claim @words.flat_map(word => word.printed.word_list()) == printed_words(@text)
  // Closing the gaps is the only change that's made to them.
  claim every word in @words {
    word.text == if @closes_gaps { letters.close_gaps(word.printed) } else { word.printed }
  }
  // Only a danda that comes next on its line keeps छ from being a number.
  claim knows_dandas(@words)
  // A run of signs that's next to digits is part of their number, whichever lines they're on.
  claim every digits in 0..@words.size {
    every sign in 0..@words.size { keeps_sign(@words, digits, sign) }
  }

spec fn knows_dandas(words: [Word]) -> Bool {
  every at, word in words {
    word.is_before_danda
      == (words.get(at + 1) is some(next) and next.line == word.line and next.text.starts_with("।"))
  }
}

spec fn keeps_sign(words: [Word], digits: Int, sign: Int) -> Bool {
  is_run = every at, word in words {
    if digits < at <= sign or sign <= at < digits {
      numbers.has_sign(word.text) and not letters.has_letter(word.text)
    }
  }

  if numbers.has_digit(words[digits].text) and is_run { words[sign].is_number }
}

// Returns none if no letter or digit shows in the text. For a page that they can't read, readers
// print such things as a form feed, stray punctuation or a change of color.
pub fn Reading.of(reader: Str, text: Str) -> Reading? {
  claim if result is some(reading) { reading.reader == reader and reading.text == text }

  // Votes are on whole words, so none can come between a mark and what's before it.
  claim if result is some(reading) {
    every at in 1..reading.words.size { not letters.is_led_by_mark(reading.words[at].text) }
  }

  claim if result is some(reading) { reading.closes_gaps }

  if is_blank(text) { return none }
  Reading.split_from(reader, text)
}

pub fn is_blank(text: Str) -> Bool { not has_letter_or_digit(escapes.what_shows(text)) }

// The same output, with the words that it has today. They only differ if a release before gap
// closing saved it. Unlike `Reading.of`, this doesn't refuse output that would now count as blank.
pub fn Reading.renewed(self) -> Reading {
  claim result.reader == @reader and result.text == @text and result.closes_gaps

  Reading.split_from(@reader, @text)
}

// The text has to have a word in it.
fn Reading.split_from(reader: Str, text: Str) -> Reading {
  claim every at in 1..result.words.size { not letters.is_led_by_mark(result.words[at].text) }

  words = words_from(splitting.split(text), closes_gaps: true)
  if words.is_empty() or not is_split_of(text, words) { panic("splitting keeps every word") }
  Reading { reader, text, words, closes_gaps: true }
}

// Takes a text that has been split already. Returns none if these aren't its words.
pub fn Reading.with_words(
  reader: Str,
  text: Str,
  written: [Written],
  closes_gaps: Bool,
) -> Reading? {
  claim if result is some(reading) { reading.reader == reader and reading.text == text }
  claim if result is some(reading) {
    reading.words.size == written.size and every at, word in reading.words {
      word.printed == written[at].text and word.line == written[at].line
    }
  }

  claim if result is some(reading) { reading.closes_gaps == closes_gaps }

  words = words_from(written, closes_gaps)
  if not is_split_of(text, words) or not words.any(word => has_letter_or_digit(word.text)) {
    return none
  }

  Reading { reader, text, words, closes_gaps }
}

fn words_from(written: [Written], closes_gaps: Bool) -> List<Word> {
  claim result.size == written.size and every at, word in result {
    word.printed == written[at].text and word.line == written[at].line
  }

  claim every word in result {
    word.text == if closes_gaps { letters.close_gaps(word.printed) } else { word.printed }
  }

  claim knows_dandas(result)
  claim every digits in 0..result.size {
    every sign in 0..result.size { keeps_sign(result, digits, sign) }
  }

  used = written.map(word => {
    Written {
      text: if closes_gaps { letters.close_gaps(word.text) } else { word.text },
      line: word.line,
    }
  })

  is_number = numbers.find(used, printed: written)
  List.filled_by(written.size, at => Word {
    printed: written[at].text,
    text: used[at].text,
    key: unicode.nfc(used[at].text),
    line: used[at].line,
    is_before_danda: numbers.precedes_danda(used, at),
    is_number: is_number[at],
  })
}

pub fn Reading.written(self) -> List<Written> {
  @words.map(word => Written { text: word.printed, line: word.line })
}

fn is_split_of(text: Str, words: [Word]) -> Bool {
  claim if result {
    words.flat_map(word => word.printed.word_list()) == printed_words(text)
  }

  var pieces = List<Text>()
  for at, word in words {
    invariant pieces == words[..at].flat_map(each => each.printed.word_list())

    pieces.append(word.printed.words().map(piece => copy piece))
  }

  pieces == printed_words(text)
    and words.all(word => not word.printed.trim().is_empty())
    and every at in 1..words.size { words[at - 1].line <= words[at].line }
}

fn has_letter_or_digit(text: Str) -> Bool { letters.has_letter(text) or numbers.has_digit(text) }

// Whether it's more than punctuation. A lone letter is, and so is a mark with no letter to join.
pub fn Word.has_content(self) -> Bool {
  has_letter_or_digit(@text) or @text.chars.any(c => letters.is_mark(c))
}

// Unicode's canonical equivalence: they can differ in how a letter is encoded, and in nothing else.
pub spec fn same_spelling(a: Str, b: Str) -> Bool {
  forms.are_equivalent(:nfc, utf8_chars(a), utf8_chars(b))
}

pub spec fn same_words(a: [Word], b: [Word]) -> Bool {
  a.size == b.size and every i in 0..a.size { a[i].key == b[i].key }
}

// So a key can neither hide a disagreement nor make one up.
pub proof fn keys_match_spellings(a: Word, b: Word) {
  claim (a.key == b.key) == same_spelling(a.text, b.text)

  forms.form_matches_spec(:nfc, a.text)
  forms.form_matches_spec(:nfc, b.text)
  forms.same_form_iff_equivalent(:nfc, a.text, b.text)
  utf8_back(a.key, b.key)
}

// Whether two passages have the same words, wherever their lines break.
pub fn agree(a: [Word], b: [Word]) -> Bool {
  claim result == same_words(a, b)

  if a.size != b.size { return false }
  for i in 0..a.size {
    if a[i].key != b[i].key { return false }
  }

  true
}

pub fn Reading.numbers(self) -> List<Word> { @renewed().words.filter(word => word.is_number) }

pub fn joined(words: [Word]) -> Text { words.map(word => word.text).join(" ") }
