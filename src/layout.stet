// Where the text's lines break between two stretches. That isn't voted on, but follows the first
// listed reader that has the words on both sides, as if it had no specks.
import unicode
import ./answers { breaks }
import ./letters
import ./numbers
import ./page { Page }
import ./readings { Word }

// The stretch on one side of the gap, and the words that the text has for it.
pub data Side { stretch: Size, words: List<Text> }

// What one reader has from the word on one side to the word on the other.
data Witness {
  widest: Int,     // The most line breaks that it has in one place.
  total: Int,      // Which is more, if something that's left out has a line to itself.
  is_exact: Bool,  // It has those very words, and only specks between them.
}

pub fn breaks_between(page: Page, before: Side, after: Side) -> Int {
  witnesses = witnesses_of(page, before, after)
  first = witnesses.first() else return 1

  // A line with just a speck may be a blank one, or none at all, so the other readers decide.
  is_blank = witnesses.all(each => each.total >= 2)
    and (witnesses.size == page.readings.size or witnesses.any(each => each.widest >= 2))
  if is_blank { return 2 }

  if witnesses is [_, second, third] and not first.is_exact and second.is_exact and third.is_exact {
    return first.widest.clamp(min(second.widest, third.widest), max(second.widest, third.widest))
  }

  first.widest
}

fn witnesses_of(page: Page, before: Side, after: Side) -> List<Witness> {
  key_before = unicode.nfc(before.words[before.words.size - 1])
  key_after = unicode.nfc(after.words[0])
  starts = places(page, before, key_before, is_last: true)
  ends = places(page, after, key_after, is_last: false)
  var witnesses = List<Witness>()
  for reader, reading in page.readings {
    start = starts[reader] else continue
    end = ends[reader] else continue
    words = reading.words
    var widest = 0
    for at in start..end {
      widest = max(widest, breaks(words[at + 1].line - words[at].line))
    }

    witnesses.push(Witness {
      widest,
      total: words[end].line - words[start].line,
      is_exact: words[start].key == key_before
        and words[end].key == key_after
        and words[start + 1..end].all(word => is_speck(word)),
    })
  }

  witnesses
}

// Where each reader has a side's first or last word, or its own reading of that.
fn places(page: Page, side: Side, key: Str, is_last: Bool) -> List<Int?> {
  (start, end) = (page.cuts[side.stretch], page.cuts[side.stretch + 1])
  found = List.filled_by(page.readings.size, reader => {
    version = page.readings[reader].words[start[reader]..end[reader]]
    at = try if is_last {
      version.find_last_where(word => stands_for(word, key))
    } else {
      version.find_where(word => stands_for(word, key))
    }

    // If that's another of the side's words, the reader missed this one.
    is_other =
      version[at].key != key and side.words.any(text => unicode.nfc(text) == version[at].key)
    if is_other { none } else { some(start[reader] + at) }
  })

  if found.any(place => place is not none) { return found }

  // The clerk typed a word that no reader has there, so this goes by whatever they do have.
  List.filled_by(found.size, reader => {
    if start[reader] == end[reader] { return none }
    if is_last { end[reader] - 1 } else { start[reader] }
  })
}

// A speck that's lined up with a word that its reader missed may be from the next line or the last.
// But one digit in place of another has been misread.
fn stands_for(word: Word, key: Str) -> Bool {
  word.key == key or not is_speck(word) or (is_one_digit(word.key) and is_one_digit(key))
}

// Punctuation, or a stray letter or digit. Only line breaks overlook all of these. To the vote, a
// lone letter is a word like any other.
fn is_speck(word: Word) -> Bool { not word.has_content() or letters.split(word.key).size <= 1 }

fn is_one_digit(text: Str) -> Bool { text.char_count() == 1 and numbers.has_digit(text) }
