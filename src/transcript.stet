// The combined transcription of a page.
import ./letters
import ./page { Page }
import ./readings { printed_words }

// Lines are counted from 1.
pub data Placed { text: Text, line: Int }

pub data Transcript {
  words: List<Placed>,
  starts: List<Size>,  // Where each stretch starts in `words`, and then where the last one ends.
}

spec fn was_read(page: Page, text: Text) -> Bool {
  any reading in page.readings {
    any word in reading.words { word.text == text }
  }
}

// The words of the chosen versions of the first `count` stretches.
spec fn chosen_words(page: Page, count: Int) -> [Text] {
  if not 0 < count <= page.stretch_count() { return [] }
  reader = page.chosen(count - 1)
  version = page.readings[reader].words[page.cuts[count - 1][reader]..page.cuts[count][reader]]
  chosen_words(page, count - 1) + version.map(word => word.text)
}

pub fn Transcript.of(page: Page) -> Transcript {
  claim every word in result.words { was_read(page, word.text) }
  claim result.words.map(word => word.text) == chosen_words(page, page.stretch_count())

  var words = List<Placed>(), starts: List<Size> = [0], line = 1
  var previous: Size? = none
  for stretch in 0..page.stretch_count() {
    invariant words.map(word => word.text) == chosen_words(page, stretch)

    version = page.versions(stretch)[page.chosen(stretch)]
    for at, word in version {
      invariant words.map(each => each.text)
        == chosen_words(page, stretch) + version[..at].map(each => each.text)

      if at > 0 {
        line += breaks(version[at - 1].line, word.line)
      } else if previous is some(earlier) {
        line += breaks_between(page, earlier, stretch)
      }

      words.push(Placed { text: word.text, line })
    }

    if not version.is_empty() { previous = stretch }
    starts.push(words.size)
  }

  Transcript { words, starts }
}

// Several blank lines become one.
fn breaks(from_line: Int, to_line: Int) -> Int { min(to_line - from_line, 2) }

// A reader that missed the first word of a line seems to break it in the wrong place. So this goes
// by a reader that has words in both stretches, and the fewest in between.
fn breaks_between(page: Page, earlier: Size, later: Size) -> Int {
  cuts = page.cuts
  var witnesses = List<Size>()
  for reader in 0..page.readings.size {
    if [earlier, later].all(at => cuts[at][reader] < cuts[at + 1][reader]) {
      witnesses.push(reader)
    }
  }

  reader = witnesses.min_by(each => cuts[later][each] - cuts[earlier + 1][each]) else return 1
  words = page.readings[reader].words
  breaks(words[cuts[earlier + 1][reader] - 1].line, words[cuts[later][reader]].line)
}

// Whether all that stands between the spaces of `text` was printed by one of the page's readers,
// either as it is or with gaps before its marks.
pub spec fn has_only_printed_words(page: Page, text: [u8]) -> Bool {
  every word in text.word_list() {
    any reading in page.readings {
      printed_words(reading.text).has(word)
        or any own in reading.words { letters.close_gaps(own.printed).word_list().has(word) }
    }
  }
}

// Whether `text` is the chosen version of each stretch, in order, apart from its spacing.
pub spec fn has_chosen_words(page: Page, text: [u8]) -> Bool {
  text.word_list() == chosen_words(page, page.stretch_count()).flat_map(word => word.word_list())
}

// What goes in the page's file.
pub fn text_of(page: Page) -> Text {
  claim has_chosen_words(page, result)
  claim has_only_printed_words(page, result)

  Transcript.of(page).text()
}

fn Transcript.text(self) -> Text {
  claim result.word_list() == @words.map(word => word.text).flat_map(word => word.word_list())

  var text = ""
  for at, word in @words {
    // So the next word can't run into the one before.
    invariant is_between_words(text)

    next_line = @words.get(at + 1)?.line else (word.line + 1)
    gap = separator(next_line - word.line)
    text.add(word.text)
    text.add(gap)
  }

  text
}

table separator(line_breaks: Int) -> Str {
  0    => " "
  1    => "\n"
  else => "\n\n"
}

spec fn is_between_words(text: [u8]) -> Bool { text.size == 0 or text[text.size - 1] is ' ' | '\n' }
