// The combined transcription of a page.
import ./answers { Breaks, breaks }
import ./layout { Side }
import ./letters
import ./page { Page }
import ./splitting { printed_words }

// Lines are counted from 1.
pub data Placed { text: Text, line: Int }

pub data Transcript {
  words: List<Placed>,
  starts: List<Size>,  // Where each stretch starts in `words`, and then where the last one ends.
}

spec fn was_read(page: Page, text: Text) -> Bool {
  any reading in page.readings {
    any word in reading.words { word.text == text }
  }
}

// The words that are typed or chosen for the first `count` stretches.
spec fn chosen_words(page: Page, count: Int) -> [Text] {
  if not 0 < count <= page.stretch_count() { return [] }
  earlier = chosen_words(page, count - 1)
  if page.answers[count - 1] is some(:typed(typed)) {
    return earlier + typed.words.map(word => page.readings[word.reader].words[word.at].text)
  }

  reader = known_choice(page, count - 1) else return []
  version = page.readings[reader].words[page.cuts[count - 1][reader]..page.cuts[count][reader]]
  earlier + version.map(word => word.text)
}

// The prover can't tell that the vote returns, and takes a call that doesn't as none.
fn known_choice(page: Page, stretch: Size) -> Size? { page.chosen(stretch) }

// What the text has for one stretch. It only has breaks at its ends if the clerk typed them.
pub data Wording { words: List<Spaced>, breaks_after: Breaks }

pub data Spaced { breaks_before: Breaks, text: Text }

pub fn Wording.of(page: Page, stretch: Size) -> Wording {
  require stretch < page.stretch_count()
  claim every word in result.words { was_read(page, word.text) }
  claim chosen_words(page, stretch) + result.words.map(word => word.text)
    == chosen_words(page, stretch + 1)

  if page.answers[stretch] is some(:typed(typed)) {
    return Wording {
      words: typed.words.map(word => Spaced {
        breaks_before: word.breaks_before,
        text: page.word(word).text,
      }),
      breaks_after: typed.breaks_after,
    }
  }

  reader = page.chosen(stretch)
  version = page.readings[reader].words[page.cuts[stretch][reader]..page.cuts[stretch + 1][reader]]
  Wording {
    words: List.filled_by(version.size, at => Spaced {
      breaks_before: if at > 0 { breaks(version[at].line - version[at - 1].line) } else { 0 },
      text: version[at].text,
    }),
    breaks_after: 0,
  }
}

pub fn Transcript.of(page: Page) -> Transcript {
  claim every word in result.words { was_read(page, word.text) }
  claim result.words.map(word => word.text) == chosen_words(page, page.stretch_count())

  Transcript.with_breaks(page, (before, after) => layout.breaks_between(page, before, after))
}

// `breaks_between` gives the line breaks between two stretches, where the clerk has typed none.
pub fn Transcript.with_breaks(page: Page, breaks_between: fn(Side, Side) -> Int) -> Transcript {
  claim every word in result.words { was_read(page, word.text) }
  claim result.words.map(word => word.text) == chosen_words(page, page.stretch_count())

  var words = List<Placed>(), starts: List<Size> = [0], line = 1
  var previous: Side? = none
  var typed_breaks = 0  // Those that the clerk has put after the last word.
  for stretch in 0..page.stretch_count() {
    invariant words.map(word => word.text) == chosen_words(page, stretch)

    wording = Wording.of(page, stretch)
    side = Side { stretch, words: wording.words.map(word => word.text) }
    for at, word in wording.words {
      invariant words.map(each => each.text)
        == chosen_words(page, stretch) + wording.words[..at].map(each => each.text)

      if at > 0 {
        line += word.breaks_before
      } else if previous is some(earlier) {
        typed = max(typed_breaks, word.breaks_before)
        line += if typed > 0 { typed } else { breaks_between(earlier, side) }
      }

      words.push(Placed { text: word.text, line })
    }

    if not wording.words.is_empty() {
      previous = side
      typed_breaks = 0
    }

    typed_breaks = max(typed_breaks, wording.breaks_after)
    starts.push(words.size)
  }

  Transcript { words, starts }
}

// Whether all that stands between the spaces of `text` was printed by one of the page's readers,
// either as it is or with gaps before its marks.
pub spec fn has_only_printed_words(page: Page, text: [u8]) -> Bool {
  every word in text.word_list() {
    any reading in page.readings {
      printed_words(reading.text).has(word)
        or any own in reading.words { letters.close_gaps(own.printed).word_list().has(word) }
    }
  }
}

// Whether `text` is the typed or chosen version of each stretch, in order, apart from its spacing.
pub spec fn has_chosen_words(page: Page, text: [u8]) -> Bool {
  text.word_list() == chosen_words(page, page.stretch_count()).flat_map(word => word.word_list())
}

// What goes in the page's file.
pub fn text_of(page: Page) -> Text {
  claim has_chosen_words(page, result)
  claim has_only_printed_words(page, result)

  transcript = Transcript.of(page)
  prove every word in transcript.words { has_only_printed_words(page, word.text) } by {
    read_words_were_printed(page, word.text)
  }

  transcript.text()
}

proof fn read_words_were_printed(page: Page, text: Text) {
  require was_read(page, text)
  claim has_only_printed_words(page, text)
}

pub fn Transcript.text(self) -> Text {
  claim result.word_list() == @words.map(word => word.text).flat_map(word => word.word_list())

  var text = ""
  for at, word in @words {
    // So the next word can't run into the one before.
    invariant is_between_words(text)

    next_line = @words.get(at + 1)?.line else (word.line + 1)
    gap = separator(next_line - word.line)
    text.add(word.text)
    text.add(gap)
  }

  text
}

table separator(line_breaks: Int) -> Str {
  0    => " "
  1    => "\n"
  else => "\n\n"
}

spec fn is_between_words(text: [u8]) -> Bool { text.size == 0 or text[text.size - 1] is ' ' | '\n' }
