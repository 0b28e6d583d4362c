// The combined transcription of a page.
import ./page { Page }

// Lines are counted from 1.
pub data Placed { text: Text, line: Int }

pub data Transcript {
  words: List<Placed>,
  starts: List<Size>,  // Where each stretch starts in `words`, and then where the last one ends.
}

pub fn Transcript.of(page: Page) -> Transcript {
  var words = List<Placed>(), starts: List<Size> = [0], line = 1
  var previous: Size? = none
  for stretch in 0..page.stretch_count() {
    version = page.versions(stretch)[page.chosen(stretch)]
    for at, word in version {
      if at > 0 {
        line += breaks(version[at - 1].line, word.line)
      } else if previous is some(earlier) {
        line += breaks_between(page, earlier, stretch)
      }

      words.push(Placed { text: word.text, line })
    }

    if not version.is_empty() { previous = stretch }
    starts.push(words.size)
  }

  Transcript { words, starts }
}

// Several blank lines become one.
fn breaks(from_line: Int, to_line: Int) -> Int { min(to_line - from_line, 2) }

// A reader that missed the first word of a line seems to break it in the wrong place. So this goes
// by a reader that has words in both stretches, and the fewest in between.
fn breaks_between(page: Page, earlier: Size, later: Size) -> Int {
  cuts = page.cuts
  var witnesses = List<Size>()
  for reader in 0..page.readings.size {
    if [earlier, later].all(at => cuts[at][reader] < cuts[at + 1][reader]) {
      witnesses.push(reader)
    }
  }

  reader = witnesses.min_by(each => cuts[later][each] - cuts[earlier + 1][each]) else return 1
  words = page.readings[reader].words
  breaks(words[cuts[earlier + 1][reader] - 1].line, words[cuts[later][reader]].line)
}

pub fn Transcript.text(self) -> Text {
  var text = ""
  for at, word in @words {
    next_line = @words.get(at + 1)?.line else (word.line + 1)
    text.add(word.text)
    text.add(if next_line == word.line { " " } else { "\n".repeat(next_line - word.line) })
  }

  text
}
