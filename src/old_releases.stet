// Retired rules, which are kept because offices have folders that were written by them. Other
// modules name an old release by what it lacked. Oldest first, they are:
//
// - The first release saved no words in a record, so its readings have to be split as it did.
// - Releases before gap closing left `सूचन ा` as it was printed, and saved no `closes_gaps`. They
//   also asked about छ before a danda.
// - Releases before typing saved no `full_answers`, since a clerk could only choose a reading.
// - Releases before sums/ kept no note of their own texts, and let specks move line breaks.
import unicode
import ./answers { breaks }
import ./page { Page }
import ./splitting { Written }
import ./transcript { Transcript }

// The first release's cuts count these words. So this must never change, or share code that might.
pub fn split_as_first_release(text: Str) -> List<Written> {
  var words = List<Written>()
  for line, content in text.trim_prefix("\u{feff}").lines() {
    for at, piece in unicode.words(content) {
      category = unicode.category(piece.char_list()[0])
      if at > 0 and category is :nonspacing_mark | :spacing_mark | :enclosing_mark {
        words[words.size - 1].text.add(" {piece}")
      } else {
        words.push(Written { text: piece, line })
      }
    }
  }

  words
}

// What a release before sums/ would have put in the page's file.
pub fn text_before_sums(page: Page) -> Text {
  laid_out = Transcript.with_breaks(page, (before, after) => {
    breaks_in_earlier_release(page, before.stretch, after.stretch)
  })

  laid_out.text()
}

// How releases before sums/ broke the line between two stretches. Their texts are told from
// corrections by hand by this, so it must never change.
fn breaks_in_earlier_release(page: Page, earlier: Size, later: Size) -> Int {
  cuts = page.cuts
  var witnesses = List<Size>()
  for reader in 0..page.readings.size {
    if [earlier, later].all(at => cuts[at][reader] < cuts[at + 1][reader]) {
      witnesses.push(reader)
    }
  }

  reader = witnesses.min_by(each => cuts[later][each] - cuts[earlier + 1][each]) else return 1
  words = page.readings[reader].words
  breaks(words[cuts[later][reader]].line - words[cuts[earlier + 1][reader] - 1].line)
}
