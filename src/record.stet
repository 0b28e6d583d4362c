// What's kept about a page between runs.
import json { Json }
import unicode
import ./page { Page }
import ./readings { Reading, Written }

pub data Record { scan_sha256: Text, page: Page }

// The cuts count words, so the words are saved too. Otherwise a later version's splitting could
// move an answer. Only the first release left them out.
data SavedReading is Json {
  reader: Text,
  text: Text,
  words: List<Written>?,
  closes_gaps: Bool = false,  // An earlier release's page keeps its gaps, to match its text file.
}

// The cuts are saved, so that a later version's alignment can't move an answer to another passage.
data Saved {
  scan_sha256: Text,
  readings: List<SavedReading>,
  cuts: List<List<Size>>,
  answers: List<Size?>,
}

Saved is Json { is_saved = true }

pub fn Record.encode(self) -> Text {
  json.encode(Saved {
    scan_sha256: @scan_sha256,
    readings: @page.readings.map(each => SavedReading {
      reader: each.reader,
      text: each.text,
      words: each.written(),
      closes_gaps: each.closes_gaps,
    }),
    cuts: @page.cuts,
    answers: @page.answers,
  })
}

// Returns none if it's damaged.
pub fn Record.decode(bytes: [u8]) -> Record? {
  saved = json.decode_saved<Saved>(bytes) catch _ { return none }
  var all = List<Reading>()
  for each in saved.readings { all.push(try each.restored()) }
  Record { scan_sha256: saved.scan_sha256, page: try Page.of(all, saved.cuts, saved.answers) }
}

// The harm to rule out: an answer is lost, or comes back attached to other words.
pub proof fn answers_stay_in_place(record: Record) {
  claim if Record.decode(record.encode()) is some(reopened) {
    reopened.page.answers == record.page.answers
      and reopened.page.cuts == record.page.cuts
      and reopened.page.readings.size == record.page.readings.size
      and every reader, reading in record.page.readings {
        reopened.page.readings[reader].words.map(word => word.text)
          == reading.words.map(word => word.text)
      }
  }
}

fn SavedReading.restored(self) -> Reading? {
  Reading.with_words(@reader, @text, @words else split_as_first_release(@text), @closes_gaps)
}

// That release's cuts count these words. So this must never change, or share code that might.
fn split_as_first_release(text: Str) -> List<Written> {
  var words = List<Written>()
  for line, content in text.trim_prefix("\u{feff}").lines() {
    for at, piece in unicode.words(content) {
      category = unicode.category(piece.char_list()[0])
      if at > 0 and category is :nonspacing_mark | :spacing_mark | :enclosing_mark {
        words[words.size - 1].text.add(" {piece}")
      } else {
        words.push(Written { text: piece, line })
      }
    }
  }

  words
}
