// What's kept about a page between runs.
import json { Json }
import ./answers { Answer }
import ./old_releases { split_as_first_release }
import ./page { Page }
import ./readings { Reading }
import ./splitting { Written }

pub data Record { scan_sha256: Text, page: Page }

// The cuts count words, so the words are saved too. Otherwise a later release's splitting could
// move an answer. Only the first release left them out.
data SavedReading is Json {
  reader: Text,
  text: Text,
  words: List<Written>?,
  // A page from a release before gap closing keeps its gaps, to match its text file.
  closes_gaps: Bool = false,
}

// The cuts are saved, so that a later release's alignment can't move an answer to another passage.
data Saved {
  scan_sha256: Text,
  readings: List<SavedReading>,
  cuts: List<List<Size>>,
  // While every answer is a chosen reader, they go here, where releases before typing read them.
  answers: List<Size?>,
  // Otherwise they're all here. `answers` is then empty, so that those releases take the record for
  // damaged, and don't write over it.
  full_answers: List<Answer?>?,
}

Saved is Json { is_saved = true }

pub fn Record.encode(self) -> Text {
  has_only_choices = @page.answers.all(answer => answer is none | some(:chosen(_)))
  json.encode(Saved {
    scan_sha256: @scan_sha256,
    readings: @page.readings.map(each => SavedReading {
      reader: each.reader,
      text: each.text,
      words: each.written(),
      closes_gaps: each.closes_gaps,
    }),
    cuts: @page.cuts,
    answers: if has_only_choices { @page.answers.map(answer => choice(answer)) } else { [] },
    full_answers: if has_only_choices { none } else { @page.answers },
  })
}

fn choice(answer: Answer?) -> Size? {
  if answer is some(:chosen(reader)) { reader } else { none }
}

// Returns none if it's damaged.
pub fn Record.decode(bytes: [u8]) -> Record? {
  saved = json.decode_saved<Saved>(bytes) catch _ { return none }
  var all = List<Reading>()
  for each in saved.readings { all.push(try each.restored()) }
  given =
    saved.full_answers else saved.answers.map(each => each.map(reader => Answer.chosen(reader)))
  Record { scan_sha256: saved.scan_sha256, page: try Page.of(all, saved.cuts, given) }
}

// The harm to rule out: an answer is lost, or comes back attached to other words.
pub proof fn answers_stay_in_place(record: Record) {
  claim if Record.decode(record.encode()) is some(reopened) {
    reopened.page.answers == record.page.answers
      and reopened.page.cuts == record.page.cuts
      and reopened.page.readings.size == record.page.readings.size
      and every reader, reading in record.page.readings {
        reopened.page.readings[reader].words.map(word => word.text)
          == reading.words.map(word => word.text)
      }
  }
}

fn SavedReading.restored(self) -> Reading? {
  Reading.with_words(@reader, @text, @words else split_as_first_release(@text), @closes_gaps)
}
