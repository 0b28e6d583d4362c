// What's kept about a page between runs.
import json { Json }
import ./page { Page }
import ./readings { Reading }

pub data Record { scan_sha256: Text, page: Page }

data SavedReading is Json { reader: Text, text: Text }

// The cuts are saved, so that a later version's alignment can't move an answer to another passage.
data Saved {
  scan_sha256: Text,
  readings: List<SavedReading>,
  cuts: List<List<Size>>,
  answers: List<Size?>,
}

Saved is Json { is_saved = true }

pub fn Record.encode(self) -> Text {
  json.encode(Saved {
    scan_sha256: @scan_sha256,
    readings: @page.readings.map(each => SavedReading { reader: each.reader, text: each.text }),
    cuts: @page.cuts,
    answers: @page.answers,
  })
}

// Returns none if it's damaged.
pub fn Record.decode(bytes: [u8]) -> Record? {
  saved = json.decode_saved<Saved>(bytes) catch _ { return none }
  var all = List<Reading>()
  for each in saved.readings { all.push(try Reading.of(each.reader, each.text)) }
  Record { scan_sha256: saved.scan_sha256, page: try Page.of(all, saved.cuts, saved.answers) }
}
