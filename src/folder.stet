// The output folder. For a scan called NAME, it has text/NAME.txt, doubts/NAME.txt,
// records/NAME.json, sums/NAME.txt and perhaps copies in edited/. Several runs may use it at once.
// This file says how a record may change, and its parts do the writing.
import codec
import io
import sha256
import ./alike { Question }
import ./answers { Answer, settles }
import ./decision { Decision }
import ./old_releases
import ./page { Page }
import ./readings
import ./record { Record }
import ./report
import ./rereading
import ./transcript
import ./vote

part folder/hand_edits, folder/saving

pub type Folder { top: Path }

pub table Conflict | message: Str {
  damaged          | "its record is damaged, so remove that from records/ to read it again"
  other_scan       | "the folder has a different scan of that name, so rename this one"
  changed          | "someone else has changed this page meanwhile"
}

// An answer would leave the page with no letter or digit.
pub data BlankPage {}

pub fn Folder.create(top: Path) -> Folder {
  io.make_folders("{top}/text")
  io.make_folders("{top}/doubts")
  io.make_folders("{top}/records")
  Folder { top }
}

pub fn Folder.existing(top: Path) -> Folder { Folder { top } }

fn Folder.text_path(self, name: Str) -> Path { "{@top}/text/{name}.txt" }
fn Folder.doubts_path(self, name: Str) -> Path { "{@top}/doubts/{name}.txt" }
fn Folder.record_path(self, name: Str) -> Path { "{@top}/records/{name}.json" }

fn read_if_there(path: Path) -> List<u8>? {
  io.read(path) catch io.Error { reason: :missing, .. } { return none }
}

// It's only held while files are written, and never while a reader or the clerk is at work.
fn Folder.lock(self) -> io.Lock { io.lock("{@top}/") }

pub fn Folder.names(self) -> List<Text> {
  io.list_names("{@top}/records").filter_map(file => copy file.strip_suffix(".json"))
}

pub fn Folder.load(self, name: Str) -> Record? {
  bytes = try read_if_there(@record_path(name))
  Record.decode(bytes) else fail Conflict.damaged
}

// Returns what's known about this very scan, and makes its files match that.
pub fn Folder.find(self, name: Str, scan_sha256: Str) -> Page? {
  _lock = @lock()
  page = try @page_for(name, scan_sha256)
  @mend(name, page)
  page
}

fn Folder.page_for(self, name: Str, scan_sha256: Str) -> Page? {
  record = try @load(name)
  if record.scan_sha256 != scan_sha256 { fail Conflict.other_scan }

  // The run that wrote it may have been stopped before its sync.
  io.sync_parent(@record_path(name))
  record.page
}

// Saves a page that has just been read, unless the one that's there should stay. Returns the one
// that's kept.
pub fn Folder.add(self, name: Str, record: Record) -> Page {
  claim before Folder.save(_, saved_name, _, withdraws) {
    saved_name == name
      and not withdraws
      and last Folder.load(self, name) returned found
      and if found is some(earlier) {
        every answer in earlier.page.answers { not settles(answer) }
      }
  }

  // What was set aside is only asked afresh if the readings have changed.
  claim before Folder.save(_, _, saved, _) {
    last Folder.load(self, name) returned found
      and if found is some(earlier) { earlier.page.readings != saved.page.readings }
  }

  // No reader's numbers are forgotten because it failed, or wasn't called, on a later try.
  claim before Folder.save(_, _, saved, _) {
    last Folder.load(self, name) returned found
      and if found is some(earlier) {
        every reading in earlier.page.readings {
          rereading.keeps_numbers(saved.page.readings, reading)
        }
      }
  }

  _lock = @lock()
  if @page_for(name, record.scan_sha256) is some(earlier) {
    stays = not rereading.may_replace(earlier, record.page.readings)
    for change in rereading.number_changes(earlier.readings, record.page.readings) {
      report.problem(name, report.changed_numbers(change, stays))
    }

    if stays {
      // A reply may have been cut short while the readers were at work.
      @mend(name, earlier)
      return earlier
    }
  }

  @save(name, record, withdraws: false)
  record.page
}

// Saves the clerk's answer, provided that the question is still as it was in `seen`. Returns the
// page as it now is, with any answers that others have given.
pub fn Folder.answer(self, name: Str, seen: Page, stretch: Size, answer: Answer) -> Page {
  claim if succeeds { Folder.save returned _ }

  // It saves the record that it found with this one answer changed, and never overwrites an answer
  // that the clerk hasn't seen.
  claim before Folder.save(_, saved_name, saved, withdraws) {
    saved_name == name
      and last Folder.load(self, name) returned some(found)
      and found.page.readings == seen.readings
      and found.page.cuts == seen.cuts
      and found.page.answers[stretch] == seen.answers[stretch]
      and saved.page.readings == found.page.readings
      and saved.page.cuts == found.page.cuts
      and saved.page.answers == found.page.answers.with_item_at(stretch, answer)
      and withdraws == (answer is :set_aside and settles(found.page.answers[stretch]))
  }

  claim before Folder.save(_, _, saved, _) { not readings.is_blank(transcript.text_of(saved.page)) }
  claim if fails BlankPage { Folder.save never called }

  _lock = @lock()
  var record = @load(name) else fail Conflict.changed
  is_same_page = record.page.has_same_stretches(seen)
  if not is_same_page or record.page.answers[stretch] != seen.answers[stretch] {
    fail Conflict.changed
  }

  // allow(slow-guard): it only goes through the words of this one passage.
  record.page.answer(stretch, answer)

  // This goes by the record and not by `seen`, since another clerk may have emptied the rest.
  if readings.is_blank(transcript.text_of(record.page)) { fail BlankPage {} }
  @save(name, record, withdraws: settles(seen.answers[stretch]) and not settles(answer))
  record.page
}

// Gives the clerk's decision to this page's waiting passages that put the same question. Returns
// how many of them it saved an answer for.
pub fn Folder.answer_alike(self, name: Str, question: Question, decision: Decision) -> Size {
  // Only waiting passages change, so none that has been answered or set aside does.
  claim before Folder.save(_, saved_name, saved, withdraws) {
    saved_name == name
      and not withdraws
      and last Folder.load(self, name) returned some(found)
      and saved.page.readings == found.page.readings
      and saved.page.cuts == found.page.cuts
      and every stretch, earlier in found.page.answers {
        saved.page.answers[stretch] == earlier
          or alike.is_waiting_for(question, found.page, stretch)
      }
  }

  // The clerk hasn't seen these passages, so no reader's number in them is settled.
  claim before Folder.save(_, _, saved, _) {
    last Folder.load(self, name) returned some(found)
      and every stretch, earlier in found.page.answers {
        if vote.has_number(found.page.versions(stretch)) {
          settles(saved.page.answers[stretch]) == settles(earlier)
        }
      }
  }

  claim before Folder.save(_, _, saved, _) { not readings.is_blank(transcript.text_of(saved.page)) }

  // The count is of the replies that the saved record has gained.
  claim if succeeds { (result == 0) == (Folder.save never called) }
  claim if succeeds and result > 0 {
    last Folder.save(self, name, saved, false) returned _
      and any Folder.load(_, loaded) returned some(found) {
        loaded == name and result == alike.reply_count(saved.page) - alike.reply_count(found.page)
      }
  }

  _lock = @lock()
  record = @load(name) else return 0
  answered = alike.answer(record.page, question, decision) else return 0
  @save(name, Record { ..record, page: answered.page }, withdraws: false)
  answered.count
}
