// The output folder. For a scan called NAME, it has text/NAME.txt, doubts/NAME.txt,
// records/NAME.json and sums/NAME.txt. Several runs may use it at once.
import codec
import io
import sha256
import ./alike { Question }
import ./answers { Answer, settles }
import ./decision { Decision }
import ./page { Page }
import ./readings
import ./record { Record }
import ./report
import ./rereading
import ./transcript
import ./vote

pub type Folder { top: Path }

pub table Conflict | message: Str {
  damaged          | "its record is damaged, so remove that from records/ to read it again"
  other_scan       | "the folder has a different scan of that name, so rename this one"
  changed          | "someone else has changed this page meanwhile"
}

// An answer would leave the page with no letter or digit.
pub data BlankPage {}

pub fn Folder.create(top: Path) -> Folder {
  io.make_folders("{top}/text")
  io.make_folders("{top}/doubts")
  io.make_folders("{top}/records")
  Folder { top }
}

pub fn Folder.existing(top: Path) -> Folder { Folder { top } }

fn Folder.text_path(self, name: Str) -> Path { "{@top}/text/{name}.txt" }
fn Folder.doubts_path(self, name: Str) -> Path { "{@top}/doubts/{name}.txt" }
fn Folder.record_path(self, name: Str) -> Path { "{@top}/records/{name}.json" }
fn Folder.sums_path(self, name: Str) -> Path { "{@top}/sums/{name}.txt" }

fn Folder.edited_path(self, name: Str, text: [u8]) -> Path {
  "{@top}/edited/{name}.{sum_of(text).first_bytes(8)}.txt"
}

fn sum_of(text: [u8]) -> Text { codec.hex(sha256.sha256(text)) }

fn read_if_there(path: Path) -> List<u8>? {
  io.read(path) catch io.Error { reason: :missing, .. } { return none }
}

// It's only held while files are written, and never while a reader or the clerk is at work.
fn Folder.lock(self) -> io.Lock { io.lock("{@top}/") }

pub fn Folder.names(self) -> List<Text> {
  io.list_names("{@top}/records").filter_map(file => copy file.strip_suffix(".json"))
}

pub fn Folder.load(self, name: Str) -> Record? {
  bytes = try read_if_there(@record_path(name))
  Record.decode(bytes) else fail Conflict.damaged
}

// Returns what's known about this very scan, and makes its files match that.
pub fn Folder.find(self, name: Str, scan_sha256: Str) -> Page? {
  _lock = @lock()
  page = try @page_for(name, scan_sha256)
  @mend(name, page)
  page
}

// Takes the saved page. Its files may be missing, or be from a save that was cut short or an
// earlier release. A text that was corrected by hand is left alone.
fn Folder.mend(self, name: Str, page: Page) {
  text = transcript.text_of(page)
  is_stale = read_if_there(@text_path(name)) is not some(found)
    or (found != text and @own_sums(name, page).has(sum_of(found)))
  if is_stale { @save_text(name, page) }
  @forget_other_texts(name, text)

  listed = read_if_there(@doubts_path(name)) else []
  if listed != report.doubt_list(page) { @save_doubts(name, page) }
}

fn Folder.page_for(self, name: Str, scan_sha256: Str) -> Page? {
  record = try @load(name)
  if record.scan_sha256 != scan_sha256 { fail Conflict.other_scan }

  // The run that wrote it may have been stopped before its sync.
  io.sync_parent(@record_path(name))
  record.page
}

// Saves a page that has just been read, unless the one that's there should stay. Returns the one
// that's kept.
pub fn Folder.add(self, name: Str, record: Record) -> Page {
  claim before Folder.save(_, saved_name, _, withdraws) {
    saved_name == name
      and not withdraws
      and last Folder.load(self, name) returned found
      and if found is some(earlier) {
        every answer in earlier.page.answers { not settles(answer) }
      }
  }

  // What was set aside is only asked afresh if the readings have changed.
  claim before Folder.save(_, _, saved, _) {
    last Folder.load(self, name) returned found
      and if found is some(earlier) { earlier.page.readings != saved.page.readings }
  }

  // No reader's numbers are forgotten because it failed, or wasn't called, on a later try.
  claim before Folder.save(_, _, saved, _) {
    last Folder.load(self, name) returned found
      and if found is some(earlier) {
        every reading in earlier.page.readings {
          rereading.keeps_numbers(saved.page.readings, reading)
        }
      }
  }

  _lock = @lock()
  if @page_for(name, record.scan_sha256) is some(earlier) {
    stays = not rereading.may_replace(earlier, record.page.readings)
    for change in rereading.number_changes(earlier.readings, record.page.readings) {
      report.problem(name, report.changed_numbers(change, stays))
    }

    if stays {
      // A reply may have been cut short while the readers were at work.
      @mend(name, earlier)
      return earlier
    }
  }

  @save(name, record, withdraws: false)
  record.page
}

// Saves the clerk's answer, provided that the question is still as it was in `seen`. Returns the
// page as it now is, with any answers that others have given.
pub fn Folder.answer(self, name: Str, seen: Page, stretch: Size, answer: Answer) -> Page {
  claim if succeeds { Folder.save returned _ }

  // It saves the record that it found with this one answer changed, and never overwrites an answer
  // that the clerk hasn't seen.
  claim before Folder.save(_, saved_name, saved, withdraws) {
    saved_name == name
      and last Folder.load(self, name) returned some(found)
      and found.page.readings == seen.readings
      and found.page.cuts == seen.cuts
      and found.page.answers[stretch] == seen.answers[stretch]
      and saved.page.readings == found.page.readings
      and saved.page.cuts == found.page.cuts
      and saved.page.answers == found.page.answers.with_item_at(stretch, answer)
      and withdraws == (answer is :set_aside and settles(found.page.answers[stretch]))
  }

  claim before Folder.save(_, _, saved, _) { not readings.is_blank(transcript.text_of(saved.page)) }
  claim if fails BlankPage { Folder.save never called }

  _lock = @lock()
  var record = @load(name) else fail Conflict.changed
  is_same_page = record.page.has_same_stretches(seen)
  if not is_same_page or record.page.answers[stretch] != seen.answers[stretch] {
    fail Conflict.changed
  }

  // allow(slow-guard): it only goes through the words of this one passage.
  record.page.answer(stretch, answer)

  // This goes by the record and not by `seen`, since another clerk may have emptied the rest.
  if readings.is_blank(transcript.text_of(record.page)) { fail BlankPage {} }
  @save(name, record, withdraws: settles(seen.answers[stretch]) and not settles(answer))
  record.page
}

// Gives the clerk's decision to this page's waiting passages that put the same question. Returns
// how many of them it saved an answer for.
pub fn Folder.answer_alike(self, name: Str, question: Question, decision: Decision) -> Size {
  // Nothing that has been answered or set aside is changed.
  claim before Folder.save(_, saved_name, saved, withdraws) {
    saved_name == name
      and not withdraws
      and last Folder.load(self, name) returned some(found)
      and saved.page.readings == found.page.readings
      and saved.page.cuts == found.page.cuts
      and every stretch, earlier in found.page.answers {
        earlier is none or saved.page.answers[stretch] == earlier
      }
  }

  claim before Folder.save(_, _, saved, _) {
    last Folder.load(self, name) returned some(found)
      and every stretch, earlier in found.page.answers {
        saved.page.answers[stretch] == earlier
          or alike.is_waiting_for(question, found.page, stretch)
      }
  }

  // The clerk hasn't seen these passages, so no reader's number in them is settled.
  claim before Folder.save(_, _, saved, _) {
    last Folder.load(self, name) returned some(found)
      and every stretch, earlier in found.page.answers {
        if vote.has_number(found.page.versions(stretch)) {
          settles(saved.page.answers[stretch]) == settles(earlier)
        }
      }
  }

  claim before Folder.save(_, _, saved, _) { not readings.is_blank(transcript.text_of(saved.page)) }

  // The count is of the replies that the saved record has gained.
  claim if succeeds { (result == 0) == (Folder.save never called) }
  claim if succeeds and result > 0 {
    last Folder.save(self, name, saved, false) returned _
      and any Folder.load(_, loaded) returned some(found) {
        loaded == name and result == alike.reply_count(saved.page) - alike.reply_count(found.page)
      }
  }

  _lock = @lock()
  record = @load(name) else return 0
  answered = alike.answer(record.page, question, decision) else return 0
  @save(name, Record { ..record, page: answered.page }, withdraws: false)
  answered.count
}

fn Folder.save(self, name: Str, record: Record, withdraws: Bool) {
  claim if succeeds { Folder.save_text(self, name, record.page) returned _ }
  claim if succeeds { Folder.save_record(self, name, record) returned _ }

  text = transcript.text_of(record.page)
  {
    @prepare_for_text(name, text)
    @save_files(name, record, withdraws)
    @forget_other_texts(name, text)
  } catch e {
    // If this fails too, the next read does it, and the first failure is the one to report.
    @mend_from_record(name) catch _ {}
    fail e
  }
}

fn Folder.mend_from_record(self, name: Str) {
  record = @load(name) else return
  io.sync_parent(@record_path(name))
  @mend(name, record.page)
}

// After a crash partway through, the old record stands and the work is done again. The text goes
// first, so that an old text is never left beside a list that says it has no doubts. But if an
// answer is withdrawn the text goes last, so that it keeps the answer until the passage is in doubt
// again.
fn Folder.save_files(self, name: Str, record: Record, withdraws: Bool) {
  claim if succeeds { Folder.save_text(self, name, record.page) returned _ }
  claim if succeeds { Folder.save_record(self, name, record) returned _ }
  claim before Folder.save_doubts(_, _, _) {
    withdraws or Folder.save_text(self, name, record.page) returned _
  }

  claim before Folder.save_text(_, _, _) {
    if withdraws { Folder.save_record(self, name, record) returned _ }
  }

  claim before Folder.save_record(_, _, _) {
    Folder.save_doubts(self, name, record.page) returned _
  }

  if not withdraws { @save_text(name, record.page) }
  @save_doubts(name, record.page)
  @save_record(name, record)
  if withdraws { @save_text(name, record.page) }
}

fn Folder.save_text(self, name: Str, page: Page) {
  claim if succeeds { io.save returned _ }
  claim before io.save(path, text, is_durable) {
    path == @text_path(name)
      and is_durable
      and transcript.has_only_printed_words(page, text)
      and transcript.has_chosen_words(page, text)
  }

  io.save(@text_path(name), transcript.text_of(page))
}

fn Folder.save_doubts(self, name: Str, page: Page) {
  claim if succeeds { io.save returned _ }
  claim before io.save(path, list, _) {
    path == @doubts_path(name) and list == report.doubt_list(page)
  }

  io.save(@doubts_path(name), report.doubt_list(page))
}

fn Folder.save_record(self, name: Str, record: Record) {
  claim if succeeds { io.save returned _ }
  claim before io.save(path, bytes, is_durable) {
    path == @record_path(name) and is_durable and bytes == record.encode()
  }

  io.save(@record_path(name), record.encode())
}

// A correction by hand can be just what another answer would give, so only a note tells it from a
// text that a failed save left. sums/ has the SHA-256 of each text that this program may have left
// there. Unless a save is unfinished, that's only the saved page's.
fn Folder.own_sums(self, name: Str, saved: Page) -> List<Text> {
  var sums: List<Text> = if read_if_there(@sums_path(name)) is some(noted) {
    noted.utf8_lossy().words().map(sum => copy sum)
  } else {
    [sum_of(transcript.text_of_earlier_release(saved))]
  }

  sums.push_unique(sum_of(transcript.text_of(saved)))
  sums
}

// Makes sure that whichever text a failure leaves, it's known for what it is.
fn Folder.prepare_for_text(self, name: Str, text: Str) {
  found = read_if_there(@text_path(name))
  if found is some(same) and same == text { return }

  var sums = if @load(name) is some(record) { @own_sums(name, record.page) } else { [] }
  if found is some(other) and not sums.has(sum_of(other)) { @keep_hand_edit(name, other) }
  sums.push_unique(sum_of(text))
  @save_sums(name, sums, is_durable: true)
}

// Takes the saved page's text. From here on, any other is a correction by hand.
fn Folder.forget_other_texts(self, name: Str, text: Str) {
  sum = sum_of(text)
  if read_if_there(@sums_path(name)) is some(noted) and noted == "{sum}\n" { return }

  // A power cut mustn't bring back a text that has been forgotten. It may bring back the note.
  io.sync_parent(@text_path(name))
  @save_sums(name, [sum], is_durable: false)
}

fn Folder.save_sums(self, name: Str, sums: [Text], is_durable: Bool) {
  claim before io.save(path, _, _) { path == @sums_path(name) }

  io.make_folders("{@top}/sums", durable: is_durable)
  io.save(@sums_path(name), sums.map(sum => "{sum}\n").join(""), durable: is_durable)
}

// If no reading is right, the clerk may well correct the text in an editor. That version is copied
// to edited/ before it's replaced.
fn Folder.keep_hand_edit(self, name: Str, edited: [u8]) {
  claim before io.save(path, text, _) { path == @edited_path(name, text) }

  kept = @edited_path(name, edited)
  io.make_folders("{@top}/edited")
  io.save(kept, edited)
  report.problem(name, "its text had been changed, and that version is now {kept.display()}")
}
