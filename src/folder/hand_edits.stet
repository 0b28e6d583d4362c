// Tells this program's own texts from corrections by hand. Mending leaves a correction alone, and
// saving copies it to edited/ first.
//
// A correction can be just what another answer would give, so only a note tells it from a text that
// a failed save left. sums/ has the SHA-256 of each text that this program may have left in text/.
// Unless a save is unfinished, that's only the saved page's.
part of folder

fn Folder.sums_path(self, name: Str) -> Path { "{@top}/sums/{name}.txt" }

fn Folder.edited_path(self, name: Str, text: [u8]) -> Path {
  "{@top}/edited/{name}.{sum_of(text).first_bytes(8)}.txt"
}

fn sum_of(text: [u8]) -> Text { codec.hex(sha256.sha256(text)) }

// Writes the saved page's text in place of one that's missing, or is another of this program's.
fn Folder.mend_text(self, name: Str, saved: Page) {
  text = transcript.text_of(saved)
  is_stale = read_if_there(@text_path(name)) is not some(found)
    or (found != text and @own_sums(name, saved).has(sum_of(found)))
  if is_stale { @save_text(name, saved) }
  @forget_other_texts(name, text)
}

// `write` saves the page's text and record. Until it has, the old and the new text both count as
// this program's.
fn Folder.replace_text(self, name: Str, page: Page, write: fn() fails io.Error) {
  text = transcript.text_of(page)
  @prepare_for_text(name, text)
  write()
  @forget_other_texts(name, text)
}

// A text with any other sum is a correction by hand.
fn Folder.own_sums(self, name: Str, saved: Page) -> List<Text> {
  var sums: List<Text> = if read_if_there(@sums_path(name)) is some(noted) {
    noted.utf8_lossy().words().map(sum => copy sum)
  } else {
    [sum_of(old_releases.text_before_sums(saved))]
  }

  sums.push_unique(sum_of(transcript.text_of(saved)))
  sums
}

// Makes sure that whichever text a failure leaves, it's known for what it is.
fn Folder.prepare_for_text(self, name: Str, text: Str) {
  found = read_if_there(@text_path(name))
  if found is some(same) and same == text { return }

  var sums = if @load(name) is some(record) { @own_sums(name, record.page) } else { [] }
  if found is some(other) and not sums.has(sum_of(other)) { @keep_hand_edit(name, other) }
  sums.push_unique(sum_of(text))
  @save_sums(name, sums, is_durable: true)
}

// Takes the saved page's text. From here on, any other is a correction by hand.
fn Folder.forget_other_texts(self, name: Str, text: Str) {
  sum = sum_of(text)
  if read_if_there(@sums_path(name)) is some(noted) and noted == "{sum}\n" { return }

  // A power cut mustn't bring back a text that has been forgotten. It may bring back the note.
  io.sync_parent(@text_path(name))
  @save_sums(name, [sum], is_durable: false)
}

fn Folder.save_sums(self, name: Str, sums: [Text], is_durable: Bool) {
  claim before io.save(path, _, _) { path == @sums_path(name) }

  io.make_folders("{@top}/sums", durable: is_durable)
  io.save(@sums_path(name), sums.map(sum => "{sum}\n").join(""), durable: is_durable)
}

// If no reading is right, the clerk may well correct the text in an editor. That version is copied
// to edited/ before it's replaced.
fn Folder.keep_hand_edit(self, name: Str, edited: [u8]) {
  claim before io.save(path, text, _) { path == @edited_path(name, text) }

  kept = @edited_path(name, edited)
  io.make_folders("{@top}/edited")
  io.save(kept, edited)
  report.problem(name, "its text had been changed, and that version is now {kept.display()}")
}
