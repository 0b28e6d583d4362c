// Writes a page's files in a safe order, and puts them right after a save that was cut short. The
// caller holds the folder's lock.
part of folder

fn Folder.save(self, name: Str, record: Record, withdraws: Bool) {
  claim if succeeds { Folder.save_text(self, name, record.page) returned _ }
  claim if succeeds { Folder.save_record(self, name, record) returned _ }

  @replace_text(name, record.page, () => @save_files(name, record, withdraws)) catch e {
    // If this fails too, the next read does it, and the first failure is the one to report.
    @mend_from_record(name) catch _ {}
    fail e
  }
}

// After a crash partway through, the old record stands and the work is done again. The text goes
// first, so that an old text is never left beside a list that says it has no doubts. But if an
// answer is withdrawn the text goes last, so that it keeps the answer until the passage is in doubt
// again.
fn Folder.save_files(self, name: Str, record: Record, withdraws: Bool) {
  claim if succeeds { Folder.save_text(self, name, record.page) returned _ }
  claim if succeeds { Folder.save_record(self, name, record) returned _ }
  claim before Folder.save_doubts(_, _, _) {
    withdraws or Folder.save_text(self, name, record.page) returned _
  }

  claim before Folder.save_text(_, _, _) {
    if withdraws { Folder.save_record(self, name, record) returned _ }
  }

  claim before Folder.save_record(_, _, _) {
    Folder.save_doubts(self, name, record.page) returned _
  }

  if not withdraws { @save_text(name, record.page) }
  @save_doubts(name, record.page)
  @save_record(name, record)
  if withdraws { @save_text(name, record.page) }
}

fn Folder.save_text(self, name: Str, page: Page) {
  claim if succeeds { io.save returned _ }
  claim before io.save(path, text, is_durable) {
    path == @text_path(name)
      and is_durable
      and transcript.has_only_printed_words(page, text)
      and transcript.has_chosen_words(page, text)
  }

  io.save(@text_path(name), transcript.text_of(page))
}

fn Folder.save_doubts(self, name: Str, page: Page) {
  claim if succeeds { io.save returned _ }
  claim before io.save(path, list, _) {
    path == @doubts_path(name) and list == report.doubt_list(page)
  }

  io.save(@doubts_path(name), report.doubt_list(page))
}

fn Folder.save_record(self, name: Str, record: Record) {
  claim if succeeds { io.save returned _ }
  claim before io.save(path, bytes, is_durable) {
    path == @record_path(name) and is_durable and bytes == record.encode()
  }

  io.save(@record_path(name), record.encode())
}

fn Folder.mend_from_record(self, name: Str) {
  record = @load(name) else return
  io.sync_parent(@record_path(name))
  @mend(name, record.page)
}

// Makes the text and the list match the saved page. They may be missing or out of date.
fn Folder.mend(self, name: Str, saved: Page) {
  @mend_text(name, saved)

  listed = read_if_there(@doubts_path(name)) else []
  if listed != report.doubt_list(saved) { @save_doubts(name, saved) }
}
