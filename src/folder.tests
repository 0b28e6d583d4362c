import system { FakeDisk }
import ./helpers { page_of }
import ./readings { Reading }

with Fs, Disk, FileInfo, FileControl = FakeDisk.new()

fn record_of(texts: [Text]) -> Record { Record { scan_sha256: "00", page: page_of(texts) } }

test "a page is saved with its text and its doubts" {
  out = Folder.create("out")
  expect out.find("p", "00") is none
  page = out.add("p", record_of(["क", "क"]))
  expect out.find("p", "00") == page
  expect io.read_text("out/text/p.txt") == "क\n"
  expect io.read_text("out/doubts/p.txt") == "0 doubtful passages, read by a, b\n"
}

test "a list that's missing, or that lacks one of the record's doubts, is put right" {
  out = Folder.create("out")
  page = out.add("p", record_of(["तीनमहिने", "छमहिने", "छमहिने"]))
  if each(true, false) {
    io.remove("out/doubts/p.txt")
  } else {
    io.save("out/doubts/p.txt", "0 doubtful passages, read by a, b, c\n")
  }

  expect out.find("p", "00") == page
  expect io.read_text("out/doubts/p.txt").contains("A) a: तीनमहिने")
}

test "a page is only replaced if it was short of readings, and loses none" {
  out = Folder.create("out")
  _ = out.add("p", record_of(["क", "ख"]))
  expect out.add("p", record_of(["ग"])) == page_of(["क", "ख"])
  expect out.add("p", record_of(["ख", "क"])) == page_of(["ख", "क"])
  expect out.add("p", record_of(["क", "ख", "ख"])) == page_of(["क", "ख", "ख"])
  expect out.add("p", record_of(["ग", "ग"])) == page_of(["क", "ख", "ख"])
}

test "other readers' readings don't replace the saved ones unless the page gains a vote" {
  out = Folder.create("out")
  saved = out.add("p", record_of(["राम मगर\nसीता थापा", "राम मगर\nसीता थपा"]))
  others =
    [("c", "राम मगर"), ("d", "राम मगार")].filter_map(((name, text)) => Reading.of(name, text))

  page = Page.combine(others) else panic("it has readings")
  expect out.add("p", Record { scan_sha256: "00", page }) == saved
}

test "a page that the clerk has answered is never replaced" {
  out = Folder.create("out")
  var answered = record_of(["क", "ख"])
  answered.page.answer(0, :chosen(1))
  _ = out.add("p", answered)
  expect out.add("p", record_of(["क", "ख", "क"])) == answered.page
}

test "another scan of the same name, or a damaged record, isn't overwritten" {
  out = Folder.create("out")
  _ = out.add("p", record_of(["क"]))
  expect out.add("p", Record {
    ..record_of(["ख", "ख"]),
    scan_sha256: "11",
  }) fails Conflict.other_scan

  io.save("out/records/p.json", "[")
  expect out.add("p", record_of(["ख", "ख"])) fails Conflict.damaged
  expect io.read_text("out/text/p.txt") == "क\n"
}

test "an answer isn't saved to a page that has since been read again, or removed" {
  out = Folder.create("out")
  seen = out.add("p", record_of(["३", "८"]))
  reread = out.add("p", record_of(["८", "३", "३"]))
  expect out.answer("p", seen, 0, :chosen(1)) fails Conflict.changed
  expect out.find("p", "00") == reread

  io.remove("out/records/p.json")
  expect out.answer("p", reread, 0, :chosen(1)) fails Conflict.changed
}

test "two clerks can't blank a page between them" {
  out = Folder.create("out")
  seen = out.add("p", record_of(["सूचना । । ।", "। । । जारी"]))
  first = out.answer("p", seen, 0, :chosen(1))
  expect out.answer("p", seen, 2, :chosen(0)) fails BlankPage {}
  expect out.find("p", "00") == first
}

test "a repeated decision goes by the saved page, which another clerk may have answered" {
  out = Folder.create("out")
  seen = out.add("p", record_of(["क मा क मा क", "ग मा ग मा ग"]))
  _ = out.answer("p", seen, 2, :chosen(0))
  question = Question.of(seen, 0)
  expect out.answer_alike("p", question, :chosen(1)) == 2
  expect io.read_text("out/text/p.txt") == "ग मा क मा ग\n"
  expect io.read_text("out/doubts/p.txt") == "0 doubtful passages, read by a, b\n"

  io.save("out/text/p.txt", "edited")
  expect out.answer_alike(each("p", "removed"), question, :set_aside) == 0
  expect io.read_text("out/text/p.txt") == "edited"
}
