import system { FakeDisk }

with Fs, Disk, FileInfo, FileControl = FakeDisk.new()

test "a text that was removed is put back, and one that was edited is left alone" {
  out = Folder.create("out")
  _ = out.add("p", record_of(["क", "क"]))
  io.remove("out/text/p.txt")
  _ = out.find("p", "00")
  expect io.read_text("out/text/p.txt") == "क\n"
  io.save("out/text/p.txt", "edited")
  _ = out.find("p", "00")
  expect io.read_text("out/text/p.txt") == "edited"
}

test "a page that stays when it's read again loses the text of a reply that was killed meanwhile" {
  out = Folder.create("out")
  saved = out.add("p", record_of(["३", "८"]))
  var unsaved = copy saved
  unsaved.answer(0, :chosen(1))
  out.prepare_for_text("p", "८\n")
  out.save_text("p", unsaved)

  expect out.add("p", record_of(["३", "८"])) == saved and io.read_text("out/text/p.txt") == "३\n"
}

test "a text whose record was removed is kept when the page is read afresh" {
  out = Folder.create("out")
  _ = out.answer("p", out.add("p", record_of(["३", "८"])), 0, :chosen(1))
  io.remove("out/records/p.json")
  _ = out.add("p", record_of(["३", "८"]))
  expect io.read_text(out.edited_path("p", "८\n")) == "८\n"
}

// The last release put गोरखा on the second row, and kept no sums.
const two_rows = "राम मगर गोरखा\nसीता थापा ७\n"
const moved_down = "राम मगर\nगोरखा सीता थापा ७\n"

fn add_two_rows(out: Folder, text: Str, is_old: Bool) -> Page {
  page = out.add("p", record_of(["राम मगर\n| सीता थापा ८", two_rows, two_rows]))
  io.save("out/text/p.txt", text)
  if is_old { io.remove_tree("out/sums") }
  page
}

test "the last release's line breaks are put right, and any that were made by hand stay" {
  (found, is_old, text) = each(
    (moved_down, true, two_rows),
    (moved_down, false, moved_down),
    ("राम मगर\nगोरखा\nसीता थापा ७\n", true, "राम मगर\nगोरखा\nसीता थापा ७\n"),
  )

  out = Folder.create("out")
  _ = add_two_rows(out, found, is_old)
  _ = out.find("p", "00")
  expect io.read_text("out/text/p.txt") == text
}

test "an answer doesn't take the last release's line breaks for a correction by hand" {
  out = Folder.create("out")
  page = add_two_rows(out, moved_down, is_old: true)
  _ = out.answer("p", page, page.open_doubts()[0], :chosen(1))
  expect io.read_text("out/text/p.txt") == two_rows and not io.exists("out/edited")
}
