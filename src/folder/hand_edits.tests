import system { FakeDisk }

with Fs, Disk, FileInfo, FileControl = FakeDisk.new()

test "a text that was removed is put back, and one that was edited is left alone" {
  out = Folder.create("out")
  _ = out.add("p", record_of(["क", "क"]))
  io.remove("out/text/p.txt")
  _ = out.find("p", "00")
  expect io.read_text("out/text/p.txt") == "क\n"
  io.save("out/text/p.txt", "edited")
  _ = out.find("p", "00")
  expect io.read_text("out/text/p.txt") == "edited"
}

test "a page that stays when it's read again loses the text of a reply that was killed meanwhile" {
  out = Folder.create("out")
  saved = out.add("p", record_of(["३", "८"]))
  var unsaved = copy saved
  unsaved.answer(0, :chosen(1))
  out.prepare_for_text("p", "८\n")
  out.save_text("p", unsaved)

  expect out.add("p", record_of(["३", "८"])) == saved and io.read_text("out/text/p.txt") == "३\n"
}

test "a text whose record was removed is kept when the page is read afresh" {
  out = Folder.create("out")
  _ = out.answer("p", out.add("p", record_of(["३", "८"])), 0, :chosen(1))
  io.remove("out/records/p.json")
  _ = out.add("p", record_of(["३", "८"]))
  expect io.read_text(out.edited_path("p", "८\n")) == "८\n"
}

// Releases before sums/ let the speck put गोरखा on the second row.
const two_rows = "राम मगर गोरखा\nसीता थापा ७\n"
const moved_down = "राम मगर\nगोरखा सीता थापा ७\n"

fn add_two_rows(out: Folder, text: Str, lacks_sums: Bool) -> Page {
  page = out.add("p", record_of(["राम मगर\n| सीता थापा ८", two_rows, two_rows]))
  io.save("out/text/p.txt", text)
  if lacks_sums { io.remove_tree("out/sums") }
  page
}

test "line breaks from before sums/ are put right, and any that were made by hand stay" {
  (found, lacks_sums, text) = each(
    (moved_down, true, two_rows),
    (moved_down, false, moved_down),
    ("राम मगर\nगोरखा\nसीता थापा ७\n", true, "राम मगर\nगोरखा\nसीता थापा ७\n"),
  )

  out = Folder.create("out")
  _ = add_two_rows(out, found, lacks_sums)
  _ = out.find("p", "00")
  expect io.read_text("out/text/p.txt") == text
}

test "an answer doesn't take line breaks from before sums/ for a correction by hand" {
  out = Folder.create("out")
  page = add_two_rows(out, moved_down, lacks_sums: true)
  _ = out.answer("p", page, page.open_doubts()[0], :chosen(1))
  expect io.read_text("out/text/p.txt") == two_rows and not io.exists("out/edited")
}
