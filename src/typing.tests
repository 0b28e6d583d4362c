import ./helpers { Token, generated_readings, page_of }
import ./record { Record }
import ./splitting
import ./transcript

// The page's text, once these are typed for its first doubts.
fn after_typing(outputs: [Text], passages: [Str]) -> Text {
  var page = page_of(outputs)
  for passage in passages {
    stretch = page.open_doubts()[0]
    page.answer(stretch, :typed(parse(page, stretch, passage)))
  }

  transcript.text_of(page)
}

test "a word can come from anywhere on the page, but has to be whole" {
  outputs: List<Text> = ["यो सूचना वडा ३ हो।", "यो सुचना वडा ८ हो।", "यो सूचना वडा ३ हो।"]
  expect after_typing(outputs, [" सुचना\u{a0}८\t३  यो "]) == "यो सूचना वडा सुचना ८ ३ यो हो।\n"
  word = each("सूचन", "हो", "योसूचना", "///", "//यो", "3")
  expect after_typing(outputs, ["वडा {word} ९"]) fails UnreadWord { .. }
}

test "a word with a digit has to be in the passage, with or without joiners" {
  outputs: List<Text> = ["नं.५ र वडा ३", "नं.५ र वडा ८"]
  expect after_typing(outputs, ["३ नं.५ ९"]) fails UnreadWord { text: "नं.५" }
  expect after_typing(outputs, ["नं.\u{200d}५"]) fails UnreadWord { text: "नं.\u{200d}५" }
  expect after_typing(["३ र वडा ३\u{200c}", "३ र वडा ८"], ["३"]) == "३ र वडा ३\u{200c}\n"
}

test "the text gets the first match as it's encoded, and joiners only differ if they have to" {
  (a, b, typed, used) = each(
    ("\u{95b}", "ज\u{93c}", "ज\u{93c}", "\u{95b}"),
    ("ज\u{93c} \u{95b}", "\u{95b}", "\u{95b}", "ज\u{93c}"),
    ("र्\u{200d}य", "र्य", "र्य", "र्य"),
    ("र्य", "र्\u{200d}य", "र्\u{200d}य", "र्\u{200d}य"),
    ("र्\u{200c}य", "र्\u{200d}य", "र्य", "र्\u{200c}य"),
    ("क", "र्य", "र्\u{200c}\u{200d}य", "र्य"),
    ("क", "न\u{200d}\u{93c}", "\u{929}", "न\u{200d}\u{93c}"),
  )

  expect after_typing(["३ वडा मा {a}", "८ वडा मा {b}"], [typed]).starts_with("{used} वडा")
}

test "no other invisible character is overlooked" {
  expect after_typing(["क\u{200b}ख", "ग"], ["कख"]) fails UnreadWord { .. }
}

test "a typed mark joins the word before it, as a reader's does" {
  outputs: List<Text> = ["५ ा सूचना", "६ सूचना"]
  expect after_typing(outputs, [each("सूचन ा ५ ा", "सूचना ५  ा")]) == "सूचना ५ ा सूचना\n"
  expect after_typing(outputs, ["सूचन // ा"]) == "सूचना सूचना\n"
  expect after_typing(outputs, [each("५", "ा")]) fails UnreadWord { .. }
}

test "a passage's ends break as the readers have them, unless a break is typed there" {
  (output, typed, text) = each(
    ("यो _ हो", "३ ८", "यो ३ ८ हो"),
    ("यो\n_\n\nहो", "३ ८", "यो\n३ ८\n\nहो"),
    ("यो _ हो", "३ // ८ // // // ३", "यो ३\n८\n\n३ हो"),
    ("यो _ हो", "// ३", "यो\n३ हो"),
    ("यो _ हो र", "३ //", "यो ३\nहो र"),
    ("यो\n_\n\nहो", "// ३ //", "यो\n३\nहो"),
    ("_", "// // ३ // //", "३"),
    ("यो _ हो", "", "यो हो"),
    ("यो _\nहो", "", "यो\nहो"),
    ("यो _ हो", "//", "यो\nहो"),
    ("यो\n_\nहो", "", "यो\n\nहो"),
    ("यो\n_\nहो", "//", "यो\nहो"),
  )

  expect after_typing([output.replace("_", "३"), output.replace("_", "८")], [typed]) == "{text}\n"
}

test "a break that two passages both type where they meet is one break" {
  expect after_typing(["३ १५ दिन", "८ १६ दिन"], ["८ //", "// १५"]) == "८\n१५ दिन\n"
}

// The slow model: a typed word has to be on the page, and in the passage if it has a digit. No
// Token has a joiner or another encoding.
fn is_allowed(page: Page, stretch: Size, text: Str) -> Bool {
  sources = if text.contains("१") {
    page.versions(stretch)
  } else {
    page.readings.map(each => each.words)
  }

  sources.any(words => words.any(word => word.text == text))
}

test "just the words that were read are taken, and they're saved as they were typed" (
  outputs: List<List<Token>>,
  tokens: List<Token>,
) {
  var page = Page.combine(generated_readings(outputs)) else return
  passage = tokens.first_items(each(1, 3, 100)).map(token => token.text).join(" ")
  words = splitting.split(passage).map(word => letters.close_gaps(word.text))
  for stretch in page.open_doubts() {
    refused = words.first_where(word => not is_allowed(page, stretch, word))
    typed = parse(page, stretch, passage.replace("\n", "//")) catch e {
      expect refused == e.text
      continue
    }

    expect refused is none and typed.words.map(word => page.word(word).text) == words
    page.answer(stretch, :typed(typed))
  }

  record = Record { scan_sha256: "00", page }
  expect Record.decode(record.encode()) == record
}
