import ./helpers { Gap, readings_of }

fn words_of(text: Str) -> List<Word> { readings_of([text])[0].words }

test "words are split at any space, and know their lines" {
  words = words_of("\u{feff}जिल्ला\u{a0}प्रशासन\r\n\n  कार्यालय \n\u{c}")
  expect words.map(word => "{word.line}:{word.text}") == ["0:जिल्ला", "0:प्रशासन", "2:कार्यालय"]
}

test "output with no letter or digit isn't a reading" {
  expect Reading.of("a", each("", " \n", "\u{c}", "\u{feff}", "\u{200b}\u{0}", ". | ।")) is none
}

// What a command may print that shows no text.
table Unseen    | text: Str {
  reset         | "\u{1b}[0m"
  color         | "\u{1b}[38;5;196m"
  clear_line    | "\r\u{1b}[2K"
  show_cursor   | "\u{1b}[?25h"
  save_cursor   | "\u{1b}7"
  character_set | "\u{1b}(B"
  title         | "\u{1b}]0;page 1\u{7}"
  link          | "\u{1b}]8;;file\u{1b}\\"
  filler        | "\u{3164}"
  joiner        | "\u{200d}"
  page_break    | " \n\u{c}"
}

test "output is a reading just when some text shows" (before: List<Unseen>, after: List<Unseen>) {
  shown = each("", "क", "m", "0")
  output = before.map(part => part.text).join("") + shown + after.map(part => part.text).join("")
  expect (Reading.of("a", output) is none) == shown.is_empty()
}

test "a saved reading can be renewed even if no text shows in it" {
  output = Unseen.reset.text
  saved = Reading.with_words("a", output, [Written { text: output, line: 0 }], closes_gaps: false)
    else panic("the first release saved such readings")
  expect saved.renewed().words == saved.words
}

test "a mark that strayed stays with its letter" {
  expect words_of("सूचन ा जार ी \u{0902}").map(word => word.text) == ["सूचना", "जारी\u{0902}"]
}

test "a mark on the next line joins its letter, and leaves no blank line" {
  words = words_of("यो सूचन\nा हो\nजार\n\nी\nभयो")
  expect words.map(word => word.text) == ["यो", "सूचना", "हो", "जारी", "भयो"]
  expect words_of("यो सूचन\nा\nहो\n\nजारी").map(word => word.line) == [0, 0, 1, 3]
}

test "a mark after a digit or a danda joins that word, and keeps one space" {
  expect words_of("वडा ५  ा हो ।\nी").map(word => word.text) == ["वडा", "५ ा", "हो", "। ी"]
}

test "every Devanagari mark stays with its letter, across any gap" {
  for (first, last) in [
    (0x900, 0x903),
    (0x93a, 0x93c),
    (0x93e, 0x94f),
    (0x951, 0x957),
    (0x962, 0x963),
  ] {
    for code in first..=last {
      mark = Char.of(u32(code)) else panic("it's a character")
      for gap in Gap.all {
        words = words_of("क ख{gap.text}{mark} ग")
        invisible = unicode.words(gap.text).join("")
        expect words.map(word => word.text) == ["क", "ख{invisible}{mark}", "ग"]
      }
    }
  }
}

table Printed | text: Str {
  letter      | "क"
  latin       | "e"
  mark        | "\u{93e}"
  accent      | "\u{301}"
  digit       | "५"
  danda       | "।"
  joiner      | "\u{200d}"
  space       | " "
  line_break  | "\n"
}

fn Printed.shows(self) -> Bool { self is not :joiner | :space | :line_break }

test "a gap is closed just when a mark follows a letter or a mark, and nothing else changes" (
  rest: List<Printed>,
) {
  output = rest + [Printed.letter]
  var expected = ""
  for at, part in output {
    before = output[..at].last_where(other => other.shows())
    after = output[at..].first_where(other => other.shows())
    is_closed = part is :space | :line_break
      and before is some(:letter | :latin | :mark | :accent)
      and after is some(:mark | :accent)
    if not is_closed { expected.add(part.text) }
  }

  words = words_of(output.map(part => part.text).join(""))
  expect joined(words) == expected.words().list().join(" ")
}

test "two encodings of a letter agree, and each keeps its own" {
  composed = words_of("\u{95b}िला")
  expect agree(composed, words_of("\u{91c}\u{93c}िला"))
  expect joined(composed) == "\u{95b}िला"
}

test "line breaks don't matter to agreement, but marks do" {
  expect agree(words_of("दिन भित्र"), words_of("दिन\nभित्र\n"))
  expect not agree(words_of("दिन भित्र"), words_of(each("दीन भित्र", "दिन", "दिनभित्र")))
}

test "a reading has all of its text's words, and no others" (text: Text) {
  reading = Reading.of("a", "क {text}") else panic("it has a letter")
  printed = reading.words.map(word => word.printed).join(" ")
  expect unicode.words(printed) == unicode.words("क {text}")
  expect joined(reading.words).replace(" ", "") == printed.replace(" ", "")
}

test "numbers are digits, number words and the punctuation beside digits" {
  found = words_of("दर १२ . ५ वा पाँच हजार हो ।\n७ गते").filter(word => word.is_number)
  expect joined(found) == "१२ . ५ पाँच हजार ७"
}

test "a word may be invisible" { expect words_of("क \u{feff}").size == 2 }
