import ./helpers { readings_of }

fn words_of(text: Str) -> List<Word> { readings_of([text])[0].words }

test "words are split at any space, and know their lines" {
  words = words_of("\u{feff}जिल्ला\u{a0}प्रशासन\r\n\n  कार्यालय \n\u{c}")
  expect words.map(word => "{word.line}:{word.text}") == ["0:जिल्ला", "0:प्रशासन", "2:कार्यालय"]
}

test "output with no letter or digit isn't a reading" {
  expect Reading.of("a", each("", " \n", "\u{c}", "\u{feff}", "\u{200b}\u{0}", ". | ।")) is none
}

test "a mark that strayed stays with its letter" {
  expect words_of("सूचन ा जार ी \u{0902}").map(word => word.text) == ["सूचन ा", "जार ी \u{0902}"]
}

test "two encodings of a letter agree, and each keeps its own" {
  composed = words_of("\u{95b}िला")
  expect agree(composed, words_of("\u{91c}\u{93c}िला"))
  expect joined(composed) == "\u{95b}िला"
}

test "line breaks don't matter to agreement, but marks do" {
  expect agree(words_of("दिन भित्र"), words_of("दिन\nभित्र\n"))
  expect not agree(words_of("दिन भित्र"), words_of(each("दीन भित्र", "दिन", "दिनभित्र")))
}

test "a reading has all of its text's words, and no others" (text: Text) {
  reading = Reading.of("a", "क {text}") else panic("it has a letter")
  expect unicode.words(joined(reading.words)) == unicode.words("क {text}")
}

test "numbers are digits, number words and the punctuation beside digits" {
  found = words_of("दर १२ . ५ वा पाँच हजार हो ।\n७ गते").filter(word => word.is_number)
  expect joined(found) == "१२ . ५ पाँच हजार ७"
}

test "a word may be invisible" { expect words_of("क \u{feff}").size == 2 }
