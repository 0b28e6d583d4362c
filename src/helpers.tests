import ./page { Page }
import ./readings { Reading }

// The readers are called a, b and c.
pub fn readings_of(texts: [Text]) -> List<Reading> {
  List.filled_by(texts.size, i => {
    Reading.of(["a", "b", "c"][i], texts[i]) else panic("a test's reading is blank")
  })
}

pub fn page_of(texts: [Text]) -> Page {
  Page.combine(readings_of(texts)) else panic("a test's page has no readings")
}

// A few words that resemble one another, so that generated readings overlap.
pub table Token | text: Str {
  day           | "दिन"
  poor          | "दीन"
  within        | "भित्र"
  run_together  | "दिनभित्र"
  office        | "कार्यालय"
  fifteen       | "१५"
  sixteen       | "१६"
  five          | "पाँच"
  danda         | "।"
  line_break    | "\n"
  stray_mark    | "\u{93e}"
}

// Each has three letters or more, and many have some in common. None is a number.
pub const long_words: List<Text> = """
  नेपाल सरकार मन्त्रालय प्रशासन कार्यालय सदस्य प्रतिनिधि छात्रवृत्ति निवेदन जानकारी गराइन्छ सूचना
  """.words()
  .map(word => copy word)

// What a reader may put between a letter and its mark.
pub table Gap    | text: Str {
  closed         | ""
  space          | " "
  wide           | "\t\u{a0} "
  line_break     | "\n"
  windows_break  | " \r\n"
  blank_line     | "\n\n"
  page_break     | "\n\u{c}"
  line_separator | "\u{2028}"
  joiner         | " \u{200d}"
  invisible      | "\n\u{200b}\u{200c}"
  joiner_first   | "\u{200d} "
  joiner_alone   | " \u{200d} \u{200b}\n"
}

// Leaves out those that are blank, and any after the third.
pub fn generated_readings(outputs: [List<Token>]) -> List<Reading> {
  texts = outputs.map(tokens => tokens.map(token => token.text).join(" "))
  readable = texts.filter(text => Reading.of("", text) is not none)
  readings_of(readable.first_items(3))
}
