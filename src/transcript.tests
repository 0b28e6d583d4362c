import random
import ./helpers { Gap, Token, generated_readings, long_words, page_of }
import ./readings { joined }

fn combined(texts: [Str]) -> Text { Transcript.of(page_of(texts)).text() }

test "three flawed readings make one good one" {
  page = page_of([
    "जील्ला प्रशासन कार्यालय\n\nनागरिकता लिन आउनुहोस् ।",
    "जिल्ला प्रशासनकार्यालय\n\nसबैलाई जानकारी गराइन्छ\nनागरिकता लीन आउनुहोस् ।",
    "| जिल्ला प्रशासन कार्यालय\n\nसबैलाई जानकारी गराइन्छ\nनागरिकता लिन आउनुहोस्।",
  ])

  expect page.open_doubts().is_empty()
  expect Transcript.of(page).text()
    == "जिल्ला प्रशासन कार्यालय\n\nसबैलाई जानकारी गराइन्छ\nनागरिकता लिन आउनुहोस् ।\n"
}

test "a missed word or a speck at the start of a line doesn't move its break" {
  whole = "क ख\nग घ"
  expect combined([each("क ख\nघ", "क ख\n| ग घ", "क ख\n~\nग घ"), whole, whole]) == "क ख\nग घ\n"
}

test "lines break where the first reader breaks them" {
  expect combined(["\n\nक\nख ग\n\n\n\nघ\n\n", "क ख\nग घ"]) == "क\nख ग\n\nघ\n"
}

test "text that each reader puts in a different place goes to the clerk" {
  p = "जिल्ला प्रशासन कार्यालय\n"
  q = "सबैलाई जानकारी गराइन्छ भनी लेखिएको\n"
  r = "नागरिकता लिन तुरुन्त यहाँ आउनुहोस्\n"
  page = page_of([p + q + r, q + p + r, q + r + p])
  expect page.open_doubts().any(at => page.versions(at).any(words => words.size == 3))
}

// A generated reading's words, with each stray mark on the one before, unless that has no letters.
fn own_words(text: Str) -> List<Text> {
  var words = List<Text>()
  for piece in text.words() {
    follows_letter = words.last() is some(last) and last is not "१५" | "१६" | "।"
    if piece == Token.stray_mark.text and follows_letter {
      words[words.size - 1].add(piece)
    } else {
      words.push(piece)
    }
  }

  words
}

test "every word comes from a reader, whatever the clerk answers" (
  outputs: List<List<Token>>,
  answers: List<u8>,
) {
  var page = Page.combine(generated_readings(outputs)) else return
  for at, stretch in page.open_doubts().first_items(answers.size) {
    page.answer(stretch, :chosen(Int(answers[at]) % page.readings.size))
  }

  for word in Transcript.of(page).text().words() {
    expect page.readings.any(reading => own_words(reading.text).has(word))
  }
}

test "if two readers agree on the whole page, that's the result" (
  right: List<Token>,
  wrong: List<Token>,
) {
  all = generated_readings(each([wrong, right, right], [right, wrong, right]))
  if all.size < 3 { return }
  page = Page.combine(all) else panic("it has readings")
  expect Transcript.of(page).text().words().map(word => copy word) == own_words(all[2].text)
}

test "a poor first reading doesn't pull apart two that agree" {
  right = "दिन दिनभित्र\nदिनभित्र\n"
  expect combined(["दिन कार्यालय दिनभित्र दिनभित्र दिनभित्र १६", right, right]).words().count() == 3
}

test "a word that one reader found isn't dropped along with its misread neighbor" {
  page = page_of(["यो निवेदन हो", "यो निवेदन हो", "यो निवेद हुँदैन हो"])
  expect page.open_doubts().map(stretch => page.doubt(stretch)) == [:left_out]
}

test "lines that different readers missed aren't run together by a letter that they share" {
  page = page_of(["यो\nभित्र प्रशासन", "यो\nवडा छात्रवृत्ति\nभित्र प्रशासन", "यो\nवडा छात्रवृत्ति"])
  expect page.open_doubts().is_empty() and text_of(page) == "यो\nवडा छात्रवृत्ति\nभित्र प्रशासन\n"
}

test "neighboring lines that the two closest readers each missed are both kept" {
  page = page_of([
    "सूचना\nनेपाल सरकार\nयो नै हो र दिन भित्र आउनु",
    "सूचना\nगृह मन्त्रालय\nयो नै हो र दिन भित्र आउनु",
    "सूचना\nनेपाल सरकार\nगृह मन्त्रालय\nयो नै हो र दीन भीत्र आऊनु",
  ])

  expect text_of(page) == "सूचना\nनेपाल सरकार\nगृह मन्त्रालय\nयो नै हो र दिन भित्र आउनु\n"
  expect page.open_doubts().is_empty()
}

test "whichever lines two readers miss, a third that has them all restores the page" {
  lines = long_words.chunks(each(1, 2, 3)).map(words => words.join(" ") + "\n")
  first = each(0..4)
  second = (first + each(1..4)) % 4
  whole = lines.join("") + "यो नै हो र दिन भित्र आउनु होला\n"

  // Its misspellings make the third the odd one out.
  var texts: List<Text> = [whole.replace(lines[first], ""), whole.replace(lines[second], "")]
  texts.insert(each(0..3), whole.replace("दिन भित्र आउनु होला", "दीन भीत्र आऊनु हौला"))
  page = page_of(texts.map(text => text[..]))
  expect text_of(page) == whole and page.open_doubts().is_empty()
}

test "a word that two readers found isn't outvoted twice, once in each of two places" {
  page =
    page_of(["यो सरकार प्रतिनिधि गराइन्छ गृह", "यो सरकार मन्त्रालय गराइन्छ गृह", "यो प्रतिनिधि मन्त्रालय गृह"])

  expect is_used_or_asked(page, "मन्त्रालय")
}

test "if no word is missed by more than one reader, each is in the text or on the list" {
  words = long_words[each(0, 3, 7)..].first_items(5)

  // Two bits for each word say which reader missed it, and 3 is for nobody.
  for missed in 0..1 << 10 {
    var texts: List<Text> = ["यो", "यो", "यो"]
    for at, word in words {
      for reader in 0..3 {
        if reader != ((missed >> (2 * at)) & 3) { texts[reader].add(" {word}") }
      }
    }

    page = page_of(texts.map(text => text[..]))
    expect words.filter(word => not is_used_or_asked(page, word)) == []
  }
}

fn is_used_or_asked(page: Page, text: Str) -> Bool {
  text_of(page).words().has(text) or page.open_doubts().any(stretch => {
    page.versions(stretch).any(version => version.any(word => word.text == text))
  })
}

// Each is a word or a letter away from several others, at its start, middle or end.
const similar_names: List<Text> = ["राम", "सीता", "रीता", "श्री राम"].flat_map(first => {
  ["", " प्रसाद", " कुमारी"].flat_map(middle => {
    ["मगर", "थापा", "थापा मगर"].map(last => "{first}{middle} {last}")
  })
})

test "if each name in a list is missed by one reader, the text has them all or the clerk is asked" {
  var rng = random.new(each(1, 2, 3))
  for _ in 0..1000 {
    var names = copy similar_names
    rng.shuffle(edit names)
    names.truncate(2 + rng.below(5))

    var texts: List<Text> = List.filled(3, "नामावली\n")
    for name in names {
      missed_by = rng.below(3)
      for reader in 0..3 {
        if reader != missed_by { texts[reader].add("{name}\n") }
      }
    }

    page = page_of(texts.map(text => text[..]))
    if not page.open_doubts().is_empty() { continue }

    // Line breaks aren't voted on, so they don't count.
    words = text_of(page).replace("\n", " ")
    expect names.filter(name => not words.contains(" {name} ")) == []
  }
}

test "a vowel sign that two readers saw isn't dropped because a line broke before it" {
  page = page_of(["यो सूचन\nा हो", "यो सूचन हो", "यो सूचना हो"])
  expect page.open_doubts() == []
  expect page.versions(1).map(words => joined(words)) == ["सूचना", "सूचन", "सूचना"]
  expect Transcript.of(page).text() == "यो सूचना\nहो\n"
}

test "invisible characters before the marks don't keep a reading from lining up" {
  strayed = "य_\u{94b} सूचन_\u{93e} ज_\u{93e}र_\u{940}".replace("_", Gap.invisible.text)
  page = page_of(["यो सूचना जारी", strayed, "यो सूचना जारी"])
  expect page.cuts == [[0, 0, 0], [1, 1, 1], [2, 2, 2], [3, 3, 3]]
}

// Every reader has every mark, so any that's lost or repeated was parted from its letter.
test "wherever the marks stray and whatever the clerk answers, each letter keeps its own" (
  gaps: [[Gap; 4]; 3],
  answers: List<u8>,
) {
  texts = gaps.map(gap => "य{gap[0].text}\u{094b} सूचन{gap[1].text}ा ज{gap[2].text}ार{gap[3].text}ी")
  var page = page_of(texts.map(text => text[..]))
  for at, stretch in page.open_doubts().first_items(answers.size) {
    page.answer(stretch, :chosen(Int(answers[at]) % 3))
  }

  shown = text_of(page).words().map(word => word.chars.filter(c => c is '\u{900}'..='\u{97f}'))
  expect shown == ["यो", "सूचना", "जारी"].map(word => word.char_list())
}
