import random
import ./helpers { Gap, Token, generated_readings, long_words, page_of }
import ./readings { joined }

fn combined(texts: [Text]) -> Text { Transcript.of(page_of(texts)).text() }

test "three flawed readings make one good one" {
  page = page_of([
    "जील्ला प्रशासन कार्यालय\n\nनागरिकता लिन आउनुहोस् ।",
    "जिल्ला प्रशासनकार्यालय\n\nसबैलाई जानकारी गराइन्छ\nनागरिकता लीन आउनुहोस् ।",
    "| जिल्ला प्रशासन कार्यालय\n\nसबैलाई जानकारी गराइन्छ\nनागरिकता लिन आउनुहोस्।",
  ])

  expect page.open_doubts().is_empty()
  expect Transcript.of(page).text()
    == "जिल्ला प्रशासन कार्यालय\n\nसबैलाई जानकारी गराइन्छ\nनागरिकता लिन आउनुहोस् ।\n"
}

test "a missed word or a speck at the start of a line doesn't move its break" {
  whole = "क ख\nग घ"
  expect combined([each("क ख\nघ", "क ख\n| ग घ", "क ख\n~\nग घ"), whole, whole]) == "क ख\nग घ\n"
}

test "lines break where the first reader breaks them" {
  expect combined(["\n\nक\nख ग\n\n\n\nघ\n\n", "क ख\nग घ"]) == "क\nख ग\n\nघ\n"
}

test "text that each reader puts in a different place goes to the clerk" {
  p = "जिल्ला प्रशासन कार्यालय\n"
  q = "सबैलाई जानकारी गराइन्छ भनी लेखिएको\n"
  r = "नागरिकता लिन तुरुन्त यहाँ आउनुहोस्\n"
  page = page_of([p + q + r, q + p + r, q + r + p])
  expect page.open_doubts().any(at => page.versions(at).any(words => words.size == 3))
}

// A generated reading's words, with each stray mark on the one before, unless that has no letters.
fn own_words(text: Str) -> List<Text> {
  var words = List<Text>()
  for piece in text.words() {
    follows_letter = words.last() is some(last) and last is not "१५" | "१६" | "।"
    if piece == Token.stray_mark.text and follows_letter {
      words[words.size - 1].add(piece)
    } else {
      words.push(piece)
    }
  }

  words
}

test "every word comes from a reader, whatever the clerk answers" (
  outputs: List<List<Token>>,
  answers: List<u8>,
) {
  var page = Page.combine(generated_readings(outputs)) else return
  for at, stretch in page.open_doubts().first_items(answers.size) {
    page.answer(stretch, :chosen(Int(answers[at]) % page.readings.size))
  }

  for word in Transcript.of(page).text().words() {
    expect page.readings.any(reading => own_words(reading.text).has(word))
  }
}

test "if two readers agree on the whole page, that's the result" (
  right: List<Token>,
  wrong: List<Token>,
) {
  all = generated_readings(each([wrong, right, right], [right, wrong, right]))
  if all.size < 3 { return }
  page = Page.combine(all) else panic("it has readings")
  expect Transcript.of(page).text().words().map(word => copy word) == own_words(all[2].text)
}

test "a poor first reading doesn't pull apart two that agree" {
  right = "दिन दिनभित्र\nदिनभित्र\n"
  expect combined(["दिन कार्यालय दिनभित्र दिनभित्र दिनभित्र १६", right, right]).words().count() == 3
}

test "a word that one reader found isn't dropped along with its misread neighbor" {
  page = page_of(["यो निवेदन हो", "यो निवेदन हो", "यो निवेद हुँदैन हो"])
  expect page.open_doubts().map(stretch => page.doubt(stretch)) == [:left_out]
}

test "lines that different readers missed aren't run together by a letter that they share" {
  page = page_of(["यो\nभित्र प्रशासन", "यो\nवडा छात्रवृत्ति\nभित्र प्रशासन", "यो\nवडा छात्रवृत्ति"])
  expect page.open_doubts().is_empty() and text_of(page) == "यो\nवडा छात्रवृत्ति\nभित्र प्रशासन\n"
}

test "neighboring lines that the two closest readers each missed are both kept" {
  page = page_of([
    "सूचना\nनेपाल सरकार\nयो नै हो र दिन भित्र आउनु",
    "सूचना\nगृह मन्त्रालय\nयो नै हो र दिन भित्र आउनु",
    "सूचना\nनेपाल सरकार\nगृह मन्त्रालय\nयो नै हो र दीन भीत्र आऊनु",
  ])

  expect text_of(page) == "सूचना\nनेपाल सरकार\nगृह मन्त्रालय\nयो नै हो र दिन भित्र आउनु\n"
  expect page.open_doubts().is_empty()
}

test "whichever lines two readers miss, a third that has them all restores the page" {
  lines = long_words.chunks(each(1, 2, 3)).map(words => words.join(" ") + "\n")
  first = each(0..4)
  second = (first + each(1..4)) % 4
  whole = lines.join("") + "यो नै हो र दिन भित्र आउनु होला\n"

  // Its misspellings make the third the odd one out.
  var texts: List<Text> = [whole.replace(lines[first], ""), whole.replace(lines[second], "")]
  texts.insert(each(0..3), whole.replace("दिन भित्र आउनु होला", "दीन भीत्र आऊनु हौला"))
  page = page_of(texts)
  expect text_of(page) == whole and page.open_doubts().is_empty()
}

test "a word that two readers found isn't outvoted twice, once in each of two places" {
  page =
    page_of(["यो सरकार प्रतिनिधि गराइन्छ गृह", "यो सरकार मन्त्रालय गराइन्छ गृह", "यो प्रतिनिधि मन्त्रालय गृह"])

  expect is_used_or_asked(page, "मन्त्रालय")
}

test "if no word is missed by more than one reader, each is in the text or on the list" {
  words = long_words[each(0, 3, 7)..].first_items(5)

  // Two bits for each word say which reader missed it, and 3 is for nobody.
  for missed in 0..1 << 10 {
    var texts: List<Text> = ["यो", "यो", "यो"]
    for at, word in words {
      for reader in 0..3 {
        if reader != ((missed >> (2 * at)) & 3) { texts[reader].add(" {word}") }
      }
    }

    page = page_of(texts)
    expect words.filter(word => not is_used_or_asked(page, word)) == []
  }
}

fn is_used_or_asked(page: Page, text: Str) -> Bool {
  text_of(page).words().has(text) or page.open_doubts().any(stretch => {
    page.versions(stretch).any(version => version.any(word => word.text == text))
  })
}

// Each is a word or a letter away from several others, at its start, middle or end.
const similar_names: List<Text> = ["राम", "सीता", "रीता", "श्री राम"].flat_map(first => {
  ["", " प्रसाद", " कुमारी"].flat_map(middle => {
    ["मगर", "थापा", "थापा मगर"].map(last => "{first}{middle} {last}")
  })
})

test "if each name in a list is missed by one reader, the text has them all or the clerk is asked" {
  var rng = random.new(each(1, 2, 3))
  for _ in 0..1000 {
    var names = copy similar_names
    rng.shuffle(edit names)
    names.truncate(2 + rng.below(5))

    var texts: List<Text> = List.filled(3, "नामावली\n")
    for name in names {
      missed_by = rng.below(3)
      for reader in 0..3 {
        if reader != missed_by { texts[reader].add("{name}\n") }
      }
    }

    page = page_of(texts)
    if not page.open_doubts().is_empty() { continue }

    // Line breaks aren't voted on, so they don't count.
    words = text_of(page).replace("\n", " ")
    expect names.filter(name => not words.contains(" {name} ")) == []
  }
}

test "a vowel sign that two readers saw isn't dropped because a line broke before it" {
  page = page_of(["यो सूचन\nा हो", "यो सूचन हो", "यो सूचना हो"])
  expect page.open_doubts() == []
  expect page.versions(1).map(words => joined(words)) == ["सूचना", "सूचन", "सूचना"]
  expect Transcript.of(page).text() == "यो सूचना\nहो\n"
}

test "invisible characters before the marks don't keep a reading from lining up" {
  strayed = "य_\u{94b} सूचन_\u{93e} ज_\u{93e}र_\u{940}".replace("_", Gap.invisible.text)
  page = page_of(["यो सूचना जारी", strayed, "यो सूचना जारी"])
  expect page.cuts == [[0, 0, 0], [1, 1, 1], [2, 2, 2], [3, 3, 3]]
}

// Every reader has every mark, so any that's lost or repeated was parted from its letter.
test "wherever the marks stray and whatever the clerk answers, each letter keeps its own" (
  gaps: [[Gap; 4]; 3],
  answers: List<u8>,
) {
  texts = gaps.map(gap => "य{gap[0].text}\u{094b} सूचन{gap[1].text}ा ज{gap[2].text}ार{gap[3].text}ी")
  var page = page_of(texts)
  for at, stretch in page.open_doubts().first_items(answers.size) {
    page.answer(stretch, :chosen(Int(answers[at]) % 3))
  }

  shown = text_of(page).words().map(word => word.chars.filter(c => c is '\u{900}'..='\u{97f}'))
  expect shown == ["यो", "सूचना", "जारी"].map(word => word.char_list())
}

// What one reader makes of a word of a list, and how many line breaks it has after that.
type Fate = kept | missed | misread
data Seen { fate: Fate, breaks: Int }

// No word is damaged by more than one reader. Each may join two rows, or add a break.
fn made_up_list(edit rng: random.Rng, size: Int) -> List<List<Seen>> {
  var all: List<List<Seen>> = [[], [], []]
  for _ in 0..size {
    usual = [0, 0, 1, 1, 2][rng.below(5)]
    damaged_by = rng.below(6)
    for reader in 0..3 {
      fate = if reader == damaged_by { Fate.all[1 + rng.below(2)] } else { Fate.kept }
      all[reader].push(Seen { fate, breaks: if rng.below(4) == 0 { rng.below(3) } else { usual } })
    }
  }

  all
}

// A speck goes on the line of the word before it or after it.
fn printed(edit rng: random.Rng, words: [Text], seen: [Seen], specks: [Text]) -> Text {
  var text = ""
  for at, word in words {
    text.add(match seen[at].fate {
      :kept => word
      :missed => ""
      :misread => "{word}\u{902}"
    })

    gap = separator(seen[at].breaks)
    speck = if rng.below(3) == 0 { rng.choice(specks) else "" } else { "" }
    text.add(if rng.below(2) == 0 { " {speck}{gap}" } else { "{gap}{speck} " })
  }

  text
}

// The slow model of the gap after a word, which knows nothing of specks. It follows the first
// reader that has both words, but one that misread either can't overrule two that didn't.
fn expected_breaks(all: [List<Seen>], at: Int) -> Int {
  having = all.filter(seen => seen[at].fate != :missed and seen[at + 1].fate != :missed)
  exact = having.filter(seen => seen[at].fate == :kept and seen[at + 1].fate == :kept)
  first = having[0][at].breaks
  [one, other] = exact.map(seen => seen[at].breaks)[..] else return first
  first.clamp(min(one, other), max(one, other))
}

test "whatever specks a reader has, each word is on the line that the readers' words give it" {
  var rng = random.new(each(1, 2, 3))
  for _ in 0..500 {
    var words = copy long_words
    rng.shuffle(edit words)
    words.truncate(2 + rng.below(6))
    all = made_up_list(edit rng, words.size)
    specked = rng.below(3)
    texts = List.filled_by(3, reader => {
      specks: List<Text> = if reader == specked { ["|", "~~", "।", "र", "झि", "७"] } else { [] }
      "नामावली\n{printed(edit rng, words, all[reader], specks)}"
    })

    // The clerk picks the first reader that has no speck and no misreading there.
    var page = page_of(texts)
    for stretch in page.open_doubts() {
      versions = page.versions(stretch).map(version => version.map(word => word.text))
      right = words.filter(word => versions.any(version => version.has(word)))
      page.answer(stretch, :chosen(versions.find(right) else panic("nobody is right in {texts}")))
    }

    var expected = copy words[0]
    for at in 1..words.size {
      expected.add("{separator(expected_breaks(all, at - 1))}{words[at]}")
    }

    expect (texts, text_of(page).trim_prefix("नामावली").trim()) == (texts, expected[..])
  }
}

// The text once the clerk has chosen the second reader for every doubt.
fn after_choosing_b(texts: [Text]) -> Text {
  var page = page_of(texts)
  for stretch in page.open_doubts() { page.answer(stretch, :chosen(1)) }
  text_of(page)
}

test "a speck in place of a word doesn't move it, even with just two readers" {
  right = "राम मगर ५००\nसीता थापा\n"
  speck = each("|", "~~", "र", "७")
  specked = each("राम मगर\n_ सीता थापा", "राम मगर ५०० _\nथापा", "राम मगर\n_\nसीता थापा")
  expect after_choosing_b([specked.replace("_", speck), right]) == right
}

test "a misread word still shows where the line breaks, unless two readers know better" {
  (misread, word) = each(("राइ", "राई"), ("५", "६"))
  (first, second, third, used) = each(
    ("\n", " ", "\n", "\n"),
    (" ", "\n", " ", " "),
    ("\n", " ", " ", " "),
    (" ", "\n", "\n", "\n"),
    (" ", "\n\n", "\n", "\n"),
  )

  texts = ["हरि {misread}{first}गीता", "हरि {word}{second}गीता", "हरि {word}{third}गीता"]
  expect after_choosing_b(texts) == "हरि {word}{used}गीता\n"
}

test "a speck with a line to itself neither makes a blank line nor fills one" {
  gap = each("\n", "\n\n")
  third = each("राम मगर{gap}सीता थापा", "राम मगर\n|\nसीता थापा", "राम")
  expect after_choosing_b(["राम मगर\n~\nसीता थापा", "राम मगर{gap}सीता थापा", third])
    == "राम मगर{gap}सीता थापा\n"
  expect after_choosing_b(["राम मगर\n~\nसीता थापा", "राम मगर\nथापा", "राम\nसीता थापा"])
    == "राम मगर\nसीता थापा\n"
}

test "words that only the first reader has don't break a line that the others have whole" {
  whole = "राम मगर ५००\n"
  expect after_choosing_b(["राम मगर\nवडा कार्यालय\n५००", whole, whole]) == whole
}

test "a reader that missed a passage's first word doesn't place it by the second" {
  texts: List<Text> = ["यो जानकारी\n\nसरकार", "यो जानकारी\nसूचना सरकार", "यो जानकारी\nसूचना |"]
  expect after_choosing_b(texts) == "यो जानकारी\nसूचना सरकार\n"
}
