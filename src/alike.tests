import ./helpers { Token, generated_readings, page_of, readings_of }
import ./readings { Reading }

fn first_question(page: Page) -> Question { Question.of(page, page.open_doubts()[0]) }

// How many passages take the decision, and the text that results.
fn outcome(page: Page, question: Question, decision: Decision) -> (Int, Text)? {
  answered = try answer(page, question, decision)
  (answered.count, transcript.text_of(answered.page))
}

test "passages are alike whatever stands around them, and wherever their lines break" {
  question = first_question(page_of(["यो सूचना जारी", "यो", "यो"]))
  page = page_of(["सूचना\nजारी भयो", "भयो", "भयो"])
  expect outcome(page, question, :chosen(0)) == (1, "सूचना\nजारी भयो\n")
}

test "words are compared as in the vote, and each page keeps its own encoding" {
  question = first_question(page_of(["\u{95b}िला", "जिला"]))
  page = page_of(["ज\u{93c}िल ा", "जिला"])
  expect outcome(page, question, each(Decision.chosen(0), :typed("\u{95b}िला")))
    == (1, "ज\u{93c}िला\n")
}

test "passages aren't alike if a word, a reader or the readers' order differs" {
  question = first_question(page_of(["क", "ग"]))
  [a, b, c] = readings_of(["क", "ग", "ग"]) else panic("there are three")
  all = each(
    readings_of(["क", "घ"]),
    readings_of(["ग", "क"]),
    readings_of(["ग", "क"]).reversed(),
    [b, a],
    [a, c],
    [a, b, c],
    [a],
  )

  page = Page.combine(all) else panic("it has readings")
  expect answer(page, question, :chosen(1)) is none
}

test "a passage that the vote settled isn't waiting, even if it's alike" {
  page = page_of(["१५ , दिन , भित्र", "१५ दिन भित्र", "१५ दिन भित्र"])
  expect first_question(page).is_like(Question.of(page, 3))
  expect outcome(page, first_question(page), :chosen(0)) is none
  expect outcome(page, first_question(page), :set_aside) == (1, "१५ दिन भित्र\n")
}

test "a passage that has been answered or set aside stays as it is" {
  var page = page_of(["क मा क", "ग मा ग"])
  earlier = each(Decision.chosen(0), :typed("मा"), :set_aside).answer_for(page, 0)
  page.answer(0, earlier)
  answered = answer(page, first_question(page), each(Decision.chosen(1), :typed("ग"), :set_aside))
    else panic("one is waiting")
  expect answered.count == 1 and answered.page.answers[0] == earlier
}

test "a typed word has to have been read on each page that takes it" {
  question = first_question(page_of(["वडा क", "वडा ग"]))
  expect answer(page_of(["कित्ता क", "कित्ता ग"]), question, :typed("वडा ग")) is none
  expect outcome(page_of(["क मा क वडा", "ग मा ग वडा"]), question, :typed("वडा // ग"))
    == (2, "वडा\nग मा वडा\nग वडा\n")
}

test "the passage that would leave its page blank stays waiting" {
  page = page_of(["सूचना । । । सूचना | | | सूचना", "सुचना । । । सुचना | | | सुचना"])
  expect outcome(page, first_question(page), :typed("")) == (2, "। । । | | | सूचना\n")
  expect answer(page_of(["सूचना", "सुचना"]), first_question(page), :typed("")) is none
}

test "no kind of number is settled unseen, whichever reader has it, but it can be set aside" {
  var versions: List<Text> = ["यो", "को", "जो"]
  versions[each(0..3)] = each("५", "रु.500", "½", "पाँच", "तीनमहिने", "छ", "ten")
  page = page_of(versions.map(word => "वडा {word} हो"))
  decision = each(Decision.chosen(0), :chosen(2), :typed(""), :typed("वडा"), :set_aside)
  expect (answer(page, first_question(page), decision) is none) == (decision is not :set_aside)
}

test "signs are only kept waiting where they're part of a number" {
  page = page_of(["वडा - मा १० - हो - यो", "वडा % मा १० % हो % यो"])
  question = Question.of(page, page.open_doubts()[each(0..3)])
  expect outcome(page, question, :chosen(1)) == (2, "वडा % मा १० - हो % यो\n")
}

test "typing doesn't put a number in a passage that isn't shown" {
  page = page_of(["पाँच % छ हो यो ।\nब्याज १० यो हो", "पाँच % छ हो जो ।\nब्याज १० जो हो"])
  (typed, text) = each(
    ("पाँच", none),
    ("%", "पाँच % छ हो % ।\nब्याज १० यो हो\n"),
    ("छ", "पाँच % छ हो छ ।\nब्याज १० यो हो\n"),
    ("हो ।", "पाँच % छ हो हो । ।\nब्याज १० हो । हो\n"),
  )

  expect outcome(page, first_question(page), :typed(typed))?.1 == text
}

// The slow way: the clerk gives the same reply to each passage, and skips it if that's refused, or
// if it would settle a number.
fn one_by_one(take page: Page, shown: Size, decision: Decision) -> Answered? {
  var count = 0
  for stretch in page.open_doubts() {
    if page.is_set_aside(stretch) or keys(page, stretch) != keys(page, shown) { continue }
    is_number =
      page.doubt(stretch) == :number or page.versions(stretch)[0].any(word => word.is_number)
    if is_number and decision is not :set_aside { continue }
    given = decision.answer_for(page, stretch) catch UnreadWord(_) { continue }
    var tried = page
    tried.answer(stretch, given)
    if readings.is_blank(transcript.text_of(tried)) { continue }
    if given is :typed(_) and has_number_in_text(tried, stretch) { continue }
    page = tried
    count += 1
  }

  if count > 0 { Answered { page, count } } else { none }
}

// Whether a reader that printed the page's text would have a number in this passage.
fn has_number_in_text(page: Page, stretch: Size) -> Bool {
  Transcript { words, starts } = Transcript.of(page)
  written = words.map(word => Written { text: word.text, line: word.line })
  reading = Reading.with_words("", transcript.text_of(page), written, closes_gaps: false)
    else panic("those are its words")
  reading.words[starts[stretch]..starts[stretch + 1]].any(word => word.is_number)
}

fn keys(page: Page, stretch: Size) -> List<List<Text>> {
  page.versions(stretch).map(version => version.map(word => word.key))
}

type Phrase = List<Token> where it.size <= 4

test "answering them all is the same as answering each" (
  phrases: (Phrase, Phrase, Phrase),
  typed: Phrase,
) {
  outputs = [phrases.0, phrases.1, phrases.2].map(phrase => {
    List.filled(3, phrase + [Token.danda, :danda, :danda]).flat_map(part => part)
  })

  page = Page.combine(generated_readings(outputs)) else return
  passage = typed.map(token => if token is :line_break { "//" } else { token.text }).join(" ")
  for shown in page.open_doubts() {
    for decision in [Decision.chosen(page.readings.size - 1), :typed(passage), :set_aside] {
      expect answer(page, Question.of(page, shown), decision) == one_by_one(page, shown, decision)
    }
  }
}
