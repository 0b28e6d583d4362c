// One page: its readings, how they line up, and what the clerk has decided.
import ./answers { Answer, TypedWord, settles }
import ./numbers
import ./readings { Reading, Word, same_spelling, same_words }
import ./stretches { Cut }
import ./vote { Doubt }

pub type Page {
  pub readonly readings: List<Reading>,
  pub readonly cuts: List<Cut>,
  pub readonly answers: List<Answer?>,  // One for each stretch.
}
  claim is_consistent(@readings, @cuts, @answers)

// The cuts go from the start of each reading to its end, so that no word escapes the vote.
fn is_consistent(all: [Reading], cuts: [Cut], answers: [Answer?]) -> Bool {
  1 <= all.size <= 3
    and cuts.size - 1 == answers.size
    and cuts.all(cut => cut.size == all.size)
    and every reader in 0..all.size {
      cuts[0][reader] == 0
        and cuts[answers.size][reader] == all[reader].words.size
        and every at in 0..answers.size {
          cuts[at][reader] <= cuts[at + 1][reader] <= all[reader].words.size
        }
    }
    and every at, given in answers {
      given is not some(answer) or fits(answer, all, cuts[at], cuts[at + 1])
    }
}

// Whether the clerk could give this answer about the stretch between two cuts.
fn fits(answer: Answer, all: [Reading], start: Cut, end: Cut) -> Bool {
  match answer {
    :chosen(reader) => reader < all.size
    :typed(typed) => typed.words.all(word => may_be_typed(word, all, start, end))
    :set_aside => all.size == 1 or not vote.is_agreed(stretches.versions(all, start, end))
  }
}

// A word with a digit has to be in the stretch, since one wrong key could pick up another number.
fn may_be_typed(word: TypedWord, all: [Reading], start: Cut, end: Cut) -> Bool {
  TypedWord { reader, at, .. } = word
  reader < all.size
    and at < all[reader].words.size
    and (start[reader] <= at < end[reader] or not numbers.has_digit(all[reader].words[at].text))
}

// Returns none if the parts don't fit together.
pub fn Page.of(all: [Reading], cuts: [Cut], answers: [Answer?]) -> Page? {
  if not is_consistent(all, cuts, answers) { return none }
  Page { readings: all, cuts, answers }
}

// Returns none if there are no readings.
pub fn Page.combine(all: [Reading]) -> Page? {
  require all.size <= 3
  claim (result is none) == all.is_empty()
  claim if result is some(page) {
    page.readings == all and every answer in page.answers { answer is none }
  }

  if all.is_empty() { return none }
  cuts = stretches.cuts(all)
  Page.of(all, cuts, List.filled(cuts.size - 1, none)) else panic("the cuts cover the readings")
}

pub fn Page.stretch_count(self) -> Size { @answers.size }

pub fn Page.has_same_stretches(self, other: Page) -> Bool {
  @readings == other.readings and @cuts == other.cuts
}

pub fn Page.versions(self, stretch: Size) -> List<List<Word>> {
  require stretch < @stretch_count()
  claim result.size == @readings.size
  claim every reader, reading in @readings {
    result[reader] == reading.words[@cuts[stretch][reader]..@cuts[stretch + 1][reader]]
  }

  stretches.versions(@readings, @cuts[stretch], @cuts[stretch + 1])
}

// Whether or not the clerk has answered it.
pub fn Page.doubt(self, stretch: Size) -> Doubt? {
  require stretch < @stretch_count()

  // An answer can still be changed once the rule that asked for it is retired, as for छ before a
  // danda.
  vote.doubt(@versions(stretch)) else @answers[stretch].map(_ => Doubt.asked_before)
}

pub fn Page.is_set_aside(self, stretch: Size) -> Bool { @answers[stretch] is some(:set_aside) }

spec fn disputes_a_number(versions: [List<Word>]) -> Bool {
  vote.has_number(versions) and not vote.is_unanimous(versions)
}

// The stretches that still need the clerk, including those that are set aside.
pub fn Page.open_doubts(self) -> List<Size> {
  claim every stretch in 0..@stretch_count() {
    if not settles(@answers[stretch]) and disputes_a_number(@versions(stretch)) {
      result.has(stretch)
    }
  }

  claim every stretch in 0..@stretch_count() {
    if not settles(@answers[stretch]) and @doubt(stretch) is not none { result.has(stretch) }
  }

  claim every stretch, answer in @answers {
    if answer is some(:set_aside) { result.has(stretch) }
  }

  claim every stretch in result {
    stretch < @stretch_count()
      and not settles(@answers[stretch])
      and (@readings.size == 1 or not vote.is_unanimous(@versions(stretch)))
  }

  var open = List<Size>()
  for stretch, answer in @answers {
    if not settles(answer) and @doubt(stretch) is not none { open.push(stretch) }
  }

  open
}

// The reader whose version goes in the transcription, unless the clerk has typed one.
pub fn Page.chosen(self, stretch: Size) -> Size {
  require stretch < @stretch_count()
  claim if @answers[stretch] is some(:chosen(reader)) { result == reader }

  if @answers[stretch] is some(:chosen(reader)) { reader } else { vote.best(@versions(stretch)) }
}

pub fn Page.may_type(self, stretch: Size, word: TypedWord) -> Bool {
  may_be_typed(word, @readings, @cuts[stretch], @cuts[stretch + 1])
}

pub fn Page.word(self, typed: TypedWord) -> read Word { @readings[typed.reader].words[typed.at] }

pub fn Page.answer(edit self, stretch: Size, answer: Answer) {
  require stretch < @stretch_count() and fits(answer, @readings, @cuts[stretch], @cuts[stretch + 1])
  claim @answers == (old @answers).with_item_at(stretch, answer)
  claim @readings == old @readings and @cuts == old @cuts

  @answers[stretch] = answer
}

// The harm to rule out: a number that some reader saw is changed or dropped, and nobody is asked.
pub proof fn no_number_changes_unasked(page: Page, stretch: Size, reader: Size) {
  require stretch < page.stretch_count() and reader < page.readings.size
  require not settles(page.answers[stretch]) and not page.open_doubts().has(stretch)
  require any word in page.versions(stretch)[reader] {
    word.is_number
      or numbers.has_digit(word.text)
      or numbers.is_spelled_out(word.text, word.is_before_danda)
  }

  spec seen = page.versions(stretch)[reader]
  spec used = page.versions(stretch)[page.chosen(stretch)]
  claim same_words(used, seen)
  claim every at in 0..seen.size { same_spelling(used[at].text, seen[at].text) } by {
    readings.keys_match_spellings(used[at], seen[at])
  }
}

// Nor may the clerk's typing bring in a number from elsewhere on the page.
pub proof fn typed_digits_were_read_there(page: Page, stretch: Size) {
  require stretch < page.stretch_count()

  claim if page.answers[stretch] is some(:typed(typed)) {
    every word in typed.words {
      if numbers.has_digit(page.word(word).text) {
        page.versions(stretch)[word.reader].has(page.word(word))
      }
    }
  }
}

// Nor may anything go in, or be left out, on one reader's word alone.
pub proof fn nothing_is_settled_alone(page: Page, stretch: Size) {
  require stretch < page.stretch_count()
  require not settles(page.answers[stretch]) and not page.open_doubts().has(stretch)

  spec versions = page.versions(stretch)
  spec used = versions[page.chosen(stretch)]
  claim versions.count(version => same_words(version, used)) >= 2
}
