// Gives one decision to all of a page's waiting passages that put the same question.
import ./answers { Answer, settles }
import ./decision { Decision }
import ./numbers
import ./page { Page }
import ./readings { Word, agree, same_words }
import ./splitting { Written }
import ./transcript { Transcript }
import ./typing { UnreadWord }
import ./vote

// Each reader's words for a passage, without its place on a page.
pub data Question { readers: List<Text>, versions: List<List<Word>> }
  where readers.size == versions.size

pub fn Question.of(page: Page, stretch: Size) -> Question {
  claim result.readers == page.readings.map(reading => reading.reader)
  claim result.versions == page.versions(stretch)

  Question {
    readers: page.readings.map(reading => reading.reader),
    versions: page.versions(stretch),
  }
}

fn Question.is_like(self, other: Question) -> Bool {
  @readers == other.readers
    and every reader in 0..@readers.size { agree(@versions[reader], other.versions[reader]) }
}

pub spec fn is_waiting_for(question: Question, page: Page, stretch: Size) -> Bool {
  page.answers[stretch] is none
    and page.doubt(stretch) is not none
    and page.readings.size == question.readers.size
    and every at, reading in page.readings {
      reading.reader == question.readers[at]
        and same_words(question.versions[at], page.versions(stretch)[at])
    }
}

fn waiting(page: Page, question: Question) -> List<Size> {
  claim every stretch in result {
    stretch < page.stretch_count() and is_waiting_for(question, page, stretch)
  }

  claim every stretch in 0..page.stretch_count() {
    if is_waiting_for(question, page, stretch) { result.has(stretch) }
  }

  claim is_rising(result)

  var found = List<Size>()
  for stretch, given in page.answers {
    if given is not none or page.doubt(stretch) is none { continue }
    if question.is_like(Question.of(page, stretch)) { found.push(stretch) }
  }

  found
}

spec fn is_rising(stretches: [Size]) -> Bool {
  every later in 0..stretches.size {
    every earlier in 0..later { stretches[earlier] < stretches[later] }
  }
}

pub spec fn reply_count(page: Page) -> Int { page.answers.count(given => given is not none) }

pub data Answered { page: Page, count: Size }

// A passage stays waiting if the decision would be refused there, or would settle a number that the
// clerk hasn't seen. Returns none if they all do.
pub fn answer(page: Page, question: Question, decision: Decision) -> Answered? {
  claim if result is some(answered) {
    answered.page.readings == page.readings
      and answered.page.cuts == page.cuts
      and every stretch, earlier in page.answers {
        answered.page.answers[stretch] == earlier or is_waiting_for(question, page, stretch)
      }
  }

  claim if result is some(answered) {
    answered.count == reply_count(answered.page) - reply_count(page)
  }

  claim if result is some(answered) {
    every stretch, earlier in page.answers {
      if vote.has_number(page.versions(stretch)) {
        settles(answered.page.answers[stretch]) == settles(earlier)
      }
    }
  }

  claim if result is some(answered) { not readings.is_blank(transcript.text_of(answered.page)) }

  alike = waiting(page, question)
  reached = if decision is :set_aside { alike } else { without_numbers(page, alike) }
  given = decision.answer_for(page, try reached.first()) catch UnreadWord(_) { return none }
  stretches = if given is :typed(_) { without_typed_numbers(page, reached, given) } else { reached }

  // They all have the same words for now, so one is enough to keep the page from being blank.
  for count in [stretches.size, stretches.size - 1] {
    if count <= 0 { break }
    answered = with_answers(page, stretches[..count], given)
    if not readings.is_blank(transcript.text_of(answered)) {
      return Answered { page: answered, count }
    }
  }

  none
}

// This goes by each passage's own words, since a sign is only part of a number beside digits.
fn without_numbers(page: Page, stretches: [Size]) -> List<Size> {
  claim if is_rising(stretches) { is_rising(result) }
  claim every stretch in result {
    stretches.has(stretch) and not vote.has_number(page.versions(stretch))
  }

  stretches.filter(stretch => not vote.involves_number(page.versions(stretch)))
}

// Leaves out the stretches where the typed words would make a number, as पाँच does anywhere, and %
// does beside digits.
fn without_typed_numbers(page: Page, stretches: [Size], typed: Answer) -> List<Size> {
  proved require is_rising(stretches)
  proved require every stretch in stretches {
    stretch < page.answers.size and page.answers[stretch] is none
  }

  claim is_rising(result) and every stretch in result { stretches.has(stretch) }

  Transcript { words, starts } = Transcript.of(with_answers(page, stretches, typed))
  written = words.map(word => Written { text: word.text, line: word.line })

  // This goes by the text as it would be saved, which has no more gaps to close.
  is_number = numbers.find(written, printed: written)
  stretches.filter(stretch => not is_number[starts[stretch]..starts[stretch + 1]].has(true))
}

fn with_answers(take page: Page, stretches: [Size], given: Answer) -> Page {
  proved require is_rising(stretches)
  proved require every stretch in stretches {
    stretch < page.answers.size and page.answers[stretch] is none
  }

  claim result.readings == old page.readings and result.cuts == old page.cuts
  claim every stretch, earlier in old page.answers {
    result.answers[stretch] == if stretches.has(stretch) { some(given) } else { earlier }
  }

  claim reply_count(result) == reply_count(old page) + stretches.size

  for stretch in stretches {
    // allow(slow-guard): it only goes through the words of this one passage.
    page.answer(stretch, given)
  }

  page
}
