// Gives one decision to all of a page's waiting passages that put the same question.
import ./answers { Answer, Typed, TypedWord }
import ./decision { Decision }
import ./numbers
import ./page { Page }
import ./readings { Word, agree }
import ./transcript
import ./typing { UnreadWord }

// Each reader's words for a passage, without its place on a page.
pub data Question { readers: List<Text>, versions: List<List<Word>> }

pub fn Question.of(page: Page, stretch: Size) -> Question {
  Question {
    readers: page.readings.map(reading => reading.reader),
    versions: page.versions(stretch),
  }
}

fn Question.is_like(self, other: Question) -> Bool {
  @readers == other.readers
    and every reader in 0..@readers.size { agree(@versions[reader], other.versions[reader]) }
}

fn waiting(page: Page, question: Question) -> List<Size> {
  page.open_doubts().filter(stretch => {
    page.answers[stretch] is none and question.is_like(Question.of(page, stretch))
  })
}

pub data Answered { page: Page, count: Size }

// A passage stays waiting if the decision would be refused there. Returns none if they all do.
pub fn answer(page: Page, question: Question, decision: Decision) -> Answered? {
  stretches = waiting(page, question)
  first = try stretches.first()
  given = decision.answer_for(page, first) catch UnreadWord(_) { return none }

  // They all have the same words for now, so one is enough to keep the page from being blank.
  for count in [stretches.size, stretches.size - 1] {
    if count == 0 { break }
    answered = with_answers(page, stretches[..count], given)
    if not readings.is_blank(transcript.text_of(answered)) {
      return Answered { page: answered, count }
    }
  }

  none
}

// Takes the answer for the first of the stretches.
fn with_answers(take page: Page, stretches: [Size], given: Answer) -> Page {
  for stretch in stretches {
    page.answer(stretch, moved(given, page, stretches[0], stretch))
  }

  page
}

// The same answer for a passage that's alike. A typed word with a digit has to come from its own
// passage, and finding the words afresh would go through the whole page for each.
fn moved(given: Answer, page: Page, from: Size, to: Size) -> Answer {
  :typed(typed) = given else return given
  words = typed.words.map(word => {
    if not numbers.has_digit(page.word(word).text) { return word }
    TypedWord { ..word, at: word.at - page.cuts[from][word.reader] + page.cuts[to][word.reader] }
  })

  :typed(Typed { ..typed, words })
}
