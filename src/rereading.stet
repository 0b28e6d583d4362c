// Decides whether a page is read again, and which readings it then keeps.
//
// 1. `is_finished`: a page gets another try if failures left it short of a vote, unless the clerk
//    has settled any of it.
// 2. `pool`: that try's readings are joined by the saved ones that have no successor among them.
// 3. `may_replace`: the page keeps either the whole pool or else all of its saved readings.
// 4. `number_changes` and `keeps_numbers` find the numbers that are left out either way, so that
//    the run can warn of them.
import ./answers { settles }
import ./page { Page }
import ./readers { Reader }
import ./readings { Reading, Word, agree }

// False if a reader failed, and another try might get the vote that the page lacks.
pub fn is_finished(page: Page, listed: [Reader]) -> Bool {
  not wants_a_vote(page) or page.readings.size >= listed.size
}

fn wants_a_vote(page: Page) -> Bool {
  readers.wanted(page.readings) > 0 and page.answers.all(answer => not settles(answer))
}

// A reader that only succeeded on an earlier try keeps its vote, if there's room for all such.
pub fn pool(saved: [Reading], fresh: [Reading], listed: [Reader]) -> List<Reading> {
  missing =
    saved.map(reading => reading.renewed()).filter(reading => not has_successor(reading, fresh))
  if fresh.size + missing.size > 3 { return fresh }
  (fresh + missing).sorted_by(reading => {
    listed.find_where(reader => reader.name == reading.reader) else listed.size
  })
}

// Whether one of `later` is by the same reader, or has the same words, and so may be by the same
// command under another name.
fn has_successor(reading: Reading, later: [Reading]) -> Bool {
  later.any(other => other.reader == reading.reader or agree(other.words, reading.words))
}

// The pool has to finish the page, gain it a vote or update its votes, and forget no reader's
// numbers.
pub fn may_replace(saved: Page, pooled: [Reading]) -> Bool {
  claim if result {
    every answer in saved.answers { not settles(answer) }
  }

  finishes = readers.wanted(pooled) == 0
  gains_a_vote = pooled.size > saved.readings.size
  wants_a_vote(saved)
    and (finishes or gains_a_vote or updates_votes(saved.readings, pooled))
    and saved.readings.all(reading => keeps_numbers(pooled, reading))
}

// Whether a try has found something new, and loses no vote. The same output under a new name may be
// from the same command, so that's neither.
fn updates_votes(saved: [Reading], pooled: [Reading]) -> Bool {
  claim if result { saved != pooled }

  has_news = pooled.any(reading => {
    if saved.any(other => other.reader == reading.reader) {
      not saved.any(other => other.reader == reading.reader and other.text == reading.text)
    } else {
      not saved.any(other => other.text == reading.text)
    }
  })

  has_news
    and pooled.size == saved.size
    and saved.all(reading => has_successor(reading.renewed(), pooled))
}

// Whether a page with `kept` can do without this reading, and hide no dispute about a number. One
// of a reader's tries may stand in for another, whatever its numbers.
pub fn keeps_numbers(kept: [Reading], reading: Reading) -> Bool {
  kept.any(other => other.reader == reading.reader)
    or kept.any(other => agree(other.numbers(), reading.numbers()))
}

// All the numbers that a reader had on each of two tries.
pub data NumberChange { reader: Text, before: List<Word>, after: List<Word> }

// Only one of a reader's tries has a vote, so the clerk's list can't show that they differ.
pub fn number_changes(saved: [Reading], pooled: [Reading]) -> List<NumberChange> {
  pooled.filter_map(reading => {
    earlier = try saved.first_where(other => other.reader == reading.reader)
    (before, after) = (earlier.numbers(), reading.numbers())
    if agree(before, after) { return none }
    NumberChange { reader: reading.reader, before, after }
  })
}
