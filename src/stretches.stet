// Cuts aligned readings into stretches, each of which can be voted on by itself.
import ./align { Cell, Column }
import ./letters
import ./lines
import ./readings { Reading, Word, agree }
import ./vote

// A place on the page, as the number of words that come before it in each reading.
pub type Cut = List<Size>

// The first cut is at the start of every reading, and the last is at the end.
pub fn cuts(all: [Reading]) -> List<Cut> {
  var found: List<Cut> = [List.filled(all.size, 0)]
  for column in join_split_words(align.columns(all)) {
    before = found[found.size - 1]
    found.push(List.filled_by(all.size, reader => before[reader] + column.cells[reader].word_count))
  }

  var kept = List<Cut>()
  for at, cut in found {
    is_inside = 0 < at < found.size - 1
    if is_inside
        and continues(versions(all, found[at - 1], cut), versions(all, cut, found[at + 1])) {
      continue
    }

    kept.push(cut)
  }

  join_agreed(all, lines.join_overruled(all, join_misplaced_words(all, kept)))
}

// Makes one stretch of each run that all the readers agree on.
fn join_agreed(all: [Reading], found: [Cut]) -> List<Cut> {
  var kept: List<Cut> = [found[0]], follows_agreed = false
  for at in 1..found.size {
    agreed = vote.is_agreed(versions(all, found[at - 1], found[at]))
    if agreed and follows_agreed { kept.truncate(kept.size - 1) }
    kept.push(found[at])
    follows_agreed = agreed
  }

  kept
}

// Two readers' copies of a word can land in different stretches, and be outvoted one at a time.
// Unless all the readers agree on something in between, those stretches become one, for the clerk.
fn join_misplaced_words(all: [Reading], found: [Cut]) -> List<Cut> {
  var kept: List<Int> = [0]
  var last_outvoted = Map<Text, (Size, Int)>()  // Each word's reader and stretch.
  for at in 0..found.size - 1 {
    stretch = versions(all, found[at], found[at + 1])
    if vote.is_agreed(stretch) { last_outvoted = Map() }
    for (reader, key) in outvoted_words(stretch) {
      if last_outvoted.get(key) is some((other, start)) and other != reader {
        while kept[kept.size - 1] > start { kept.truncate(kept.size - 1) }
      }

      last_outvoted[key] = (reader, at)
    }

    kept.push(at + 1)
  }

  kept.map(at => found[at])
}

// The reader and the key of each word that the vote would drop without asking.
fn outvoted_words(stretch: [List<Word>]) -> List<(Size, Text)> {
  reader = vote.outvoted(stretch) else return []
  used = stretch[vote.best(stretch)]
  stretch[reader]
    .filter(word => word.has_content() and not used.any(other => other.key == word.key))
    .map(word => (reader, word.key))
}

// What each reader has between two cuts.
pub fn versions(all: [Reading], start: [Size], end: [Size]) -> List<List<Word>> {
  claim result.size == all.size
  claim every reader in 0..all.size {
    result[reader] == all[reader].words[start[reader]..end[reader]]
  }

  List.filled_by(all.size, reader => copy all[reader].words[start[reader]..end[reader]])
}

// If one reader splits a word that another runs together, separate votes on the pieces could repeat
// one or lose one. So they share a stretch.
fn join_split_words(columns: [Column]) -> List<Column> {
  var joined = List<Column>()
  for column in columns {
    var current = column
    while joined.last() is some(previous) and shares_a_word(previous, current) {
      current = join(previous, current)
      joined.truncate(joined.size - 1)
    }

    joined.push(current)
  }

  joined
}

// Garbage can match a little better by chance, and this keeps it from joining up without end.
const max_pieces = 8

// Whether some two readers are alike, and more so when the space between these columns is ignored.
fn shares_a_word(a: Column, b: Column) -> Bool {
  both = join(a, b)
  if both.cells.any(cell => cell.word_count > max_pieces) { return false }
  for i in 0..both.cells.size {
    for j in 0..i {
      if distance(a, i, j) == 0 or distance(b, i, j) == 0 { continue }
      apart = distance(a, i, j) + distance(b, i, j)
      unrelated = max(both.cells[i].letters.size, both.cells[j].letters.size) * letters.letter_cost
      together = distance(both, i, j)

      // A word that takes them further apart isn't a piece of its neighbor, and has its own vote.
      is_piece = together <= paired_distance(a, i, j) + paired_distance(b, i, j)
      if is_piece and together < min(apart, unrelated) { return true }
    }
  }

  false
}

fn distance(column: Column, i: Size, j: Size) -> Int {
  letters.distance(column.cells[i].letters, column.cells[j].letters)
}

// It's 0 unless both readers have words there.
fn paired_distance(column: Column, i: Size, j: Size) -> Int {
  is_paired = column.cells[i].word_count > 0 and column.cells[j].word_count > 0
  if is_paired { distance(column, i, j) } else { 0 }
}

fn join(a: Column, b: Column) -> Column {
  cells = List.filled_by(a.cells.size, reader => Cell {
    word_count: a.cells[reader].word_count + b.cells[reader].word_count,
    letters: a.cells[reader].letters + b.cells[reader].letters,
  })

  Column { cells, starts_line: a.starts_line }
}

// Whether two stretches make one, so that the clerk is asked about a missing line once, and not
// about each of its words.
fn continues(before: [List<Word>], after: [List<Word>]) -> Bool {
  readers = readers_with_words(before)
  next_readers = readers_with_words(after)
  if readers.size == 1 and next_readers.size == 1 { return true }
  if readers != next_readers { return false }

  first = readers[0]
  is_shared = readers.all(reader => {
    agree(before[reader], before[first]) and agree(after[reader], after[first])
  })

  // If one reader missed half of the page, a number there puts only its own line in doubt.
  // Lines that they all have are kept apart for now, so that a passage can end where one does.
  breaking = if readers.size == before.size { readers[..] } else { readers[..1] }
  is_shared and breaking.all(reader => before[reader][0].line == after[reader][0].line)
}

fn readers_with_words(stretch: [List<Word>]) -> List<Size> {
  var readers = List<Size>()
  for reader, words in stretch {
    if not words.is_empty() { readers.push(reader) }
  }

  readers
}
