// A missed line can't always be told from a misread one. In a list of names, two readers' copies of
// a line can each be paired with a neighbor, and be outvoted a word at a time. This finds such
// lines, and makes one stretch of both copies, for the clerk.
import ./readings { Reading }
import ./stretches { Cut, versions }
import ./vote

// One reader's line, which reaches from stretch `first` to stretch `last`.
data Line { reader: Size, keys: List<Text>, first: Int, last: Int }

// What all the readers agree on has to come cut at every line break.
pub fn join_overruled(all: [Reading], found: [Cut]) -> List<Cut> {
  sections = sections_of(all, found)

  // For each cut, the next one that may stay.
  var next: List<Int> = List.filled_by(found.size, at => at + 1)
  for _, copies in overruled_lines(all, found).group_by(line => (sections[line.first], line.keys)) {
    if copies.all(line => line.reader == copies[0].reader) { continue }
    first = copies.map(line => line.first).min() else panic("no group is empty")
    for line in copies { next[first] = max(next[first], line.last + 1) }
  }

  var kept = List<Cut>(), joined_until = 0
  for at, cut in found {
    if at >= joined_until { kept.push(cut) }
    joined_until = max(joined_until, next[at])
  }

  // If a joined stretch has a majority, it may overrule lines that stood before.
  if kept.size == found.size { kept } else { join_overruled(all, kept) }
}

// For each stretch, how many whole lines that all the readers agree on come before it.
fn sections_of(all: [Reading], found: [Cut]) -> List<Int> {
  var sections = List<Int>(), count = 0
  for at in 0..found.size - 1 {
    sections.push(count)
    is_whole = is_line_break(all, found[at]) and is_line_break(all, found[at + 1])
    if is_whole and vote.is_agreed(versions(all, found[at], found[at + 1])) { count += 1 }
  }

  sections
}

// The lines in which the vote would change, drop or add a word without asking.
fn overruled_lines(all: [Reading], found: [Cut]) -> List<Line> {
  outvoted =
    List.filled_by(found.size - 1, at => vote.outvoted(versions(all, found[at], found[at + 1])))
  var overruled = List<Line>()
  for reader, reading in all {
    var start = 0
    for words in reading.words.chunks_by(word => word.line) {
      (first, last) = reach(all, found, reader, start, start + words.size)
      start += words.size
      if outvoted[first..last + 1].has(reader) {
        overruled.push(Line { reader, keys: words.map(word => word.key), first, last })
      }
    }
  }

  overruled
}

// The first and last stretches of a reader's line, given where its words start and end.
fn reach(all: [Reading], found: [Cut], reader: Size, start: Int, end: Int) -> (Int, Int) {
  var first = found.partition_point(cut => cut[reader] <= start) - 1
  var last = found.partition_point(cut => cut[reader] < end) - 1

  // What the others add at either end is in this line too, as far as their own line break.
  while not is_line_break(all, found[first]) and found[first - 1][reader] == start { first -= 1 }
  while not is_line_break(all, found[last + 1]) and found[last + 2][reader] == end { last += 1 }
  (first, last)
}

// Whether no reader's line runs across this cut.
fn is_line_break(all: [Reading], cut: Cut) -> Bool {
  every reader, at in cut {
    words = all[reader].words
    at == 0 or at == words.size or words[at - 1].line != words[at].line
  }
}
