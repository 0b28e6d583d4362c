// Lines readings up side by side, in columns of words that stand for the same place on the page.
//
// The whole page is aligned at once, since readers don't always break lines in the same places.
// Lines guide it through the cost of a gap, which is lowest for one that covers whole lines.
import diff
import ./letters { Letter }
import ./readings { Reading }

// One reader's part of a column. It has no words where that reader left something out.
pub data Cell { word_count: Size = 0, letters: List<Letter> = [] }

pub data Column { cells: List<Cell>, starts_line: Bool }

// Each column has a cell for each reading, and each reading's words appear once, in order.
pub fn columns(all: [Reading]) -> List<Column> {
  sides = all.map(reading => columns_of(reading))
  order = closest_first(all)
  draft = align_in_order(sides, order)
  [first, second, third] = order else return draft

  // Where the first two leave out different things, only the third shows how their words fit
  // together. So each segment begins with whichever pair leads to the most agreement.
  var aligned = List<Column>(), done = [0; 3]
  for segment in take segments(draft) {
    var parts = List<List<Column>>()
    for reader, side in sides {
      start = done[reader]
      done[reader] += segment.sum(column => column.cells[reader].word_count)
      parts.push(side[start..done[reader]])
    }

    var best = segment
    if best.any(column => column.cells[first] != column.cells[second]) {
      for other_order in [[first, third, second], [second, third, first]] {
        other = align_in_order(parts, other_order)
        if agreement(other) > agreement(best) { best = other }
      }
    }

    aligned.append(best)
  }

  aligned
}

// Splits three readings wherever they all have the same two words before and after.
fn segments(aligned: [Column]) -> List<List<Column>> {
  var found = List<List<Column>>(), start = 0
  for at in 2..aligned.size - 1 {
    around = aligned[at - 2..at + 2]
    if around.all(column => column.has_same_word(0, 1) and column.has_same_word(0, 2)) {
      found.push(aligned[start..at])
      start = at
    }
  }

  found.push(aligned[start..])
  found
}

// How often two of three readers have the same word in the same column.
fn agreement(aligned: [Column]) -> Int {
  aligned.sum(column => [(0, 1), (0, 2), (1, 2)].count(((i, j)) => column.has_same_word(i, j)))
}

fn Column.has_same_word(self, i: Int, j: Int) -> Bool {
  not @cells[i].letters.is_empty() and @cells[i].letters == @cells[j].letters
}

// Adds one reader's words at a time.
fn align_in_order(sides: [List<Column>], order: [Size]) -> List<Column> {
  var aligned = List<Column>()
  for width, reader in order {
    added = sides[reader]
    aligned = merge(aligned, width, added, steps_in_parts(aligned, added, max_table_size))
  }

  for edit column in aligned {
    cells = copy column.cells
    for at, reader in order { column.cells[reader] = cells[at] }
  }

  aligned
}

// The first two are aligned before the third is seen. If a poor reading were one of them, it could
// pull apart two that agree.
fn closest_first(all: [Reading]) -> List<Size> {
  keys = all.map(reading => reading.words.map(word => word.key))
  var pairs = List<(Size, Size)>()
  for j in 0..all.size {
    for i in 0..j { pairs.push((i, j)) }
  }

  var order = List<Size>()
  closest = pairs.min_by(
    ((i, j)) => diff.items(keys[i], keys[j]).count(change => change is not :same(_, _))
  )
  if closest is some((i, j)) { order.extend([i, j]) }
  for reader in 0..all.size { order.push_unique(reader) }
  order
}

fn columns_of(reading: Reading) -> List<Column> {
  words = reading.words
  List.filled_by(words.size, at => Column {
    cells: [Cell { word_count: 1, letters: letters.split(words[at].key) }],
    starts_line: at == 0 or words[at - 1].line != words[at].line,
  })
}

// Which side gives the next column: the readings aligned so far, the one being added, or both.
type Step = both | left | right

fn merge(left: [Column], width: Size, right: [Column], steps: [Step]) -> List<Column> {
  left_gap = Column { cells: List.filled(width, Cell {}), starts_line: false }
  right_gap = Column { cells: [Cell {}], starts_line: false }
  var merged = List<Column>(), i = 0, j = 0
  for step in steps {
    a = if step is :right { left_gap } else { left[i] }
    b = if step is :left { right_gap } else { right[j] }
    merged.push(Column { cells: a.cells + b.cells, starts_line: a.starts_line or b.starts_line })
    if step is not :right { i += 1 }
    if step is not :left { j += 1 }
  }

  merged
}

// Enough for a page of a thousand words. Time and memory grow with the square of that.
const max_table_size = 1_000_000

// Splits a long page in two, until the parts are small enough to align exactly.
fn steps_in_parts(left: [Column], right: [Column], max_size: Int) -> List<Step> {
  if left.size * right.size <= max_size { return cheapest_steps(left, right) }
  (i, j) = landmark(left, right) else (left.size / 2, right.size / 2)
  steps_in_parts(left[..i], right[..j], max_size) + steps_in_parts(left[i..], right[j..], max_size)
}

// The place nearest the middle where both sides have the same two words before and after.
fn landmark(left: [Column], right: [Column]) -> (Size, Size)? {
  changes =
    diff.items(left.map(column => column.spelling()), right.map(column => column.spelling()))
  var places = List<(Size, Size)>()
  for run in changes.split_where(change => change is not :same(_, _)) {
    for at in 2..run.size - 1 {
      if run[at] is :same(i, j) { places.push((i, j)) }
    }
  }

  places.min_by(((i, j)) => (2 * (i + j) - left.size - right.size).abs())
}

fn Column.spelling(self) -> List<Letter> {
  (@cells.first_where(cell => cell.word_count > 0) else panic("no column is empty")).letters
}

// A few unrelated words are cheaper to pair than to skip, so they count as misread. A whole line or
// a long run is cheaper to skip, so it counts as text that only one side has.
const near_miss_cost = 2
const unrelated_cost = 17
const line_mismatch_cost = 3
const skip_cost = 7
const line_edge_cost = 1
const splitting_edge_cost = 2  // Whole lines of one side, inside a line of the other.
const mid_line_edge_cost = 4

fn pairing_cost(column: Column, added: Column) -> Int {
  word = added.cells[0].letters
  var cheapest = unrelated_cost
  for cell in column.cells {
    if cell.letters.is_empty() { continue }
    distance = letters.distance(cell.letters, word)
    if distance == 0 { return 0 }
    farthest = max(cell.letters.size, word.size) * letters.letter_cost
    if distance * 4 >= farthest * 3 { continue }  // Any two words may be this alike by chance.
    cheapest =
      min(cheapest, near_miss_cost + (unrelated_cost - near_miss_cost) * distance / farthest)
  }

  cheapest + if column.starts_line == added.starts_line { 0 } else { line_mismatch_cost }
}

// The cost of starting or ending a run of skipped columns at this place on each side.
fn edge_cost(skipped: [Column], at: Int, other: [Column], other_at: Int) -> Int {
  if not is_between_lines(skipped, at) { return mid_line_edge_cost }
  if is_between_lines(other, other_at) { line_edge_cost } else { splitting_edge_cost }
}

fn is_between_lines(side: [Column], at: Int) -> Bool { at == side.size or side[at].starts_line }

// The cheapest ways to align two prefixes: with any gap closed, or with one open on either side.
data Costs { closed: Int, left: Int, right: Int }

// How those were reached.
data Trail { last: Step, extends_left: Bool, extends_right: Bool }

const impossible = 1 << 60

// Gotoh's algorithm.
fn cheapest_steps(left: [Column], right: [Column]) -> List<Step> {
  var trails = List<Trail>()
  var above = List<Costs>()
  for i in 0..=left.size {
    var row = List<Costs>()
    for j in 0..=right.size {
      var costs = Costs { closed: impossible, left: impossible, right: impossible }
      var trail = Trail { last: :both, extends_left: false, extends_right: false }
      if i == 0 and j == 0 { costs.closed = 0 }
      if i > 0 and j > 0 {
        costs.closed = above[j - 1].closed + pairing_cost(left[i - 1], right[j - 1])
      }

      if i > 0 {
        opened = above[j].closed + edge_cost(left, i - 1, right, j)
        trail.extends_left = above[j].left <= opened
        costs.left = min(above[j].left, opened) + skip_cost
        closed = costs.left + edge_cost(left, i, right, j)
        if closed < costs.closed {
          costs.closed = closed
          trail.last = :left
        }
      }

      if j > 0 {
        opened = row[j - 1].closed + edge_cost(right, j - 1, left, i)
        trail.extends_right = row[j - 1].right <= opened
        costs.right = min(row[j - 1].right, opened) + skip_cost
        closed = costs.right + edge_cost(right, j, left, i)
        if closed < costs.closed {
          costs.closed = closed
          trail.last = :right
        }
      }

      row.push(costs)
      trails.push(trail)
    }

    above = row
  }

  trace_back(trails, left.size, right.size)
}

fn trace_back(trails: [Trail], left_size: Size, right_size: Size) -> List<Step> {
  var steps = List<Step>(), i: Int = left_size, j: Int = right_size
  var open_gap: Step? = none
  while i > 0 or j > 0 {
    trail = trails[i * (right_size + 1) + j]
    step = open_gap else trail.last
    is_extended = match step {
      :both => false
      :left => trail.extends_left
      :right => trail.extends_right
    }

    open_gap = if is_extended { step } else { none }
    steps.push(step)
    if step is not :right { i -= 1 }
    if step is not :left { j -= 1 }
  }

  steps.reverse()
  steps
}
