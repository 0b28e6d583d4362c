import ./helpers { Token, generated_readings, readings_of }

// Shows each reading with a _ in the columns that it leaves out.
fn aligned(texts: [Text]) -> List<Text> {
  all = readings_of(texts)
  found = columns(all)
  List.filled_by(all.size, reader => {
    var shown = List<Text>(), at = 0
    for column in found {
      shown.push(
        if column.cells[reader].word_count == 0 { "_" } else { all[reader].words[at].text }
      )
      at += column.cells[reader].word_count
    }

    shown.join(" ")
  })
}

test "a misread word is paired with the one that it resembles" {
  expect aligned(["यस जिल्ला प्रशासन कार्यालय", "यस प्रसासन कार्यालय"])[1] == "यस _ प्रसासन कार्यालय"
  expect aligned(["यस जिल्ला प्रशासन कार्यालय", "यस जील्ला कार्यालय"])[1] == "यस जील्ला _ कार्यालय"
}

test "a line that's left out is one gap, even among lines that are alike" {
  expect aligned(["वडा नं क\nवडा नं ख\nवडा नं ग", "वडा नं क\nवडा नं ग"])[1] == "वडा नं क _ _ _ वडा नं ग"
  expect aligned(["क ख\nक ग", "क ग"])[1] == "_ _ क ग"
  expect aligned(["क ख\nग ख", "क ख"])[1] == "क ख _ _"
}

test "a word at the end of a line isn't paired with the start of one that's left out" {
  found = aligned(["प्रशासन कार्यालय\nक", "प्रशासनकार्यालय\nसबैलाई जानकारी गराइन्छ\nक"])
  expect found[0] == "प्रशासन कार्यालय _ _ _ क"
}

test "lines may break in different places" {
  expect aligned(["क ख\nग घ", "क\nख ग\nघ"]) == ["क ख ग घ", "क ख ग घ"]
}

test "the third reading is matched with both of the others" {
  expect aligned(["ख ग घ", "क ख घ", "क ख ग"]) == ["_ ख ग घ", "क ख _ घ", "क ख ग _"]
}

test "every word is in a column, and no column is empty" (outputs: List<List<Token>>) {
  all = generated_readings(outputs)
  found = columns(all)
  for reader, reading in all {
    expect found.sum(column => column.cells[reader].word_count) == reading.words.size
  }

  expect found.all(column => column.cells.any(cell => cell.word_count == 1))
}

// Tries every way to split the two sides into pairs and gaps.
fn slow_cheapest(left: [Column], right: [Column], i: Int, j: Int) -> Int {
  var costs = List<Int>()
  if i < left.size and j < right.size {
    costs.push(pairing_cost(left[i], right[j]) + slow_cheapest(left, right, i + 1, j + 1))
  }

  for end in i + 1..=left.size {
    costs.push(gap_cost(left, i, end, right, j) + slow_cheapest(left, right, end, j))
  }

  for end in j + 1..=right.size {
    costs.push(gap_cost(right, j, end, left, i) + slow_cheapest(left, right, i, end))
  }

  costs.min() else 0
}

fn gap_cost(side: [Column], start: Int, end: Int, other: [Column], at: Int) -> Int {
  edge_cost(side, start, other, at) + (end - start) * skip_cost + edge_cost(side, end, other, at)
}

test "no alignment is cheaper than the one that's found" (a: [Token; 5], b: [Token; 4]) {
  [first, second] = generated_readings([copy a[..], copy b[..]]) else return
  left = columns_of(first)
  right = columns_of(second)
  var cost = 0, i = 0, j = 0
  for run in cheapest_steps(left, right).chunks_by(step => step) {
    match run[0] {
      :both => for k in 0..run.size { cost += pairing_cost(left[i + k], right[j + k]) }
      :left => cost += gap_cost(left, i, i + run.size, right, j)
      :right => cost += gap_cost(right, j, j + run.size, left, i)
    }

    if run[0] is not :right { i += run.size }
    if run[0] is not :left { j += run.size }
  }

  expect cost == slow_cheapest(left, right, 0, 0)
}

test "a long page is split where the readings match, and not just in half" {
  words = List.filled_by(40, i => "w{i}")
  [whole, end] = readings_of([words.join(" "), words[25..].join(" ")]) else panic("there are two")
  left = columns_of(whole)
  right = columns_of(end)
  expect steps_in_parts(left, right, 100) == cheapest_steps(left, right)
}

test "however it's split, every word has a step" (a: List<Token>, b: List<Token>) {
  [first, second] = generated_readings([a, b]) else return
  steps = steps_in_parts(columns_of(first), columns_of(second), each(1, 6))
  expect steps.count(step => step is not :right) == first.words.size
  expect steps.count(step => step is not :left) == second.words.size
}
