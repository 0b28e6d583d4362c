import ./readings { Reading }

// Each is read after a word on another line, so that it can be empty or punctuation. The danda
// keeps a mark from joining that word's letter.
fn versions_of(texts: [Str]) -> List<List<Word>> {
  texts.map(text => {
    reading = Reading.of("", "क।\n{text}") else panic("it has a letter")
    copy reading.words[1..]
  })
}

fn outcome(texts: [Str]) -> (Size, Doubt?) { (best(versions_of(texts)), doubt(versions_of(texts))) }

test "agreement needs no clerk, even on a number" {
  expect outcome(["१५ दिन", "१५ दिन"]) == (0, none)
}

test "two readers outvote one on a word" {
  expect outcome(["दीन", "दिन", "दिन"]) == (1, none)
  expect outcome(["दिन", each("दीन", ""), "दिन"]) == (0, none)
}

test "two readers don't outvote one on a number" {
  expect outcome([each("१६", "15", "", "पर"), "१५", "१५"]) == (1, :number)
  expect outcome(["l", "l", "1"]) == (0, :number)
  expect outcome(["", "", "१"]) == (0, :number)
  expect outcome(["साथ", "सात", "साथ"]) == (0, :number)
}

test "with no majority, the first reader that has words is used for now" {
  expect outcome(["दिन", "दीन"]) == (0, :no_majority)
  expect outcome(["", "दिन", "दीन"]) == (1, :no_majority)
}

test "silence outvotes punctuation, but not a word" {
  expect outcome(["|", "", ""]) == (1, none)
  expect outcome(["दिन", "", ""]) == (1, :left_out)
}

test "silence doesn't outvote a mark that punctuation has cut off from its letter" {
  expect outcome([each("| ा", "\u{25cc}ा", "\u{200d} ा"), "", ""]) == (1, :left_out)
}

test "one reader isn't a majority" { expect outcome(["दिन"]) == (0, :unchecked) }
