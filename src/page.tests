import ./helpers { Token, generated_readings, page_of }

test "there's no page without a reading" { expect Page.combine([]) is none }

test "an answer settles its own doubt and no other" {
  var page = page_of(["१५ दिन ३", "१६ दिन ४", "१५ दिन ३"])
  expect page.open_doubts() == [0, 2] and page.chosen(0) == 0
  page.answer(0, :chosen(1))
  expect page.open_doubts() == [2] and page.chosen(0) == 1
}

test "cuts that skip words, and answers from nobody, are refused" {
  all = page_of(["क ख", "क ग"]).readings
  expect Page.of(all, [[0, 0], [1, 1], [2, 2]], [none, :chosen(1)]) is not none
  expect Page.of(all, [[0, 0], [1, 1], [2, 2]], [none, :chosen(2)]) is none
  expect Page.of(all, [[0, 0], [1, 1]], [none]) is none
  expect Page.of(all, [[1, 1], [2, 2]], [none]) is none
  expect Page.of(all, [[0, 0], [2, 1], [1, 1], [2, 2]], [none, none, none]) is none
  expect Page.of(all, [], []) is none
}

test "what all the readers agree on can't be set aside" {
  all = page_of(["क ख", "क ग"]).readings
  expect Page.of(all, [[0, 0], [1, 1], [2, 2]], [none, :set_aside]) is not none
  expect Page.of(all, [[0, 0], [1, 1], [2, 2]], [:set_aside, none]) is none
}

test "with nothing to ask, all readers have the same numbers in the same order" (
  outputs: List<List<Token>>,
) {
  page = Page.combine(generated_readings(outputs)) else return
  numbers = page.readings.map(reading => {
    reading.text.words().filter(word => word is "१५" | "१६" | "पाँच").join(" ")
  })

  if numbers.any(each => each != numbers[0]) { expect not page.open_doubts().is_empty() }
}

test "a typed word has to be on the page, and in its own stretch if it has a digit" {
  page = page_of(["वडा ३ मा १५", "वडा ३ मा १६"])
  (reader, at, is_allowed) =
    each((0, 0, true), (1, 3, true), (0, 1, false), (0, 4, false), (2, 0, false))
  typed = Answer.typed(answers.Typed { words: [TypedWord { reader, at }] })
  expect (Page.of(page.readings, page.cuts, [none, typed]) is not none) == is_allowed
}
