import ./answers { Typed, TypedWord }
import ./helpers { Token, generated_readings, page_of }

test "a passage shows its place, every reading, and which one is in use" {
  page = page_of([
    "सूचना\nयो मितिले १६ दिन भित्र निवेदन दिनु होला",
    "सूचना\nयो मितिले १५ दिन भित्र निवेदन दिनु होला\nप्रमुख अधिकारी",
    "सूचना\nयो मितिले १५ दीन भित्र निवेदन दिनु होला",
  ])

  expect doubt_list(page) == """
    2 doubtful passages, read by a, b, c

    Line 2: the readers disagree about a number
      सूचना यो मितिले [?] दिन भित्र निवेदन दिनु
       A) a: १६
      *B) b: १५
       C) c: १५

    Line 2: only one reader found these words
      भित्र निवेदन दिनु होला [?]
      *A) a: (nothing)
       B) b: प्रमुख अधिकारी
       C) c: (nothing)

    """
}

test "a page with no doubts says so" {
  expect doubt_list(page_of(["क", "क"])) == "0 doubtful passages, read by a, b\n"
}

test "control characters are replaced, but the joiners that Nepali needs aren't" {
  list = doubt_list(page_of(["गर्\u{200d}यो\u{1b}[2J"]))
  expect list.contains("गर्\u{200d}यो\u{fffd}[2J")
}

test "every row has all that its reader saw there" (outputs: List<List<Token>>) {
  page = Page.combine(generated_readings(outputs)) else return
  list = doubt_list(page)
  for reader, reading in page.readings {
    shown = list.lines().filter_map(row => copy row.cut_text(") {reading.reader}: ").1)
    expect shown == page.open_doubts().map(stretch => {
      words = reading.words[page.cuts[stretch][reader]..page.cuts[stretch + 1][reader]]
      if words.is_empty() { "(nothing)" } else { words.map(word => word.text).join(" ") }
    })
  }
}

test "every reader has a row in every passage" (outputs: List<List<Token>>) {
  page = Page.combine(generated_readings(outputs)) else return
  list = doubt_list(page)
  for reading in page.readings {
    expect list.count(") {reading.reader}: ") == page.open_doubts().size
  }
}

test "a typed answer is the last row, and the only one with a star" {
  var page = page_of(["राम", "सीता"])
  names: List<TypedWord> = [
    TypedWord { reader: 1, at: 0 },
    TypedWord { reader: 0, at: 0, breaks_before: 1 },
  ]
  (typed, shown) = each(
    (Typed { words: names }, "सीता // राम"),
    (Typed { words: names[1..], breaks_after: 2 }, "// राम // //"),
    (Typed { words: [], breaks_after: 1 }, "//"),
    (Typed { words: [] }, "(nothing)"),
  )

  page.answer(0, :typed(typed))
  expect passage(page, Transcript.of(page), 0)
    .ends_with("\n   A) a: राम\n   B) b: सीता\n  *=) typed: {shown}\n")
}

test "a change in a reader's numbers is shown without those that stay the same" {
  (before, after, shown) = each(
    ("३ १५ ८", "३ १६ ८", "it had १५, and now has १६"),
    ("३ ३", "३", "it had ३, and now has (nothing)"),
    ("३ ८", "३ पाँच ८", "it had (nothing), and now has पाँच"),
    ("३ ८ ९", "८ ३ ९", "it had ३ ८, and now has ८ ३"),
  )

  tries = page_of([before, after]).readings
  expect difference(tries[0].numbers(), tries[1].numbers()) == shown
}
