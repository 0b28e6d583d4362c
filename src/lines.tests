import ./helpers { page_of }
import ./readings { joined }

// Each doubtful passage as its versions, with slashes between them.
fn asked(texts: [Text]) -> List<Text> {
  page = page_of(texts)
  page.open_doubts().map(stretch => page.versions(stretch).map(words => joined(words)).join("/"))
}

// Each reader misses one of three lines.
fn lists_of(first: Str, second: Str, third: Str) -> List<Text> {
  ["{first}\n{third}", "{second}\n{third}", "{first}\n{second}"].map(
    list => "जग्गाधनीको नाम\n{list}\nप्रमुख जिल्ला अधिकारी\n"
  )
}

test "one passage covers the whole of both copies, and no line that all agree on" {
  expect asked(lists_of("राम प्रसाद मगर", "सीता मगर", "रीता कुमारी मगर"))
    == ["राम प्रसाद मगर रीता कुमारी मगर/सीता मगर रीता कुमारी मगर/राम प्रसाद मगर सीता मगर"]
}

test "a word that's changed, dropped or added overrules a line, wherever it is in the line" {
  first = each("हरि लाल मगर", "हरि थापा", "लाल थापा", "हरि लाल जंग थापा", "श्री हरि लाल थापा")
  third = each("मोती लाल थापा", "हरि लाल", "हरि भक्त लाल थापा", "हरि लाल थापा क्षेत्री")
  page = page_of(lists_of(first, "हरि लाल थापा", third))
  expect not page.open_doubts().is_empty()
}

// The first two readers have सीता मगर, in different places.
fn with_between(between: [Str; 3]) -> List<Text> {
  [
    "सीता मगर\n{between[0]}\nरीता मगर",
    "गीता मगर\n{between[1]}\nसीता मगर",
    "गीता मगर\n{between[2]}\nरीता मगर",
  ]
}

test "a whole line that all agree on leaves each copy to the vote" {
  expect asked(with_between(["वडा कार्यालय"; 3])) == []
}

test "part of a line that all agree on doesn't" {
  var between: [Str; 3] = ["वडा कार्यालय"; 3]
  between[each(0..3)] = each("वडा कार्यलय", "वडा", "वडा कार्यालय |", "वडा\nकार्यालय")
  expect asked(with_between(between)).size == 1
}

test "a line that's overruled in just one reader is left to the vote, however often" {
  right = "गीता मगर\nरीता मगर\nसीता मगर"
  expect asked(["सीता मगर\nसीता मगर\nसीता मगर", right, right]) == []
}

test "a line isn't overruled by putting back the next one" {
  expect asked([
    "सीता मगर\nरीता मगर",
    "सीता मगर\nवडा कार्यालय\nसीता मगर",
    "सीता मगर\nवडा कार्यालय\nरीता मगर",
  ]) == []
}

test "a copy that the clerk is asked about isn't overruled" {
  expect asked(["वडा ५ हो\nवडा ५ थियो", "वडा ६ हो\nवडा ५ हो", "वडा ६ हो\nवडा ५ थियो"]) == ["५/६/६"]
}
