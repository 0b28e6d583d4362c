import ./helpers { Token, generated_readings, page_of }
import ./readings { joined }
import ./report
import ./transcript

test "a record reads back the same" (outputs: List<List<Token>>) {
  var page = Page.combine(generated_readings(outputs)) else return
  page.answer(0, :chosen(page.readings.size - 1))
  for stretch in page.open_doubts().first_items(each(0, 2)) { page.answer(stretch, :set_aside) }
  record = Record { scan_sha256: "00", page }
  expect Record.decode(record.encode()) == record
}

test "whatever a reader prints, its record can be opened" (output: Text) {
  record = Record { scan_sha256: "00", page: page_of(["{output}क{output}", "क"]) }
  expect Record.decode(record.encode()) == record
}

test "a damaged record is refused, or else can be shown" (position: u16, new_byte: u8) {
  var bytes =
    Record { scan_sha256: "00", page: page_of(["x 1 y", "x 2", "x 1 z"]) }.encode().into_bytes()
  at = Int(position) % bytes.size

  // Nearly any byte makes it unreadable, so this also tries the changes that are likeliest to pass.
  bytes[at] = each(new_byte, bytes[at] ^ 1, '0')
  record = Record.decode(bytes) else return
  expect report.doubt_list(record.page).contains("read by")
}

// The records below are as a release wrote them. Offices have ones like them, so never regenerate
// them. This one is from the first release, which saved no words. It has every oddity that the
// splitting deals with, and then two answers.
const first_release = `{"scan_sha256":"00","readings":[`
  + `{"reader":"a","text":"\ufeffयो सूचन\nा जार ी\r\n\nवडा\u00a0३ मा १५ दिन"},`
  + `{"reader":"b","text":"यो सूचना जारी\n\nवडा ३ मा १६ दिन"},`
  + `{"reader":"c","text":"यो सूचना जारी\n\nवडा ८ मा १६ दिन"}],`
  + `"cuts":[[0,0,0],[1,1,1],[2,2,2],[3,2,2],[4,3,3],[5,4,4],[6,5,5],[7,6,6],[8,7,7],[9,8,8]],`
  + `"answers":[null,null,null,null,null,2,null,0,null]}`

fn opened(saved: Str) -> Record { Record.decode(saved) else panic("it counts as damaged") }

test "a record from the first release keeps its answers, also once it's saved again" {
  record = opened(first_release)
  page = each(record, opened(record.encode())).page
  expect page.versions(5).map(words => joined(words)) == ["३", "३", "८"]
  expect page.versions(7).map(words => joined(words)) == ["१५", "१६", "१६"]
  expect transcript.text_of(page) == "यो सूचना जारी\n\nवडा ८ मा १५ दिन\n"
  expect page.open_doubts() == [2]  // That release made a word of the mark after the line break.
}

test "a mark that the first release parted from its letter and dropped is now a doubt" {
  page = opened(
    `{"scan_sha256":"00","readings":[{"reader":"a","text":"यो सूचन\nा हो"},`
      + `{"reader":"b","text":"यो सूचन हो"},{"reader":"c","text":"यो सूचना हो"}],`
      + `"cuts":[[0,0,0],[1,1,1],[2,2,2],[3,2,2],[4,3,3]],"answers":[null,null,null,null]}`
  ).page
  expect page.open_doubts() == [2]
}

// No release has split a text like this, so it only opens if the saved words are used.
const split_differently = `{"scan_sha256":"00","readings":[`
  + `{"reader":"a","text":"वडा नं ३","words":[{"text":"वडा नं","line":0},{"text":"३","line":0}]},`
  + `{"reader":"b","text":"वडा नं ८","words":[{"text":"वडा नं","line":0},{"text":"८","line":0}]}],`
  + `"cuts":[[0,0],[1,1],[2,2]],"answers":[null,1]}`

test "a record's answers don't depend on how a text is split today" {
  record = opened(split_differently)
  expect record.page.versions(1).map(words => joined(words)) == ["३", "८"]
  expect transcript.text_of(record.page) == "वडा नं ८\n"
  expect record.encode().replace(`,"closes_gaps":false`, "") == split_differently
}

test "a record is damaged if its words aren't the ones in its text" {
  (sound, damaged) = each(
    (`"text":"८"`, `"text":"९"`),
    (`"text":"वडा नं ८"`, `"text":"वडा नं ८ ९"`),
    (`"वडा नं","line":0`, `"वडा नं","line":1`),
    (`"वडा नं","line":0},{"text":"८"`, `"वडा नं ८","line":0},{"text":" "`),
  )

  expect Record.decode(split_differently.replace(sound, damaged)) is none
}

// Its answers are a typed one, a chosen one, and one that's set aside.
const with_typing = `{"scan_sha256":"00","readings":[{"reader":"a","text":"वडा ३ १५","words":[`
  + `{"text":"वडा","line":0},{"text":"३","line":0},{"text":"१५","line":0}],"closes_gaps":true},`
  + `{"reader":"b","text":"नं ८ १६","words":[`
  + `{"text":"नं","line":0},{"text":"८","line":0},{"text":"१६","line":0}],"closes_gaps":true}],`
  + `"cuts":[[0,0],[1,1],[2,2],[3,3]],"answers":[],"full_answers":[{"typed":{"words":[`
  + `{"reader":0,"at":0,"breaks_before":0},{"reader":1,"at":0,"breaks_before":1}],`
  + `"breaks_after":2}},{"chosen":1},"set_aside"]}`

test "a record keeps every kind of answer" {
  record = opened(with_typing)
  expect transcript.text_of(record.page) == "वडा\nनं\n\n८ १५\n"
  expect record.page.open_doubts() == [2] and record.page.is_set_aside(2)
  expect record.encode() == with_typing
}
