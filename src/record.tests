import ./helpers { Token, generated_readings, page_of }
import ./report

test "a record reads back the same" (outputs: List<List<Token>>) {
  var page = Page.combine(generated_readings(outputs)) else return
  page.answer(0, page.readings.size - 1)
  record = Record { scan_sha256: "00", page }
  expect Record.decode(record.encode()) == record
}

test "a damaged record is refused, or else can be shown" (position: u16, new_byte: u8) {
  var bytes =
    Record { scan_sha256: "00", page: page_of(["x 1 y", "x 2", "x 1 z"]) }.encode().into_bytes()
  bytes[Int(position) % bytes.size] = new_byte
  record = Record.decode(bytes) else return
  expect report.doubt_list(record.page).contains("read by")
}
