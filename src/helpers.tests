import ./readings { Reading }

// The readers are called a, b and c.
pub fn readings_of(texts: [Str]) -> List<Reading> {
  List.filled_by(texts.size, i => {
    Reading.of(["a", "b", "c"][i], texts[i]) else panic("a test's reading is blank")
  })
}
