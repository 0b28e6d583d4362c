// Compares spellings by the letters that a person sees. A conjunct with all its marks, such as
// क्षि, is one letter, so a mark is never matched with another letter's mark.
import unicode

// The hash only guides the alignment. Votes compare the words themselves.
pub data Letter { base: Char, hash: u64 }

pub fn split(word: Str) -> List<Letter> {
  var visible = ""
  for c in word.chars {
    if shows(c) { visible.push_char(c) }
  }

  unicode.graphemes(visible).map(cluster => {
    var hash: u64 = 0
    for c in cluster.chars { hash = hash *% 0x100_0000_01b3 +% u64(Int(c)) }
    Letter { base: cluster.char_list()[0], hash }
  })
}

pub fn has_letter(text: Str) -> Bool { text.chars.any(c => unicode.is_letter(c)) }

pub fn is_mark(c: Char) -> Bool {
  unicode.category(c) is :nonspacing_mark | :spacing_mark | :enclosing_mark
}

// Such as the joiners that choose a conjunct's shape.
pub fn is_invisible(c: Char) -> Bool { unicode.category(c) is :format }

fn shows(c: Char) -> Bool { c != ' ' and not is_invisible(c) }

pub fn last_shown(word: Str) -> Char? {
  var rest = unicode.split_suffix_where(word, c => not shows(c)).0
  rest.next_back()
}

pub fn takes_marks(c: Char) -> Bool { unicode.is_letter(c) or is_mark(c) }

// Removes the spaces between each mark and a letter or mark before it.
pub fn close_gaps(word: Str) -> Text {
  claim without_spaces(result) == without_spaces(word)
  claim if is_led_by_mark(result) { is_led_by_mark(word) }

  if not word.has(' ') { return word }

  // Nothing changes up to the first character that shows. This counts those, once it has come.
  spec var head = 0
  spec chars = utf8_chars(word)
  var closed = "", gap = "", follows_letter = false
  for c in word.chars {
    invariant without_spaces(closed) + without_spaces(gap) + without_spaces(_rest)
      == without_spaces(word)
    invariant if head == 0 {
      closed.is_empty() and not follows_letter and utf8_chars(gap) + utf8_chars(_rest) == chars
    } else {
      0 < head <= min(chars.size, utf8_chars(closed).size)
        and utf8_chars(closed)[..head] == chars[..head]
        and not is_invisible_code(chars[head - 1])
    }

    if shows(c) {
      if follows_letter and is_mark(c) {
        proof utf8_chars_replaced(gap, " ", "", code => code != 32)
        gap = gap.replace(" ", "")
      }

      proof utf8_chars_join(closed, gap)
      closed.add(gap)
      proof utf8_push(closed, Int(c))
      closed.push_char(c)
      spec head = if head == 0 { utf8_chars(closed).size } else { head }
      gap.clear()
      follows_letter = takes_marks(c)
    } else {
      proof utf8_push(gap, Int(c))
      gap.push_char(c)
    }
  }

  proof utf8_chars_join(closed, gap)
  closed + gap
}

spec fn without_spaces(text: [u8]) -> [Int] { utf8_chars(text).filter(code => code != 32) }

// Whether the first character that shows is a mark.
pub spec fn is_led_by_mark(word: [u8]) -> Bool {
  chars = utf8_chars(word)
  any at in 0..chars.size {
    is_mark_code(chars[at]) and every before in 0..at { is_invisible_code(chars[before]) }
  }
}

spec fn is_mark_code(code: Int) -> Bool {
  u32.of(code) is some(n) and Char.of(n) is some(c) and is_mark(c)
}

spec fn is_invisible_code(code: Int) -> Bool {
  u32.of(code) is some(n) and Char.of(n) is some(c) and is_invisible(c)
}

pub fn starts_with_mark(word: Str) -> Bool {
  claim result == is_led_by_mark(word)

  spec chars = utf8_chars(word)
  spec var skipped = 0
  for c in word.chars {
    invariant 0 <= skipped <= chars.size and utf8_chars(_rest) == chars[skipped..]
    invariant every before in 0..skipped {
      is_invisible_code(chars[before]) and not is_mark_code(chars[before])
    }

    prove skipped < chars.size and chars[skipped] == Int(c)
    if is_mark(c) { return true }
    if not is_invisible(c) { return false }
    spec skipped += 1
  }

  false
}

// A proof can't read Unicode's tables, so the build looks this up for it.
const is_space_plain: Bool = not is_mark(' ') and not is_invisible(' ')

pub proof fn only_the_first_piece_leads(word: Str, piece: Str) {
  claim if is_led_by_mark(word.bytes + " " + piece) { is_led_by_mark(word) }

  prove is_space_plain

  utf8_chars_join(word, " " + piece)
  utf8_chars_join(" ", piece)
  prove utf8_chars(word.bytes + " " + piece) == utf8_chars(word) + [32] + utf8_chars(piece)
  prove not is_mark_code(32) and not is_invisible_code(32)
}

// Adding, dropping or replacing a letter costs this much. Changing only its marks costs 1.
pub const letter_cost = 2

// No real word is this long, and comparing long runs of garbage in full would take minutes.
const max_compared = 48

// The edit distance. Past `max_compared` letters, only the difference in length counts.
pub fn distance(a: [Letter], b: [Letter]) -> Int {
  left = a.first_items(max_compared)
  right = b.first_items(max_compared)
  var row = [0; max_compared + 1]
  for j in 0..=right.size { row[j] = j * letter_cost }
  for letter in left {
    var diagonal = row[0]
    row[0] += letter_cost
    for j, other in right {
      replaced = diagonal + replacement_cost(letter, other)
      diagonal = row[j + 1]
      row[j + 1] = min(replaced, min(row[j], diagonal) + letter_cost)
    }
  }

  row[right.size] + ((a.size - left.size) - (b.size - right.size)).abs() * letter_cost
}

fn replacement_cost(a: Letter, b: Letter) -> Int {
  if a == b { 0 } else if a.base == b.base { 1 } else { letter_cost }
}

expect split("क्षेत्रीय").size == 3
expect split("सूचन ा") == split("सूचना")
expect distance(split("दिन"), split("दीन")) == 1
expect distance(split("दिन"), split("किन")) == 2  // The vowel sign that they share earns nothing.
expect distance(split("वडा"), split("डाक")) == 4
expect distance(split("क".repeat(100)), []) == 200

test "distance is symmetric, and is 0 from a word to itself" (a: Text, b: Text) {
  expect distance(split(a), split(b)) == distance(split(b), split(a))
  expect distance(split(a), split(a)) == 0
}
