// Recognizes numbers. Where it errs, it should be by finding too many, which only costs a question.
import unicode
import ./letters
import ./splitting { Written }

// For each word, whether it's a number or part of one. `printed` has the same words as they were
// before any gaps were closed.
pub fn find(words: [Written], printed: [Written]) -> List<Bool> {
  require printed.size == words.size
  claim result.size == words.size
  claim every at, word in words {
    if has_digit(word.text) or is_spelled_out(word.text, precedes_danda(words, at)) { result[at] }
  }

  claim every digits in 0..words.size {
    every sign in 0..words.size {
      if has_digit(words[digits].text) and is_run_of_signs(words, digits, sign) { result[sign] }
    }
  }

  has_digits = words.map(word => has_digit(word.text))
  is_beside_digits = beside_digits(words, has_digits)
  is_sign_of_digits = signs_of_digits(words, has_digits)
  List.filled_by(words.size, at => {
    is_beside_digits[at]
      or is_sign_of_digits[at]
      or is_spelled_out(words[at].text, precedes_danda(words, at))
      or precedes_strayed_sign(printed[at].text)
  })
}

// Digits of any script count, and so do such signs as ½ and Ⅳ.
pub fn has_digit(word: Str) -> Bool {
  claim if any c in word.chars { usual_digits.has(c) } { result } by { prove knows_usual_digits }

  word.chars.any(c => is_digit(c))
}

fn is_digit(c: Char) -> Bool {
  unicode.category(c) is :decimal_number | :letter_number | :other_number
}

// A proof can't read Unicode's tables, so the build looks these up for it.
const usual_digits: List<Char> = "0123456789०१२३४५६७८९".char_list()
const knows_usual_digits: Bool = usual_digits.all(c => is_digit(c))

pub fn has_sign(word: Str) -> Bool {
  word.chars.any(c => c is '%' | '+' | '-' | '−' or unicode.category(c) is :currency_symbol)
}

// For each word, whether it has digits, or only punctuation leads from it to some on its line.
// That's part of the number, as in "१२ . ५", "२०८० । ५" or "- ₹ १५".
fn beside_digits(words: [Written], has_digits: [Bool]) -> List<Bool> {
  require has_digits.size == words.size
  claim result.size == words.size
  claim every at in 0..words.size {
    if has_digits[at] { result[at] }
  }

  var found = copy has_digits
  for at in 1..words.size {
    if found[at - 1] and extends_number(words[at], words[at - 1]) { found[at] = true }
  }

  for at in reverse 1..words.size {
    if found[at] and extends_number(words[at - 1], words[at]) { found[at - 1] = true }
  }

  found
}

// For each word, whether it has digits, or only signs lead from it to some. Unlike other
// punctuation, signs belong to a number even across a line break.
fn signs_of_digits(words: [Written], has_digits: [Bool]) -> List<Bool> {
  require has_digits.size == words.size
  claim result.size == words.size
  claim every digits in 0..words.size {
    every sign in 0..words.size {
      if has_digits[digits] and is_run_of_signs(words, digits, sign) { result[sign] }
    }
  }

  var found = copy has_digits
  for at in 1..words.size {
    invariant every digits in 0..words.size {
      every sign in digits..words.size {
        if has_digits[digits]
            and (sign == digits or sign < at)
            and is_run_of_signs(words, digits, sign) {
          found[sign]
        }
      }
    }

    if found[at - 1] and is_sign(words[at].text) { found[at] = true }
  }

  for at in reverse 1..words.size {
    invariant every digits in 0..words.size {
      every sign in 0..words.size {
        if has_digits[digits]
            and sign >= min(digits, at - 1)
            and is_run_of_signs(words, digits, sign) {
          found[sign]
        }
      }
    }

    if found[at] and is_sign(words[at - 1].text) { found[at - 1] = true }
  }

  found
}

// Whether there are only signs after the word at `from`, up to `to`, in either direction.
spec fn is_run_of_signs(words: [Written], from: Int, to: Int) -> Bool {
  every at, word in words {
    if from < at <= to or to <= at < from { is_sign(word.text) }
  }
}

fn is_sign(word: Str) -> Bool { has_sign(word) and not letters.has_letter(word) }

fn extends_number(word: Written, number: Written) -> Bool {
  word.line == number.line and not letters.has_letter(word.text)
}

pub fn precedes_danda(words: [Written], at: Size) -> Bool {
  words.get(at + 1) is some(next) and next.line == words[at].line and next.text.starts_with("।")
}

const nepali = """
  शून्य एक दुई तीन चार पाँच छ सात आठ नौ
  दश एघार बाह्र तेह्र चौध पन्ध्र सोह्र सत्र अठार उन्नाइस
  बीस एक्काइस बाइस तेइस चौबीस पच्चीस छब्बीस सत्ताइस अट्ठाइस उनन्तीस
  तीस एकतीस बत्तीस तेत्तीस चौँतीस पैँतीस छत्तीस सैँतीस अठतीस उनन्चालीस
  चालीस एकचालीस बयालीस त्रिचालीस चवालीस पैँतालीस छयालीस सतचालीस अठचालीस उनन्चास
  पचास एकाउन्न बाउन्न त्रिपन्न चवन्न पचपन्न छपन्न सन्ताउन्न अन्ठाउन्न उनन्साठी
  साठी एकसट्ठी बयसट्ठी त्रिसट्ठी चौसट्ठी पैँसट्ठी छयसट्ठी सतसट्ठी अठसट्ठी उनन्सत्तरी
  सत्तरी एकहत्तर बहत्तर त्रिहत्तर चौहत्तर पचहत्तर छयहत्तर सतहत्तर अठहत्तर उनासी
  असी एकासी बयासी त्रियासी चौरासी पचासी छयासी सतासी अठासी उनान्नब्बे
  नब्बे एकानब्बे बयानब्बे त्रियानब्बे चौरानब्बे पन्चानब्बे छयानब्बे सन्तानब्बे अन्ठानब्बे उनान्सय
  पन्द्र चौवालीस सच्चालीस चौवन्न बैसट्ठी छैसट्ठी अस्सी
  पंध्र पंद्र उन्नीस एकाइस एक्कीस पचीस सताइस अठाइस संताउन्न अठाउन्न अण्ठाउन्न सट्ठी सठी
  उनंचास उनञ्चास उनान्चास उनांचास उनाञ्चास
  सय हजार लाख करोड अर्ब अरब खर्ब खरब आधा डेढ साढे सवा पौने अढाई तिहाइ चौथाइ
  एउटा दुइटा दुवै पहिलो दोस्रो तेस्रो चौथो छैटौँ नवौँ प्रथम द्वितीय तृतीय चतुर्थ
  एउटै दोब्बर तेब्बर अर्ध द्वि द्वै त्रै त्रिवर्षीय चौमासिक पञ्च पन्च पंच षष्ठ सप्तम अष्टम नवम
  तिरासी पहिला दोस्रा तेस्रा चौथा
  """

// A number word counts with any of these too. Other words don't, so ब्याज and तिर are ordinary.
const respellings: List<(Text, Text)> = [
  ("छय", "छ्य"),
  ("छय", "छिय"),
  ("बय", "ब्य"),
  ("त्रि", "तिर"),
  ("एका", "एक्का"),
]

const respelled: List<Text> = respellings.flat_map(((listed, everyday)) => {
  nepali.words().filter(word => word.contains(listed)).map(word => word.replace(listed, everyday))
})

const english = """
  zero one two three four five six seven eight nine ten eleven twelve thirteen fourteen fifteen
  sixteen seventeen eighteen nineteen twenty thirty forty fifty sixty seventy eighty ninety
  hundred thousand lakh crore million billion half quarter
  first second third fifth eighth ninth twelfth twentieth thirtieth fortieth fiftieth
  """

// Common words that only look as if they had a number in them. One that's missing costs a question.
const lookalikes = """
  छन् छिन् छैन छैनन् छलफल छनौट छनोट एकता तीनकुने विषय प्रतिशत आधार आधारभूत सवारी चुनौती
  प्रचार विचार समाचार उपचार भ्रष्टाचार tenant tender tenure secondary
  """

const postpositions = "को का की मा ले लाई बाट हरू"

const number_words: List<Text> = folded_words("{nepali} {respelled.join(" ")} {english}")
const by_first_char: Map<Char, List<Text>> = number_words.group_by(word => word.char_list()[0])

const ordinary_words: Set<Text> = Set.of(folded_words(lookalikes).flat_map(word => {
  folded_words(postpositions).map(ending => word + ending) + [word]
}))

// Whether there's a number word in it. Nepali writes a number together with whatever it counts, as
// in तीनमहिने, so the rest of the word can be anything. `is_before_danda` says whether the next word
// on its line starts with one.
pub fn is_spelled_out(word: Str, is_before_danda: Bool = false) -> Bool {
  // छ is "six", but directly before a danda it's "is".
  rest = (if is_before_danda { word.trim_suffix("छ") } else { word }).replace("छ।", "।")

  // A strayed mark may belong to the letter before it, as in "च ार", or after, as in "पाँच िदन".
  has_number_word(rest) or (rest.has(' ') and has_number_word(rest.replace(" ", "")))
}

// ि is drawn before its letter, and a reader may print it there. Closing the gap in "पाँच िदन" then
// puts it on the number, which has to count all the same. Takes the word with its gaps.
fn precedes_strayed_sign(printed: Str) -> Bool {
  if not printed.has(' ') { return false }
  visible = unicode.split_where(printed, c => letters.is_invisible(c)).join("")
  parts = visible.split_text(" \u{93f}")
  parts[..parts.size - 1].any(part => has_number_word(part.replace(" ", "")))
}

fn has_number_word(word: Str) -> Bool {
  for part in folded_words(word) {
    if ordinary_words.has(part) { continue }
    for (at, c) in unicode.char_indices(part) {
      candidates = by_first_char.get(c) else continue
      if candidates.any(known => is_number_at(part, at, known)) { return true }
    }
  }

  false
}

fn is_number_at(part: Str, at: Int, known: Str) -> Bool {
  rest = part[at..].strip_prefix(known) else return false

  // छ ends most verbs, and English is full of words such as "often" and "done".
  if at > 0 and (known == "छ" or known.is_ascii()) { return false }

  // A mark makes another letter of its last one, as in छोरा, except for those in सातौँ and सातै.
  not letters.starts_with_mark(rest) or rest.starts_with("\u{94c}") or rest.starts_with("\u{948}")
}

// Splits at punctuation, and evens out the spellings that vary from one notice to the next.
fn folded_words(text: Str) -> List<Text> {
  // The split comes first, since a symbol such as ₨ would be decomposed into letters.
  spaced = unicode.split_where(text, c => unicode.is_punctuation_or_symbol(c)).join(" ")
  var folded = ""
  for c in unicode.nfkd(spaced).chars {
    if letters.is_invisible(c) { continue }
    match c {
      '\u{901}' | '\u{902}' | '\u{93c}' => {}   // Nasals and nukta.
      '\u{940}' => folded.push_char('\u{93f}')  // Long and short vowel signs.
      '\u{942}' => folded.push_char('\u{941}')
      'ई' => folded.push_char('इ')
      'श' | 'ष' => folded.push_char('स')
      'व' => folded.push_char('ब')
      'ठ' => folded.push_char('ट')
      else => folded.push_char(c)
    }
  }

  folded.lower_ascii().words().map(part => copy part)
}

expect has_digit(each("२०८०।०५।१२", "रु.500/-", "½", "Ⅳ"))
expect not has_digit(each("", "सूचना", "।"))
expect is_spelled_out(each("पाँच", "पांच", "बिस", "दस,", "दुईजनालाई", "पाँचहजारको", "सातौँ", "छ,"))
expect is_spelled_out(each("Twenty-five", "(sixth)", "five-year"))
expect not is_spelled_out(each("", "को", "एकता", "छलफल", "तीनकुने", "कार्यालय", "tenant", "।", "छ।"))
