// Recognizes numbers. Where it errs, it should be by finding too many, which only costs a question.
import unicode

// Digits of any script count, and so do such signs as ½ and Ⅳ.
pub fn has_digit(word: Str) -> Bool {
  word.chars.any(c => unicode.category(c) is :decimal_number | :letter_number | :other_number)
}

const nepali = """
  शून्य एक दुई तीन चार पाँच छ सात आठ नौ
  दश एघार बाह्र तेह्र चौध पन्ध्र सोह्र सत्र अठार उन्नाइस
  बीस एक्काइस बाइस तेइस चौबीस पच्चीस छब्बीस सत्ताइस अट्ठाइस उनन्तीस
  तीस एकतीस बत्तीस तेत्तीस चौँतीस पैँतीस छत्तीस सैँतीस अठतीस उनन्चालीस
  चालीस एकचालीस बयालीस त्रिचालीस चवालीस पैँतालीस छयालीस सतचालीस अठचालीस उनन्चास
  पचास एकाउन्न बाउन्न त्रिपन्न चवन्न पचपन्न छपन्न सन्ताउन्न अन्ठाउन्न उनन्साठी
  साठी एकसट्ठी बयसट्ठी त्रिसट्ठी चौसट्ठी पैँसट्ठी छयसट्ठी सतसट्ठी अठसट्ठी उनन्सत्तरी
  सत्तरी एकहत्तर बहत्तर त्रिहत्तर चौहत्तर पचहत्तर छयहत्तर सतहत्तर अठहत्तर उनासी
  असी एकासी बयासी त्रियासी चौरासी पचासी छयासी सतासी अठासी उनान्नब्बे
  नब्बे एकानब्बे बयानब्बे त्रियानब्बे चौरानब्बे पन्चानब्बे छयानब्बे सन्तानब्बे अन्ठानब्बे उनान्सय
  पन्द्र चौवालीस सच्चालीस चौवन्न बैसट्ठी छैसट्ठी अस्सी
  सय हजार लाख करोड अर्ब अरब खर्ब खरब आधा डेढ साढे सवा पौने अढाई तिहाइ चौथाइ
  एउटा दुइटा दुवै पहिलो दोस्रो तेस्रो चौथो छैटौँ नवौँ प्रथम द्वितीय तृतीय चतुर्थ
  """

const english = """
  zero one two three four five six seven eight nine ten eleven twelve thirteen fourteen fifteen
  sixteen seventeen eighteen nineteen twenty thirty forty fifty sixty seventy eighty ninety
  hundred thousand lakh crore million billion half quarter
  first second third fifth eighth ninth twelfth twentieth thirtieth
  """

// Counting words, endings and postpositions, which are written onto the end of a number.
const suffixes = "वटा वटै ओटा जना पटक गते बजे दिन दिने महिना वर्ष रुपैयाँ औँ"
  + " को का की मा ले लाई बाट देखि सम्म भन्दा भित्र मात्र th \u{94c} \u{948}"

const number_words: List<Text> = folded_words("{nepali} {english}")
const suffix_words: List<Text> = folded_words(suffixes)

// Whether it's number words that are run together, perhaps with suffixes, as in पाँचहजारको.
pub fn is_spelled_out(word: Str) -> Bool { folded_words(word).any(part => is_number_words(part)) }

fn is_number_words(word: Str) -> Bool {
  // The places that known words lead up to, from the start.
  var is_reached = List.filled(word.size + 1, false)
  is_reached[0] = true
  for at in 0..word.size {
    if not is_reached[at] { continue }
    for known in number_words {
      if word.bytes[at..].starts_with(known) { is_reached[at + known.size] = true }
    }

    if at == 0 { continue }
    for known in suffix_words {
      if word.bytes[at..].starts_with(known) { is_reached[at + known.size] = true }
    }
  }

  is_reached[word.size]
}

// Splits at punctuation, and evens out the spellings that vary from one notice to the next.
fn folded_words(text: Str) -> List<Text> {
  var folded = ""
  for c in text.chars {
    match c {
      '\u{901}' | '\u{902}' | '\u{93c}' | '\u{200c}' | '\u{200d}' => {}  // Nasals, nukta, joiners.
      '\u{940}' => folded.push_char('\u{93f}')  // Long and short vowel signs.
      '\u{942}' => folded.push_char('\u{941}')
      'ई' => folded.push_char('इ')
      'श' | 'ष' => folded.push_char('स')
      'व' => folded.push_char('ब')
      'ठ' => folded.push_char('ट')
      else => folded.push_char(if unicode.is_punctuation_or_symbol(c) { ' ' } else { c })
    }
  }

  folded.lower_ascii().words().map(part => copy part)
}

expect has_digit(each("२०८०।०५।१२", "रु.500/-", "½", "Ⅳ"))
expect not has_digit(each("", "सूचना", "।"))
expect is_spelled_out(each("पाँच", "पांच", "बिस", "दस,", "दुईजनालाई", "पाँचहजारको", "सातौँ", "छ।"))
expect is_spelled_out(each("Twenty-five", "(sixth)", "five-year"))
expect not is_spelled_out(each("", "को", "एकता", "छलफल", "तीनकुने", "कार्यालय", "tenant", "।"))
