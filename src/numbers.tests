import ./helpers { Gap, page_of }

// Each word on the program's lists, in every spelling that has to count.
fn listed_words() -> List<Text> {
  var words =
    Set.of("{nepali} {english} तिरासी पहिला दोस्रा तेस्रा चौथा".words().map(word => copy word))
  for word in words.keys() {
    words.extend(["छ्य", "छिय"].map(everyday => word.replace("छय", everyday)))
    words.add(word.replace("बय", "ब्य"))
    words.add(word.replace("त्रि", "तिर"))
    words.add(word.replace("एका", "एक्का"))
  }

  words.keys()
}

// Whether the clerk is asked about a number, wherever the odd one out is listed.
fn is_asked(odd: Str, usual: Str) -> Bool {
  [[odd, usual, usual], [usual, odd, usual], [usual, usual, odd]].all(words => {
    page = page_of(words.map(word => "यो {word} हो"))
    page.open_doubts().any(stretch => page.doubt(stretch) == :number)
  })
}

test "two readers don't outvote one on a number that's part of a word" {
  (a, b) = each(
    ("तीनमहिने", "छमहिने"),
    ("दुईवर्षे", "तीनवर्षे"),
    ("दशप्रतिशत", "बीसप्रतिशत"),
    ("छरोपनी", "घरोपनी"),
    ("रुपाँच", "रुसात"),
    ("प्रतिसय", "प्रतिहजार"),
    ("सातौँसंशोधन", "आठौँसंशोधन"),
    ("त्रैमासिक", "चौमासिक"),
    ("twofold", "tenfold"),
  )

  expect is_asked(a, b) and is_asked(b, a)
}

test "a sign isn't outvoted because another stands between it and the digits" {
  (a, b) = each(("- ₹ १५", "₹ १५"), ("( १५ ) %", "( १५ )"))
  expect is_asked(a, b) and is_asked(b, a)
}

table Sign | text: Str {
  minus    | "-"
  rupee    | "₹"
  percent  | "%"
  bracket  | ")"
  point    | "."
  danda    | "।"
}

test "any sign that a reader misses around digits is asked about, with or without spaces" (
  signs: [Sign; 4],
) {
  space = each("", " ")
  var whole = signs.map(sign => copy sign.text)
  whole.insert(each(0..5), "१५")
  var short = copy whole
  _ = short.remove(each(0..5))
  expect is_asked(whole.join(space), short.join(space))
}

const sign_words: List<Text> = "% + - − ₹ ₨ $ € %, (-) /- ।%".words().map(word => copy word)

test "a sign is part of the digits next to it across any gap, on either side" {
  gap = each(" ", "\n", " \r\n", "\n\n", "\n\u{c}")
  digits = each("१५", "15", "रु.५००")
  for sign in sign_words {
    for other in ["", "|", "~"] {
      for (a, b) in [
        ("{digits}{gap}{sign}", "{digits}{gap}{other}"),
        ("{sign}{gap}{digits}", "{other}{gap}{digits}"),
      ] {
        expect is_asked(a, b) and is_asked(b, a)
      }
    }
  }
}

test "every sign in a run is part of the number, wherever the lines break" {
  gaps = [each(" ", "\n"), each(" ", "\n"), each(" ", "\n\n")]
  before = "{gaps[0]}+{gaps[1]}₹{gaps[2]}५००"
  after = "५००{gaps[0]}/-{gaps[1]}%{gaps[2]}"
  for sign in sign_words {
    for (a, b) in [("{sign}{before}", "|{before}"), ("{after}{sign}", "{after}|")] {
      expect is_asked(a, b) and is_asked(b, a)
    }
  }
}

test "nothing else on another line is part of a number" {
  (odd, usual) = each(
    ("१५\n|", "१५\n"),
    ("।\n१५", "\n१५"),
    ("१५\n.", "१५\n,"),
    ("१५\n% ।", "१५\n%"),
    ("१५ ।\n-", "१५ ।\n"),
    ("१५\n| -", "१५\n|"),
    ("१५\n% | -", "१५\n% |"),
    ("- रु ₹\n१५", "रु ₹\n१५"),
    ("१५\nउप-सचिव", "१५\nउपसचिव"),
    ("पाँच\n-", "पाँच\n"),
  )

  expect not is_asked(odd, usual)
}

test "a number is still one when its mark has strayed" {
  gap = each(Gap.all).text
  expect is_asked("च{gap}\u{93e}र", "बार")
  expect is_asked("पाँच {gap}\u{93f}दन", "आँच {gap}\u{93f}दन")
}

test "a word isn't a number because a gap before its mark made it look like one" {
  gap = each(Gap.all).text
  expect not is_asked("छ{gap}\u{94b}रा", "छोरी")
  expect not is_asked("सात{gap}\u{93e}", "खाता")
}

test "छ directly before a danda is left to the vote" {
  verb = each("छ।", "छ ।", "छ\t।", "(छ ।)", "भएको,छ।", "छ ।यो", "छ।यो")
  other = each("छ।", "छ ।", "छु ।", "।", "")
  expect not is_asked(verb, other) and not is_asked(other, verb)
}

test "छ counts anywhere else, and so does another number beside it or in its place" {
  number = each(
    "छ",
    "छ\n।",
    "छ, ।",
    "छ |",
    "छ ॥",
    "। छ",
    "छ।छ",
    "छवटा ।",
    "नौ ।",
    "नौ।",
    "६ ।",
    "पाँचछ।",
    "छ।पाँच",
  )

  other = each("छु ।", "छ।")
  expect is_asked(number, other) and is_asked(other, number)
}

test "no other number word stops counting before a danda" {
  for word in listed_words() {
    expect is_spelled_out("{word}।") == (word != "छ")
    expect is_spelled_out(word, is_before_danda: true) == (word != "छ")
  }
}

test "every number word counts, whichever letter follows it" {
  for word in listed_words() {
    expect is_spelled_out(word)
    for letter in "अआइउएओकखगघचछजझटठडढणतथदधनपफबभमयरलवशषसहs".chars {
      expect is_spelled_out("{word}{letter}\u{947}")
    }
  }
}

test "no lookalike hides a number with its counting word or postposition" {
  endings = "वटा वटै ओटा जना पटक गते बजे दिन दिने महिना वर्ष रुपैयाँ औँ नम्बर नं तले युनिट प्रतिशत"
    + " को का की मा ले लाई बाट देखि सम्म भन्दा भित्र मात्र th \u{94c} \u{948}"
  for word in listed_words() {
    for ending in endings.words() { expect is_spelled_out("{word}{ending}") }
  }
}

test "a Nepali number counts in the middle of a word" {
  for word in listed_words() {
    if word != "छ" and not word.is_ascii() { expect is_spelled_out("मितिले{word}दिनभित्र") }
  }
}

test "spellings that vary are the same number" {
  expect is_spelled_out(each("दुइ", "सुन्य", "वीस", "आट", "हजा\u{200b}र", "TEN"))
}

test "two readers don't outvote one on a number that has another spelling" {
  (a, b) = each(
    ("पंध्र", "संताउन्न"),
    ("करो\u{95c}", "कठोर"),
    ("उनान्चास", "अठाइस"),
    ("पचीस", "पैंसठी"),
    ("fortieth", "fiftieth"),
    ("\u{fb01}ve", "fire"),
  )

  expect is_asked(a, b) and is_asked(b, a)
}

test "every number word counts, however one of its letters is written" {
  (usual, other) = each(
    ("न्त", "\u{902}त"),
    ("न्द", "\u{902}द"),
    ("न्ध", "\u{902}ध"),
    ("न्स", "\u{902}स"),
    ("न्च", "\u{902}च"),
    ("न्च", "ञ्च"),
    ("ञ्च", "न्च"),
    ("न्ठ", "\u{902}ठ"),
    ("न्ठ", "ण्ठ"),
    ("ट्ठ", "ठ"),
    ("ज", "\u{95b}"),
    ("ड", "\u{95c}"),
    ("ढ", "\u{95d}"),
    ("fi", "\u{fb01}"),
    ("st", "\u{fb06}"),
  )

  expect listed_words().filter(word => not is_spelled_out(word.replace(usual, other))) == []
}

test "the English tens count as ordinals too" {
  for word in english.words() { expect is_spelled_out(word.replace("ty", "tieth")) }
}

test "a symbol that stands for letters doesn't hide the number after it" {
  expect is_spelled_out(each("₨छ", "№five"))
}

test "the ordinary words of a notice are left to the vote" {
  notice = """
    नेपाल सरकार गृह मन्त्रालय जिल्ला प्रशासन कार्यालय विषयमा छलफल भएको सदस्य प्रतिनिधि छोरा छात्रवृत्ति
    विशेष विश्व आधारमा निवेदन जानकारी गराइन्छ गर्दछ गरिनेछ छन् छैन the money is often written
    ब्याज ब्याजदर तिर तिरो तिरेको बयान व्यापार व्यास व्यवसाय व्यक्ति छ्याप छिया एक्कै त्रिशूली पहिले
    """
  expect notice.words().filter(word => is_spelled_out(word)) == []
}

// Words are proved to agree only if Unicode holds them equivalent. This checks that its tables
// never turn a digit into anything else, or move one past a mark.
test "Unicode's normal form leaves every digit as it is" {
  for code in 0..0x30000 {
    c = Char.of(u32(code)) else continue
    text = "\u{301}{c}\u{334}"
    if is_digit(c) {
      expect unicode.nfd(text) == text
    } else {
      expect not has_digit(unicode.nfd(text))
    }
  }
}

test "numbers that look alike still go to the clerk" {
  alike =
    "१५ १६ ५१ 15 १5 ０１５ ०१५ १५० १.५ १,५ १।५ १/५ १-५ -१५ १५% (१५) 1⁵ １５ ½ 1\u{2044}2".words()
      .list()
  for odd in alike {
    for usual in alike { expect is_asked(odd, usual) == (odd != usual) }
  }
}
