import unicode
import ./helpers { Token, generated_readings, long_words, readings_of }

// Shows each stretch as its versions, with slashes between them.
fn stretches_of(texts: [Text]) -> List<Text> {
  all = readings_of(texts)
  found = cuts(all)
  List.filled_by(found.size - 1, at => {
    versions(all, found[at], found[at + 1]).map(words => readings.joined(words)).join("/")
  })
}

test "what everyone agrees on is one stretch" {
  expect stretches_of(["क ख\nग", "क\nख ग"]) == ["क ख ग/क ख ग"]
}

test "neighboring mistakes are voted on separately" {
  expect stretches_of(["दीन भित्र", "दिन मित्र", "दिन भित्र"]) == ["दीन/दिन/दिन", "भित्र/मित्र/भित्र"]
}

test "a word that's split or run together stays in one stretch" {
  expect stretches_of(["यस दिन भित्र", "यस दिनभित्र"]) == ["यस/यस", "दिन भित्र/दिनभित्र"]
  expect stretches_of(["का र्या लयबाट", "कार्यालयबाट"]) == ["का र्या लयबाट/कार्यालयबाट"]
  expect stretches_of(["जिल्लाप्र शासन", "जिल्ला प्रशासन"]) == ["जिल्लाप्र शासन/जिल्ला प्रशासन"]
  expect stretches_of(["हो ।", "हो।", "हो ।"]) == ["हो ।/हो।/हो ।"]
}

test "a whole word has a stretch of its own, whatever letters it shares with its neighbor" {
  for word in long_words {
    clipped = unicode.first_graphemes(word, unicode.grapheme_count(word) - 1)
    for next in long_words.filter(other => other != word) {
      expect stretches_of([word, "{word} {next}", next]) == ["{word}/{word}/", "/{next}/{next}"]
      expect stretches_of([word, word, "{clipped} {next}"])
        == ["{word}/{word}/{clipped}", "//{next}"]
    }
  }
}

test "a word's pieces share a stretch, wherever it's split" {
  for word in long_words {
    for size in 1..unicode.grapheme_count(word) {
      start = unicode.first_graphemes(word, size)
      expect stretches_of(["{start} {word.trim_prefix(start)}", word]).size == 1
    }
  }
}

test "lines that one reader missed are a stretch each" {
  whole = "क ख\nग घ\nच छ"
  expect stretches_of([whole, whole, "क ख"]) == ["क ख/क ख/क ख", "ग घ/ग घ/", "च छ/च छ/"]
}

test "a mistake inside a missed line has a stretch of its own" {
  expect stretches_of(["क\nग दिन घ", "क\nग दीन घ", "क"]) == ["क/क/क", "ग/ग/", "दिन/दीन/", "घ/घ/"]
}

test "lines that have nothing in common are shown side by side" {
  expect stretches_of(["क\nग घ च ज", "क\nw x y z"]) == ["क/क", "ग घ च ज/w x y z"]
}

test "each reading's stretches add up to that reading" (outputs: List<List<Token>>) {
  all = generated_readings(outputs)
  found = cuts(all)
  for reader, reading in all {
    var words = List<Word>()
    for at in 1..found.size {
      words.extend(versions(all, found[at - 1], found[at])[reader])
    }

    expect words == reading.words
  }
}
