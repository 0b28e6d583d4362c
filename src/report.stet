// What the clerk reads: the list of doubtful passages, and messages about problems.
import io
import printf
import ./page { Page }
import ./readings { Word, agree, joined }
import ./rereading { NumberChange }
import ./transcript { Placed, Transcript, Wording }
import ./typing { line_break }

const context_words = 4

pub const labels: List<Text> = ["A", "B", "C"]

pub fn doubt_list(page: Page) -> Text {
  transcript = Transcript.of(page)
  open = page.open_doubts()
  var list = "{summary(page)}\n"
  for stretch in open { list.add("\n{passage(page, transcript, stretch)}") }
  list
}

pub fn summary(page: Page) -> Text {
  readers = page.readings.map(reading => reading.reader).join(", ")
  "{passage_count(page.open_doubts().size)}, read by {readers}"
}

pub fn passage_count(count: Int) -> Text {
  count.with_noun("doubtful passage", "doubtful passages")
}

// Where the doubt is, why it's there, and what each reader has.
pub fn passage(page: Page, transcript: Transcript, stretch: Size) -> Text {
  doubt = page.doubt(stretch) else panic("only a doubtful stretch is shown")
  start = transcript.starts[stretch]
  end = transcript.starts[stretch + 1]
  before = transcript.words[..start].last_items(context_words)
  after = transcript.words[end..].first_items(context_words)
  line = if start < end { transcript.words[start].line } else { before.last()?.line else 1 }

  status = if page.is_set_aside(stretch) { " (set aside)" } else { "" }
  var shown = "Line {line}: {doubt.explanation}{status}\n"
  context = "{words_text(before)} [?] {words_text(after)}"
  shown.add(indented(context.trim()))
  is_typed = page.answers[stretch] is some(:typed(_))
  for reader, version in page.versions(stretch) {
    is_used = not is_typed and reader == page.chosen(stretch)
    shown.add(row(is_used, labels[reader], page.readings[reader].reader, joined(version)))
  }

  if is_typed {
    shown.add(row(true, "=", "typed", as_typed(Wording.of(page, stretch))))
  }

  shown
}

fn row(is_used: Bool, label: Str, source: Str, words: Str) -> Text {
  star = if is_used { "*" } else { " " }
  indented("{star}{label}) {source}: {or_nothing(words)}")
}

fn or_nothing(words: Str) -> Str {
  if words.is_empty() { "(nothing)" } else { words }
}

fn as_typed(wording: Wording) -> Text {
  words = wording.words.map(word => "{line_break} ".repeat(word.breaks_before) + word.text)
  (words + List.filled(wording.breaks_after, copy line_break)).join(" ")
}

fn words_text(words: [Placed]) -> Text { words.map(word => word.text).join(" ") }

// A reader's output mustn't be able to control the clerk's terminal.
fn indented(line: Str) -> Text { "  {printf.replace_control_chars(line)}\n" }

pub const unused_numbers: Text = "this try found other numbers, but the saved readings stay,"
  + " so check them, or remove its record to read it afresh"

pub fn changed_numbers(change: NumberChange, saved_stays: Bool) -> Text {
  NumberChange { reader, before, after } = change
  outcome = if saved_stays { ", but the saved readings stay" } else { "" }
  "{reader}'s numbers differ between tries: {difference(before, after)}{outcome}"
}

// Leaves out what they both begin and end with.
fn difference(before: [Word], after: [Word]) -> Text {
  shorter = min(before.size, after.size)
  var head = 0, tail = 0
  while head < shorter and before[head].key == after[head].key { head += 1 }
  while head + tail < shorter
      and before[before.size - 1 - tail].key == after[after.size - 1 - tail].key {
    tail += 1
  }

  (had, has) = (before[head..before.size - tail], after[head..after.size - tail])
  "it had {or_nothing(joined(had))}, and now has {or_nothing(joined(has))}"
}

pub fn problem(subject: Str, message: Str) {
  io.print_error(printf.replace_control_chars("three-readings: {subject}: {message}"))
}
