// The `review` command: asks the clerk about each doubtful passage, and saves each answer at once.
import io
import printf
import system
import unicode
import ./alike { Question }
import ./answers { Answer }
import ./decision { Decision }
import ./folder { BlankPage, Conflict, Folder }
import ./page { Page }
import ./report
import ./transcript { Transcript }
import ./typing { UnreadWord }

// With none wanted, it's about all of the folder's pages.
pub data Review { out: Folder, wanted: List<Text>, asks_again: Bool }

type Reply = one(Decision) | all(Decision) | skip | quit

fn parse_reply(line: Str, reader_count: Size) -> Reply? {
  claim if result is some(:one(:chosen(reader)) | :all(:chosen(reader))) { reader < reader_count }

  typed = unicode.trim(line)
  if typed == "" { return :skip }
  if typed.upper_ascii() == "Q" { return :quit }
  (first, rest) = unicode.split_prefix_where(typed, c => not c.is_space())
  if first.upper_ascii() is "ALL" | "सबै" {
    return :all(try parse_decision(unicode.trim(rest), reader_count))
  }

  :one(try parse_decision(typed, reader_count))
}

// Choices are letters, so that a clerk who types the number on the page doesn't pick by accident.
fn parse_decision(typed: Str, reader_count: Size) -> Decision? {
  if typed.strip_prefix("=") is some(passage) { return :typed(passage) }
  letter = typed.upper_ascii()
  if letter == "X" { return :set_aside }
  for reader, label in report.labels.first_items(reader_count) {
    if letter == label or letter == ["क", "ख", "ग"][reader] { return :chosen(reader) }
  }

  none
}

const other_replies = "= to type; X to set aside; Enter to skip; Q to quit"

fn ask(reader_count: Size) -> Reply {
  choices = report.labels.first_items(reader_count).join(", ")
  loop {
    io.write_stdout("Which is on the page? ({choices}; {other_replies}) ")
    line = io.read_stdin_line(system.no_limit) else return :quit
    if parse_reply(line.utf8_lossy(), reader_count) is some(reply) { return reply }
  }
}

fn save_answer(out: Folder, name: Str, seen: Page, stretch: Size, answer: Answer) -> Page {
  claim before io.write_stdout(_) { Folder.answer(out, name, seen, stretch, answer) returned _ }

  page = out.answer(name, seen, stretch, answer)
  io.write_stdout(if answer is :set_aside { "Set aside.\n" } else { "Saved.\n" })
  page
}

// The passage that's shown goes first, so that nothing changes if it's refused.
fn Review.save_for_all(self, name: Str, seen: Page, stretch: Size, decision: Decision) -> Page {
  claim before Folder.answer_alike(_, _, _, _) {
    Folder.answer(@out, name, seen, stretch) returned _
  }

  claim before Folder.answer_alike(_, _, asked, given) {
    asked == Question.of(seen, stretch) and given == decision
  }

  claim before confirm_all(_, told) {
    Folder.answer(@out, name, seen, stretch) returned _
      and told == 1 + Folder.answer_alike.calls.sum(call => call.result else 0)
  }

  page = @out.answer(name, seen, stretch, decision.answer_for(seen, stretch))
  question = Question.of(seen, stretch)
  var count = 1
  {
    for other in @names() {
      // A damaged record is reported when the review comes to it.
      count += @out.answer_alike(other, question, decision) catch Conflict.damaged { continue }
    }
  } catch io.Error(cause) {
    confirm_all(decision, count)
    fail cause
  }

  confirm_all(decision, count)

  // This page may have had more of them. If it has been read again, the next reply finds that out.
  if @out.load(name) is some(record) and record.page.has_same_stretches(page) { return record.page }

  page
}

fn confirm_all(decision: Decision, count: Int) {
  done = if decision is :set_aside { "Set aside" } else { "Saved" }
  io.write_stdout("{done}: {count.with_noun("passage", "passages")}.\n")
}

fn refuse(reason: Str) {
  io.write_stdout("Not saved: {printf.replace_control_chars(reason)}.\n")
}

// Asks until a reply isn't refused. Returns false if the clerk quit.
fn Review.ask_about_passage(self, name: Str, edit page: Page, stretch: Size) -> Bool {
  loop {
    page = match ask(page.readings.size) {
      :quit => return false
      :skip => return true
      :one(decision) => save_answer(@out, name, page, stretch, decision.answer_for(page, stretch))
      :all(decision) => @save_for_all(name, page, stretch, decision)
    } catch e {
      refuse(match e {
        UnreadWord(word) => word.message()
        BlankPage(_) => "that would leave the page blank"
        Conflict(conflict) => fail conflict
        io.Error(cause) => fail cause
      })

      continue
    }

    return true
  }
}

// Returns false if the clerk quit.
fn Review.ask_about_page(self, name: Str) -> Bool {
  var page = (@out.load(name) else return true).page
  var stretch = 0
  while stretch < page.stretch_count() {
    if page.doubt(stretch) is not none and (@asks_again or page.answers[stretch] is none) {
      passage = report.passage(page, Transcript.of(page), stretch)
      io.write_stdout("\n{printf.replace_control_chars(name)}\n{passage}")
      goes_on = @ask_about_passage(name, edit page, stretch) catch Conflict.changed {
        refuse(Conflict.changed.message)
        return @ask_about_page(name)
      }

      if not goes_on { return false }
    }

    stretch += 1
  }

  true
}

pub data UnknownPage { name: Text }

fn Review.names(self) -> List<Text> {
  @out.names().filter(name => @wanted.is_empty() or @wanted.has(name))
}

// Returns none if the page's record is damaged, which is only reported the first time.
fn unless_damaged<T>(
  edit damaged: Set<Text>,
  name: Str,
  work: fn() -> T fails Conflict | io.Error,
) -> T? {
  if damaged.has(name) { return none }
  work() catch Conflict(conflict) {
    report.problem(name, conflict.message)
    damaged.add(name)
    return none
  }
}

// Returns false if some page's record was damaged.
pub fn Review.run(self) -> Bool {
  names = @names()
  if @wanted.first_where(name => not names.has(name)) is some(name) { fail UnknownPage { name } }

  var damaged = Set<Text>()
  for name in names {
    goes_on = unless_damaged(edit damaged, name, () => @ask_about_page(name)) else continue
    if not goes_on { break }
  }

  // Nothing is counted until now, since a page can change after the clerk has gone past it.
  var left = 0, set_aside = 0
  for name in names {
    found = unless_damaged(edit damaged, name, () => @out.load(name)) else continue
    page = (found else continue).page
    open = page.open_doubts()
    left += open.size
    set_aside += open.count(stretch => page.is_set_aside(stretch))
  }

  of_those = if set_aside > 0 { ", {set_aside.with_commas()} set aside" } else { "" }
  io.write_stdout("\n{report.passage_count(left)} left{of_those}\n")
  damaged.is_empty()
}

expect parse_reply(each("b", " B ", "ख"), 2) == :one(:chosen(1))
expect parse_reply(each("x", " X "), 2) == :one(:set_aside)
expect parse_reply(each("=q", " =q "), 2) == :one(:typed("q"))
expect parse_reply(each("c", "1", "१", "ab"), 2) is none
expect parse_reply(each("all b", " ALL \t B ", "aLl ख", "सबै ख"), 2) == :all(:chosen(1))
expect parse_reply(each("all x", "सबै X"), 2) == :all(:set_aside)
expect parse_reply("all =all b", 2) == :all(:typed("all b"))
expect parse_reply(each("all", "सबै ", "all q", "all c", "allb", "all=b", "all all b"), 2) is none
