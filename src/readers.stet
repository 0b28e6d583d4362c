// Runs the text recognition commands. Each gets a scan on its standard input, and prints the text.
import exec
import shlex
import tasks
import ./readings { Reading, agree }

pub type Reader { pub readonly name: Text, program: Text, arguments: List<Text> }

pub data Limits { timeout: Duration, max_bytes: Int }

pub data BadReader { name: Text, problem: Text }

// Takes each reader's name and command line.
pub fn parse(listed: [(Text, Text)]) -> List<Reader> {
  var all = List<Reader>()
  for (name, line) in listed {
    words = shlex.split(line) else fail BadReader { name, problem: "a quote isn't closed" }
    if name.is_blank() or words.is_empty() {
      fail BadReader { name, problem: "it needs a name and a command" }
    }

    // A shell would hide a crash early in a pipeline, and pass half of a page for a whole one.
    if words.any(word => word is "|" | "<" | ">" | "2>/dev/null" | "&&" | ";") {
      fail BadReader { name, problem: "there's no shell, so put that command in a script" }
    }

    reader = Reader { name, program: words[0], arguments: words[1..] }
    if all.any(other => other.name == name or Reader { ..other, name } == reader) {
      fail BadReader { name, problem: "it's listed twice, and would have two votes" }
    }

    all.push(reader)
  }

  all
}

fn Reader.command(self) -> Command { exec.any_program(@program, @arguments) }

// Catches a mistyped command before any page is read without it.
pub fn Reader.check_exists(self) {
  exec.check_exists(@command()) catch e {
    fail BadReader { name: @name, problem: "can't run {@program}: {e}" }
  }
}

// How many more readers a page needs: two to begin with, and a third if they differ.
pub fn wanted(all: [Reading]) -> Size {
  if all.size < 2 { return 2 - all.size }
  if all.size == 2 and not agree(all[0].words, all[1].words) { 1 } else { 0 }
}

pub data Failure { reader: Text, reason: Text }

pub data Gathered { readings: List<Reading> = [], failures: List<Failure> = [] }

// Calls on the readers in order, until there are enough readings. If one fails, the next takes its
// place.
pub fn gather(readers: [Reader], scan: [u8], limits: Limits) -> Gathered {
  var gathered = Gathered {}, called = 0
  loop {
    next = readers[called..].first_items(wanted(gathered.readings))
    if next.is_empty() { return gathered }
    called += next.size
    for outcome in tasks.map(next, reader => reader.read(scan, limits)) {
      match outcome {
        :read(reading) => gathered.readings.push(reading)
        :failed(failure) => gathered.failures.push(failure)
      }
    }
  }
}

type Outcome = read(Reading) | failed(Failure)

// How long a reader has to clean up, between SIGTERM and SIGKILL.
pub const grace = 2s

fn Reader.read(self, scan: [u8], limits: Limits) -> Outcome {
  // A reader is often a script, so whatever it starts has to end with it.
  options = exec.Start { group: :tree(grace) }
  stop = exec.StopOptions { grace }
  run = exec.run(@command(), options, limits.timeout, limits.max_bytes, scan, stop) catch e {
    e.result
  }

  judge(@name, run)
}

// A reader that didn't end well may have printed part of the page, so none of its output is used.
fn judge(reader: Str, run: exec.RunResult) -> Outcome {
  claim if result is :read(_) { run.status == :exited(0) and run.complete }
  claim if result is :read(reading) { reading.text == run.unchecked_output }

  if run.status != :exited(0) or not run.complete { return failed(reader, how_it_ended(run), run) }
  text = run.unchecked_output.utf8() else return failed(reader, "its output isn't UTF-8", run)
  :read(Reading.of(reader, text) else return failed(reader, "it returned no text", run))
}

fn how_it_ended(run: exec.RunResult) -> Text {
  match run.status {
    :exited(0) => "it left a process running, so its output may be incomplete"
    :exited(code) => "it exited with code {code}"
    :killed(signal) => "it was killed by signal {signal}"
    :not_runnable => "it isn't a program"
    :timed_out => "it ran past --timeout"
    :needs_terminal => "it tried to use the terminal"
    :too_large => "it printed more than --max-bytes"
    :canceled => "it was interrupted"
    :failed(cause) => "it couldn't be run: {cause}"
  }
}

const max_quoted_bytes = 200

// Adds the reader's last line on standard error, which usually says what was wrong.
fn failed(reader: Str, reason: Str, run: exec.RunResult) -> Outcome {
  errors = run.error.utf8_lossy()
  last_line = errors.lines().last_where(line => not line.is_blank())?.first_bytes(max_quoted_bytes)
  :failed(Failure {
    reader,
    reason: if last_line is some(line) { "{reason} ({line})" } else { reason },
  })
}
