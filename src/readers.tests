import exec { FakeExec, FakeStreams, Script, Scripts }

with Exec, Scripts = FakeExec.new(), Net = FakeStreams.new()

fn prints(text: Str) -> Script { Script { steps: [:read_to_end, :sleep(10s), :stdout(text)] } }

// The readers are called a, b, c and d.
fn gather_from(scripts: [Script]) -> Gathered {
  var all = List<Reader>()
  for at, script in scripts {
    name = ["a", "b", "c", "d"][at]
    Exec.register(name, script)
    all.push(Reader { name, program: name, arguments: [] })
  }

  gather(all, "the scan", Limits { timeout: 1m, max_bytes: 100 })
}

fn Gathered.voters(self) -> Text { @readings.map(reading => reading.reader).join(" ") }

test "two readers get the scan at the same time, and if they agree that's all" {
  start = Clock.monotonic()
  expect gather_from([prints("क ख"), prints("क\nख\n"), prints("ग")]).voters() == "a b"
  expect Clock.monotonic() - start < 15s
  expect Exec.calls.size == 2 and Exec.stdin_of(each(0, 1)) == "the scan"
}

test "a third is called if they differ, and never a fourth" {
  expect gather_from([prints("क"), prints("ख"), prints("ग"), prints("घ")]).voters() == "a b c"
  expect Exec.calls.size == 3
}

test "a reader that fails has no vote, and the next takes its place" {
  (script, reason) = each(
    (
      Script { steps: [:stdout("क"), :stderr("x\nno memory\n")], code: 3 },
      "it exited with code 3 (no memory)",
    ),
    (prints(""), "it returned no text"),
    (prints(" \n\u{c}"), "it returned no text"),
    (Script { steps: [:stdout("क"), :sleep(1h)], ignores_signals: true }, "it ran past --timeout"),
    (prints("क ".repeat(100)), "it printed more than --max-bytes"),
    (Script { runnable: false }, "it isn't a program"),
  )

  gathered = gather_from([script, prints("क"), prints("ख"), prints("ग")])
  expect gathered.voters() == "b c d"
  expect gathered.failures == [Failure { reader: "a", reason }]
}

test "two readers that return nothing don't agree on a blank page" {
  expect gather_from([prints(""), prints(""), prints("क")]).voters() == "c"
}

test "nor do two that only reset the terminal's colors" {
  expect gather_from([prints("\u{1b}[0m"), prints("\u{1b}[0m"), prints("क")]).voters() == "c"
}

test "a command is split as a shell would split it" {
  expect parse([("a", "ocr -l 'nep eng'")])
    == [Reader { name: "a", program: "ocr", arguments: ["-l", "nep eng"] }]
}

test "a reader that can't work, or would vote twice, is refused" {
  expect parse([("a", each("", "ocr 'open", "convert | ocr"))]) fails BadReader { name: "a", .. }
  expect parse([("", "ocr")]) fails BadReader { .. }
  expect parse([("a", "ocr"), ("a", "other")]) fails BadReader { name: "a", .. }
  expect parse([("a", "ocr -x"), ("b", "ocr  -x")]) fails BadReader { name: "b", .. }
}
