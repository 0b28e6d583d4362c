// Reading a page again, after a failed reader left it short of a vote.
import exec { Script }
import server/scenarios { CommandResult, run_command }
import ./tool {
  crashes, doubts_file, prints, prompt, read_command, read_page, record_file, set_readers,
  text_file, with_tool,
}

with scenarios

test "a page with one reading is all in doubt, and the next run tries again" {
  with_tool(() => {
    set_readers([prints(""), crashes(), prints("सूचना\nजारी")])
    first = run_command(read_page)
    expect first.exit_code == 1 and first.stdout == "scans/p.png: 1 doubtful passage, read by c\n"
    expect text_file() == "सूचना\nजारी\n"

    set_readers([crashes(), crashes(), crashes()])
    expect run_command(read_page).stdout == "scans/p.png: 1 doubtful passage, read by c\n"

    set_readers([prints("सूचना जारी"), prints("सूचना जारी"), crashes()])
    expect run_command(read_page).stdout == "scans/p.png: 0 doubtful passages, read by a, b\n"
  })
}

test "reading a page again doesn't drop a disagreement about a number" {
  with_tool(() => {
    set_readers([prints("१५ दिन"), prints("१६ दिन"), crashes()])
    _ = run_command(read_page)
    set_readers([prints("१५ दिन"), crashes(), prints("१५ दिन")])
    expect run_command(read_page).stdout == "scans/p.png: 1 doubtful passage, read by a, b, c\n"
    expect doubts_file()?.contains("B) b: १६") == true
  })
}

test "a number that only the second try disputes goes to the clerk" {
  with_tool(() => {
    set_readers([prints("१५ दिन"), prints("१५ दीन"), crashes()])
    _ = run_command(read_page)
    set_readers([prints("१५ दिन"), crashes(), prints("१६ दिन")])
    expect run_command(read_page).exit_code == 0
    expect doubts_file()?.contains("C) c: १६") == true
  })
}

test "a reader that's renamed between tries doesn't agree with itself" {
  with_tool(() => {
    set_readers([prints("१५ दिन"), crashes(), crashes()])
    _ = run_command(read_page)
    expect run_command(read_command(readers: "x=a b=b c=c")).stdout
      == "scans/p.png: 1 doubtful passage, read by a\n"
  })
}

test "with no room for an earlier reader's numbers, the page stays in doubt, and the run says so" {
  with_tool(() => {
    set_readers([prints("१५ दिन"), crashes(), crashes()])
    _ = run_command(read_command(readers: "x=a b=b c=c"))
    set_readers([prints("१६ दिन"), prints("१६ दीन"), prints("१६ दिन")])
    result = run_command(read_page)
    expect result.exit_code == 1 and result.stdout == "scans/p.png: 1 doubtful passage, read by x\n"
    expect result.stderr.contains("this try found other numbers")
  })
}

test "a page that stays with its one reading offers the clerk only that one" {
  with_tool(() => {
    set_readers([prints("म्याद १५ दिन\nभित्र आउनुहोला\n"), crashes(), prints("")])
    first = run_command(read_page)
    expect first.exit_code == 1 and first.stdout == "scans/p.png: 1 doubtful passage, read by a\n"
    expect first.stderr.count("has no vote") == 2

    set_readers(["दिन", "दीन", "दिन"].map(word => prints("म्याद १६ {word}\nभित्र आउनुहोला\n")))
    second = run_command(read_command(readers: "d=a e=b f=c"))
    expect second.exit_code == 1 and second.stdout == first.stdout
    expect second.stderr.contains("remove its record to read it afresh")

    asking = prompt.replace("A, B, C", "A")
    expect run_command("review out", input: "B\nक\n") == CommandResult {
      stdout: """

        p.png
        Line 1: only one reader could read this page
          [?]
          *A) a: म्याद १५ दिन भित्र आउनुहोला
        {asking}{asking}Saved.

        0 doubtful passages left

        """,
    }
  })
}

test "a number that a reader finds on its second try goes to the clerk, and the run says so" {
  with_tool(() => {
    misspelled = prints("म्याद १५ दिन भित्र नीवेदन\n")
    set_readers([prints("म्याद १५ दिन भित्र निवेदन\n"), misspelled, crashes()])
    expect run_command(read_page).stdout == "scans/p.png: 1 doubtful passage, read by a, b\n"

    set_readers([prints("म्याद १६ दिन भित्र निवेदन\n"), misspelled, crashes()])
    expect run_command(read_page) == CommandResult {
      exit_code: 1,
      stdout: "scans/p.png: 2 doubtful passages, read by a, b\n",
      stderr: """
        three-readings: scans/p.png: c has no vote: it exited with code 139
        three-readings: p.png: a's numbers differ between tries: it had १५, and now has १६

        """,
    }

    shown = run_command("review out", input: "B\nA\n").stdout
    expect shown.contains("*A) a: १६\n   B) b: १५\n") and text_file() == "म्याद १५ दिन भित्र निवेदन\n"
  })
}

test "new numbers that would cost the page a vote aren't used, and the run says so" {
  with_tool(() => {
    set_readers([prints("१५ दिन"), prints("१६ दिन"), crashes()])
    _ = run_command(read_page)
    set_readers([prints("१६ दिन"), crashes(), crashes()])
    result = run_command(read_page)
    expect result.stdout == "scans/p.png: 1 doubtful passage, read by a, b\n"
    expect result.stderr.contains("it had १५, and now has १६, but the saved readings stay\n")
    expect text_file() == "१५ दिन\n"
  })
}

// What a reader does on one try.
table Try   | output: Str | number: Str {
  fifteen   | "१५ दिन"    | "१५"
  misspells | "१५ दीन"    | "१५"
  sixteen   | "१६ दिन"    | "१६"
  crashes   | ""          | ""
}

fn Try.script(self) -> Script {
  if self is :crashes { crashes() } else { prints(@output) }
}

// The readers that are called and don't fail. The third is only called if it's needed.
fn heard(tries: [Try; 3]) -> List<(Str, Try)> {
  called = if tries[0] == tries[1] and tries[0] is not :crashes { 2 } else { 3 }
  named = List.filled_by(called, at => (["a", "b", "c"][at], tries[at]))
  named.filter(((_, one)) => one is not :crashes)
}

test "whatever two tries find, a reader's new numbers are reported, and used if no vote is lost" {
  first = [each(Try.fifteen, :crashes), each(Try.misspells, :sixteen, :crashes), Try.crashes]
  second = [each(Try.all), each(Try.all), each(Try.all)]
  with_tool(() => {
    set_readers(first.map(one => one.script()))
    _ = run_command(read_page)
    set_readers(second.map(one => one.script()))
    result = run_command(read_page)
    (before, after) = (heard(first), heard(second))
    changed = after.filter(((name, now)) => {
      before.any(((other, then)) => other == name and then.number != now.number)
    })

    for name in ["a", "b", "c"] {
      expect result.stderr.contains("{name}'s numbers differ")
        == changed.any(((other, _)) => other == name)
    }

    // An old reading that's just like another reader's new one has no vote.
    loses_vote = before.any(((name, then)) => {
      not after.any(((other, _)) => other == name) and after.any(((_, now)) => now == then)
    })

    if loses_vote or after.is_empty() { return }
    record = record_file() else ""
    for (name, now) in after {
      expect record.contains("\"reader\":\"{name}\",\"text\":\"{now.output}\"")
    }
  })
}

test "a typed answer keeps a page that lacks a vote from being read again" {
  with_tool(() => {
    set_readers([prints("वडा ३"), crashes(), crashes()])
    _ = run_command(read_page)
    expect run_command("review out", input: "= ३ वडा\n").stdout.contains("(A; = to type; X to")
    expect run_command(read_page).exit_code == 0
      and Exec.calls.size == 3
      and text_file() == "३ वडा\n"
  })
}

test "setting aside lets a page be read again, and lasts until its readings change" {
  with_tool(() => {
    set_readers([prints("वडा ३"), prints("वडा ८"), crashes()])
    _ = run_command(read_page)
    _ = run_command("review out", input: "x\n")
    expect run_command(read_page).exit_code == 1 and Exec.calls.size == 6
    expect run_command("review out").stdout == "\n1 doubtful passage left, 1 set aside\n"

    set_readers([prints("वडा ३"), prints("वडा ८"), prints("वडा ९")])
    expect run_command(read_page)
      == CommandResult { stdout: "scans/p.png: 1 doubtful passage, read by a, b, c\n" }
    afresh = run_command("review out").stdout
    expect afresh.contains("C) c: ९") and afresh.ends_with("\n1 doubtful passage left\n")
  })
}
