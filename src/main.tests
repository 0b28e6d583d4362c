// These tests run the real main on a simulated machine, with scripted readers.
import exec { Script }
import server/scenarios { CommandResult, check_concurrent, read_file, run_command, write_file }

with scenarios

const read_page = "read -o out -r a=a -r b=b -r c=c scans/p.png"

fn prints(text: Str) -> Script { Script { steps: [:read_to_end, :sleep(1s), :stdout(text)] } }

fn crashes() -> Script { Script { steps: [:stdout("सूचना")], code: 139 } }

fn set_readers(scripts: [Script]) {
  Exec.scripts.clear()
  for at, script in scripts { Exec.register(["a", "b", "c"][at], script) }
}

// Unless the test changes them, the readers disagree on two numbers and one word.
fn with_tool(scene: fn()) {
  files = [("scans/p.png", "one scan".bytes), ("scans/q.png", "another scan".bytes)]
  scenarios.run(main, autostart: false, files: files, () => {
    Exec.only_scripts = true
    set_readers([prints("वडा ३ मा १५ दीन"), prints("वडा ३ मा १६ दिन"), prints("वडा ८ मा १६ दिन")])
    scene()
  })
}

test "a page is transcribed, and a second run doesn't read it again" {
  with_tool(() => {
    done = CommandResult { stdout: "scans/p.png: 2 doubtful passages, read by a, b, c\n" }
    expect run_command(read_page) == done
    expect read_file("out/text/p.png.txt") == "वडा ३ मा १६ दिन\n"
    expect read_file("out/doubts/p.png.txt")?.contains(" 3) c: ८\n") == true
    expect Exec.stdin_of(2) == "one scan"
    expect run_command(read_page) == done and Exec.calls.size == 3
  })
}

test "a page that nobody could read isn't written as a blank one" {
  with_tool(() => {
    set_readers([prints(""), prints("\u{c}"), crashes()])
    expect run_command(read_page) == CommandResult {
      exit_code: 1,
      stderr: """
        three-readings: scans/p.png: a has no vote: it returned no text
        three-readings: scans/p.png: b has no vote: it returned no text
        three-readings: scans/p.png: c has no vote: it exited with code 139
        three-readings: scans/p.png: no reader could read it

        """,
    }

    expect read_file("out/text/p.png.txt") is none
  })
}

test "a page with one reading is all in doubt, and the next run tries again" {
  with_tool(() => {
    set_readers([prints(""), crashes(), prints("सूचना\nजारी")])
    first = run_command(read_page)
    expect first.exit_code == 1 and first.stdout == "scans/p.png: 1 doubtful passage, read by c\n"
    expect read_file("out/text/p.png.txt") == "सूचना\nजारी\n"

    set_readers([crashes(), crashes(), crashes()])
    expect run_command(read_page).stdout == "scans/p.png: 1 doubtful passage, read by c\n"

    set_readers([prints("सूचना जारी"), prints("सूचना जारी"), crashes()])
    expect run_command(read_page).stdout == "scans/p.png: 0 doubtful passages, read by a, b\n"
  })
}

test "a page that fails doesn't stop the others" {
  with_tool(() => {
    write_file("p.png", "a third scan")
    result = run_command("{read_page} missing.png p.png scans/q.png")
    expect result.exit_code == 1 and result.stdout.lines().size == 2
    expect result.stderr.contains("no such file") and result.stderr.contains("a different scan")
  })
}

test "--jobs reads pages side by side" {
  with_tool(() => {
    start = Clock.monotonic()
    expect run_command("{read_page} scans/q.png --jobs 2").stdout.lines().size == 2
    expect Clock.monotonic() - start < 3s
  })
}

test "a mistake in the command line stops it before any page is read" {
  with_tool(() => {
    options = each("-r a=a", "-r a=a -r b=typo", "-r a=a -r b=a", "-r a=a -r b=b --jobs 0")
    expect run_command("read -o out {options} scans/p.png").exit_code == 2
    expect Exec.calls.is_empty()
  })
}

test "two runs can read the same page at once" {
  with_tool(() => check_concurrent(read_page, read_page))
}

// A reader that fails leaves a page that's short of readings, so a read isn't all or nothing.
test "whatever fails during a read, the next one finishes the page for good" {
  with_tool(() => {
    simulate(() => { _ = run_command(read_page) })
    expect run_command(read_page).stdout == "scans/p.png: 2 doubtful passages, read by a, b, c\n"
    scenarios.power_loss()
    expect run_command(read_page.replace("out", "clean")).exit_code == 0
    for path in ["text/p.png.txt", "doubts/p.png.txt", "records/p.png.json"] {
      expect read_file("out/{path}") == read_file("clean/{path}")
    }
  })
}
