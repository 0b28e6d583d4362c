// The `read` command: its pages, options, failures and interruptions.
import exec { Script }
import server/scenarios { CommandResult, check_concurrent, run_command, start_command, write_file }
import ./tool {
  crashes, doubts_file, page_files, prints, read_command, read_page, record_file, set_readers,
  text_file, with_tool,
}

with scenarios

test "a page is transcribed, and a second run doesn't read it again" {
  with_tool(() => {
    done = CommandResult { stdout: "scans/p.png: 2 doubtful passages, read by a, b, c\n" }
    expect run_command(read_page) == done
    expect text_file() == "वडा ३ मा १६ दिन\n"
    expect doubts_file()?.contains(" C) c: ८\n") == true
    expect Exec.stdin_of(2) == "one scan"
    expect run_command(read_page) == done and Exec.calls.size == 3
  })
}

test "a page that nobody could read isn't written as a blank one" {
  with_tool(() => {
    set_readers([prints(""), prints("\u{c}"), crashes()])
    expect run_command(read_page) == CommandResult {
      exit_code: 1,
      stderr: """
        three-readings: scans/p.png: a has no vote: it returned no text
        three-readings: scans/p.png: b has no vote: it returned no text
        three-readings: scans/p.png: c has no vote: it exited with code 139
        three-readings: scans/p.png: no reader could read it

        """,
    }

    expect text_file() is none
  })
}

test "a page isn't read if all that any reader prints is punctuation" {
  with_tool(() => {
    set_readers([crashes(), prints(""), prints("\u{c} . | ।\n")])
    result = run_command(read_page)
    expect result.exit_code == 1 and result.stdout == "" and text_file() is none
    expect result.stderr.contains("no reader could read it")
  })
}

test "a second scan of the same name is refused, and the others get the first reader's text" {
  with_tool(() => {
    write_file("more/p.png", "a third scan")
    first = "\u{95b}िल्ला प्रशासन\nकार्यालय\n"
    set_readers([prints(first), prints("ज\u{93c}िल्ला प्रशासन कार्यालय\n"), crashes()])
    result = run_command("{read_page} more/p.png scans/q.png")
    expect result.stdout == """
      scans/p.png: 0 doubtful passages, read by a, b
      scans/q.png: 0 doubtful passages, read by a, b

      """
    expect result.exit_code == 1 and result.stderr.contains("rename") and text_file() == first
  })
}

test "a page that fails doesn't stop the others" {
  with_tool(() => {
    write_file("p.png", "a third scan")
    result = run_command("{read_page} missing.png p.png scans/q.png")
    expect result.exit_code == 1 and result.stdout.lines().size == 2
    expect result.stderr.contains("no such file") and result.stderr.contains("a different scan")
  })
}

test "--jobs reads pages side by side" {
  with_tool(() => {
    start = Clock.monotonic()
    expect run_command("{read_page} scans/q.png --jobs 2").stdout.lines().size == 2
    expect Clock.monotonic() - start < 3s
  })
}

test "a mistake in the command line stops it before any page is read" {
  with_tool(() => {
    options = each("-r a=a", "-r a=a -r b=typo", "-r a=a -r b=a", "-r a=a -r b=b --jobs 0")
    expect run_command("read -o out {options} scans/p.png").exit_code == 2
    expect Exec.calls.is_empty()
  })
}

test "a page that's interrupted isn't saved with the readings that it had so far" {
  with_tool(() => {
    set_readers([prints("सूचना"), Script { steps: [:sleep(5m)] }, prints("सूचना")])
    process = start_command("{read_page} scans/q.png")
    scenarios.wait(5s)
    process.signal(:term)
    expect process.wait_for_exit(1m) == 143
    expect Exec.calls.size == 2 and record_file() is none
  })
}

test "two runs can read the same page at once" {
  with_tool(() => check_concurrent(read_page, read_page))
}

// A reader that fails leaves a page that's short of readings, so a read isn't all or nothing.
test "whatever fails during a read, the next one finishes the page for good" {
  with_tool(() => {
    simulate(() => { _ = run_command(read_page) })
    expect run_command(read_page).stdout == "scans/p.png: 2 doubtful passages, read by a, b, c\n"
    scenarios.power_loss()
    expect run_command(read_command(out: "clean")).exit_code == 0
    expect page_files() == page_files(out: "clean")
  })
}
