// Replies and corrections by hand, against other clerks, other runs and failing disks.
import exec { Script }
import server/scenarios { check_concurrent, read_file, run_command, start_command, write_file }
import ./tool {
  correct_by_hand, crashes, deny_files, doubts_file, page_files, prints, read_command, read_page,
  record_file, set_readers, text_file, with_read_page, with_tool,
}

with scenarios

// The readers have १५, १६ and १५, and the clerk has answered A.
fn with_answered_page(scene: fn()) {
  with_tool(() => {
    set_readers(["१५", "१६", "१५"].map(days => prints("म्याद {days} दिन भित्र")))
    _ = run_command(read_page)
    _ = run_command("review out", input: "A\n")
    scene()
  })
}

fn limit_file_size(bytes: Int) {
  scenarios.main_host().edit_disk(disk => { disk.max_file_size = bytes })
}

// The page's files as they should be, which is as a folder with just its record gets them.
fn files_from_record() -> List<Text?> {
  write_file("fresh/records/p.png.json", record_file() else "")
  _ = run_command(read_command(out: "fresh"))
  page_files(out: "fresh")
}

// The first passage is answered and the second is waiting, so a reply can change or withdraw an
// answer, or give a first one.
fn fail_during_review(replies: Str) {
  _ = run_command("review out", input: "c\n")
  simulate(() => { _ = run_command("review out --again", input: replies) })
}

test "two clerks can answer different passages at once" {
  with_read_page(() => {
    check_concurrent(
      "review out --again",
      "review out --again",
      first_input: "c\nq\n",
      second_input: "\na\n",
    )
  })
}

test "a clerk who is too late doesn't overwrite another's answer" {
  with_read_page(() => {
    slow = start_command("review out", has_terminal: true)
    scenarios.wait(1s)
    _ = run_command("review out", input: "c\na\n")
    slow.type_text(each("a\n", "x\n", "= ३\n"))
    expect slow.wait_for_exit(1m) == 0 and slow.terminal_output().contains("Not saved")
    expect text_file() == "वडा ८ मा १५ दिन\n"
  })
}

test "an answer isn't lost to a run that's reading the same page at that moment" {
  with_tool(() => {
    // Without a third vote the page is read again, and otherwise only its list is checked.
    third = each(crashes(), prints("वडा ३"))
    set_readers([prints("वडा ३"), prints("वडा ८"), third])
    _ = run_command(read_page)

    set_readers(["वडा ३", "वडा ८", "वडा ३"].map(output => Script { steps: [:stdout(output)] }))
    input = each("b\nb\n", "= ८\n= ८\n")
    var is_saved = false
    simulate(only: [], () => {
      other_run = start_command(read_page)
      is_saved = run_command("review out", input: input).stdout.contains("Saved.")
      _ = other_run.wait_for_exit(1m)
    })

    expect is_saved and text_file() == "वडा ८\n"
    expect doubts_file()?.starts_with("0 doubtful passages") == true
    expect run_command("review out").stdout == "\n0 doubtful passages left\n"
  })
}

test "an answer that's reported as saved survives whatever fails" {
  with_read_page(() => {
    input = each("c\na\n", "= ८\n= १५\n")
    var saved = 0
    simulate(() => {
      saved = run_command("review out", input: input).stdout.count("Saved.")
    })

    scenarios.power_loss()
    after = run_command("review out", input: "\n\n")
    expect after.exit_code == 0 and after.stdout.count("Line") <= 2 - saved
    if saved > 0 { expect text_file()?.starts_with("वडा ८") == true }
    if saved > 1 { expect text_file() == "वडा ८ मा १५ दिन\n" }
  })
}

test "a passage that's reported as set aside stays so whatever fails" {
  with_read_page(() => {
    _ = run_command("review out", input: "c\na\n")
    var is_told = false
    simulate(() => {
      is_told = run_command("review out --again", input: "x\n").stdout.contains("Set aside.")
    })

    scenarios.power_loss()
    after = run_command("review out")
    expect after.exit_code == 0

    // Until the passage is in doubt again, the text has to keep its answer.
    is_listed = doubts_file()?.contains("(set aside)") == true
    expect text_file() == "वडा ८ मा १५ दिन\n"
      or (is_listed and after.stdout.contains("1 set aside"))
    if is_told {
      expect after.stdout == "\n1 doubtful passage left, 1 set aside\n"
      expect text_file() == "वडा ३ मा १५ दिन\n"
    }
  })
}

test "an answer whose record had no room on the disk doesn't stay in the text" {
  with_answered_page(() => {
    limit_file_size(300)
    expect run_command("review --again out", input: "B\n").exit_code == 2
    limit_file_size(1 << 30)

    expect run_command(read_page).stdout == "scans/p.png: 0 doubtful passages, read by a, b, c\n"
    expect text_file() == "म्याद १५ दिन भित्र\n"
    expect run_command("review --again out", input: "C\n").stderr == ""
  })
}

test "whatever fails during a reply, the next read leaves the text and the list as was saved" {
  set_time_limit(120s)
  with_read_page(() => {
    fail_during_review(each("a\n", "x\n", "\nall = १५ मा\n"))
    if each(false, true) { scenarios.power_loss() }
    expect run_command(read_page).exit_code == 0 and page_files() == files_from_record()
  })
}

test "a reply that's cut short while its page is being read again is mended by that read" {
  set_time_limit(120s)
  with_tool(() => {
    slow = Script { steps: [:sleep(5m), :stdout("वडा ८")] }
    set_readers([prints("वडा ३"), slow, crashes()])
    _ = start_command(read_page).wait_for_exit(10m)
    reading = start_command(read_page)
    scenarios.wait(5s)
    simulate(except: [:power_loss], () => { _ = run_command("review out", input: "b\n") })

    // A simulated crash kills this run too, and then it's the next that reports the page.
    if reading.wait_for_exit(10m) == 137 { _ = start_command(read_page).wait_for_exit(10m) }
    expect page_files() == files_from_record()
  })
}

test "an answer doesn't destroy a correction that was made by hand" {
  with_read_page(() => {
    correct_by_hand("वडा ९ मा १६ दिन\n")
    result = run_command("review out", input: "c\na\n")
    [message] = result.stderr.lines() else panic("only the first answer replaces an edit")
    expect read_file(message.words().last() else "") == "वडा ९ मा १६ दिन\n"
    expect text_file() == "वडा ८ मा १५ दिन\n"
  })
}

test "whatever fails during a reply, a later one doesn't take the text for hand edited" {
  set_time_limit(120s)
  with_read_page(() => {
    fail_during_review(each("a\n", "x\n"))
    expect run_command("review out --again", input: "= ८ ३\n").stderr == ""
    expect page_files() == files_from_record()
  })
}

test "whatever fails during a reply, read leaves a correction that's then made by hand" {
  set_time_limit(120s)
  with_read_page(() => {
    fail_during_review(each("a\n", "x\n"))

    // Otherwise a later power cut could take the correction itself, which the test doesn't sync.
    scenarios.power_loss()
    correct_by_hand("वडा ९ मा १६ दिन\n")
    expect run_command(read_page).exit_code == 0 and text_file() == "वडा ९ मा १६ दिन\n"
  })
}

test "whatever fails during a reply, a correction by hand that says the same stays" {
  with_read_page(() => {
    correct_by_hand("वडा ८ मा १६ दिन\n")
    simulate(() => { _ = run_command("review out", input: "c\n") })
    expect run_command(read_page).exit_code == 0 and text_file() == "वडा ८ मा १६ दिन\n"
  })
}

test "a correction by hand stays even if an earlier answer, or one that failed, had that text" {
  with_answered_page(() => {
    denied = each("text/p.png.txt", "doubts/p.png.txt", "records/p.png.json", "nothing")
    deny_files(["out/{denied}"])
    _ = run_command("review --again out", input: "B\n")
    deny_files([])

    corrected = if denied == "nothing" { "म्याद १५ दिन भित्र\n" } else { "म्याद १६ दिन भित्र\n" }
    correct_by_hand(corrected)
    expect run_command(read_page).exit_code == 0 and text_file() == corrected
  })
}
