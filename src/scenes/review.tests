// The `review` command: choosing a reading, its options, and what it counts.
import server/scenarios { CommandResult, run_command, start_command, write_file }
import ./tool {
  correct_by_hand, crashes, doubts_file, page_files, prints, prompt, read_command, read_page,
  set_readers, text_file, with_read_page, with_tool,
}

with scenarios

test "the clerk's answers go into the text, and off the list" {
  with_read_page(() => {
    expect run_command("review out", input: "८\nc\n\n") == CommandResult {
      stdout: """

        p.png
        Line 1: the readers disagree about a number
          वडा [?] मा १६ दिन
          *A) a: ३
           B) b: ३
           C) c: ८
        {prompt}{prompt}Saved.

        p.png
        Line 1: the readers disagree about a number
          वडा ८ मा [?] दिन
           A) a: १५
          *B) b: १६
           C) c: १६
        {prompt}
        1 doubtful passage left

        """,
    }

    expect text_file() == "वडा ८ मा १६ दिन\n"
    expect run_command("review out", input: "a\n").stdout.count("Line") == 1
    expect doubts_file() == "0 doubtful passages, read by a, b, c\n"
    expect run_command(read_page).exit_code == 0 and text_file() == "वडा ८ मा १५ दिन\n"
  })
}

test "quitting, or the end of the input, leaves the rest open" {
  with_read_page(() => {
    expect run_command("review out", input: each("q\na\n", "")).stdout
      .ends_with("2 doubtful passages left\n")
  })
}

test "a choice that would leave the page blank is refused, and changes nothing" {
  with_tool(() => {
    set_readers([prints("सूचना । । ।"), prints("। । । जारी")])
    _ = run_command(read_command(readers: "a=a b=b"))
    _ = run_command("review out", input: "b\n")
    expect text_file() == "। । । जारी\n"

    correct_by_hand("edited by hand")
    before = page_files()
    refused = run_command("review out", input: "a\n")
    expect refused.stdout.contains(") Not saved: that would leave the page blank.\nWhich is")
    expect refused.stderr == "" and page_files() == before
    expect run_command("review out", input: "a\nb\n").stdout
      .ends_with("\n0 doubtful passages left\n")
  })
}

test "--again lets the clerk change an answer" {
  with_read_page(() => {
    _ = run_command("review out", input: "c\na\n")
    _ = run_command("review out --again", input: "a\n\n")
    expect text_file() == "वडा ३ मा १५ दिन\n"
  })
}

test "--page asks about and counts only the pages that it names, each of them once" {
  with_read_page(() => {
    _ = run_command("{read_page} scans/q.png")
    write_file("out/records/a.png.json", "[")
    one = run_command("review --page q.png out", input: "c\n\n")
    expect one.exit_code == 0 and not one.stdout.contains("p.png")
    expect one.stdout.ends_with("\n1 doubtful passage left\n")
      and text_file() == "वडा ३ मा १६ दिन\n"

    both = run_command("review --page q.png --page p.png --page q.png out", input: "\n".repeat(9))
    expect both.stdout.count("Line") == 3 and both.stdout.ends_with("\n3 doubtful passages left\n")
  })
}

test "an unknown --page stops the review before anything is asked" {
  with_read_page(() => {
    name = each("q.png", "p", "scans/p.png", "../records/p.png")
    expect run_command("review --page p.png --page {name} out", input: "c\n") == CommandResult {
      exit_code: 2,
      stderr: "three-readings: {name}: the folder has no page of that name\n",
    }
  })
}

test "a damaged record doesn't hide the other pages, and a wrong folder isn't an empty one" {
  with_read_page(() => {
    write_file("out/records/a.png.json", "[")
    result = run_command("review out")
    expect result.exit_code == 1 and result.stderr.contains("a.png: its record is damaged")
    expect result.stdout.ends_with("2 doubtful passages left\n")
    expect run_command("review scans").exit_code == 2
  })
}

test "the letters go to the readers that have a vote, and a damaged record doesn't stop a reply" {
  with_tool(() => {
    short = prints("निवेदन दिनुहोला\n")
    set_readers([crashes(), short, prints("निवेदन दिनुहोला\nप्रमुख अधिकारी\n"), short])
    first = run_command(read_command(readers: "a=a b=b c=c d=d"))
    expect first.stdout == "scans/p.png: 1 doubtful passage, read by b, c, d\n"
    expect first.exit_code == 0 and first.stderr.contains("a has no vote")

    write_file("out/records/broken.json", "[")
    result = run_command("review out", input: "ख\n")
    expect result.exit_code == 1 and result.stderr.contains("broken: its record is damaged")
    expect result.stdout == """

      p.png
      Line 1: only one reader found these words
        निवेदन दिनुहोला [?]
        *A) b: (nothing)
         B) c: प्रमुख अधिकारी
         C) d: (nothing)
      {prompt}Saved.

      0 doubtful passages left

      """
  })
}

test "a damaged record is reported even if the clerk quits before it" {
  with_read_page(() => {
    write_file("out/records/z.png.json", "[")
    result = run_command("review out", input: "q\n")
    expect result.exit_code == 1 and result.stderr.count("z.png: its record is damaged") == 1
  })
}

test "what's left is counted at the end, even on a page that the clerk has gone past" {
  with_read_page(() => {
    _ = run_command("{read_page} scans/q.png")
    slow = start_command("review out", has_terminal: true)
    slow.type_text("\n\n")
    scenarios.wait(1s)
    _ = run_command("review --page p.png out", input: "c\nx\n")
    slow.type_text("q\n")
    expect slow.wait_for_exit(1m) == 0
    expect slow.terminal_output().contains("3 doubtful passages left, 1 set aside")
  })
}
