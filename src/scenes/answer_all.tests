// Answering a repeated question once, with `all`.
import server/scenarios { CommandResult, read_file, run_command, start_command, write_file }
import ./tool {
  add_page, correct_by_hand, deny_files, doubts_file, page_files, prompt, text_file, with_tool,
}

with scenarios

// The question क/ख/ग is on p once, on q twice and on r once.
fn with_repeats(scene: fn()) {
  with_tool(() => {
    for (name, scan) in [("p", "वडा क"), ("q", "क र क"), ("r", "वडा क")] {
      _ = add_page(name, [scan, scan.replace("क", "ख"), scan.replace("क", "ग")])
    }

    scene()
  })
}

fn repeated_texts() -> Text { ["p", "q", "r"].filter_map(name => text_file(name)).join("") }

// Every passage, as its record has it.
fn shown_again() -> Text {
  run_command("review out --again", input: "\n".repeat(9)).stdout
}

// It's 0 if the clerk wasn't told a count.
fn told_count(stdout: Str) -> Int {
  [1, 2, 3, 4].first_where(count => stdout.contains(": {count} passage")) else 0
}

test "one choice answers a question on every page, and each answer can then change by itself" {
  with_tool(() => {
    scans = [
      ("p", "मालपोत कार्यालय गोरखा\n"),
      ("q", "श्री मालपोत कार्यालय\nलमजुङ\n"),
      ("r", "मालपोत कार्यालय र मालपोत शाखा\n"),
      ("s", "बाँकी मालपोतको सूचना\n"),
    ]

    for (name, scan) in scans {
      outputs = ["मालपीत", "मालपोत", "भालपोत"].map(word => scan.replace("मालपोत", word))
      doubts = if name == "r" { "2 doubtful passages" } else { "1 doubtful passage" }
      expect add_page(name, outputs) == "{name}: {doubts}, read by a, b, c\n"
    }

    expect run_command("review out", input: "\nall\nall b\n\n") == CommandResult {
      stdout: """

        p
        Line 1: no reading has a majority
          [?] कार्यालय गोरखा
          *A) a: मालपीत
           B) b: मालपोत
           C) c: भालपोत
        {prompt}
        q
        Line 1: no reading has a majority
          श्री [?] कार्यालय लमजुङ
          *A) a: मालपीत
           B) b: मालपोत
           C) c: भालपोत
        {prompt}{prompt}Saved: 4 passages.

        s
        Line 1: no reading has a majority
          बाँकी [?] सूचना
          *A) a: मालपीतको
           B) b: मालपोतको
           C) c: भालपोतको
        {prompt}
        1 doubtful passage left

        """,
    }

    for (name, scan) in scans[..3] {
      expect text_file(name) == scan
      expect doubts_file(name) == "0 doubtful passages, read by a, b, c\n"
    }

    expect run_command("review --again out", input: "ALL C\nall q\nq\n") == CommandResult {
      stdout: """

        p
        Line 1: no reading has a majority
          [?] कार्यालय गोरखा
           A) a: मालपीत
          *B) b: मालपोत
           C) c: भालपोत
        {prompt}Saved: 1 passage.

        q
        Line 1: no reading has a majority
          श्री [?] कार्यालय लमजुङ
           A) a: मालपीत
          *B) b: मालपोत
           C) c: भालपोत
        {prompt}{prompt}
        1 doubtful passage left

        """,
    }

    expect text_file("p") == "भालपोत कार्यालय गोरखा\n"
    for (name, scan) in scans[1..3] { expect text_file(name) == scan }
  })
}

test "one reply sets a question aside on the named pages, and another types it on the rest" {
  with_tool(() => {
    scans = [
      ("p", "मालपोत कार्यालय\nमालपोत तिर्ने सूचना\n"),
      ("q", "मालपोत कार्यालय\nमालपोत अधिकृत\n"),
      ("r", "मालपोत कार्यालय\nबाँकी मालपोत तिर्नुहोला\n"),
      ("s", "श्री मालपोत कार्यालय\nयस वर्षको मालपोत\n"),
    ]

    for (name, scan) in scans {
      (start, some(rest)) = scan.cut_text("मालपोत") else panic("each scan has the word")
      outputs = ["मालपीत", "मालषोत", "भालपोत"].map(word => "{start}{word}{rest}")
      expect add_page(name, outputs) == "{name}: 1 doubtful passage, read by a, b, c\n"
    }

    expect run_command("review --page p --page q out", input: "all x\n") == CommandResult {
      stdout: """

        p
        Line 1: no reading has a majority
          [?] कार्यालय मालपोत तिर्ने सूचना
          *A) a: मालपीत
           B) b: मालषोत
           C) c: भालपोत
        {prompt}Set aside: 2 passages.

        2 doubtful passages left, 2 set aside

        """,
    }

    expect run_command("review out", input: "all = मालपोट\nसबै = मालपोत\n") == CommandResult {
      stdout: """

        r
        Line 1: no reading has a majority
          [?] कार्यालय बाँकी मालपोत तिर्नुहोला
          *A) a: मालपीत
           B) b: मालषोत
           C) c: भालपोत
        {prompt}Not saved: no reader has मालपोट on this page.
        {prompt}Saved: 2 passages.

        2 doubtful passages left, 2 set aside

        """,
    }

    for (name, scan) in scans[2..] { expect text_file(name) == scan }
    expect run_command("review --again --page s out", input: "\n") == CommandResult {
      stdout: """

        s
        Line 1: no reading has a majority
          श्री [?] कार्यालय यस वर्षको मालपोत
           A) a: मालपीत
           B) b: मालषोत
           C) c: भालपोत
          *=) typed: मालपोत
        {prompt}
        0 doubtful passages left

        """,
    }
  })
}

test "all leaves a number that isn't shown waiting, but can set it aside" {
  with_tool(() => {
    scans = [
      ("p", "वडा नं. ५ को सूचना\n"),
      ("q", "जरिवाना रु. ५ लाग्नेछ\n"),
      ("r", "कोठा नं. ५ मा आउनुहोला\n"),
    ]

    for (name, scan) in scans {
      expect add_page(name, [scan, scan.replace("५", "६"), scan])
        == "{name}: 1 doubtful passage, read by a, b, c\n"
    }

    expect run_command("review out", input: "{each("all A", "all = ५")}\nall X\n")
      == CommandResult {
        stdout: """

          p
          Line 1: the readers disagree about a number
            वडा नं. [?] को सूचना
            *A) a: ५
             B) b: ६
             C) c: ५
          {prompt}Saved: 1 passage.

          q
          Line 1: the readers disagree about a number
            जरिवाना रु. [?] लाग्नेछ
            *A) a: ५
             B) b: ६
             C) c: ५
          {prompt}Set aside: 2 passages.

          2 doubtful passages left, 2 set aside

          """,
      }
  })
}

test "a passage that can't take the reply isn't counted, and is asked about in its turn" {
  with_repeats(() => {
    (reply, count, texts) =
      each(("all = ग वडा", 2, "वडा ग वडा\nक र क\nवडा ग वडा\n"), ("all =", 4, "वडा\nर\nवडा\n"))

    _ = add_page("s", ["क", "ख", "ग"])
    shown = run_command("review out", input: "{reply}\n\n\n").stdout
    expect told_count(shown) == count and shown.count("Line") == 6 - count
    expect repeated_texts() == texts and text_file("s") == "क\n"
  })
}

test "all reaches a page that was read during the review, and none that's read afterwards" {
  with_repeats(() => {
    slow = start_command("review out", has_terminal: true)
    _ = add_page("during", ["क", "ख", "ग"])
    slow.type_text("all c\n")
    expect slow.wait_for_exit(1m) == 0 and slow.terminal_output().contains("Saved: 5 passages.")
    expect text_file("during") == "ग\n"
    expect add_page("later", ["क", "ख", "ग"]) == "later: 1 doubtful passage, read by a, b, c\n"
  })
}

test "all X withdraws only the answer that's shown, and --again goes on to show the rest" {
  with_repeats(() => {
    _ = run_command("review out", input: "c\nc\n")
    shown = run_command("review out --again", input: "all x\n\n\n").stdout
    expect shown.contains("Set aside: 3 passages.\n") and shown.count("(set aside)") == 2
    expect repeated_texts() == "वडा क\nग र क\nवडा क\n"
  })
}

test "all keeps a correction that was made by hand on another page" {
  with_repeats(() => {
    correct_by_hand("वडा घ\n", name: "r")
    message = run_command("review out", input: "all c\n").stderr
    expect read_file(message.words().last() else "") == "वडा घ\n" and text_file("r") == "वडा ग\n"
  })
}

test "if all is refused for the passage that's shown, no page changes" {
  with_repeats(() => {
    _ = add_page("a", ["क", "ख", "ग"])
    before = page_files(["p", "q", "r"])
    (reply, reason) = each(
      ("all = वडा", "no reader has वडा on this page"),
      ("all =", "that would leave the page blank"),
    )

    expect run_command("review out", input: "{reply}\n").stdout
      .ends_with("Not saved: {reason}.\n{prompt}\n5 doubtful passages left\n")
    expect page_files(["p", "q", "r"]) == before
  })
}

test "if all comes too late for the passage that's shown, no page changes" {
  with_repeats(() => {
    slow = start_command("review out", has_terminal: true)
    scenarios.wait(1s)
    _ = run_command("review out", input: "a\n")
    before = page_files(["p", "q", "r"])
    slow.type_text("all c\nq\n")
    expect slow.wait_for_exit(1m) == 0 and slow.terminal_output().contains("Not saved")
    expect page_files(["p", "q", "r"]) == before
  })
}

test "two clerks who say all at once each get the passages that they were told of" {
  with_repeats(() => {
    var first = 0, second = 0
    simulate(only: [], () => {
      other = start_command("review out --page q --page r", has_terminal: true)
      other.type_text("all b\nq\n")
      first = told_count(run_command("review out", input: "all c\n").stdout)
      expect other.wait_for_exit(1m) == 0
      second = told_count(other.terminal_output())
    })

    shown = shown_again()
    expect first + second == 4 and repeated_texts().count("ग") == first
    expect shown.count("*C)") == first and shown.count("*B)") == second
  })
}

test "all goes on past a damaged record, which is reported once" {
  with_repeats(() => {
    write_file("out/records/{each("a", "pp")}.json", "[")
    result = run_command("review out", input: "all c\n")
    expect result.exit_code == 1 and result.stderr.count("its record is damaged") == 1
    expect result.stdout.ends_with("Saved: 4 passages.\n\n0 doubtful passages left\n")
  })
}

test "if a page can't be written, all gives the count so far and the review stops" {
  with_repeats(() => {
    deny_files(["out/text/r.txt"])
    result = run_command("review out", input: "all c\n")
    expect result.exit_code == 2 and result.stderr.contains("r.txt")
    expect result.stdout.ends_with("Saved: 3 passages.\n") and shown_again().count("*C)") == 3
  })
}

test "every reply that all has counted survives whatever fails" {
  set_time_limit(120s)
  with_repeats(() => {
    (reply, mark) = each(("all c", "*C)"), ("all = ग", "*=)"), ("all x", "(set aside)"))
    var told = 0
    simulate(() => {
      told = told_count(run_command("review out", input: "{reply}\n").stdout)
    })

    scenarios.power_loss()
    saved = shown_again().count(mark)
    expect saved >= told
    if reply != "all x" { expect repeated_texts().count("ग") >= saved }
  })
}
