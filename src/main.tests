// These tests run the real main on a simulated machine, with scripted readers.
import codec
import exec { Script }
import server/scenarios {
  CommandResult, check_concurrent, read_file, run_command, start_command, write_file,
}
import sha256
import ./scenes/tool {
  add_page, correct_by_hand, crashes, deny_files, doubts_file, page_files, prints, prompt,
  read_command, read_page, record_file, set_readers, text_file, with_read_page, with_tool,
}

with scenarios

test "a page is transcribed, and a second run doesn't read it again" {
  with_tool(() => {
    done = CommandResult { stdout: "scans/p.png: 2 doubtful passages, read by a, b, c\n" }
    expect run_command(read_page) == done
    expect text_file() == "वडा ३ मा १६ दिन\n"
    expect doubts_file()?.contains(" C) c: ८\n") == true
    expect Exec.stdin_of(2) == "one scan"
    expect run_command(read_page) == done and Exec.calls.size == 3
  })
}

test "a page that nobody could read isn't written as a blank one" {
  with_tool(() => {
    set_readers([prints(""), prints("\u{c}"), crashes()])
    expect run_command(read_page) == CommandResult {
      exit_code: 1,
      stderr: """
        three-readings: scans/p.png: a has no vote: it returned no text
        three-readings: scans/p.png: b has no vote: it returned no text
        three-readings: scans/p.png: c has no vote: it exited with code 139
        three-readings: scans/p.png: no reader could read it

        """,
    }

    expect text_file() is none
  })
}

test "a page with one reading is all in doubt, and the next run tries again" {
  with_tool(() => {
    set_readers([prints(""), crashes(), prints("सूचना\nजारी")])
    first = run_command(read_page)
    expect first.exit_code == 1 and first.stdout == "scans/p.png: 1 doubtful passage, read by c\n"
    expect text_file() == "सूचना\nजारी\n"

    set_readers([crashes(), crashes(), crashes()])
    expect run_command(read_page).stdout == "scans/p.png: 1 doubtful passage, read by c\n"

    set_readers([prints("सूचना जारी"), prints("सूचना जारी"), crashes()])
    expect run_command(read_page).stdout == "scans/p.png: 0 doubtful passages, read by a, b\n"
  })
}

test "reading a page again doesn't drop a disagreement about a number" {
  with_tool(() => {
    set_readers([prints("१५ दिन"), prints("१६ दिन"), crashes()])
    _ = run_command(read_page)
    set_readers([prints("१५ दिन"), crashes(), prints("१५ दिन")])
    expect run_command(read_page).stdout == "scans/p.png: 1 doubtful passage, read by a, b, c\n"
    expect doubts_file()?.contains("B) b: १६") == true
  })
}

test "a number that only the second try disputes goes to the clerk" {
  with_tool(() => {
    set_readers([prints("१५ दिन"), prints("१५ दीन"), crashes()])
    _ = run_command(read_page)
    set_readers([prints("१५ दिन"), crashes(), prints("१६ दिन")])
    expect run_command(read_page).exit_code == 0
    expect doubts_file()?.contains("C) c: १६") == true
  })
}

test "a reader that's renamed between tries doesn't agree with itself" {
  with_tool(() => {
    set_readers([prints("१५ दिन"), crashes(), crashes()])
    _ = run_command(read_page)
    expect run_command(read_command(readers: "x=a b=b c=c")).stdout
      == "scans/p.png: 1 doubtful passage, read by a\n"
  })
}

test "with no room for an earlier reader's numbers, the page stays in doubt, and the run says so" {
  with_tool(() => {
    set_readers([prints("१५ दिन"), crashes(), crashes()])
    _ = run_command(read_command(readers: "x=a b=b c=c"))
    set_readers([prints("१६ दिन"), prints("१६ दीन"), prints("१६ दिन")])
    result = run_command(read_page)
    expect result.exit_code == 1 and result.stdout == "scans/p.png: 1 doubtful passage, read by x\n"
    expect result.stderr.contains("this try found other numbers")
  })
}

test "a name that two readers found doesn't vanish from a list unasked" {
  (first, second, third) = each(
    ("राम प्रसाद मगर", "सीता मगर", "रीता कुमारी मगर"),
    ("राम प्रसाद शर्मा", "राम थापा", "राम बहादुर थापा"),
  )

  with_tool(() => {
    lists = ["{first}\n{third}", "{second}\n{third}", "{first}\n{second}"]
    set_readers(lists.map(list => prints("जग्गाधनीको नाम\n{list}\nप्रमुख जिल्ला अधिकारी\n")))
    expect run_command(read_page)
      == CommandResult { stdout: "scans/p.png: 1 doubtful passage, read by a, b, c\n" }
  })
}

test "a vowel sign is written with its letter, even if two readers part them" {
  with_tool(() => {
    set_readers([prints("यो सूचन ा वडा ५\n"), prints("यो सूचना वडा ६\n"), prints("यो सूचन ा वडा ५\n")])
    expect run_command(read_page).stdout == "scans/p.png: 1 doubtful passage, read by a, b, c\n"
    expect text_file() == "यो सूचना वडा ५\n"
    expect run_command("review out", input: "A\n") == CommandResult {
      stdout: """

        p.png
        Line 1: the readers disagree about a number
          यो सूचना वडा [?]
          *A) a: ५
           B) b: ६
           C) c: ५
        {prompt}Saved.

        0 doubtful passages left

        """,
    }
  })
}

test "two readers that part a word in different places agree, and need no third" {
  with_tool(() => {
    set_readers([prints("यो सूचन\nा हो\n"), prints("यो स \u{0942}चना हो\n"), prints("यो सुचना हो\n")])
    expect run_command(read_page).stdout == "scans/p.png: 0 doubtful passages, read by a, b\n"
    expect text_file() == "यो सूचना\nहो\n"
  })
}

test "a number that a closed gap would hide is still in doubt when its page is opened again" {
  with_tool(() => {
    set_readers([prints("पाँच \u{93f}दन"), prints("आँच \u{93f}दन"), prints("आँच \u{93f}दन")])
    _ = run_command(read_page)
    expect run_command("review out").stdout.contains("disagree about a number")
  })
}

// Saves a page as the last release did, which left gaps open. Each reader has one line of `words`.
fn save_old_page(readers: [(Str, List<Str>)], cuts: Str, answers: Str, text: Str) {
  saved = readers.map(((name, words)) => {
    written = words.map(word => `{"text":"` + word + `","line":0}`).join(",")
    `{"reader":"` + name + `","text":"` + words.join(" ") + `","words":[` + written + "]}"
  })

  scan = codec.hex(sha256.sha256("one scan"))
  fields = "\"readings\":[{saved.join(",")}],\"cuts\":{cuts},\"answers\":{answers}"
  write_file("out/records/p.png.json", "\{\"scan_sha256\":\"{scan}\",{fields}}")
  write_file("out/text/p.png.txt", text)
  write_file("out/doubts/p.png.txt", "an old list")
}

test "a page that was saved with gaps keeps them and its answers, and isn't taken as hand edited" {
  with_tool(() => {
    save_old_page(
      [("a", ["सूचन ा", "३", "१५"]), ("b", ["सूचन ा", "८", "१६"])],
      cuts: "[[0,0],[1,1],[2,2],[3,3]]",
      answers: "[null,1,null]",
      text: "सूचन ा ८ १५\n",
    )

    expect run_command(read_page).stdout == "scans/p.png: 1 doubtful passage, read by a, b\n"
    expect run_command("review out", input: "b\n").stderr == "" and text_file() == "सूचन ा ८ १६\n"
  })
}

test "a saved reading has its gaps closed when it votes on a page that's read again" {
  with_tool(() => {
    save_old_page([("a", ["च ार", "दिन"])], "[[0],[2]]", "[null]", "च ार दिन\n")
    (second, third, summary) = each(
      ("बार दिन", "हार दिन", "1 doubtful passage, read by a, b, c"),
      ("चार दिन", "चार दिन", "0 doubtful passages, read by b, c"),
    )

    set_readers([crashes(), prints(second), prints(third)])
    expect run_command(read_page).stdout == "scans/p.png: {summary}\n"
      and text_file() == "चार दिन\n"
  })
}

test "a sign that a line break parts from its digits is asked about, and a speck isn't" {
  with_tool(() => {
    with_signs = prints("ब्याज १०\n% लाग्ने बाँकी रकम -\n५०० हो वडा ७\n| कार्यालय\n")
    without = prints("ब्याज १०\nलाग्ने बाँकी रकम\n५०० हो वडा ७\nकार्यालय\n")
    set_readers([with_signs, without, without])
    expect run_command(read_page).stdout == "scans/p.png: 2 doubtful passages, read by a, b, c\n"
    expect run_command("review out", input: "\n\n") == CommandResult {
      stdout: """

        p.png
        Line 1: the readers disagree about a number
          ब्याज १० [?] लाग्ने बाँकी रकम ५००
           A) a: %
          *B) b: (nothing)
           C) c: (nothing)
        {prompt}
        p.png
        Line 2: the readers disagree about a number
          १० लाग्ने बाँकी रकम [?] ५०० हो वडा ७
           A) a: -
          *B) b: (nothing)
           C) c: (nothing)
        {prompt}
        2 doubtful passages left

        """,
    }
  })
}

test "a minus isn't outvoted because a currency sign and a line break part it from its digits" {
  with_tool(() => {
    without = prints("बाँकी रकम ₹\n५०० हो\n")
    set_readers([prints("बाँकी रकम - ₹\n५०० हो\n"), without, without])
    expect run_command(read_page)
      == CommandResult { stdout: "scans/p.png: 1 doubtful passage, read by a, b, c\n" }
  })
}

test "the space in छ । costs no question, but छ elsewhere and another reader's number do" {
  with_tool(() => {
    usual = prints("निर्णय भएको छ ।\nम्याद छ महिना हो\nकोठा संख्या छ ।\n")
    set_readers([usual, prints("निर्णय भएको छ।\nम्याद छु महिना हो\nकोठा संख्या नौ ।\n"), usual])
    expect run_command(read_page).stdout == "scans/p.png: 2 doubtful passages, read by a, b, c\n"
    expect doubts_file()?.contains("Line 1") == false
  })
}

test "a saved answer about छ before a danda stands, and can still be changed" {
  with_tool(() => {
    save_old_page(
      [("a", ["भएको", "छ", "।"]), ("b", ["भएको", "छ।"]), ("c", ["भएको", "छ", "।"])],
      cuts: "[[0,0,0],[1,1,1],[3,2,3]]",
      answers: "[null,1]",
      text: "भएको छ।\n",
    )

    expect run_command("review out").stdout == "\n0 doubtful passages left\n"
    again = run_command("review out --again", input: "a\n")
    expect again.stdout.contains("*B) b: छ।") and again.stderr == "" and text_file() == "भएको छ ।\n"
  })
}

test "a page that fails doesn't stop the others" {
  with_tool(() => {
    write_file("p.png", "a third scan")
    result = run_command("{read_page} missing.png p.png scans/q.png")
    expect result.exit_code == 1 and result.stdout.lines().size == 2
    expect result.stderr.contains("no such file") and result.stderr.contains("a different scan")
  })
}

test "--jobs reads pages side by side" {
  with_tool(() => {
    start = Clock.monotonic()
    expect run_command("{read_page} scans/q.png --jobs 2").stdout.lines().size == 2
    expect Clock.monotonic() - start < 3s
  })
}

test "a mistake in the command line stops it before any page is read" {
  with_tool(() => {
    options = each("-r a=a", "-r a=a -r b=typo", "-r a=a -r b=a", "-r a=a -r b=b --jobs 0")
    expect run_command("read -o out {options} scans/p.png").exit_code == 2
    expect Exec.calls.is_empty()
  })
}

test "a page that's interrupted isn't saved with the readings that it had so far" {
  with_tool(() => {
    set_readers([prints("सूचना"), Script { steps: [:sleep(5m)] }, prints("सूचना")])
    process = start_command("{read_page} scans/q.png")
    scenarios.wait(5s)
    process.signal(:term)
    expect process.wait_for_exit(1m) == 143
    expect Exec.calls.size == 2 and record_file() is none
  })
}

test "two runs can read the same page at once" {
  with_tool(() => check_concurrent(read_page, read_page))
}

// A reader that fails leaves a page that's short of readings, so a read isn't all or nothing.
test "whatever fails during a read, the next one finishes the page for good" {
  with_tool(() => {
    simulate(() => { _ = run_command(read_page) })
    expect run_command(read_page).stdout == "scans/p.png: 2 doubtful passages, read by a, b, c\n"
    scenarios.power_loss()
    expect run_command(read_command(out: "clean")).exit_code == 0
    expect page_files() == page_files(out: "clean")
  })
}

test "the clerk's answers go into the text, and off the list" {
  with_read_page(() => {
    expect run_command("review out", input: "८\nc\n\n") == CommandResult {
      stdout: """

        p.png
        Line 1: the readers disagree about a number
          वडा [?] मा १६ दिन
          *A) a: ३
           B) b: ३
           C) c: ८
        {prompt}{prompt}Saved.

        p.png
        Line 1: the readers disagree about a number
          वडा ८ मा [?] दिन
           A) a: १५
          *B) b: १६
           C) c: १६
        {prompt}
        1 doubtful passage left

        """,
    }

    expect text_file() == "वडा ८ मा १६ दिन\n"
    expect run_command("review out", input: "a\n").stdout.count("Line") == 1
    expect doubts_file() == "0 doubtful passages, read by a, b, c\n"
    expect run_command(read_page).exit_code == 0 and text_file() == "वडा ८ मा १५ दिन\n"
  })
}

test "quitting, or the end of the input, leaves the rest open" {
  with_read_page(() => {
    expect run_command("review out", input: each("q\na\n", "")).stdout
      .ends_with("2 doubtful passages left\n")
  })
}

test "--again lets the clerk change an answer" {
  with_read_page(() => {
    _ = run_command("review out", input: "c\na\n")
    _ = run_command("review out --again", input: "a\n\n")
    expect text_file() == "वडा ३ मा १५ दिन\n"
  })
}

test "a choice that would leave the page blank is refused, and changes nothing" {
  with_tool(() => {
    set_readers([prints("सूचना । । ।"), prints("। । । जारी")])
    _ = run_command(read_command(readers: "a=a b=b"))
    _ = run_command("review out", input: "b\n")
    expect text_file() == "। । । जारी\n"

    correct_by_hand("edited by hand")
    before = page_files()
    refused = run_command("review out", input: "a\n")
    expect refused.stdout.contains(") Not saved: that would leave the page blank.\nWhich is")
    expect refused.stderr == "" and page_files() == before
    expect run_command("review out", input: "a\nb\n").stdout
      .ends_with("\n0 doubtful passages left\n")
  })
}

test "--page asks about and counts only the pages that it names, each of them once" {
  with_read_page(() => {
    _ = run_command("{read_page} scans/q.png")
    write_file("out/records/a.png.json", "[")
    one = run_command("review --page q.png out", input: "c\n\n")
    expect one.exit_code == 0 and not one.stdout.contains("p.png")
    expect one.stdout.ends_with("\n1 doubtful passage left\n")
      and text_file() == "वडा ३ मा १६ दिन\n"

    both = run_command("review --page q.png --page p.png --page q.png out", input: "\n".repeat(9))
    expect both.stdout.count("Line") == 3 and both.stdout.ends_with("\n3 doubtful passages left\n")
  })
}

test "an unknown --page stops the review before anything is asked" {
  with_read_page(() => {
    name = each("q.png", "p", "scans/p.png", "../records/p.png")
    expect run_command("review --page p.png --page {name} out", input: "c\n") == CommandResult {
      exit_code: 2,
      stderr: "three-readings: {name}: the folder has no page of that name\n",
    }
  })
}

test "an answer doesn't destroy a correction that was made by hand" {
  with_read_page(() => {
    correct_by_hand("वडा ९ मा १६ दिन\n")
    result = run_command("review out", input: "c\na\n")
    [message] = result.stderr.lines() else panic("only the first answer replaces an edit")
    expect read_file(message.words().last() else "") == "वडा ९ मा १६ दिन\n"
    expect text_file() == "वडा ८ मा १५ दिन\n"
  })
}

test "a damaged record doesn't hide the other pages, and a wrong folder isn't an empty one" {
  with_read_page(() => {
    write_file("out/records/a.png.json", "[")
    result = run_command("review out")
    expect result.exit_code == 1 and result.stderr.contains("a.png: its record is damaged")
    expect result.stdout.ends_with("2 doubtful passages left\n")
    expect run_command("review scans").exit_code == 2
  })
}

test "two clerks can answer different passages at once" {
  with_read_page(() => {
    check_concurrent(
      "review out --again",
      "review out --again",
      first_input: "c\nq\n",
      second_input: "\na\n",
    )
  })
}

test "an answer isn't lost to a run that's reading the same page at that moment" {
  with_tool(() => {
    // Without a third vote the page is read again, and otherwise only its list is checked.
    third = each(crashes(), prints("वडा ३"))
    set_readers([prints("वडा ३"), prints("वडा ८"), third])
    _ = run_command(read_page)

    set_readers(["वडा ३", "वडा ८", "वडा ३"].map(output => Script { steps: [:stdout(output)] }))
    input = each("b\nb\n", "= ८\n= ८\n")
    var is_saved = false
    simulate(only: [], () => {
      other_run = start_command(read_page)
      is_saved = run_command("review out", input: input).stdout.contains("Saved.")
      _ = other_run.wait_for_exit(1m)
    })

    expect is_saved and text_file() == "वडा ८\n"
    expect doubts_file()?.starts_with("0 doubtful passages") == true
    expect run_command("review out").stdout == "\n0 doubtful passages left\n"
  })
}

test "a clerk who is too late doesn't overwrite another's answer" {
  with_read_page(() => {
    slow = start_command("review out", has_terminal: true)
    scenarios.wait(1s)
    _ = run_command("review out", input: "c\na\n")
    slow.type_text(each("a\n", "x\n", "= ३\n"))
    expect slow.wait_for_exit(1m) == 0 and slow.terminal_output().contains("Not saved")
    expect text_file() == "वडा ८ मा १५ दिन\n"
  })
}

test "what's left is counted at the end, even on a page that the clerk has gone past" {
  with_read_page(() => {
    _ = run_command("{read_page} scans/q.png")
    slow = start_command("review out", has_terminal: true)
    slow.type_text("\n\n")
    scenarios.wait(1s)
    _ = run_command("review --page p.png out", input: "c\nx\n")
    slow.type_text("q\n")
    expect slow.wait_for_exit(1m) == 0
    expect slow.terminal_output().contains("3 doubtful passages left, 1 set aside")
  })
}

test "an answer that's reported as saved survives whatever fails" {
  with_read_page(() => {
    input = each("c\na\n", "= ८\n= १५\n")
    var saved = 0
    simulate(() => {
      saved = run_command("review out", input: input).stdout.count("Saved.")
    })

    scenarios.power_loss()
    after = run_command("review out", input: "\n\n")
    expect after.exit_code == 0 and after.stdout.count("Line") <= 2 - saved
    if saved > 0 { expect text_file()?.starts_with("वडा ८") == true }
    if saved > 1 { expect text_file() == "वडा ८ मा १५ दिन\n" }
  })
}

test "a passage that's set aside loses its answer, stays in doubt, and waits for --again" {
  with_read_page(() => {
    _ = run_command("review out", input: "c\n")
    first = run_command("review out --again", input: "x\n").stdout
    expect first.contains(") Set aside.\n") and text_file() == "वडा ३ मा १६ दिन\n"
    expect first.ends_with("\n2 doubtful passages left, 1 set aside\n")
    expect run_command(read_page).stdout == "scans/p.png: 2 doubtful passages, read by a, b, c\n"

    marked = "\nLine 1: the readers disagree about a number (set aside)\n  वडा [?] मा"
    expect doubts_file()?.contains(marked) == true
    second = run_command("review out", input: "a\n").stdout
    expect second.count("Line") == 1
      and second.ends_with("\n1 doubtful passage left, 1 set aside\n")

    again = run_command("review out --again", input: "c\n").stdout
    expect again.contains(marked) and again.ends_with("\n0 doubtful passages left\n")
    expect text_file() == "वडा ८ मा १५ दिन\n"
  })
}

test "a passage that only an earlier release asked about is in doubt once it's set aside" {
  with_tool(() => {
    old_readers: List<(Str, List<Str>)> = [("a", ["छ", "।"]), ("b", ["छ।"]), ("c", ["छ", "।"])]
    save_old_page(old_readers, "[[0,0,0],[2,1,2]]", "[1]", "छ।\n")
    result = run_command("review out --again", input: "x\n")
    expect result.stdout.ends_with("\n1 doubtful passage left, 1 set aside\n")
      and text_file() == "छ ।\n"
  })
}

test "an answer isn't withdrawn if the vote's version would leave the page blank" {
  with_tool(() => {
    set_readers(["क । । । | | |", "। । । ख | | |", "। । । | | | ग"].map(output => prints(output)))
    _ = run_command(read_page)
    _ = run_command("review out", input: "a\n")
    before = page_files()
    expect run_command("review out --again", input: "x\n").stdout.contains("leave the page blank")
    expect page_files() == before and text_file() == "क । । । | | |\n"
  })
}

test "setting aside lets a page be read again, and lasts until its readings change" {
  with_tool(() => {
    set_readers([prints("वडा ३"), prints("वडा ८"), crashes()])
    _ = run_command(read_page)
    _ = run_command("review out", input: "x\n")
    expect run_command(read_page).exit_code == 1 and Exec.calls.size == 6
    expect run_command("review out").stdout == "\n1 doubtful passage left, 1 set aside\n"

    set_readers([prints("वडा ३"), prints("वडा ८"), prints("वडा ९")])
    expect run_command(read_page)
      == CommandResult { stdout: "scans/p.png: 1 doubtful passage, read by a, b, c\n" }
    afresh = run_command("review out").stdout
    expect afresh.contains("C) c: ९") and afresh.ends_with("\n1 doubtful passage left\n")
  })
}

test "a passage that's reported as set aside stays so whatever fails" {
  with_read_page(() => {
    _ = run_command("review out", input: "c\na\n")
    var is_told = false
    simulate(() => {
      is_told = run_command("review out --again", input: "x\n").stdout.contains("Set aside.")
    })

    scenarios.power_loss()
    after = run_command("review out")
    expect after.exit_code == 0

    // Until the passage is in doubt again, the text has to keep its answer.
    is_listed = doubts_file()?.contains("(set aside)") == true
    expect text_file() == "वडा ८ मा १५ दिन\n"
      or (is_listed and after.stdout.contains("1 set aside"))
    if is_told {
      expect after.stdout == "\n1 doubtful passage left, 1 set aside\n"
      expect text_file() == "वडा ३ मा १५ दिन\n"
    }
  })
}

test "the clerk types what no reader got right, sets the rest aside, and comes back" {
  with_tool(() => {
    set_readers([
      prints(
        "मालपोत कार्यालय गोरखा\nकित्ता ४५२ र कित्ता ४५३ का धनीले\nयस कार्यालव समक्ष आई\nसमयमा सम्मर्क राखी आफ्नो\nनिवेदम दिनुहोला\n"
      ),
      prints(
        "मालपोत कार्यालय गोरखा\nकित्ता ४५२ र कित्ता ४५८ का धनीले\nयस कार्वालय समक्ष आई\nसमयमासम्पर्क राखी आफ्नो\nनिबेदन दिनुहोला\n"
      ),
      prints(
        "मालपोत कार्यालय गोरखा\nकित्ता ४५२ र कित्ता ४५३ का धनीले\nयस फार्यालय समक्ष आई\nसमवमा सम्पर्क राखी आफ्नो\nनिवेवन दिनुहोला\n"
      ),
    ])

    expect run_command(read_page)
      == CommandResult { stdout: "scans/p.png: 4 doubtful passages, read by a, b, c\n" }
    replies = "= ४५२\n= ४५८\n= कार्यालय\n= समय मा सम्पर्क\n=समयमा  सम्पर्क\n= निवेदन\nx\n"
    expect run_command("review out", input: replies) == CommandResult {
      stdout: """

        p.png
        Line 2: the readers disagree about a number
          कित्ता ४५२ र कित्ता [?] का धनीले यस कार्यालव
          *A) a: ४५३
           B) b: ४५८
           C) c: ४५३
        {prompt}Not saved: no reader has ४५२ in this passage.
        {prompt}Saved.

        p.png
        Line 3: no reading has a majority
          ४५८ का धनीले यस [?] समक्ष आई समयमा सम्मर्क
          *A) a: कार्यालव
           B) b: कार्वालय
           C) c: फार्यालय
        {prompt}Saved.

        p.png
        Line 4: no reading has a majority
          यस कार्यालय समक्ष आई [?] राखी आफ्नो निवेदम दिनुहोला
          *A) a: समयमा सम्मर्क
           B) b: समयमासम्पर्क
           C) c: समवमा सम्पर्क
        {prompt}Not saved: no reader has समय on this page.
        {prompt}Saved.

        p.png
        Line 5: no reading has a majority
          समयमा सम्पर्क राखी आफ्नो [?] दिनुहोला
          *A) a: निवेदम
           B) b: निबेदन
           C) c: निवेवन
        {prompt}Not saved: no reader has निवेदन on this page.
        {prompt}Set aside.

        1 doubtful passage left, 1 set aside

        """,
    }

    expect text_file()
      == "मालपोत कार्यालय गोरखा\nकित्ता ४५२ र कित्ता ४५८ का धनीले\n"
        + "यस कार्यालय समक्ष आई\nसमयमा सम्पर्क राखी आफ्नो\nनिवेदम दिनुहोला\n"

    set_readers([
      prints("जग्गाधनीको नाम\nराम प्रसाद मगर\nरीता कुमारी मगर\nप्रमुख जिल्ला अधिकारी\n"),
      prints("जग्गाधनीको नाम\nसीता मगर\nरीता कुमारी मगर\nप्रमुख जिल्ला अधिकारी\n"),
      prints("जग्गाधनीको नाम\nराम प्रसाद मगर\nसीता मगर\nप्रमुख जिल्ला अधिकारी\n"),
    ])

    expect run_command(read_command("scans/q.png"))
      == CommandResult { stdout: "scans/q.png: 1 doubtful passage, read by a, b, c\n" }
    names = "= सीता मगर गोरखा\n= राम प्रसाद मगर // सीता मगर // रीता कुमारी मगर\n"
    expect run_command("review out", input: names) == CommandResult {
      stdout: """

        q.png
        Line 2: no reading has a majority
          जग्गाधनीको नाम [?] प्रमुख जिल्ला अधिकारी
          *A) a: राम प्रसाद मगर रीता कुमारी मगर
           B) b: सीता मगर रीता कुमारी मगर
           C) c: राम प्रसाद मगर सीता मगर
        {prompt}Not saved: no reader has गोरखा on this page.
        {prompt}Saved.

        1 doubtful passage left, 1 set aside

        """,
    }

    expect text_file("q.png")
      == "जग्गाधनीको नाम\nराम प्रसाद मगर\nसीता मगर\nरीता कुमारी मगर\nप्रमुख जिल्ला अधिकारी\n"
    expect doubts_file("q.png") == "0 doubtful passages, read by a, b, c\n"
    expect run_command("review --again --page q.png out", input: "\n") == CommandResult {
      stdout: """

        q.png
        Line 2: no reading has a majority
          जग्गाधनीको नाम [?] प्रमुख जिल्ला अधिकारी
           A) a: राम प्रसाद मगर रीता कुमारी मगर
           B) b: सीता मगर रीता कुमारी मगर
           C) c: राम प्रसाद मगर सीता मगर
          *=) typed: राम प्रसाद मगर // सीता मगर // रीता कुमारी मगर
        {prompt}
        0 doubtful passages left

        """,
    }
  })
}

test "typing can't blank a page, and a typed word gets its reader's joiner" {
  with_tool(() => {
    set_readers([prints("गर्\u{200d}यो\n"), prints("गयो\n"), prints("गर्मो\n")])
    expect run_command(read_page)
      == CommandResult { stdout: "scans/p.png: 1 doubtful passage, read by a, b, c\n" }
    expect run_command("review out", input: "=\n= गर्यो\n") == CommandResult {
      stdout: """

        p.png
        Line 1: no reading has a majority
          [?]
          *A) a: गर्\u{200d}यो
           B) b: गयो
           C) c: गर्मो
        {prompt}Not saved: that would leave the page blank.
        {prompt}Saved.

        0 doubtful passages left

        """,
    }

    expect text_file() == "गर्\u{200d}यो\n"
  })
}

test "a refused word changes nothing, and can't control the terminal" {
  with_read_page(() => {
    _ = run_command("review out", input: "= ८ मा\n")
    before = page_files()
    refused = run_command("review out --again", input: "= ३ \u{1b}c\n")
    expect refused.stdout.contains("Not saved: no reader has \u{fffd}c on this page.\n")
    expect page_files() == before
  })
}

test "a typed answer keeps a page that lacks a vote from being read again" {
  with_tool(() => {
    set_readers([prints("वडा ३"), crashes(), crashes()])
    _ = run_command(read_page)
    expect run_command("review out", input: "= ३ वडा\n").stdout.contains("(A; = to type; X to")
    expect run_command(read_page).exit_code == 0
      and Exec.calls.size == 3
      and text_file() == "३ वडा\n"
  })
}

test "a word that an earlier release saved with a gap can be typed as it's shown" {
  with_tool(() => {
    old_readers: List<(Str, List<Str>)> = [("a", ["सूचन ा", "३"]), ("b", ["सुचना", "८"])]
    save_old_page(old_readers, "[[0,0],[1,1],[2,2]]", "[null,1]", "सूचन ा ८\n")
    expect run_command("review out", input: "= सुचना सूचन ा\n").stderr == ""
    expect text_file() == "सुचना सूचन ा ८\n"
    expect run_command("review out").stdout == "\n0 doubtful passages left\n"
  })
}

test "one choice answers a question on every page, and each answer can then change by itself" {
  with_tool(() => {
    scans = [
      ("p", "मालपोत कार्यालय गोरखा\n"),
      ("q", "श्री मालपोत कार्यालय\nलमजुङ\n"),
      ("r", "मालपोत कार्यालय र मालपोत शाखा\n"),
      ("s", "बाँकी मालपोतको सूचना\n"),
    ]

    for (name, scan) in scans {
      outputs = ["मालपीत", "मालपोत", "भालपोत"].map(word => scan.replace("मालपोत", word))
      doubts = if name == "r" { "2 doubtful passages" } else { "1 doubtful passage" }
      expect add_page(name, outputs) == "{name}: {doubts}, read by a, b, c\n"
    }

    expect run_command("review out", input: "\nall\nall b\n\n") == CommandResult {
      stdout: """

        p
        Line 1: no reading has a majority
          [?] कार्यालय गोरखा
          *A) a: मालपीत
           B) b: मालपोत
           C) c: भालपोत
        {prompt}
        q
        Line 1: no reading has a majority
          श्री [?] कार्यालय लमजुङ
          *A) a: मालपीत
           B) b: मालपोत
           C) c: भालपोत
        {prompt}{prompt}Saved: 4 passages.

        s
        Line 1: no reading has a majority
          बाँकी [?] सूचना
          *A) a: मालपीतको
           B) b: मालपोतको
           C) c: भालपोतको
        {prompt}
        1 doubtful passage left

        """,
    }

    for (name, scan) in scans[..3] {
      expect text_file(name) == scan
      expect doubts_file(name) == "0 doubtful passages, read by a, b, c\n"
    }

    expect run_command("review --again out", input: "ALL C\nall q\nq\n") == CommandResult {
      stdout: """

        p
        Line 1: no reading has a majority
          [?] कार्यालय गोरखा
           A) a: मालपीत
          *B) b: मालपोत
           C) c: भालपोत
        {prompt}Saved: 1 passage.

        q
        Line 1: no reading has a majority
          श्री [?] कार्यालय लमजुङ
           A) a: मालपीत
          *B) b: मालपोत
           C) c: भालपोत
        {prompt}{prompt}
        1 doubtful passage left

        """,
    }

    expect text_file("p") == "भालपोत कार्यालय गोरखा\n"
    for (name, scan) in scans[1..3] { expect text_file(name) == scan }
  })
}

test "one reply sets a question aside on the named pages, and another types it on the rest" {
  with_tool(() => {
    scans = [
      ("p", "मालपोत कार्यालय\nमालपोत तिर्ने सूचना\n"),
      ("q", "मालपोत कार्यालय\nमालपोत अधिकृत\n"),
      ("r", "मालपोत कार्यालय\nबाँकी मालपोत तिर्नुहोला\n"),
      ("s", "श्री मालपोत कार्यालय\nयस वर्षको मालपोत\n"),
    ]

    for (name, scan) in scans {
      (start, some(rest)) = scan.cut_text("मालपोत") else panic("each scan has the word")
      outputs = ["मालपीत", "मालषोत", "भालपोत"].map(word => "{start}{word}{rest}")
      expect add_page(name, outputs) == "{name}: 1 doubtful passage, read by a, b, c\n"
    }

    expect run_command("review --page p --page q out", input: "all x\n") == CommandResult {
      stdout: """

        p
        Line 1: no reading has a majority
          [?] कार्यालय मालपोत तिर्ने सूचना
          *A) a: मालपीत
           B) b: मालषोत
           C) c: भालपोत
        {prompt}Set aside: 2 passages.

        2 doubtful passages left, 2 set aside

        """,
    }

    expect run_command("review out", input: "all = मालपोट\nसबै = मालपोत\n") == CommandResult {
      stdout: """

        r
        Line 1: no reading has a majority
          [?] कार्यालय बाँकी मालपोत तिर्नुहोला
          *A) a: मालपीत
           B) b: मालषोत
           C) c: भालपोत
        {prompt}Not saved: no reader has मालपोट on this page.
        {prompt}Saved: 2 passages.

        2 doubtful passages left, 2 set aside

        """,
    }

    for (name, scan) in scans[2..] { expect text_file(name) == scan }
    expect run_command("review --again --page s out", input: "\n") == CommandResult {
      stdout: """

        s
        Line 1: no reading has a majority
          श्री [?] कार्यालय यस वर्षको मालपोत
           A) a: मालपीत
           B) b: मालषोत
           C) c: भालपोत
          *=) typed: मालपोत
        {prompt}
        0 doubtful passages left

        """,
    }
  })
}

// The question क/ख/ग is on p once, on q twice and on r once.
fn with_repeats(scene: fn()) {
  with_tool(() => {
    for (name, scan) in [("p", "वडा क"), ("q", "क र क"), ("r", "वडा क")] {
      _ = add_page(name, [scan, scan.replace("क", "ख"), scan.replace("क", "ग")])
    }

    scene()
  })
}

fn repeated_texts() -> Text { ["p", "q", "r"].filter_map(name => text_file(name)).join("") }

// Every passage, as its record has it.
fn shown_again() -> Text {
  run_command("review out --again", input: "\n".repeat(9)).stdout
}

// It's 0 if the clerk wasn't told a count.
fn told_count(stdout: Str) -> Int {
  [1, 2, 3, 4].first_where(count => stdout.contains(": {count} passage")) else 0
}

test "if all is refused for the passage that's shown, no page changes" {
  with_repeats(() => {
    _ = add_page("a", ["क", "ख", "ग"])
    before = page_files(["p", "q", "r"])
    (reply, reason) = each(
      ("all = वडा", "no reader has वडा on this page"),
      ("all =", "that would leave the page blank"),
    )

    expect run_command("review out", input: "{reply}\n").stdout
      .ends_with("Not saved: {reason}.\n{prompt}\n5 doubtful passages left\n")
    expect page_files(["p", "q", "r"]) == before
  })
}

test "if all comes too late for the passage that's shown, no page changes" {
  with_repeats(() => {
    slow = start_command("review out", has_terminal: true)
    scenarios.wait(1s)
    _ = run_command("review out", input: "a\n")
    before = page_files(["p", "q", "r"])
    slow.type_text("all c\nq\n")
    expect slow.wait_for_exit(1m) == 0 and slow.terminal_output().contains("Not saved")
    expect page_files(["p", "q", "r"]) == before
  })
}

test "a passage that can't take the reply isn't counted, and is asked about in its turn" {
  with_repeats(() => {
    (reply, count, texts) =
      each(("all = ग वडा", 2, "वडा ग वडा\nक र क\nवडा ग वडा\n"), ("all =", 4, "वडा\nर\nवडा\n"))

    _ = add_page("s", ["क", "ख", "ग"])
    shown = run_command("review out", input: "{reply}\n\n\n").stdout
    expect told_count(shown) == count and shown.count("Line") == 6 - count
    expect repeated_texts() == texts and text_file("s") == "क\n"
  })
}

test "all reaches a page that was read during the review, and none that's read afterwards" {
  with_repeats(() => {
    slow = start_command("review out", has_terminal: true)
    _ = add_page("during", ["क", "ख", "ग"])
    slow.type_text("all c\n")
    expect slow.wait_for_exit(1m) == 0 and slow.terminal_output().contains("Saved: 5 passages.")
    expect text_file("during") == "ग\n"
    expect add_page("later", ["क", "ख", "ग"]) == "later: 1 doubtful passage, read by a, b, c\n"
  })
}

test "all X withdraws only the answer that's shown, and --again goes on to show the rest" {
  with_repeats(() => {
    _ = run_command("review out", input: "c\nc\n")
    shown = run_command("review out --again", input: "all x\n\n\n").stdout
    expect shown.contains("Set aside: 3 passages.\n") and shown.count("(set aside)") == 2
    expect repeated_texts() == "वडा क\nग र क\nवडा क\n"
  })
}

test "all keeps a correction that was made by hand on another page" {
  with_repeats(() => {
    correct_by_hand("वडा घ\n", name: "r")
    message = run_command("review out", input: "all c\n").stderr
    expect read_file(message.words().last() else "") == "वडा घ\n" and text_file("r") == "वडा ग\n"
  })
}

test "all goes on past a damaged record, which is reported once" {
  with_repeats(() => {
    write_file("out/records/{each("a", "pp")}.json", "[")
    result = run_command("review out", input: "all c\n")
    expect result.exit_code == 1 and result.stderr.count("its record is damaged") == 1
    expect result.stdout.ends_with("Saved: 4 passages.\n\n0 doubtful passages left\n")
  })
}

test "if a page can't be written, all gives the count so far and the review stops" {
  with_repeats(() => {
    deny_files(["out/text/r.txt"])
    result = run_command("review out", input: "all c\n")
    expect result.exit_code == 2 and result.stderr.contains("r.txt")
    expect result.stdout.ends_with("Saved: 3 passages.\n") and shown_again().count("*C)") == 3
  })
}

test "every reply that all has counted survives whatever fails" {
  set_time_limit(120s)
  with_repeats(() => {
    (reply, mark) = each(("all c", "*C)"), ("all = ग", "*=)"), ("all x", "(set aside)"))
    var told = 0
    simulate(() => {
      told = told_count(run_command("review out", input: "{reply}\n").stdout)
    })

    scenarios.power_loss()
    saved = shown_again().count(mark)
    expect saved >= told
    if reply != "all x" { expect repeated_texts().count("ग") >= saved }
  })
}

test "two clerks who say all at once each get the passages that they were told of" {
  with_repeats(() => {
    var first = 0, second = 0
    simulate(only: [], () => {
      other = start_command("review out --page q --page r", has_terminal: true)
      other.type_text("all b\nq\n")
      first = told_count(run_command("review out", input: "all c\n").stdout)
      expect other.wait_for_exit(1m) == 0
      second = told_count(other.terminal_output())
    })

    shown = shown_again()
    expect first + second == 4 and repeated_texts().count("ग") == first
    expect shown.count("*C)") == first and shown.count("*B)") == second
  })
}

test "all leaves a number that isn't shown waiting, but can set it aside" {
  with_tool(() => {
    scans = [
      ("p", "वडा नं. ५ को सूचना\n"),
      ("q", "जरिवाना रु. ५ लाग्नेछ\n"),
      ("r", "कोठा नं. ५ मा आउनुहोला\n"),
    ]

    for (name, scan) in scans {
      expect add_page(name, [scan, scan.replace("५", "६"), scan])
        == "{name}: 1 doubtful passage, read by a, b, c\n"
    }

    expect run_command("review out", input: "{each("all A", "all = ५")}\nall X\n")
      == CommandResult {
        stdout: """

          p
          Line 1: the readers disagree about a number
            वडा नं. [?] को सूचना
            *A) a: ५
             B) b: ६
             C) c: ५
          {prompt}Saved: 1 passage.

          q
          Line 1: the readers disagree about a number
            जरिवाना रु. [?] लाग्नेछ
            *A) a: ५
             B) b: ६
             C) c: ५
          {prompt}Set aside: 2 passages.

          2 doubtful passages left, 2 set aside

          """,
      }
  })
}

test "everyday spellings of numbers aren't outvoted, but ब्याज is left to the vote" {
  with_tool(() => {
    odd = "जग्गा छ्यालीस रोपनी\nउमेर छ्यहत्तर वर्ष\nजरिवाना एक्काउन्न रुपैयाँ\nमिति दोस्रा दिनमा\n"
      + "जम्मा ब्यालीस जना\nबाँकी व्याज तिर्नुहोला\n"
    usual = "जग्गा छ्यासी रोपनी\nउमेर तिरहत्तर वर्ष\nजरिवाना एक्कासी रुपैयाँ\nमिति तेस्रा दिनमा\n"
      + "जम्मा ब्यासी जना\nबाँकी ब्याज तिर्नुहोला\n"
    expect add_page("p", [odd, usual, usual]) == "p: 5 doubtful passages, read by a, b, c\n"
  })
}

// The readers have १५, १६ and १५, and the clerk has answered A.
fn with_answered_page(scene: fn()) {
  with_tool(() => {
    set_readers(["१५", "१६", "१५"].map(days => prints("म्याद {days} दिन भित्र")))
    _ = run_command(read_page)
    _ = run_command("review out", input: "A\n")
    scene()
  })
}

fn limit_file_size(bytes: Int) {
  scenarios.main_host().edit_disk(disk => { disk.max_file_size = bytes })
}

test "an answer whose record had no room on the disk doesn't stay in the text" {
  with_answered_page(() => {
    limit_file_size(300)
    expect run_command("review --again out", input: "B\n").exit_code == 2
    limit_file_size(1 << 30)

    expect run_command(read_page).stdout == "scans/p.png: 0 doubtful passages, read by a, b, c\n"
    expect text_file() == "म्याद १५ दिन भित्र\n"
    expect run_command("review --again out", input: "C\n").stderr == ""
  })
}

// The page's files as they should be, which is as a folder with just its record gets them.
fn files_from_record() -> List<Text?> {
  write_file("fresh/records/p.png.json", record_file() else "")
  _ = run_command(read_command(out: "fresh"))
  page_files(out: "fresh")
}

// The first passage is answered and the second is waiting, so a reply can change or withdraw an
// answer, or give a first one.
fn fail_during_review(replies: Str) {
  _ = run_command("review out", input: "c\n")
  simulate(() => { _ = run_command("review out --again", input: replies) })
}

test "whatever fails during a reply, the next read leaves the text and the list as was saved" {
  set_time_limit(120s)
  with_read_page(() => {
    fail_during_review(each("a\n", "x\n", "\nall = १५ मा\n"))
    if each(false, true) { scenarios.power_loss() }
    expect run_command(read_page).exit_code == 0 and page_files() == files_from_record()
  })
}

test "whatever fails during a reply, a later one doesn't take the text for hand edited" {
  set_time_limit(120s)
  with_read_page(() => {
    fail_during_review(each("a\n", "x\n"))
    expect run_command("review out --again", input: "= ८ ३\n").stderr == ""
    expect page_files() == files_from_record()
  })
}

test "whatever fails during a reply, read leaves a correction that's then made by hand" {
  set_time_limit(120s)
  with_read_page(() => {
    fail_during_review(each("a\n", "x\n"))

    // Otherwise a later power cut could take the correction itself, which the test doesn't sync.
    scenarios.power_loss()
    correct_by_hand("वडा ९ मा १६ दिन\n")
    expect run_command(read_page).exit_code == 0 and text_file() == "वडा ९ मा १६ दिन\n"
  })
}

test "whatever fails during a reply, a correction by hand that says the same stays" {
  with_read_page(() => {
    correct_by_hand("वडा ८ मा १६ दिन\n")
    simulate(() => { _ = run_command("review out", input: "c\n") })
    expect run_command(read_page).exit_code == 0 and text_file() == "वडा ८ मा १६ दिन\n"
  })
}

test "a correction by hand stays even if an earlier answer, or one that failed, had that text" {
  with_answered_page(() => {
    denied = each("text/p.png.txt", "doubts/p.png.txt", "records/p.png.json", "nothing")
    deny_files(["out/{denied}"])
    _ = run_command("review --again out", input: "B\n")
    deny_files([])

    corrected = if denied == "nothing" { "म्याद १५ दिन भित्र\n" } else { "म्याद १६ दिन भित्र\n" }
    correct_by_hand(corrected)
    expect run_command(read_page).exit_code == 0 and text_file() == corrected
  })
}

test "a reply that's cut short while its page is being read again is mended by that read" {
  set_time_limit(120s)
  with_tool(() => {
    slow = Script { steps: [:sleep(5m), :stdout("वडा ८")] }
    set_readers([prints("वडा ३"), slow, crashes()])
    _ = start_command(read_page).wait_for_exit(10m)
    reading = start_command(read_page)
    scenarios.wait(5s)
    simulate(except: [:power_loss], () => { _ = run_command("review out", input: "b\n") })

    // A simulated crash kills this run too, and then it's the next that reports the page.
    if reading.wait_for_exit(10m) == 137 { _ = start_command(read_page).wait_for_exit(10m) }
    expect page_files() == files_from_record()
  })
}

test "a speck doesn't move an amount or a name to another row, or join two rows" {
  with_tool(() => {
    specked = "राम मगर\n| सीता थापा ७००\nहरि राई |\nगीता शर्मा\nकृष्ण तामाङ\nर शिव गुरुङ\nवडा नं. ५\n"
    right = "राम मगर ५००\nसीता थापा ७००\nहरि राई\nगीता शर्मा\nकृष्ण तामाङ गोरखा\nशिव गुरुङ\nवडा नं. ५\n"
    run_together = right.replace("राई\n", "राई ").replace("५\n", "६\n")
    expect add_page("p", [specked, run_together, right])
      == "p: 2 doubtful passages, read by a, b, c\n"
    expect run_command("review out", input: each("B\nA\n", "= ५००\nA\n")) == CommandResult {
      stdout: """

        p
        Line 1: the readers disagree about a number
          राम मगर [?] सीता थापा ७०० हरि
           A) a: |
          *B) b: ५००
           C) c: ५००
        {prompt}Saved.

        p
        Line 7: the readers disagree about a number
          शिव गुरुङ वडा नं. [?]
          *A) a: ५
           B) b: ६
           C) c: ५
        {prompt}Saved.

        0 doubtful passages left

        """,
    }

    expect text_file("p") == right
  })
}

test "a number that a reader finds on its second try goes to the clerk, and the run says so" {
  with_tool(() => {
    misspelled = prints("म्याद १५ दिन भित्र नीवेदन\n")
    set_readers([prints("म्याद १५ दिन भित्र निवेदन\n"), misspelled, crashes()])
    expect run_command(read_page).stdout == "scans/p.png: 1 doubtful passage, read by a, b\n"

    set_readers([prints("म्याद १६ दिन भित्र निवेदन\n"), misspelled, crashes()])
    expect run_command(read_page) == CommandResult {
      exit_code: 1,
      stdout: "scans/p.png: 2 doubtful passages, read by a, b\n",
      stderr: """
        three-readings: scans/p.png: c has no vote: it exited with code 139
        three-readings: p.png: a's numbers differ between tries: it had १५, and now has १६

        """,
    }

    shown = run_command("review out", input: "B\nA\n").stdout
    expect shown.contains("*A) a: १६\n   B) b: १५\n") and text_file() == "म्याद १५ दिन भित्र निवेदन\n"
  })
}

// What a reader does on one try.
table Try   | output: Str | number: Str {
  fifteen   | "१५ दिन"    | "१५"
  misspells | "१५ दीन"    | "१५"
  sixteen   | "१६ दिन"    | "१६"
  crashes   | ""          | ""
}

fn Try.script(self) -> Script {
  if self is :crashes { crashes() } else { prints(@output) }
}

// The readers that are called and don't fail. The third is only called if it's needed.
fn heard(tries: [Try; 3]) -> List<(Str, Try)> {
  called = if tries[0] == tries[1] and tries[0] is not :crashes { 2 } else { 3 }
  named = List.filled_by(called, at => (["a", "b", "c"][at], tries[at]))
  named.filter(((_, one)) => one is not :crashes)
}

test "whatever two tries find, a reader's new numbers are reported, and used if no vote is lost" {
  first = [each(Try.fifteen, :crashes), each(Try.misspells, :sixteen, :crashes), Try.crashes]
  second = [each(Try.all), each(Try.all), each(Try.all)]
  with_tool(() => {
    set_readers(first.map(one => one.script()))
    _ = run_command(read_page)
    set_readers(second.map(one => one.script()))
    result = run_command(read_page)
    (before, after) = (heard(first), heard(second))
    changed = after.filter(((name, now)) => {
      before.any(((other, then)) => other == name and then.number != now.number)
    })

    for name in ["a", "b", "c"] {
      expect result.stderr.contains("{name}'s numbers differ")
        == changed.any(((other, _)) => other == name)
    }

    // An old reading that's just like another reader's new one has no vote.
    loses_vote = before.any(((name, then)) => {
      not after.any(((other, _)) => other == name) and after.any(((_, now)) => now == then)
    })

    if loses_vote or after.is_empty() { return }
    record = record_file() else ""
    for (name, now) in after {
      expect record.contains("\"reader\":\"{name}\",\"text\":\"{now.output}\"")
    }
  })
}

test "new numbers that would cost the page a vote aren't used, and the run says so" {
  with_tool(() => {
    set_readers([prints("१५ दिन"), prints("१६ दिन"), crashes()])
    _ = run_command(read_page)
    set_readers([prints("१६ दिन"), crashes(), crashes()])
    result = run_command(read_page)
    expect result.stdout == "scans/p.png: 1 doubtful passage, read by a, b\n"
    expect result.stderr.contains("it had १५, and now has १६, but the saved readings stay\n")
    expect text_file() == "१५ दिन\n"
  })
}
