// The replies for a passage that no reader got right.
import server/scenarios { CommandResult, run_command }
import ./tool {
  doubts_file, page_files, prints, prompt, read_command, read_page, set_readers, text_file,
  with_read_page, with_tool,
}

with scenarios

test "the clerk types what no reader got right, sets the rest aside, and comes back" {
  with_tool(() => {
    set_readers([
      prints(
        "मालपोत कार्यालय गोरखा\nकित्ता ४५२ र कित्ता ४५३ का धनीले\nयस कार्यालव समक्ष आई\nसमयमा सम्मर्क राखी आफ्नो\nनिवेदम दिनुहोला\n"
      ),
      prints(
        "मालपोत कार्यालय गोरखा\nकित्ता ४५२ र कित्ता ४५८ का धनीले\nयस कार्वालय समक्ष आई\nसमयमासम्पर्क राखी आफ्नो\nनिबेदन दिनुहोला\n"
      ),
      prints(
        "मालपोत कार्यालय गोरखा\nकित्ता ४५२ र कित्ता ४५३ का धनीले\nयस फार्यालय समक्ष आई\nसमवमा सम्पर्क राखी आफ्नो\nनिवेवन दिनुहोला\n"
      ),
    ])

    expect run_command(read_page)
      == CommandResult { stdout: "scans/p.png: 4 doubtful passages, read by a, b, c\n" }
    replies = "= ४५२\n= ४५८\n= कार्यालय\n= समय मा सम्पर्क\n=समयमा  सम्पर्क\n= निवेदन\nx\n"
    expect run_command("review out", input: replies) == CommandResult {
      stdout: """

        p.png
        Line 2: the readers disagree about a number
          कित्ता ४५२ र कित्ता [?] का धनीले यस कार्यालव
          *A) a: ४५३
           B) b: ४५८
           C) c: ४५३
        {prompt}Not saved: no reader has ४५२ in this passage.
        {prompt}Saved.

        p.png
        Line 3: no reading has a majority
          ४५८ का धनीले यस [?] समक्ष आई समयमा सम्मर्क
          *A) a: कार्यालव
           B) b: कार्वालय
           C) c: फार्यालय
        {prompt}Saved.

        p.png
        Line 4: no reading has a majority
          यस कार्यालय समक्ष आई [?] राखी आफ्नो निवेदम दिनुहोला
          *A) a: समयमा सम्मर्क
           B) b: समयमासम्पर्क
           C) c: समवमा सम्पर्क
        {prompt}Not saved: no reader has समय on this page.
        {prompt}Saved.

        p.png
        Line 5: no reading has a majority
          समयमा सम्पर्क राखी आफ्नो [?] दिनुहोला
          *A) a: निवेदम
           B) b: निबेदन
           C) c: निवेवन
        {prompt}Not saved: no reader has निवेदन on this page.
        {prompt}Set aside.

        1 doubtful passage left, 1 set aside

        """,
    }

    expect text_file()
      == "मालपोत कार्यालय गोरखा\nकित्ता ४५२ र कित्ता ४५८ का धनीले\n"
        + "यस कार्यालय समक्ष आई\nसमयमा सम्पर्क राखी आफ्नो\nनिवेदम दिनुहोला\n"

    set_readers([
      prints("जग्गाधनीको नाम\nराम प्रसाद मगर\nरीता कुमारी मगर\nप्रमुख जिल्ला अधिकारी\n"),
      prints("जग्गाधनीको नाम\nसीता मगर\nरीता कुमारी मगर\nप्रमुख जिल्ला अधिकारी\n"),
      prints("जग्गाधनीको नाम\nराम प्रसाद मगर\nसीता मगर\nप्रमुख जिल्ला अधिकारी\n"),
    ])

    expect run_command(read_command("scans/q.png"))
      == CommandResult { stdout: "scans/q.png: 1 doubtful passage, read by a, b, c\n" }
    names = "= सीता मगर गोरखा\n= राम प्रसाद मगर // सीता मगर // रीता कुमारी मगर\n"
    expect run_command("review out", input: names) == CommandResult {
      stdout: """

        q.png
        Line 2: no reading has a majority
          जग्गाधनीको नाम [?] प्रमुख जिल्ला अधिकारी
          *A) a: राम प्रसाद मगर रीता कुमारी मगर
           B) b: सीता मगर रीता कुमारी मगर
           C) c: राम प्रसाद मगर सीता मगर
        {prompt}Not saved: no reader has गोरखा on this page.
        {prompt}Saved.

        1 doubtful passage left, 1 set aside

        """,
    }

    expect text_file("q.png")
      == "जग्गाधनीको नाम\nराम प्रसाद मगर\nसीता मगर\nरीता कुमारी मगर\nप्रमुख जिल्ला अधिकारी\n"
    expect doubts_file("q.png") == "0 doubtful passages, read by a, b, c\n"
    expect run_command("review --again --page q.png out", input: "\n") == CommandResult {
      stdout: """

        q.png
        Line 2: no reading has a majority
          जग्गाधनीको नाम [?] प्रमुख जिल्ला अधिकारी
           A) a: राम प्रसाद मगर रीता कुमारी मगर
           B) b: सीता मगर रीता कुमारी मगर
           C) c: राम प्रसाद मगर सीता मगर
          *=) typed: राम प्रसाद मगर // सीता मगर // रीता कुमारी मगर
        {prompt}
        0 doubtful passages left

        """,
    }
  })
}

test "typing can't blank a page, and a typed word gets its reader's joiner" {
  with_tool(() => {
    set_readers([prints("गर्\u{200d}यो\n"), prints("गयो\n"), prints("गर्मो\n")])
    expect run_command(read_page)
      == CommandResult { stdout: "scans/p.png: 1 doubtful passage, read by a, b, c\n" }
    expect run_command("review out", input: "=\n= गर्यो\n") == CommandResult {
      stdout: """

        p.png
        Line 1: no reading has a majority
          [?]
          *A) a: गर्\u{200d}यो
           B) b: गयो
           C) c: गर्मो
        {prompt}Not saved: that would leave the page blank.
        {prompt}Saved.

        0 doubtful passages left

        """,
    }

    expect text_file() == "गर्\u{200d}यो\n"
  })
}

test "a refused word changes nothing, and can't control the terminal" {
  with_read_page(() => {
    _ = run_command("review out", input: "= ८ मा\n")
    before = page_files()
    refused = run_command("review out --again", input: "= ३ \u{1b}c\n")
    expect refused.stdout.contains("Not saved: no reader has \u{fffd}c on this page.\n")
    expect page_files() == before
  })
}

test "a passage that's set aside loses its answer, stays in doubt, and waits for --again" {
  with_read_page(() => {
    _ = run_command("review out", input: "c\n")
    first = run_command("review out --again", input: "x\n").stdout
    expect first.contains(") Set aside.\n") and text_file() == "वडा ३ मा १६ दिन\n"
    expect first.ends_with("\n2 doubtful passages left, 1 set aside\n")
    expect run_command(read_page).stdout == "scans/p.png: 2 doubtful passages, read by a, b, c\n"

    marked = "\nLine 1: the readers disagree about a number (set aside)\n  वडा [?] मा"
    expect doubts_file()?.contains(marked) == true
    second = run_command("review out", input: "a\n").stdout
    expect second.count("Line") == 1
      and second.ends_with("\n1 doubtful passage left, 1 set aside\n")

    again = run_command("review out --again", input: "c\n").stdout
    expect again.contains(marked) and again.ends_with("\n0 doubtful passages left\n")
    expect text_file() == "वडा ८ मा १५ दिन\n"
  })
}

test "an answer isn't withdrawn if the vote's version would leave the page blank" {
  with_tool(() => {
    set_readers(["क । । । | | |", "। । । ख | | |", "। । । | | | ग"].map(output => prints(output)))
    _ = run_command(read_page)
    _ = run_command("review out", input: "a\n")
    before = page_files()
    expect run_command("review out --again", input: "x\n").stdout.contains("leave the page blank")
    expect page_files() == before and text_file() == "क । । । | | |\n"
  })
}
