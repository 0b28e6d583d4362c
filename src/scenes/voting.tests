// What the vote makes of lines, marks and numbers, and what it leaves to the clerk.
import server/scenarios { CommandResult, run_command }
import ./tool {
  add_page, doubts_file, prints, prompt, read_page, set_readers, text_file, with_tool,
}

with scenarios

test "a name that two readers found doesn't vanish from a list unasked" {
  (first, second, third) = each(
    ("राम प्रसाद मगर", "सीता मगर", "रीता कुमारी मगर"),
    ("राम प्रसाद शर्मा", "राम थापा", "राम बहादुर थापा"),
  )

  with_tool(() => {
    lists = ["{first}\n{third}", "{second}\n{third}", "{first}\n{second}"]
    set_readers(lists.map(list => prints("जग्गाधनीको नाम\n{list}\nप्रमुख जिल्ला अधिकारी\n")))
    expect run_command(read_page)
      == CommandResult { stdout: "scans/p.png: 1 doubtful passage, read by a, b, c\n" }
  })
}

test "a speck doesn't move an amount or a name to another row, or join two rows" {
  with_tool(() => {
    specked = "राम मगर\n| सीता थापा ७००\nहरि राई |\nगीता शर्मा\nकृष्ण तामाङ\nर शिव गुरुङ\nवडा नं. ५\n"
    right = "राम मगर ५००\nसीता थापा ७००\nहरि राई\nगीता शर्मा\nकृष्ण तामाङ गोरखा\nशिव गुरुङ\nवडा नं. ५\n"
    run_together = right.replace("राई\n", "राई ").replace("५\n", "६\n")
    expect add_page("p", [specked, run_together, right])
      == "p: 2 doubtful passages, read by a, b, c\n"
    expect run_command("review out", input: each("B\nA\n", "= ५००\nA\n")) == CommandResult {
      stdout: """

        p
        Line 1: the readers disagree about a number
          राम मगर [?] सीता थापा ७०० हरि
           A) a: |
          *B) b: ५००
           C) c: ५००
        {prompt}Saved.

        p
        Line 7: the readers disagree about a number
          शिव गुरुङ वडा नं. [?]
          *A) a: ५
           B) b: ६
           C) c: ५
        {prompt}Saved.

        0 doubtful passages left

        """,
    }

    expect text_file("p") == right
  })
}

test "a vowel sign is written with its letter, even if two readers part them" {
  with_tool(() => {
    set_readers([prints("यो सूचन ा वडा ५\n"), prints("यो सूचना वडा ६\n"), prints("यो सूचन ा वडा ५\n")])
    expect run_command(read_page).stdout == "scans/p.png: 1 doubtful passage, read by a, b, c\n"
    expect text_file() == "यो सूचना वडा ५\n"
    expect run_command("review out", input: "A\n") == CommandResult {
      stdout: """

        p.png
        Line 1: the readers disagree about a number
          यो सूचना वडा [?]
          *A) a: ५
           B) b: ६
           C) c: ५
        {prompt}Saved.

        0 doubtful passages left

        """,
    }
  })
}

test "two readers that part a word in different places agree, and need no third" {
  with_tool(() => {
    set_readers([prints("यो सूचन\nा हो\n"), prints("यो स \u{0942}चना हो\n"), prints("यो सुचना हो\n")])
    expect run_command(read_page).stdout == "scans/p.png: 0 doubtful passages, read by a, b\n"
    expect text_file() == "यो सूचना\nहो\n"
  })
}

test "a number that a closed gap would hide is still in doubt when its page is opened again" {
  with_tool(() => {
    set_readers([prints("पाँच \u{93f}दन"), prints("आँच \u{93f}दन"), prints("आँच \u{93f}दन")])
    _ = run_command(read_page)
    expect run_command("review out").stdout.contains("disagree about a number")
  })
}

test "a sign that a line break parts from its digits is asked about, and a speck isn't" {
  with_tool(() => {
    with_signs = prints("ब्याज १०\n% लाग्ने बाँकी रकम -\n५०० हो वडा ७\n| कार्यालय\n")
    without = prints("ब्याज १०\nलाग्ने बाँकी रकम\n५०० हो वडा ७\nकार्यालय\n")
    set_readers([with_signs, without, without])
    expect run_command(read_page).stdout == "scans/p.png: 2 doubtful passages, read by a, b, c\n"
    expect run_command("review out", input: "\n\n") == CommandResult {
      stdout: """

        p.png
        Line 1: the readers disagree about a number
          ब्याज १० [?] लाग्ने बाँकी रकम ५००
           A) a: %
          *B) b: (nothing)
           C) c: (nothing)
        {prompt}
        p.png
        Line 2: the readers disagree about a number
          १० लाग्ने बाँकी रकम [?] ५०० हो वडा ७
           A) a: -
          *B) b: (nothing)
           C) c: (nothing)
        {prompt}
        2 doubtful passages left

        """,
    }
  })
}

test "a minus isn't outvoted because a currency sign and a line break part it from its digits" {
  with_tool(() => {
    without = prints("बाँकी रकम ₹\n५०० हो\n")
    set_readers([prints("बाँकी रकम - ₹\n५०० हो\n"), without, without])
    expect run_command(read_page)
      == CommandResult { stdout: "scans/p.png: 1 doubtful passage, read by a, b, c\n" }
  })
}

test "the space in छ । costs no question, but छ elsewhere and another reader's number do" {
  with_tool(() => {
    usual = prints("निर्णय भएको छ ।\nम्याद छ महिना हो\nकोठा संख्या छ ।\n")
    set_readers([usual, prints("निर्णय भएको छ।\nम्याद छु महिना हो\nकोठा संख्या नौ ।\n"), usual])
    expect run_command(read_page).stdout == "scans/p.png: 2 doubtful passages, read by a, b, c\n"
    expect doubts_file()?.contains("Line 1") == false
  })
}

test "everyday spellings of numbers aren't outvoted, but ब्याज is left to the vote" {
  with_tool(() => {
    odd = "जग्गा छ्यालीस रोपनी\nउमेर छ्यहत्तर वर्ष\nजरिवाना एक्काउन्न रुपैयाँ\nमिति दोस्रा दिनमा\n"
      + "जम्मा ब्यालीस जना\nबाँकी व्याज तिर्नुहोला\n"
    usual = "जग्गा छ्यासी रोपनी\nउमेर तिरहत्तर वर्ष\nजरिवाना एक्कासी रुपैयाँ\nमिति तेस्रा दिनमा\n"
      + "जम्मा ब्यासी जना\nबाँकी ब्याज तिर्नुहोला\n"
    expect add_page("p", [odd, usual, usual]) == "p: 5 doubtful passages, read by a, b, c\n"
  })
}
