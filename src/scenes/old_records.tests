// Pages that old releases saved. old_releases.stet says what each of those lacked.
import codec
import sha256
import server/scenarios { CommandResult, run_command, write_file }
import ./tool { crashes, prints, prompt, read_page, set_readers, text_file, with_tool }

with scenarios

// Saves a page as releases before gap closing did. Each reader has one line of `words`.
fn save_old_page(readers: [(Str, List<Str>)], cuts: Str, answers: Str, text: Str) {
  saved = readers.map(((name, words)) => {
    written = words.map(word => `{"text":"` + word + `","line":0}`).join(",")
    `{"reader":"` + name + `","text":"` + words.join(" ") + `","words":[` + written + "]}"
  })

  scan = codec.hex(sha256.sha256("one scan"))
  fields = "\"readings\":[{saved.join(",")}],\"cuts\":{cuts},\"answers\":{answers}"
  write_file("out/records/p.png.json", "\{\"scan_sha256\":\"{scan}\",{fields}}")
  write_file("out/text/p.png.txt", text)
  write_file("out/doubts/p.png.txt", "an old list")
}

test "a page that was saved with gaps keeps them and its answers, and isn't taken as hand edited" {
  with_tool(() => {
    save_old_page(
      [("a", ["सूचन ा", "३", "१५"]), ("b", ["सूचन ा", "८", "१६"])],
      cuts: "[[0,0],[1,1],[2,2],[3,3]]",
      answers: "[null,1,null]",
      text: "सूचन ा ८ १५\n",
    )

    expect run_command(read_page).stdout == "scans/p.png: 1 doubtful passage, read by a, b\n"
    expect run_command("review out", input: "b\n").stderr == "" and text_file() == "सूचन ा ८ १६\n"
  })
}

test "a saved reading has its gaps closed when it votes on a page that's read again" {
  with_tool(() => {
    save_old_page([("a", ["च ार", "दिन"])], "[[0],[2]]", "[null]", "च ार दिन\n")
    (second, third, summary) = each(
      ("बार दिन", "हार दिन", "1 doubtful passage, read by a, b, c"),
      ("चार दिन", "चार दिन", "0 doubtful passages, read by b, c"),
    )

    set_readers([crashes(), prints(second), prints(third)])
    expect run_command(read_page).stdout == "scans/p.png: {summary}\n"
      and text_file() == "चार दिन\n"
  })
}

test "a word that was saved with a gap can be typed as it's shown" {
  with_tool(() => {
    old_readers: List<(Str, List<Str>)> = [("a", ["सूचन ा", "३"]), ("b", ["सुचना", "८"])]
    save_old_page(old_readers, "[[0,0],[1,1],[2,2]]", "[null,1]", "सूचन ा ८\n")
    expect run_command("review out", input: "= सुचना सूचन ा\n").stderr == ""
    expect text_file() == "सुचना सूचन ा ८\n"
    expect run_command("review out").stdout == "\n0 doubtful passages left\n"
  })
}

test "a saved answer about छ before a danda stands, and can still be changed" {
  with_tool(() => {
    save_old_page(
      [("a", ["भएको", "छ", "।"]), ("b", ["भएको", "छ।"]), ("c", ["भएको", "छ", "।"])],
      cuts: "[[0,0,0],[1,1,1],[3,2,3]]",
      answers: "[null,1]",
      text: "भएको छ।\n",
    )

    expect run_command("review out").stdout == "\n0 doubtful passages left\n"
    again = run_command("review out --again", input: "a\n")
    expect again.stdout.contains("*B) b: छ।") and again.stderr == "" and text_file() == "भएको छ ।\n"
  })
}

test "a passage that only the old rule on छ asked about is in doubt once it's set aside" {
  with_tool(() => {
    old_readers: List<(Str, List<Str>)> = [("a", ["छ", "।"]), ("b", ["छ।"]), ("c", ["छ", "।"])]
    save_old_page(old_readers, "[[0,0,0],[2,1,2]]", "[1]", "छ।\n")
    result = run_command("review out --again", input: "x\n")
    expect result.stdout.ends_with("\n1 doubtful passage left, 1 set aside\n")
      and text_file() == "छ ।\n"
  })
}

test "an answer in a record with no words can be changed, and its text isn't taken as hand edited" {
  with_tool(() => {
    record = `{"scan_sha256": "00", "readings": [{"reader": "a", "text": "कित्ता ४५२ को सूचना"}, `
      + `{"reader": "b", "text": "कित्ता ४५३ को सूचना"}], `
      + `"cuts": [[0, 0], [1, 1], [2, 2], [4, 4]], "answers": [null, 1, null]}`
    write_file("out/records/p.json", record)
    write_file("out/text/p.txt", "कित्ता ४५३ को सूचना\n")
    write_file("out/doubts/p.txt", "0 doubtful passages, read by a, b\n")

    expect run_command("review --again out", input: "A\n") == CommandResult {
      stdout: """

        p
        Line 1: the readers disagree about a number
          कित्ता [?] को सूचना
           A) a: ४५२
          *B) b: ४५३
        {prompt.replace("A, B, C", "A, B")}Saved.

        0 doubtful passages left

        """,
    }

    expect text_file("p") == "कित्ता ४५२ को सूचना\n"
    scenarios.main_host().edit_disk(disk => {
      expect not disk.files.keys().any(path => path.contains("edited"))
    })
  })
}
