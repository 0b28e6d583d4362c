// What the tests in this folder share. They run the real main on a simulated machine, with scripted
// readers. Unless they say otherwise, readers a, b and c read scans/p.png into out/.
import exec { Script }
import server/scenarios { read_file, run_command, write_file }
import ../main

with scenarios

pub const prompt =
  "Which is on the page? (A, B, C; = to type; X to set aside; Enter to skip; Q to quit) "

// Unless the test changes them, the readers disagree on two numbers and one word.
pub fn with_tool(scene: fn()) {
  files = [("scans/p.png", "one scan".bytes), ("scans/q.png", "another scan".bytes)]
  scenarios.run(main.main, autostart: false, files: files, () => {
    Exec.only_scripts = true
    set_readers([prints("वडा ३ मा १५ दीन"), prints("वडा ३ मा १६ दिन"), prints("वडा ८ मा १६ दिन")])
    scene()
  })
}

// The page's doubts are ३/३/८ and १५/१६/१६.
pub fn with_read_page(scene: fn()) {
  with_tool(() => {
    expect run_command(read_page).exit_code == 0
    scene()
  })
}

// Sets what the commands a, b, c and d do.
pub fn set_readers(scripts: [Script]) {
  Exec.scripts.clear()
  for at, script in scripts { Exec.register(["a", "b", "c", "d"][at], script) }
}

pub fn prints(text: Str) -> Script { Script { steps: [:read_to_end, :sleep(1s), :stdout(text)] } }

pub fn crashes() -> Script { Script { steps: [:stdout("सूचना")], code: 139 } }

pub const read_page: Text = read_command()

pub fn read_command(
  scans: Str = "scans/p.png",
  out: Str = "out",
  readers: Str = "a=a b=b c=c",
) -> Text {
  options = readers.words().map(reader => "-r {reader}").join(" ")
  "read -o {out} {options} {scans}"
}

// Makes and reads another scan, for which the readers print `outputs`. Returns the summary.
pub fn add_page(name: Str, outputs: [Text]) -> Text {
  write_file(name, name)
  set_readers(outputs.map(output => prints(output)))
  result = run_command(read_command(name))
  expect result.exit_code == 0
  result.stdout
}

pub fn text_file(name: Str = "p.png") -> Text? { read_file("out/text/{name}.txt") }
pub fn doubts_file(name: Str = "p.png") -> Text? { read_file("out/doubts/{name}.txt") }
pub fn record_file() -> Text? { read_file("out/records/p.png.json") }

// Each page's text, list and record.
pub fn page_files(names: [Str] = ["p.png"], out: Str = "out") -> List<Text?> {
  names
    .flat_map(name => ["text/{name}.txt", "doubts/{name}.txt", "records/{name}.json"])
    .map(path => read_file("{out}/{path}"))
}

pub fn correct_by_hand(text: Str, name: Str = "p.png") { write_file("out/text/{name}.txt", text) }

// From here on, the disk refuses just these files.
pub fn deny_files(paths: [Text]) {
  scenarios.main_host().edit_disk(disk => { disk.denied = paths })
}
