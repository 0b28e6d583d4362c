// three-readings read --out FOLDER --reader NAME=COMMAND... SCAN...
// three-readings review [--again] [--page NAME]... FOLDER
import cli
import exec
import io
import sockets
import ./batch { Batch }
import ./folder { Folder }
import ./readers
import ./readings
import ./report
import ./review { Review }

// Each of these that saves a file claims which one, so save_text's claims cover every text.
claim never uses files except [
  exec.run,  // The readers are other programs, which can do as they like.
  files.read,
  io.lock,
  io.make_folders,
  io.sync_parent,
  folder.Folder.save_text,
  folder.Folder.save_doubts,
  folder.Folder.save_record,
  folder.Folder.save_sums,
  folder.Folder.keep_hand_edit,
]

// A record is only saved along with its text and its list, in the order that save_files claims.
claim never uses folder.Folder.save_record except [folder.Folder.save_files]
claim never uses folder.Folder.save_files except [folder.Folder.save]

// Only these three save a page, and their claims keep the clerk's answers.
claim never uses folder.Folder.save except [
  folder.Folder.add,
  folder.Folder.answer,
  folder.Folder.answer_alike,
]

// Output only gets a vote by way of judge, whose claims refuse a reader that failed, or from a
// saved record.
claim never uses readings.Reading.of except [readers.judge]
claim never uses readings.Reading.with_words except [folder.Folder.load]

// Combines what several text recognition commands make of each scanned page.
type Action =
  // transcribe pages, and list their doubtful passages
  | read(scans: Scans, ReadOptions)
  // ask the clerk about those passages
  // (put "all" or "सबै" before a reply, as in "all B",
  // "all = WORDS" or "all X", to give it to every waiting
  // passage that has the same readings; only "all X"
  // reaches those with a number)
  | review(folder: cli.File, ReviewOptions)

type Scans = List<cli.File> where it.size > 0

data ReadOptions {
  out: cli.File,                  // where to keep text/, doubts/ and records/
  readers: List<(Text, Text)>,    // a command that takes a scan on its input, and prints its text
  jobs: Positive = 1,             // how many pages to read at once
  timeout: Timeout = 10m,         // how long a reader may take over one page
  max_bytes: Positive = 4194304,  // how much a reader may print for one page
} where readers.size >= 2, "--reader is needed at least twice"

data ReviewOptions {
  again: Bool,        // also ask about the passages that have been answered or set aside
  pages: List<Text>,  // only ask about and count these pages
}

type Positive = Int where it >= 1
type Timeout = Duration where it > 0s

Action is cli.Cli

ReadOptions is cli.Cli {
  out as "-o --out FOLDER"
  readers as "-r --reader NAME=COMMAND"
  jobs as "-j --jobs"
  timeout as "--timeout DURATION"
}

ReviewOptions is cli.Cli { pages as "--page NAME" }

fn read(scans: [cli.File], options: ReadOptions) -> u8 {
  listed = readers.parse(options.readers)
  for reader in listed { reader.check_exists() }
  work = Batch {
    out: Folder.create(options.out.path()),
    readers: listed,
    limits: readers.Limits { timeout: options.timeout, max_bytes: options.max_bytes },
  }

  // A signal cancels the work, which then needs long enough to stop its readers.
  (is_done, received) = sockets.until_signal([:int, :term, :hup], readers.grace * 3, () => {
    work.run(scans.map(scan => scan.path()), options.jobs)
  })

  if received is some(signal) { Signals.exit_with_signal(signal) }
  if is_done { 0 } else { 1 }
}

fn main() -> u8 {
  action = cli.read<Action>("three-readings") catch e { return cli.report(e) }
  match action {
    :read(scans, options) => read(scans, options)
    :review(out, options) => {
      work = Review {
        out: Folder.existing(out.path()),
        wanted: options.pages,
        asks_again: options.again,
      }

      if work.run() { 0 } else { 1 }
    }
  } catch e {
    match e {
      readers.BadReader(bad) => report.problem("reader {bad.name}", bad.problem)
      review.UnknownPage(page) => report.problem(page.name, "the folder has no page of that name")
      io.Error(cause) => io.print_error("three-readings: {cause}")
    }

    2
  }
}
