// The `read` command: takes each scan through the readers and the vote, into the output folder.
import codec
import io
import printf
import sha256
import system
import tasks
import ./folder { Conflict, Folder }
import ./page { Page }
import ./readers { Limits, Reader }
import ./readings { Reading }
import ./record { Record }
import ./report

pub data Batch { out: Folder, readers: List<Reader>, limits: Limits }

data Unread {}

// Returns whether every page is finished. One that fails doesn't stop the others.
pub fn Batch.run(self, scans: [Path], jobs: Int) -> Bool {
  tasks.map(scans, max_tasks: jobs, scan => @read_and_report(scan)).all(is_done => is_done)
}

fn Batch.read_and_report(self, scan: Path) -> Bool {
  if tasks.is_canceled() { return false }
  page = @read(scan) catch e {
    if tasks.is_canceled() { return false }
    report.problem(scan.display(), match e {
      Unread(_) => "no reader could read it"
      Conflict(conflict) => conflict.message
      io.Error(cause) => "{cause}"
    })

    return false
  }

  Console.print(printf.replace_control_chars("{scan.display()}: {report.summary(page)}"))
  @is_finished(page)
}

// False if a reader failed, and another try might get the vote that the page lacks.
fn Batch.is_finished(self, page: Page) -> Bool {
  not folder.needs_rereading(page) or page.readings.size >= @readers.size
}

fn Batch.read(self, scan: Path) -> Page {
  image = io.read(scan)
  file_name = scan.name() else fail io.error(scan, :not_file)
  name = system.decode_file_name(file_name.bytes)
  scan_sha256 = codec.hex(sha256.sha256(image))

  earlier = @out.find(name, scan_sha256)
  if earlier is some(page) and @is_finished(page) { return page }

  gathered = readers.gather(@readers, image, @limits)

  // The readers that we stopped didn't fail, so the page waits for the next run.
  if tasks.is_canceled() { fail Unread {} }
  for failure in gathered.failures {
    report.problem(scan.display(), "{failure.reader} has no vote: {failure.reason}")
  }

  voting = @with_earlier(gathered.readings, earlier?.readings else [])
  page = Page.combine(voting) else fail Unread {}
  kept = @out.add(name, Record { scan_sha256, page })
  if not voting.all(reading => reading.is_covered_by(kept.readings)) {
    report.problem(scan.display(), unused_readings)
  }

  kept
}

const unused_readings: Text = "this try found other numbers, but the saved readings stay,"
  + " so check them, or remove its record to read it afresh"

// A reader that only succeeded on an earlier try keeps its vote, if there's room for all such. One
// that agrees with a new reading is left out, since it may be the same command by another name.
fn Batch.with_earlier(self, fresh: [Reading], earlier: [Reading]) -> List<Reading> {
  missing =
    earlier.map(reading => reading.renewed()).filter(reading => not reading.is_replaced_by(fresh))
  if fresh.size + missing.size > 3 { return fresh }
  (fresh + missing).sorted_by(reading => {
    @readers.find_where(reader => reader.name == reading.reader) else @readers.size
  })
}
