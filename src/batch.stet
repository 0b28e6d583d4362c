// The `read` command: takes each scan through the readers and the vote, into the output folder.
import codec
import io
import printf
import sha256
import system
import tasks
import ./folder { Conflict, Folder }
import ./page { Page }
import ./readers { Limits, Reader }
import ./record { Record }
import ./report
import ./rereading

pub data Batch { out: Folder, readers: List<Reader>, limits: Limits }

data Unread {}

// Returns whether every page is finished. One that fails doesn't stop the others.
pub fn Batch.run(self, scans: [Path], jobs: Int) -> Bool {
  tasks.map(scans, max_tasks: jobs, scan => @read_and_report(scan)).all(is_done => is_done)
}

fn Batch.read_and_report(self, scan: Path) -> Bool {
  if tasks.is_canceled() { return false }
  page = @read(scan) catch e {
    if tasks.is_canceled() { return false }
    report.problem(scan.display(), match e {
      Unread(_) => "no reader could read it"
      Conflict(conflict) => conflict.message
      io.Error(cause) => "{cause}"
    })

    return false
  }

  Console.print(printf.replace_control_chars("{scan.display()}: {report.summary(page)}"))
  rereading.is_finished(page, @readers)
}

fn Batch.read(self, scan: Path) -> Page {
  image = io.read(scan)
  file_name = scan.name() else fail io.error(scan, :not_file)
  name = system.decode_file_name(file_name.bytes)
  scan_sha256 = codec.hex(sha256.sha256(image))

  earlier = @out.find(name, scan_sha256)
  if earlier is some(page) and rereading.is_finished(page, @readers) { return page }

  gathered = readers.gather(@readers, image, @limits)

  // The readers that we stopped didn't fail, so the page waits for the next run.
  if tasks.is_canceled() { fail Unread {} }
  for failure in gathered.failures {
    report.problem(scan.display(), "{failure.reader} has no vote: {failure.reason}")
  }

  pooled = rereading.pool(earlier?.readings else [], gathered.readings, @readers)
  page = Page.combine(pooled) else fail Unread {}
  kept = @out.add(name, Record { scan_sha256, page })
  if not pooled.all(reading => rereading.keeps_numbers(kept.readings, reading)) {
    report.problem(scan.display(), report.unused_numbers)
  }

  kept
}
