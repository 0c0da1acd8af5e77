// Saves documents in a folder.
import io
import ./reports { Report }

// Makes the folder if it's missing, and keeps other runs out of it for as long as the lock is held.
// It has to be empty, so that two scans can't get mixed.
pub fn reserve(folder: Path) -> io.Lock {
  claim if succeeds {
    any io.list_names(listed) returned names { listed == folder and names.is_empty() }
  }

  claim before io.list_names(_) { io.lock returned _ }

  io.make_folders(folder)
  lock = io.lock("{folder}/", wait: 0s)
  if not io.list_names(folder).is_empty() { fail io.error(folder, :not_empty) }
  lock
}

spec fn is_saved(contents: [u8]) -> Bool {
  any io.save_new(_, saved, _) returned _ { saved == contents }
}

pub fn save(folder: Path, report: Report) {
  claim if succeeds { is_saved(report.body()) }
  claim if succeeds and not report.notes.is_empty() { is_saved(report.cover()) }

  // The notes go first, so that a document is never seen without them.
  if not report.notes.is_empty() { io.save_new("{folder}/{report.name}.notes", report.cover()) }
  io.save_new("{folder}/{report.name}.txt", report.body())
}
