// Saves documents in a folder.
import io
import ./reports { Report }

// Makes the folder if it's missing, and keeps other runs out of it for as long as the lock is held.
// It has to be empty, so that two scans can't get mixed.
pub fn reserve(folder: Path) -> io.Lock {
  io.make_folders(folder)
  lock = io.lock("{folder}/", wait: 0s)
  if not io.list_names(folder).is_empty() { fail io.error(folder, :not_empty) }
  lock
}

pub fn save(folder: Path, report: Report) {
  // The notes go first, so that a document is never seen without them.
  if not report.notes.is_empty() { io.save_new("{folder}/{report.name}.notes", report.cover()) }
  io.save_new("{folder}/{report.name}.txt", report.body())
}
