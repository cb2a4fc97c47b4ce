// The folder where a learner's progress is kept.
import file_changes
import io
import json
import settings
import ./progress { Progress }

pub fn default_folder() -> Path {
  settings.path("XDG_DATA_HOME/mixup")
    else settings.path("HOME/.local/share/mixup")
    else fail settings.invalid("HOME", "it isn't set")
}

// Each save replaces the whole file. The lock keeps a second trainer out, but not a restored backup
// or a sync from another machine. So `known` has what the file may hold if nothing else changed it.
pub type Storage { file: Path, known: List<List<u8>> = [], _lock: io.Lock }

pub data ChangedElsewhere {}

pub ChangedElsewhere is Shown {
  fn text(self) -> LogLine {
    "something else has changed progress.json, so start again to use it"
  }
}

// Fails with `busy` if another trainer has the folder open.
pub fn Storage.open(folder: Path) -> Storage {
  claim never uses files except [io.make_folders, io.lock]

  io.make_folders(folder)
  Storage { file: "{folder}/progress.json", _lock: io.lock("{folder}/", wait: 0s) }
}

// Only a missing file means a new learner. Anything else fails, or the next save would erase it.
pub fn Storage.load(edit self) -> Progress {
  claim never uses files except [io.read]
  claim if succeeds {
    (any io.read returned contents { json.decode_saved(contents) returned _ })
      or io.read failed io.Error { reason: :missing, .. }
  }

  saved = io.read(@file) catch io.Error { reason: :missing, .. } { return Progress() }
  progress = Progress.from_saved(saved)
  @known = [saved]
  progress
}

pub fn Storage.save(edit self, progress: Progress) {
  claim never uses files except [file_changes.snapshot, file_changes.Snapshot.replace_if_unchanged]
  claim if succeeds { file_changes.Snapshot.replace_if_unchanged returned _ }

  // It only replaces what this run read or wrote.
  claim before file_changes.Snapshot.replace_if_unchanged(replaced, _, _, _) {
    if replaced.bytes is some(found) { (old @known).has(found) }
  }

  current = file_changes.snapshot(@file)
  if current.bytes is some(found) and not @known.has(found) { fail ChangedElsewhere {} }

  // A save that fails may still have replaced the file.
  contents = json.encode(progress).into_bytes()
  @known = if current.bytes is some(found) { [found, contents] } else { [contents] }
  current.replace_if_unchanged(@file, contents)
  @known = [contents]
}
