// The folder where a learner's progress is kept.
import io
import json
import settings
import ./progress { Progress }

pub fn default_folder() -> Path {
  settings.path("XDG_DATA_HOME/mixup")
    else settings.path("HOME/.local/share/mixup")
    else fail settings.invalid("HOME", "it isn't set")
}

// Each save replaces the whole file, so the lock keeps a second trainer from undoing this one's.
pub type Storage { file: Path, _lock: io.Lock }

// Fails with `busy` if another trainer has the folder open.
pub fn Storage.open(folder: Path) -> Storage {
  claim never uses files except [io.make_folders, io.lock]

  io.make_folders(folder)
  Storage { file: "{folder}/progress.json", _lock: io.lock("{folder}/", wait: 0s) }
}

// Only a missing file means a new learner. Anything else fails, or the next save would erase it.
pub fn Storage.load(self) -> Progress {
  claim never uses files except [io.read]
  claim if succeeds {
    io.read returned _ or io.read failed io.Error { reason: :missing, .. }
  }

  saved = io.read(@file) catch io.Error { reason: :missing, .. } { return Progress() }
  json.decode_saved<Progress>(saved)
}

pub fn Storage.save(self, progress: Progress) {
  claim never uses files except [io.save]
  claim if succeeds { io.save returned _ }

  io.save(@file, json.encode(progress))
}
