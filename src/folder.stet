// The files in a recall's folder. A command opens the folder once and keeps to it, since its path
// may come to lead to another recall's.
import error
import file_details
import io
import json
import ./recall { Recall }
import ./records { RecordFile, Records }

pub type Folder { opened: io.Folder, path: Path }

// Other runs are kept out until this is dropped.
pub type Locked { pub readonly folder: Folder, lock: io.Lock }

pub fn open(path: Path) -> Folder { Folder { opened: io.Folder.open_to_read(path), path } }

// Waits for any other run in this folder.
pub fn lock(path: Path) -> Locked {
  opened = io.Folder.open_to_edit(path)
  held = opened.lock()
  Locked { folder: Folder { opened, path }, lock: held }
}

// Returns where a name leads inside the folder. An open folder follows no link, so that's done by
// the path, which still has to lead here.
fn Folder.resolve(self, name: Str) -> Text {
  if @opened.stat(name)?.kind != :link { return name }
  target = file_details.resolve_inside_text(@path, name, :follow) catch e {
    fail @opened.error(name, e.reason)
  }

  here = file_details.metadata_of(@opened)
  if file_details.metadata(@path, follow: true)?.is_same_file(here) != true {
    fail error.other("the folder was moved or replaced while this command ran")
  }

  target
}

pub fn read_records(folder: Folder) -> Records {
  records.parse(read(folder, :lots), read(folder, :assembly), read(folder, :repacking))
}

fn read(folder: Folder, file: RecordFile) -> Text {
  folder.opened.read_text(folder.resolve("{file.name}.csv"))
}

const recall_file = "recall.json"

// Never replaces a recall, since that would forget who has been notified.
pub fn create_recall(locked: Locked, recall: Recall) {
  text = json.encode(recall)
  locked.folder.opened.save_new(recall_file, text) catch io.Error { reason: :exists, .. } {
    fail error.other("this folder already has a recall")
  }
}

pub fn load_recall(locked: Locked) -> Recall {
  claim if succeeds { result.ledger.counts_units_once() }

  folder = locked.folder
  saved = folder.opened.read(folder.resolve(recall_file)) catch io.Error { reason: :missing, .. } {
    fail error.other("this folder has no recall.json. Start a recall with `recall open`")
  }

  loaded = json.decode_saved<Recall>(saved) catch e {
    fail error.other("recall.json is damaged: {e}")
  }

  if not loaded.ledger.is_intact() {
    fail error.other("recall.json is damaged: its counts don't add up")
  }

  loaded
}

pub fn save_recall(locked: Locked, recall: Recall) {
  locked.folder.opened.save(locked.folder.resolve(recall_file), json.encode(recall))
}
