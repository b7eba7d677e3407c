// The files in a recall's folder.
import error
import io
import json
import ./recall { Recall }
import ./records { RecordFile, Records }

pub fn read_records(folder: Path) -> Records {
  records.parse(read(folder, :lots), read(folder, :assembly), read(folder, :repacking))
}

fn read(folder: Path, file: RecordFile) -> Text { io.read_text("{folder}/{file.name}.csv") }

fn recall_file(folder: Path) -> Path { "{folder}/recall.json" }

// Never replaces a recall, since that would forget who has been notified.
pub fn create_recall(folder: Path, recall: Recall) {
  io.save_new(recall_file(folder), json.encode(recall)) catch io.Error { reason: :exists, .. } {
    fail error.other("this folder already has a recall")
  }
}

pub fn load_recall(folder: Path) -> Recall {
  claim if succeeds { result.ledger.counts_units_once() }

  saved = io.read(recall_file(folder)) catch io.Error { reason: :missing, .. } {
    fail error.other("this folder has no recall.json. Start a recall with `recall open`")
  }

  loaded = json.decode_saved<Recall>(saved) catch e {
    fail error.other("recall.json is damaged: {e}")
  }

  if not loaded.ledger.is_intact() {
    fail error.other("recall.json is damaged: its counts don't add up")
  }

  loaded
}

pub fn save_recall(folder: Path, recall: Recall) {
  io.save(recall_file(folder), json.encode(recall))
}

// Waits for any other run in this folder, and keeps others out until the result is dropped.
pub fn lock(folder: Path) -> io.Lock { io.lock("{folder}/") }
