// The files in a recall's folder.
import io
import ./records { RecordFile, Records }

pub fn read_records(folder: Path) -> Records {
  records.parse(read(folder, :lots), read(folder, :assembly), read(folder, :repacking))
}

fn read(folder: Path, file: RecordFile) -> Text { io.read_text("{folder}/{file.name}.csv") }
