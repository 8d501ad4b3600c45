// What model.tests and points_model.tests both do to a file or a report.

const stray_bytes: [u8] = "0-.e# \n=x"

// Replaces one byte of a file, or cuts the file short there.
pub fn damaged(take file: Text, position: u16, pick: u8) -> List<u8> {
  var bytes = file.into_bytes()
  at = Int(position) % bytes.size
  match stray_bytes.get(Int(pick) % (stray_bytes.size + 1)) {
    some(byte) => bytes[at] = byte
    none => bytes.truncate(at)
  }

  bytes
}

// Returns the cells of the paragraph before a full report's verdict, by their labels.
pub fn summary_of(report: Str) -> Map<Text, Text> {
  paragraphs = report.split_text("\n\n").list()
  var cells = Map<Text, Text>()
  for row in paragraphs[paragraphs.size - 2].lines() {
    (label, some(cell)) = row.cut_text("  ") else panic("a row has a label and a cell")
    cells[label] = cell.trim()
  }

  cells
}
