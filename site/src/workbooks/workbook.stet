// Reads the first sheet of an Excel workbook, with the browser's help to decompress it.
import browser
import ../tables/reader { Unreadable }
import ./worksheet
import ./zip

// A sheet's XML is about ten times the size of its cells.
const max_part_bytes = 20 * reader.max_bytes

pub fn to_csv(archive: [u8]) -> Text fails Unreadable {
  workbook = await part(archive, "xl/workbook.xml")
  relationships = await part(archive, "xl/_rels/workbook.xml.rels")
  path = worksheet.first_sheet_path(workbook, relationships) else fail Unreadable.not_text
  sheet = await part(archive, path)
  strings = await part(archive, "xl/sharedStrings.xml")
  worksheet.to_csv(sheet, strings, await part(archive, "xl/styles.xml"))
}

// A part that the workbook does without is empty.
fn part(archive: [u8], name: Str) -> Text fails Unreadable {
  packed = zip.find(archive, name) else return ""
  if packed.size > max_part_bytes { fail Unreadable.too_large }
  if not packed.is_deflated { return packed.bytes.utf8_lossy() }
  await inflate(packed.bytes) catch _ { fail Unreadable.not_text }
}

fn inflate(bytes: [u8]) -> Text {
  stream = Blob([Uint8Array(bytes)]).stream().pipe_through(DecompressionStream(:deflate_raw))
  await Response(stream).text()
}
