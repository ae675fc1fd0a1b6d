// Finds the files in a zip archive, which is what an Excel workbook is.

pub data Packed { is_deflated: Bool, size: Int, bytes: List<u8> }

const end_signature = "PK\u{5}\u{6}"
const end_size = 22
const entry_size = 46
const header_size = 30

pub fn is_zip(archive: [u8]) -> Bool { archive.starts_with("PK\u{3}\u{4}") }

// Returns none if there's no such file, or the archive is damaged.
pub fn find(archive: [u8], name: Str) -> Packed? {
  end = try directory_end(archive)
  var at: Int = try archive.le32(end + 16)
  for _ in 0..(try archive.le16(end + 10)) {
    name_size: Int = try archive.le16(at + 28)
    if (try archive.slice(at + entry_size, at + entry_size + name_size)) == name.bytes {
      return read_entry(archive, at)
    }

    at += entry_size + name_size + (try archive.le16(at + 30)) + (try archive.le16(at + 32))
  }

  none
}

fn directory_end(archive: [u8]) -> Int? {
  for at in reverse 0..archive.size - end_size + 1 {
    if archive[at..].starts_with(end_signature) { return at }
  }

  none
}

// A file's own header may have other extra fields than its entry in the directory.
fn read_entry(archive: [u8], entry: Int) -> Packed? {
  header: Int = try archive.le32(entry + 42)
  start = header + header_size + (try archive.le16(header + 26)) + (try archive.le16(header + 28))
  Packed {
    is_deflated: (try archive.le16(entry + 10)) != 0,
    size: try archive.le32(entry + 24),
    bytes: (try archive.slice(start, start + (try archive.le32(entry + 20)))).list(),
  }
}
