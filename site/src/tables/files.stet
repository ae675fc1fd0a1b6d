// Turns a file that was chosen or dropped into a table's text.
import ./reader { Unreadable }

// Windows-1252 has these where Latin-1 has the control codes 0x80 to 0x9f.
const windows_extras = "€ ‚ƒ„…†‡ˆ‰Š‹Œ Ž  ‘’“”•–—˜™š›œ žŸ".char_list()

// Excel saves a CSV in Windows-1252 unless it's told otherwise.
pub fn text_of(bytes: [u8]) -> Text fails Unreadable {
  if bytes.has(0) { fail Unreadable.not_text }
  if bytes.utf8() is some(text) { return text.trim_prefix("\u{feff}") }
  var text = ""
  for byte in bytes {
    text.push_char(if byte is 0x80..=0x9f { windows_extras[byte - 0x80] } else { Char(byte) })
  }

  text
}

expect text_of("\u{feff}£5") == "£5"
expect text_of([0xa3, '5', 0x80, 0x92, 0xe9, 0x9f]) == "£5€’éŸ"
expect text_of(['P', 'K', 3, 4, 0]) fails :not_text
