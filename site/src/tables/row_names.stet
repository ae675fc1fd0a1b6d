// Which of a table's columns name its rows. Those are its keys.
import ./cell { Content }
import ./names

// A row's position changes when another overtakes it, so that's only its name if it has no other.
pub fn choose_keys(headings: [Text], body: [List<Text>], contents: [List<Content>]) -> List<Int> {
  leading = leading_keys(body, contents)
  if not leading.any(at => names.is_position(headings[at])) { return leading }

  others = List.filled_by(headings.size, at => at).filter(at => not names.is_position(headings[at]))
  var keys = List<Int>()
  for at in others {
    // One column has to be left for the numbers.
    if keys.size + 1 == others.size { break }
    if not can_name(headings[at], body.map(row => row[at]), contents.map(row => row[at])) {
      continue
    }

    keys.push(at)
    ordinary = all(headings, body, keys).filter(name => not names.is_summary(name))
    if Set.of(ordinary).size == ordinary.size { return keys }
  }

  leading
}

// The first column names the rows, unless it's a code or a rank with a name beside it. If those
// names repeat, as in a table with a row for each place and year, the next columns join in.
pub fn leading_keys(body: [List<Text>], contents: [List<Content>]) -> List<Int> {
  is_label = List.filled_by(body[0].size, at => {
    contents.all(row => row[at] is not :number(_)) or body.all(row => names.is_period(row[at]))
  })

  has_codes = body.all(row => is_code(row[0])) and is_label[1] and is_label.size > 2
  var keys: List<Int> = [if has_codes and are_distinct(body, [1]) { 1 } else { 0 }]
  for next in keys[0] + 1..is_label.size - 1 {
    if are_distinct(body, keys) or not is_label[next] { break }
    keys.push(next)
  }

  keys
}

// A column of names may have a film called "300", and one of numbers may have a "withheld".
fn can_name(heading: Str, texts: [Text], contents: [Content]) -> Bool {
  if heading.lower_ascii() is "year" | "week" { return true }
  var worded = 0, periods = 0, others = 0
  for at, content in contents {
    if content is :blank { continue }
    if content is :words and names.has_letter(texts[at]) {
      worded += 1
    } else if names.is_period(texts[at]) {
      periods += 1
    } else {
      others += 1
    }
  }

  worded >= others and 2 * (worded + periods + others) >= texts.size
}

fn is_code(text: Str) -> Bool {
  has_digit = text.bytes.any(byte => byte.is_digit())
  text.is_empty() or (has_digit and not text.has(' ') and not names.is_period(text))
}

fn are_distinct(body: [List<Text>], keys: [Int]) -> Bool {
  Set.of(body.map(row => row_name(row, keys))).size == body.size
}

// A ranked list often names its total in the column of positions.
pub fn all(headings: [Text], body: [List<Text>], keys: [Int]) -> List<Text> {
  is_ranked = names.is_position(headings[0]) and not keys.has(0)
  body.map(row => {
    is_named_first = is_ranked
      and not is_code(row[0])
      and (names.is_summary(row[0]) or keys.all(at => row[at].is_empty()))
    if is_named_first { row[0] } else { row_name(row, keys) }
  })
}

fn row_name(row: [Text], keys: [Int]) -> Text {
  name = keys.map(at => row[at]).filter(part => not part.is_empty()).join(", ")
  if name.is_empty() { "Unnamed row" } else { name }
}
