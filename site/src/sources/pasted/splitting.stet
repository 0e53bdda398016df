// Splits the text into comments, and rows of cells.
part of pasted

data Row { line: Int, cells: List<Text> }

// `text` is what follows the #.
data Comment { line: Int, text: Text }

// `rows` includes any header, and `has_tabs` says that tabs were written between the cells.
data Grid { rows: List<Row> = [], comments: List<Comment> = [], has_tabs: Bool = false }

fn read_grid(text: Str) -> Grid fails Unreadable {
  // A comment leaves an empty line behind, so that the others keep their numbers.
  var lines = List<Text>(), comments = List<Comment>()
  for at, line in text.replace("\r\n", "\n").replace("\r", "\n").lines() {
    comment = line.trim().strip_prefix("#")
    if comment is some(words) { comments.push(Comment { line: at + 1, text: words }) }
    lines.push(if comment is not none or line.is_blank() { "" } else { line })
  }

  top = lines.first_where(line => not line.is_empty()) else return Grid {}
  is_spaced = has_only_spaces_between_cells(top)
  if is_spaced { lines = lines.map(line => line.words().list().join("\t")) }
  table_text = lines.join("\n")

  separator = csv.guess_separator(table_text)
  var reader = csv.reader(table_text, separator), rows = List<Row>()
  while (reader.next() catch error {
    fail at_line(error.line, "this can't be split into cells. Check its quotes.")
  }) {
    row = Row { line: reader.line, cells: reader.row.map(cell => cell.trim()) }
    if row.cells.all(cell => cell.is_empty()) { continue }

    // With only spaces between cells, there's no telling which one a short row has left out.
    width = rows.first()?.cells.size else row.cells.size
    if row.cells.size > width or (is_spaced and row.cells.size < width) {
      fail at_line(row.line, "this has {row.cells.size} cells, and the first row has {width}.")
    }

    rows.push(row)
  }

  Grid { rows, comments, has_tabs: separator == '\t' and not is_spaced }
}

// A comma is a decimal one if the row is plainly a date and then cells with spaces between them.
fn has_only_spaces_between_cells(line: Str) -> Bool {
  if separators.any(mark => mark != "," and line.contains(mark)) { return false }
  if not line.has(',') { return true }
  words = line.replace("\"", "").words().list().map(word => "{word}")

  // "2003-08-01 12,30" could as well be an hour and a reading.
  words.size > 2
    and read_date(words[0]) is not none
    and words.all(word => not word.has(',') or is_decimal_with_comma(word))
}

fn is_decimal_with_comma(word: Str) -> Bool {
  (whole, some(fraction)) = word.replace("−", "-").cut(',') else return false
  whole.to_int() is not none and fraction.parse_digits(10) is not none
}
