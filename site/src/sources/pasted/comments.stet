// Checks the comments of a table that has no header. Many programs write a header as a comment. A
// comment may as well be prose, so it's never trusted to name the columns, but nor is the table
// read against it.
part of pasted

// It takes both rules, since each finds headers that the other can't. Only the first finds
// "# Datum;TN;TX", whose name for the date isn't known, and only the second finds
// "# date,tmean,wind", which names no reading.
fn refuse_hidden_header(comments: [Comment], top: Row, assumed: [Column]) fails Unreadable {
  read_as = assumed[1..top.cells.size]
  for comment in comments {
    if names_other_readings(comment, read_as) or lists_other_columns(comment, top, assumed) {
      labels = Measure.all[..read_as.size].map(measure => ", {measure.label.lower_ascii()}")
      fail at_line(
        comment.line,
        "this comment doesn't match the rows, which are read as date{labels.join("")}. "
          + "Give the table a header, or remove the comment.",
      )
    }
  }
}

// This rule goes word by word, so it doesn't matter how the comment is laid out or where it stands.
// A word has letters of any alphabet, or "Prévessin" would begin with a name for rain.
fn names_other_readings(comment: Comment, read_as: [Column]) -> Bool {
  named = unicode
    .split_where(comment.text, char => not unicode.is_word_char(char))
    .map(word => column_called(word.lower_ascii()))
    .filter(column => column is :reading(_))
  not named.is_empty() and named != read_as
}

// This rule reads a comment above the first row as if it were a header, so it sees each name's
// place. It can't go by words, since "wind speed (m/s)" is one column.
fn lists_other_columns(comment: Comment, top: Row, assumed: [Column]) -> Bool {
  if comment.line >= top.line { return false }
  listed = as_header_cells(comment.text).map(name => column_named(name))
  listed.first() == :date
    and (listed.size == top.cells.size or listed.any(column => column is :reading(_)))
    and listed != assumed[..min(listed.size, assumed.size)]
}

// With only spaces between the names, a word that opens a bracket is taken for a unit.
fn as_header_cells(text: Str) -> List<Text> {
  if separators.first_where(mark => text.contains(mark)) is some(mark) {
    return text.trim().split_text(mark).list().map(name => "{name}")
  }

  text.words().list().filter(word => word[0] is not '(' | '[').map(word => "{word}")
}
