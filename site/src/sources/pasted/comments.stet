// Checks the comments of a table that has no header.
part of pasted

// Many programs write a header as a comment. A comment may as well be prose, so it's never trusted
// to name the columns, but nor is the table read against it.
fn refuse_hidden_header(text: Str, top: Row, assumed: [Column]) fails Unreadable {
  read_as = assumed[1..top.cells.size]
  for at, line in text.lines() {
    comment = line.trim().strip_prefix("#") else continue
    named = readings_in(comment)
    if (not named.is_empty() and named != read_as)
        or (at + 1 < top.line and is_other_header(comment, top, assumed)) {
      labels = Measure.all[..read_as.size].map(measure => ", {measure.label.lower_ascii()}")
      fail at_line(
        at + 1,
        "this comment doesn't match the rows, which are read as date{labels.join("")}. "
          + "Give the table a header, or remove the comment.",
      )
    }
  }
}

// A word has letters of any alphabet, or "Prévessin" would begin with a name for rain.
fn readings_in(comment: Str) -> List<Column> {
  unicode
    .split_where(comment, char => not unicode.is_word_char(char))
    .map(word => column_called(word.lower_ascii()))
    .filter(column => column is :reading(_))
}

// A header can disagree by a column that's no reading, as in "date, wind, tmax".
fn is_other_header(comment: Str, top: Row, assumed: [Column]) -> Bool {
  named = names_in(comment).map(name => column_named(name))
  named.first() == :date
    and (named.size == top.cells.size or named.any(column => column is :reading(_)))
    and named != assumed[..min(named.size, assumed.size)]
}

fn names_in(comment: Str) -> List<Text> {
  if [",", ";", "\t", "|"].first_where(mark => comment.contains(mark)) is some(mark) {
    return comment.trim().split_text(mark).list().map(name => "{name}")
  }

  comment.words().list().filter(word => word[0] is not '(' | '[').map(word => "{word}")
}
