// The columns that a Format line names, and how an event's line divides into them.

// Where each column that matters is. The format requires only the times and the text.
pub data Columns {
  count: Size,
  start: Size,
  end: Size,
  text: Size,
  style: Size?,
  actor: Size?,
  effect: Size?,
} where start < count and end < count and text < count

// Reads what follows "Format:". Returns none unless it names Start, End and Text once each.
pub fn parse(format: Str) -> Columns? {
  names = format.split(',').map(name => name.trim().lower_ascii())
  Columns {
    count: names.size,
    start: try find_only(names, "start"),
    end: try find_only(names, "end"),
    text: try find_only(names, "text"),
    style: find_only(names, "style"),
    actor: find_only(names, "name") else find_only(names, "actor"),
    effect: find_only(names, "effect"),
  }
}

fn find_only(names: [Text], wanted: Str) -> Size? {
  if names.count(name => name == wanted) != 1 { return none }
  names.find_where(name => name == wanted)
}

// Divides what follows "Dialogue:" into a field for each column, or returns none if it has too few.
// Only the text may hold commas, so the columns before it are counted from the line's start, and
// any after it from the line's end.
pub fn Columns.split(self, line: Str) -> List<Text>? {
  spec pieces = line.split(',').list()
  spec last_of_text = @text + pieces.size - @count
  claim (result is none) == (pieces.size < @count)
  claim if result is some(fields) {
    fields.size == @count
      and (every i in 0..@text { fields[i] == pieces[i] })
      and fields[@text] == pieces[@text..=last_of_text].join(",")
      and (every i in 1..@count - @text { fields[@text + i] == pieces[last_of_text + i] })
  }

  parts = line.split(',').list()
  if parts.size < @count { return none }

  text_commas = parts.size - @count
  List.filled_by(@count, column => {
    if column < @text {
      copy parts[column]
    } else if column == @text {
      parts[column..=column + text_commas].join(",")
    } else {
      copy parts[column + text_commas]
    }
  })
}
