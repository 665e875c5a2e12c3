// Short ways to write captions in tests.
import ../caption { Caption }
import ../timing { Span }
import ./formats { Rows }

// Each row's text has a bar between its lines.
pub fn captions_of(rows: Rows) -> List<Caption> {
  var captions = List<Caption>()
  for index, (start, end, text) in rows {
    captions.push(Caption(Span { start, end }, text.split('|').map(line => copy line), index + 1))
  }

  captions
}

pub fn describe(captions: [Caption]) -> List<Text> {
  captions.map(one => "{one.span.start}-{one.span.end} {one.lines.join("|")}")
}
