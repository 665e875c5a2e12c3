// Short ways to write captions in tests.
import ./caption { Caption }
import ./timing { Millis, Span }

// Each row is a start, an end and a text that has a bar between its lines.
pub fn captions_of(rows: [(Millis, Millis, Str)]) -> List<Caption> {
  var captions = List<Caption>()
  for index, (start, end, text) in rows {
    captions.push(Caption(Span { start, end }, text.split('|').map(line => copy line), index + 1))
  }

  captions
}

pub fn describe(captions: [Caption]) -> List<Text> {
  captions.map(one => "{one.span.start}-{one.span.end} {one.lines.join("|")}")
}
