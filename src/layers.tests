import ./caption { merge_copies }
import ./helpers/captions as helpers { describe }
import ./helpers/formats { Rows }

fn stacked(rows: Rows) -> List<Text> {
  layers = rows.map(((start, end, source)) => {
    text = markup.strip(source, keeps_soft_breaks: false)
    Layer {
      caption: Caption(Span { start, end }, text.whole_lines, 1),
      hidden: text.hidden,
      own_role: :dialogue,
    }
  })

  describe(merge_copies(stack(layers), max_gap: 0))
}

test "the end of a line stays hidden until a layer shows it" {
  expect stacked([(0, 9, `It was {\alpha&HFF&}me`), (5, 9, `{\alpha&HFF&}It was {\r}me`)])
    == ["0-5 It was", "5-9 It was me"]
}

test "layers line up whatever their spaces and breaks" {
  expect stacked([
    (0, 9, `a {\alpha&HFF&}b {\r}c`),
    (0, 9, ` {\alpha&HFF&}a\h\N{\r}b {\alpha&HFF&}c`),
  ]) == ["0-9 a b c"]
}

test "another speaker's line isn't a layer" {
  expect stacked([(0, 9, `It was {\alpha&HFF&}me`), (0, 9, "It was you")]).sorted()
    == ["0-9 It was", "0-9 It was you"]
}

test "a line of invisible marks doesn't shift which letters are hidden" {
  expect stacked([(0, 9, "\u{200B}" + `\Na {\alpha&HFF&}b` + "\u{FE0F}" + `{\r} c`)]) == ["0-9 a c"]
}
