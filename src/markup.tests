// The lines that an event shows, with a bar between them.
fn shown(text: Str) -> Text { strip(text, keeps_soft_breaks: false).lines.join("|") }

test "tags and comments are removed" {
  expect shown(`{\i1}Wh{\i0\k20}at,{check this} me?`) == "What, me?"
  expect shown(`{\t(0,500,\clip(m 0 0 l 9 9))}Hi`) == "Hi"
}

test "escapes become breaks, spaces and braces" {
  expect shown(`a\Nb\nc\h\hd \{e\}`) == `a|b c d {e}`
  expect shown(`C:\temp\`) == `C:\temp\`
}

test "a soft break is kept only in wrap style 2" {
  expect shown(`{\q2}a\nb`) == "a|b"
  expect strip(`a\nb`, keeps_soft_breaks: true).lines == ["a", "b"]
  expect strip(`{\q0}a\nb`, keeps_soft_breaks: true).lines == ["a b"]
}

test "a brace with no partner is text" { expect shown(`a} {\b1}b {c`) == `a} b {c` }

test "HTML styling is dropped, and what only starts like it is kept" {
  expect shown(`<u>a</U> <s>b</s> <FONT>c</Font> <<i>I</i>>`) == "a b c <I>"
  expect shown(`<b>a{\alpha&HFF&}</b>b<i>{\r}c`) == "ac"
  kept = each("<br>", "<i >", "<fonts>", "<font size", "<//i>", "<>", `<font is\Nsmall>`)
  expect shown("{kept}<b>") == kept.replace(`\N`, "|")
}

test "blank lines and control characters are dropped" {
  expect shown(`\N a \N\h\N` + "\u{200B}" + `\Nb` + "\u{1B}\tc") == "a|b c"
}

test "drawings are discarded, and the text around them is kept" {
  expect shown(`{\p1}m 0 0 l 100 0 100 100`) == ""
  expect shown(`Go{\p4}m 0 0 l 9 9{\c&HFF&\pbo0}l 1 1{\p0}left`) == "Go left"
  expect shown(`{\pos(1,2)\pbo1}m is a letter`) == "m is a letter"
}

test "text that's never visible is left out" {
  expect shown(`It was {\alpha&HFF&}the butler`) == "It was"
  expect shown(`{\alpha&HFF&\1a&HFF&}a {\r}b`) == "b"
}

test "text that's visible in any way is kept" {
  fades_in_and_out = `\alpha&HFF&\t(0,99,\alpha&H00&)\t(900,999,\alpha&HFF&)`
  tags = each(fades_in_and_out, `\t(\alpha&HFF&)`, `\alpha&HFF&\4a&H00&`, `\1a&HFF&`, `\alpha&H80&`)
  expect shown("\{{tags}}Hi") == "Hi"
}

test "tags tell how the text was fitted to the picture" {
  expect strip(each(`{\pos(1,2)}a`, `{\move(1,2,3,4)}a`), false).is_placed
  expect strip(each(`{\move(1,2,3,4)}a`, `{\frz10}a`, `{\clip(1,2,3,4)}a`), false).is_typeset
  expect strip(each(`{\fnArial}a`, `{\fs40}a`), false).is_typeset

  ordinary = strip(`{pos\an8\i1\fad(99,99)\fsp1}a`, false)
  expect not ordinary.is_placed and not ordinary.is_typeset
}

test "any text gives tidy lines" (text: Text) {
  plain = strip(text, keeps_soft_breaks: false)
  for line in plain.lines + plain.whole_lines {
    expect not line.is_blank() and line == line.trim() and not line.has_controls()
  }
}

test "a drawing's scale is the number that follows its tag, and nothing after that" {
  expect shown(`{\p1}m 0 0{\p0 take 2}Hi`) == "Hi"
  expect shown(each(`{\p-1}Hi`, `{\p0.5}Hi`, `{\p1}m 0 0{\p}Hi`)) == "Hi"
  expect shown(each(`{\p1 a box}m 0 0`, `{\p(2)}m 0 0`, `{\p+01}m 0 0`, `{\p1}m 0 0{\r}l 9 9`))
    == ""
}

test "a comment after a tag's value doesn't undo the tag" {
  expect shown(`It was {\alpha&HFF& keeps it centered}the butler`) == "It was"
  expect shown(`{\p1}m 0 0{\p0 2nd take}Hi`) == "Hi"
  expect shown(`{\q2 no wrapping}a\nb`) == "a|b"
}

// An event is put together from parts whose effect is known, so the test never has to parse it.
table Tag      | source: Str                  | draws: Bool? | hides: Bool? {
  draw         | `\p1`                        | true         | none
  draw_scaled  | `\p 4 `                      | true         | none
  end_drawing  | `\p0`                        | false        | none
  noted_end    | `\p0 take 2`                 | false        | none
  place        | `\pos(1,2)`                  | none         | none
  baseline     | `\pbo1`                      | none         | none
  italic       | `\i1`                        | none         | none
  font         | `\fnp1`                      | none         | none
  clip         | `\t(0,9,\clip(m 0 0 l 9 9))` | none         | none
  hide         | `\alpha&HFF&`                | none         | true
  fade_out     | `\t(0,9,\alpha&HFF&)`        | none         | none
  fade_in      | `\t(0,9,\alpha&H00&)`        | none         | false
  show_outline | `\3a&H80&`                   | none         | false
  reset        | `\rp1`                       | none         | false
}

table Mark    | source: Str   | shown: Str {
  word        | `p1`          | "p1"
  foreign     | `出口é`       | "出口é"
  commands    | `m 0 0 l 9 9` | "m 0 0 l 9 9"
  comma       | `,`           | ","
  space       | ` `           | " "
  wide_space  | "\u{3000}"    | " "
  hard_space  | `\h`          | " "
  soft_break  | `\n`          | " "
  hard_break  | `\N`          | "\n"
  braces      | `\{\i1\}`     | `{\i1}`
  stray_brace | `}`           | "}"
}

type Part = mark(Mark) | block(comment: Text, tags: List<Tag>)

fn blanked(text: Str) -> Text {
  text.chars.filter(c => c.is_space()).map(c => "{c}").join("")
}

fn lines_of(text: Str) -> List<Text> {
  text.split('\n').map(line => line.words().list().join(" ")).filter(line => not line.is_empty())
}

test "of any mix of text, tags and drawings, exactly the text is left" (parts: List<Part>) {
  var source = "", visible = "", whole = "", is_drawing = false, is_hidden = false
  for part in parts {
    match part {
      :mark(mark) => {
        source.add(mark.source)
        whole.add(if is_drawing { blanked(mark.shown) } else { mark.shown })
        visible.add(if is_drawing or is_hidden { blanked(mark.shown) } else { mark.shown })
      }
      :block(comment, tags) => {
        // A brace would end the comment, and so would a backslash.
        source.add("\{{comment.replace("}", "").replace(`\`, "")}")
        for tag in tags {
          source.add(tag.source)
          is_drawing = tag.draws else is_drawing
          is_hidden = tag.hides else is_hidden
        }

        source.add("}")
      }
    }
  }

  plain = strip(source, keeps_soft_breaks: false)
  expect plain.lines == lines_of(visible)
  expect plain.whole_lines == lines_of(whole)
}

table ValueTag | source: Str {
  draw         | `\p1`
  end_drawing  | `\p0`
  hide         | `\alpha&HFF&`
  hide_bare    | `\alphaFF`
  show         | `\alpha&H00&`
  hide_outline | `\3a&HFF&`
  show_outline | `\3a&H80&`
  keep_breaks  | `\q2`
  wrap         | `\q0`
}

test "whatever comment follows a tag's value, the text is as it is without one" (
  tags: List<(ValueTag, Text)>,
) {
  plain = tags.map(((tag, _)) => "\{{tag.source}}a\\nb ")
  noted = tags.map(((tag, comment)) => {
    "\{{tag.source} {comment.replace("}", "").replace(`\`, "")}}a\\nb "
  })

  expect strip(noted.join(""), false) == strip(plain.join(""), false)
}

// Which of the fill, the karaoke fill, the outline and the shadow a tag sets.
table AlphaTag | source: Str | sets: [Bool; 4] {
  every_part   | `\alpha`    | [true, true, true, true]
  fill         | `\1a`       | [true, false, false, false]
  karaoke_fill | `\2a`       | [false, true, false, false]
  outline      | `\3a`       | [false, false, true, false]
  shadow       | `\4a`       | [false, false, false, true]
}

table Alpha  | source: Str {
  clear      | "&HFF&"
  lower_case | "&hff&"
  faint      | "&HFE&"
  from_style | ""
}

table SyllableTag | source: Str {
  plain           | `\k20`
  sweep           | `\K20`
  fill            | `\kf20`
  outline         | `\ko20`
  start_time      | `\kt20`
}

type Change = set(AlphaTag, Alpha) | hide(AlphaTag) | animate(AlphaTag, Alpha) | reset

test "a word is shown just if some part of it can be seen" (
  changes: List<Change>,
  karaoke: (SyllableTag, u8)?,
) {
  is_sung = karaoke is some((tag, _)) and tag is not :start_time
  var blocks = List<Text>(), words = List<Text>(), is_clear = [false; 4]
  for at, change in changes {
    (tag, alpha) = match change {
      :set(tag, alpha) | :animate(tag, alpha) => (tag, alpha)
      :hide(tag) => (tag, Alpha.clear)
      :reset => (AlphaTag.every_part, Alpha.from_style)
    }

    blocks.push(match change {
      :set(_, _) | :hide(_) => "\{{tag.source}{alpha.source}}w{at} "
      :animate(_, _) => "\{\\t(0,9,{tag.source}{alpha.source})}w{at} "
      :reset => "\{\\r}w{at} "
    })

    for part in 0..4 {
      if not tag.sets[part] { continue }
      if alpha is :faint | :from_style {
        is_clear[part] = false
      } else if change is not :animate(_, _) {
        is_clear[part] = true
      }
    }

    if not is_clear[0] or not is_clear[2] or not is_clear[3] or (is_sung and not is_clear[1]) {
      words.push("w{at}")
    }
  }

  if karaoke is some((tag, at)) {
    blocks.insert(Int(at) % (blocks.size + 1), "\{{tag.source}}")
  }

  expect shown(blocks.join("")) == words.join(" ")
}
