fn role(
  style: Str,
  text: Str = "Hi",
  actor: Str = "",
  effect: Str = "",
  overrides: Overrides = Overrides {},
) -> Role {
  event = Event { line_number: 1, start: 0, end: 1, style, actor, effect, text }
  role_of(event, markup.strip(text, keeps_soft_breaks: false), overrides)
}

test "a style's name can mark a sign" {
  expect role(each("Sign", "SIGNS", "sign_123", "MainSign", "TS-2", "EpTitle")) == :sign
  expect role(each("Default", "Design", "Signal", "SubTitle", "Thoughts", "OP", "")) == :dialogue
}

test "an actor or an effect can mark a sign" {
  expect role("Default", actor: each("SIGN", "On-screen", "Sign 2")) == :sign
  expect role("Default", effect: each("sign", "Banner;10", "Scroll up;0;99;5")) == :sign
  expect role("Default", actor: "Sign Painter", effect: "Karaoke") == :dialogue
}

test "two words that a number stands between don't count as one" {
  expect role("On2Screen") == :dialogue
  expect role(each("OnScreen2", "Sub 2 Title")) == :sign
}

test "placed text is a sign, unless its style is one for dialogue" {
  expect role("Shop", `{\pos(1,2)}Open`) == :sign_by_tags
  expect role(each("Default", "Main-Top", "Flashback"), `{\pos(1,2)}Hi`) == :dialogue
}

test "in a style for dialogue, a sign has to be both placed and typeset" {
  expect role("Default", each(`{\pos(1,2)\frz9}a`, `{\pos(1,2)\fs9}a`, `{\move(1,2,3,4)}a`))
    == :sign_by_tags
  expect role("Default", each(`{\fs60}Hey!`, `{\clip(1,2,3,4)}Hi`, `{\an8}Hi`)) == :dialogue
}

test "tags don't change the role of an event that's named as a sign" {
  text = `{\move(1,2,3,4)}Open`
  expect role("Sign", text) == :sign
  expect role("Default", text, actor: "Sign") == :sign
  expect role("Default", text, effect: each("Sign", "Banner;10")) == :sign
  expect role("Shop", text, overrides: Overrides { sign_styles: ["Shop"] }) == :sign
}

test "the user's word beats every guess" {
  overrides = Overrides { sign_styles: ["default"], dialogue_styles: ["Sign Language"] }
  expect role("*Default", overrides: overrides) == :sign
  expect role("Sign Language", `{\move(1,2,3,4)}Hi`, "Sign", overrides: overrides) == :dialogue
  expect overrides.conflict() is none
  expect Overrides { sign_styles: ["a", "B"], dialogue_styles: ["b"] }.conflict() == "B"
}

// What a style's name is made of. Some of these can be written as one word or as two.
table Term    | first: Str | second: Str | role: Role? {
  flashback   | "Flash"    | "Back"      | :dialogue
  overlap     | "Over"     | "Lap"       | :dialogue
  subtitle    | "Sub"      | "Title"     | :dialogue
  subtitles   | "Sub"      | "Titles"    | :dialogue
  sub         | "Sub"      | ""          | :dialogue
  main        | "Main"     | ""          | :dialogue
  onscreen    | "On"       | "Screen"    | :sign
  typeset     | "Type"     | "Set"       | :sign
  typesetting | "Type"     | "Setting"   | :sign
  ep_title    | "Ep"       | "Title"     | :sign
  title       | "Title"    | ""          | :sign
  sign        | "Sign"     | ""          | :sign
  design      | "Design"   | ""          | none
  initials    | "T.S."     | ""          | none
  screen      | "Screen"   | ""          | none
}

table Gap | text: Str {
  capital | ""
  space   | " "
  low     | "_"
  hyphen  | " - "
  point   | "."
}

// A term with no gap inside it is one word.
data Spelled { term: Term, inside: Gap?, after: Gap }
type Name = List<Spelled> where it.size <= 3

fn Spelled.text(self) -> Text {
  rest = if @inside is some(gap) { "{gap.text}{@term.second}" } else { @term.second.lower_ascii() }
  "{@term.first}{rest}{@after.text}"
}

test "a style's name means what its terms do, however they're spelled" (name: Name) {
  var meanings = List<Role>()
  for at, one in name {
    if one.term is :title and name[..at].last()?.term == :sub { continue }
    if one.term.role is some(meaning) { meanings.push(meaning) }
  }

  style = name.map(one => one.text()).join("")
  expect (role(style), role(style, `{\pos(1,2)}Hi`))
    == if meanings.has(:sign) {
      (Role.sign, Role.sign)
    } else if meanings.has(:dialogue) {
      (Role.dialogue, Role.dialogue)
    } else {
      (Role.dialogue, Role.sign_by_tags)
    }
}

// What may stand in a label besides its letters.
table Filler | text: Str {
  point      | "."
  space      | " "
  apostrophe | "'"
  hyphen     | "-"
  digit      | "1"
  middle_dot | "・"
}

fn filled(fillers: [Filler]) -> Text { fillers.map(filler => filler.text).join("") }

test "an actor or an effect is TS just when nothing stands between its letters" (
  before: List<Filler>,
  between: List<Filler>,
  after: List<Filler>,
) {
  expected = if between.is_empty() { Role.sign } else { Role.dialogue }
  for (t, s) in [("T", "S"), ("T", "s"), ("t", "S"), ("t", "s")] {
    label = "{filled(before)}{t}{filled(between)}{s}{filled(after)}"
    expect role("Default", actor: label) == expected
    expect role("Default", effect: label) == expected
  }

  expect role("Default", actor: "{filled(before)}On{filled(between)}screen{filled(after)}") == :sign
}
