// Tells dialogue from signs. The format doesn't record which is which, so this goes by the habits
// of typesetters. A sign may be dropped and dialogue may not, so it leans toward dialogue.
import unicode
import ./markup { PlainText }
import ./script { Event }

// What an event is by itself. A sign by its tags may still turn out to be a layer of a spoken line.
pub type Role = dialogue | sign | sign_by_tags

// The styles whose role the user has named.
pub data Overrides { sign_styles: List<Text> = [], dialogue_styles: List<Text> = [] }

// Returns a style that was given both roles, if there is one.
pub fn Overrides.conflict(self) -> Text? {
  @sign_styles.first_where(style => has_style(@dialogue_styles, style))
}

pub fn role_of(event: Event, text: PlainText, overrides: Overrides) -> Role {
  if has_style(overrides.dialogue_styles, event.style) { return :dialogue }
  if has_style(overrides.sign_styles, event.style) { return :sign }
  if is_labeled_sign(event.actor) or is_labeled_sign(event.effect) { return :sign }
  if is_scrolling(event.effect) { return :sign }

  guess(role_in_name(event.style), text.is_placed, text.is_typeset)
}

// Dialogue is often placed too, to keep it clear of something in the picture.
table guess(style: Role?, is_placed: Bool, is_typeset: Bool) -> Role {
  some(:sign)     | _    | _    => :sign
  some(:dialogue) | true | true => :sign_by_tags
  none            | true | _    => :sign_by_tags
  _               | _    | _    => :dialogue
}

// Some editors write a star before a style's name, which players ignore.
fn has_style(styles: [Text], style: Str) -> Bool {
  styles.any(one => unicode.equals_no_case(one.trim_prefix("*"), style.trim_prefix("*")))
}

const sign_words: List<Text> = ["sign", "signs", "ts", "typeset", "typesetting", "onscreen"]
const title_words: List<Text> = ["title", "titles", "eptitle"]

const dialogue_words: List<Text> = [
  "default", "main", "dialogue", "dialog", "sub", "subs", "subtitle", "subtitles", "alt", "top",
  "italic", "italics", "overlap", "flashback", "narration", "narrator", "thought", "thoughts",
]

// These also count when they're written as two words.
const compounds: List<Text> = [
  "flashback", "overlap", "subtitle", "subtitles", "onscreen", "typeset", "typesetting",
]

fn role_in_name(style: Str) -> Role? {
  words = join_compounds(words_in_name(style))
  if words.any(word => sign_words.has(word) or title_words.has(word)) { return :sign }
  if words.any(word => dialogue_words.has(word)) { :dialogue } else { none }
}

fn join_compounds(take words: List<Text>) -> List<Text> {
  var joined = List<Text>()
  for word in take words {
    if edit joined.last() is some(last)
        and compounds.any(whole => whole.strip_prefix(last) == word) {
      last.add(word)
    } else {
      joined.push(word)
    }
  }

  joined
}

// The whole field has to say so, since an actor called "Sign Painter" is a speaker.
fn is_labeled_sign(field: Str) -> Bool {
  var letters = ""
  for c in field.chars {
    if unicode.is_letter(c) { letters.push_char(c.lower_ascii()) }
  }

  // With anything between them, these two are someone's initials.
  if letters == "ts" { field.lower_ascii().contains("ts") } else { sign_words.has(letters) }
}

fn is_scrolling(effect: Str) -> Bool {
  effect.cut(';').0.lower_ascii() is "banner" | "scroll up" | "scroll down"
}

// Splits a name such as "EpTitle_2" into "ep", "title" and "2", so that "Design" doesn't hold
// "sign".
fn words_in_name(name: Str) -> List<Text> {
  var spaced = "", follows_lower = false
  for c in name.chars {
    if follows_lower and unicode.is_upper(c) { spaced.push(' ') }
    if unicode.is_digit(c) {
      spaced.add(" {c} ")
    } else {
      spaced.push_char(if unicode.is_letter(c) { c.lower_ascii() } else { ' ' })
    }

    follows_lower = unicode.is_lower(c)
  }

  spaced.words().map(word => copy word)
}
