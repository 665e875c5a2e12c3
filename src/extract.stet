// Finds the dialogue and the signs among a script's events.
import ./caption { Caption, Showings }
import ./layers { Layer }
import ./markup { PlainText }
import ./roles { Overrides }
import ./script { Event, Script }
import ./timing { Span }

pub data Captions {
  dialogue: List<Layer> = [],
  signs: List<Layer> = [],
  backward_lines: List<Int> = [],  // The lines of events with words that end before they start.
}

// The layer has the event's whole text, hidden letters and role, and its times and place in the
// script.
spec fn is_layer_of(layer: Layer, event: Event, text: PlainText, overrides: Overrides) -> Bool {
  layer.caption.span.start == event.start
    and layer.caption.span.end == event.end
    and layer.caption.line_number == event.line_number
    and layer.caption.lines == text.whole_lines
    and layer.hidden == text.hidden
    and layer.own_role == roles.role_of(event, text, overrides)
}

spec fn are_from(layers: [Layer], source: Script, overrides: Overrides) -> Bool {
  every layer in layers {
    any event in source.events {
      text = markup.strip(event.text, source.keeps_soft_breaks)
      text.lines.size > 0 and is_layer_of(layer, event, text, overrides)
    }
  }
}

// It's a sign only by its tags, it overlaps what's dialogue by itself and has the same key, and
// one of the two hides some letters.
spec fn is_layer_of_speech(layer: Layer, dialogue: [Layer]) -> Bool {
  layer.own_role is :sign_by_tags and any speech in dialogue {
    speech.own_role is :dialogue
      and speech.caption.meets(layer.caption)
      and not (speech.hidden.is_empty() and layer.hidden.is_empty())
  }
}

spec fn is_spoken(layer: Layer, dialogue: [Layer]) -> Bool {
  layer.own_role is :dialogue or is_layer_of_speech(layer, dialogue)
}

pub fn captions(source: Script, overrides: Overrides) -> Captions {
  // Each event with words and a length becomes dialogue or a sign.
  claim every event in source.events {
    text = markup.strip(event.text, source.keeps_soft_breaks)
    if text.lines.size > 0 and event.start < event.end {
      (any layer in result.dialogue { is_layer_of(layer, event, text, overrides) })
        or any layer in result.signs { is_layer_of(layer, event, text, overrides) }
    }
  }

  // Nothing else does.
  claim are_from(result.dialogue, source, overrides) and are_from(result.signs, source, overrides)

  // No speech, and no layer of it, is left among the signs, and nothing else is dialogue.
  claim every layer in result.signs { not is_spoken(layer, result.dialogue) }
  claim every layer in result.dialogue { is_spoken(layer, result.dialogue) }

  // Words that are skipped for their times are reported.
  claim every event in source.events {
    if markup.strip(event.text, source.keeps_soft_breaks).lines.size > 0
        and event.end < event.start {
      result.backward_lines.has(event.line_number)
    }
  }

  var found = Captions {}
  for event in source.events {
    invariant are_from(found.dialogue, source, overrides)
    invariant are_from(found.signs, source, overrides)

    text = markup.strip(event.text, source.keeps_soft_breaks)
    if text.lines.is_empty() or event.start == event.end { continue }
    if event.end < event.start {
      found.backward_lines.push(event.line_number)
      continue
    }

    caption =
      Caption(Span { start: event.start, end: event.end }, text.whole_lines, event.line_number)
    own_role = roles.role_of(event, text, overrides)
    layer = Layer { caption, hidden: text.hidden, own_role }
    if own_role is :dialogue { found.dialogue.push(layer) } else { found.signs.push(layer) }
  }

  move_layers_of_speech(edit found.signs, edit found.dialogue)
  found
}

spec fn holds(layers: [Layer], layer: Layer) -> Bool {
  any one in layers { identical(one, layer) }
}

fn move_layers_of_speech(edit signs: List<Layer>, edit dialogue: List<Layer>) {
  proved require every speech in dialogue { speech.own_role is :dialogue }
  proved require every sign in signs { sign.own_role is not :dialogue }
  claim every layer in old dialogue { holds(dialogue, layer) }
  claim every layer in old signs { holds(dialogue, layer) or holds(signs, layer) }
  claim every layer in signs { holds(old signs, layer) and not is_spoken(layer, dialogue) }
  claim every layer in dialogue {
    (holds(old dialogue, layer) or holds(old signs, layer)) and is_spoken(layer, dialogue)
  }

  if not signs.any(layer => layer.own_role is :sign_by_tags) { return }  // This is only for speed.

  speech = Speech(dialogue)
  dialogue.append(signs.filter(layer => speech.has_layer(layer)))
  signs.retain(layer => not speech.has_layer(layer))

  // Of copies that start together, the first in the script is the one that's shown.
  dialogue.sort_by_int(layer => layer.caption.line_number)
}

// When each line of dialogue is on, and when some of it is hidden.
type Speech { all: Showings, partly_hidden: Showings }

fn Speech.new(dialogue: [Layer]) -> Speech {
  proved require every speech in dialogue { speech.own_role is :dialogue }
  claim every layer: Layer {
    result.has_layer(layer) == is_layer_of_speech(layer, dialogue)
  }

  all = dialogue.map(layer => layer.caption)
  partly_hidden = dialogue.filter(layer => not layer.hidden.is_empty()).map(layer => layer.caption)

  prove every caption in partly_hidden {
    any speech in dialogue {
      identical(speech.caption, caption) and not speech.hidden.is_empty()
    }
  }

  Speech { all: Showings(all), partly_hidden: Showings(partly_hidden) }
}

fn Speech.has_layer(self, layer: Layer) -> Bool {
  partners = if layer.hidden.is_empty() { @partly_hidden } else { @all }
  layer.own_role is :sign_by_tags and partners.meet(layer.caption)
}
