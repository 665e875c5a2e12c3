// Finds the dialogue and the signs among a script's events.
import ./caption { Caption, Showings }
import ./layers { Layer }
import ./markup { PlainText }
import ./roles { Overrides, Role }
import ./script { Event, Script }
import ./spacing { key_of }
import ./timing { Span }

pub data Captions {
  dialogue: List<Layer> = [],
  signs: List<Layer> = [],
  backward_lines: List<Int> = [],  // The lines of events with words that end before they start.
}

// The layer has the event's whole text and hidden letters, and its times and place in the script.
spec fn is_layer_of(layer: Layer, event: Event, text: PlainText) -> Bool {
  layer.caption.span.start == event.start
    and layer.caption.span.end == event.end
    and layer.caption.line_number == event.line_number
    and layer.caption.lines == text.whole_lines
    and layer.hidden == text.hidden
}

// The event is dialogue by itself, and the layer is part of its line.
spec fn speaks_with(event: Event, layer: Layer, source: Script, overrides: Overrides) -> Bool {
  text = markup.strip(event.text, source.keeps_soft_breaks)
  text.lines.size > 0
    and roles.role_of(event, text, overrides) is :dialogue
    and key_of(text.whole_lines.join(" ")) == layer.caption.key
    and max(event.start, layer.caption.span.start) < min(event.end, layer.caption.span.end)
    and not (text.hidden.is_empty() and layer.hidden.is_empty())
}

spec fn is_spoken(layer: Layer, role: Role, source: Script, overrides: Overrides) -> Bool {
  role is :dialogue
    or (role is :sign_by_tags
      and any event in source.events { speaks_with(event, layer, source, overrides) })
}

pub fn captions(source: Script, overrides: Overrides) -> Captions {
  // Each event with words and a length becomes dialogue or a sign.
  claim every event in source.events {
    text = markup.strip(event.text, source.keeps_soft_breaks)
    if text.lines.size > 0 and event.start < event.end {
      role = roles.role_of(event, text, overrides)
      (any layer in result.dialogue {
        is_layer_of(layer, event, text) and is_spoken(layer, role, source, overrides)
      })
        or any layer in result.signs {
          is_layer_of(layer, event, text) and not is_spoken(layer, role, source, overrides)
        }
    }
  }

  // Nothing else does.
  claim every layer in result.dialogue {
    any event in source.events {
      text = markup.strip(event.text, source.keeps_soft_breaks)
      text.lines.size > 0
        and is_layer_of(layer, event, text)
        and is_spoken(layer, roles.role_of(event, text, overrides), source, overrides)
    }
  }

  claim every layer in result.signs {
    any event in source.events {
      text = markup.strip(event.text, source.keeps_soft_breaks)
      text.lines.size > 0
        and is_layer_of(layer, event, text)
        and not is_spoken(layer, roles.role_of(event, text, overrides), source, overrides)
    }
  }

  // Words that are skipped for their times are reported.
  claim every event in source.events {
    if markup.strip(event.text, source.keeps_soft_breaks).lines.size > 0
        and event.end < event.start {
      result.backward_lines.has(event.line_number)
    }
  }

  var found = Captions {}, unsure = List<Layer>()
  for event in source.events {
    text = markup.strip(event.text, source.keeps_soft_breaks)
    if text.lines.is_empty() or event.start == event.end { continue }
    if event.end < event.start {
      found.backward_lines.push(event.line_number)
      continue
    }

    caption =
      Caption(Span { start: event.start, end: event.end }, text.whole_lines, event.line_number)
    layer = Layer { caption, hidden: text.hidden }
    match roles.role_of(event, text, overrides) {
      :dialogue => found.dialogue.push(layer)
      :sign => found.signs.push(layer)
      :sign_by_tags => unsure.push(layer)
    }
  }

  settle(edit found.dialogue, edit found.signs, unsure)
  found
}

// It overlaps dialogue that has the same text, and one of the two hides some of that.
spec fn is_layer_among(layer: Layer, dialogue: [Layer]) -> Bool {
  any speech in dialogue {
    speech.caption.meets(layer.caption)
      and not (speech.hidden.is_empty() and layer.hidden.is_empty())
  }
}

// Adds each sign by its tags to the dialogue if it's a layer of that, and otherwise to the signs.
fn settle(edit dialogue: List<Layer>, edit signs: List<Layer>, take unsure: List<Layer>) {
  claim every layer: Layer {
    dialogue.has(layer)
      == ((old dialogue).has(layer)
        or ((old unsure).has(layer) and is_layer_among(layer, old dialogue)))
  }

  claim every layer: Layer {
    signs.has(layer)
      == ((old signs).has(layer)
        or ((old unsure).has(layer) and not is_layer_among(layer, old dialogue)))
  }

  if unsure.is_empty() { return }

  spoken = Showings(dialogue.map(speech => speech.caption))
  partly_hidden =
    Showings(dialogue.filter(speech => not speech.hidden.is_empty()).map(speech => speech.caption))
  for layer in take unsure {
    partners = if layer.hidden.is_empty() { partly_hidden } else { spoken }
    if partners.meet(layer.caption) { dialogue.push(layer) } else { signs.push(layer) }
  }

  // Of copies that start together, the first in the script is the one that's shown.
  dialogue.sort_by_int(layer => layer.caption.line_number)
  signs.sort_by_int(layer => layer.caption.line_number)
}
