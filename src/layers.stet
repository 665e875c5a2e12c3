// Puts a line of dialogue back together from layers that each hide some of it, as when one word is
// on a layer of its own so that it can glow or shake.
import ./caption { Caption }
import ./markup
import ./timing { Millis, Span }

// An event's whole text, and which of its letters are transparent. Some letter isn't.
pub data Layer { caption: Caption, hidden: Set<Size> }

spec fn is_on(layers: [Layer], time: Int) -> Bool {
  any layer in layers { layer.caption.span.has(time) }
}

spec fn is_shown(captions: [Caption], time: Int) -> Bool {
  any caption in captions { caption.span.has(time) }
}

// Returns what a viewer reads. It may have copies, which the timeline merges.
pub fn stack(layers: [Layer]) -> List<Caption> {
  // Dialogue that hides nothing is left as it is.
  claim every layer in layers {
    if layer.hidden.is_empty() { result.has(layer.caption) }
  }

  // There's dialogue at just the same times as before.
  claim every time: Int { is_shown(result, time) == is_on(layers, time) }

  var captions = layers.filter(layer => layer.hidden.is_empty()).map(layer => layer.caption)
  var veiled = Set<Text>()  // The words of the lines that some layer hides a part of.
  for at, layer in layers {
    invariant every done in layers[..at] {
      done.hidden.is_empty() or veiled.has(done.caption.words)
    }

    if not layer.hidden.is_empty() { veiled.add(layer.caption.words) }
  }

  layered = layers.filter(layer => veiled.has(layer.caption.words))
  lines = layered.group_by(layer => layer.caption.words)
  for _words, line in lines {
    invariant every time: Int {
      if is_shown(captions, time) { is_on(layers, time) }
    }

    invariant every layer in layers {
      if layer.hidden.is_empty() { captions.has(layer.caption) }
    }

    invariant every words, done in lines {
      every time: Int {
        if not _rest.has(words) and is_on(done, time) { is_shown(captions, time) }
      }
    }

    prove line == layered.filter(layer => layer.caption.words == _words)
    prove every time: Int {
      if is_on(line, time) { is_on(layered, time) }
    }

    prove every time: Int {
      if is_on(layered, time) { is_on(layers, time) }
    }

    captions.append(stack_line(line))
  }

  prove every layer in layers {
    if not layer.hidden.is_empty() { layered.has(layer) and lines.has(layer.caption.words) }
  }

  captions
}

// Makes a caption for each stretch in which no layer of the line starts or ends. A letter is hidden
// only while every layer that's on hides it.
fn stack_line(layers: [Layer]) -> List<Caption> {
  claim every time: Int { is_shown(result, time) == is_on(layers, time) }

  var captions = List<Caption>(), start: Millis = 0
  while next_change(layers, start) is some(end) {
    invariant every time: Int {
      is_shown(captions, time) == (time < start and is_on(layers, time))
    }

    on = layers.filter(layer => layer.caption.span.start <= start < layer.caption.span.end)
    if on.first() is some(first) {
      var hidden = first.hidden
      for layer in on { hidden = hidden.intersection(layer.hidden) }
      lines = markup.without_hidden(first.caption.lines, hidden)
      captions.push(Caption(Span { start, end }, lines, first.caption.line_number))
    }

    start = end
  }

  captions
}

// The first time after this one that a layer starts or ends.
fn next_change(layers: [Layer], after: Millis) -> Millis? {
  claim if result is some(time) { time > after }
  claim every layer in layers {
    span = layer.caption.span
    (span.start <= after or (result is some(time) and time <= span.start))
      and (span.end <= after or (result is some(time) and time <= span.end))
  }

  spans = layers.map(layer => layer.caption.span).filter(span => span.end > after)
  spans.map(span => if span.start > after { span.start } else { span.end }).min()
}
