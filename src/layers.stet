// Puts a line back together from layers that each hide some of it, as when one word is on a layer
// of its own so that it can glow or shake.
part proofs/layers

import ./caption { Caption }
import ./markup
import ./roles { Role }
import ./timing { Millis, Span }

// An event's whole text, and which of its letters are transparent. Some letter isn't.
pub data Layer { caption: Caption, hidden: Set<Size>, own_role: Role }

spec fn is_on(layers: [Layer], time: Int) -> Bool {
  any layer in layers { layer.caption.span.has(time) }
}

spec fn is_shown(captions: [Caption], time: Int) -> Bool {
  any caption in captions { caption.span.has(time) }
}

// Returns the dialogue that a viewer reads. It may have copies, which the timeline merges.
pub fn stack(take layers: List<Layer>) -> List<Caption> {
  // Dialogue that hides nothing is left as it is.
  claim every layer in old layers {
    if layer.hidden.is_empty() { result.has(layer.caption) }
  }

  // There's dialogue at just the same times as before.
  claim every time: Int { is_shown(result, time) == is_on(old layers, time) }

  var (captions, lines) = group(layers)
  for _key, line in lines {
    invariant every time: Int {
      is_on(old layers, time)
        == (is_shown(captions, time)
          or any key, left in lines { _rest.has(key) and is_on(left, time) })
    }

    captions.append(stack_line(line))
  }

  captions
}

// Returns the captions that hide nothing, and all the layers of each line that hides something.
pub fn group(take layers: List<Layer>) -> (List<Caption>, Map<Text, List<Layer>>) {
  claim every layer in old layers {
    if layer.hidden.is_empty() { result.0.has(layer.caption) }
  }

  claim every time: Int {
    is_on(old layers, time)
      == (is_shown(result.0, time) or any _, line in result.1 { is_on(line, time) })
  }

  var lines = Map<Text, List<Layer>>()
  for layer in layers {
    if not layer.hidden.is_empty() { lines.put(layer.caption.key(), []) }
  }

  var captions = List<Caption>()
  captions.reserve(layers.size)
  for layer in take layers {
    if edit lines.get(layer.caption.key()) is some(line) {
      if layer.hidden.is_empty() { captions.push(layer.caption) }
      line.push(layer)
    } else {
      captions.push(layer.caption)
    }
  }

  (captions, lines)
}

fn stack_line(layers: [Layer]) -> List<Caption> {
  claim every time: Int { is_shown(result, time) == is_on(layers, time) }

  cut(layers).map(piece => piece.caption(layers))
}

// A time in which no layer of a line starts or ends. Its source is the first layer that's on.
pub data Piece { span: Span, hidden: Set<Size>, source: Size }

pub fn Piece.caption(self, layers: [Layer]) -> Caption {
  claim result.span == @span

  whole = layers[@source].caption
  Caption(@span, markup.without_hidden(whole.lines, @hidden), whole.line_number)
}

spec fn shows_letter(layers: [Layer], letter: Size, time: Int) -> Bool {
  any layer in layers {
    layer.caption.span.has(time) and not layer.hidden.has(letter)
  }
}

// Cuts the time of one line's layers into pieces, in order. It looks at each layer only once.
pub fn cut(layers: [Layer]) -> List<Piece> {
  claim every time: Int {
    (any piece in result { piece.span.has(time) }) == is_on(layers, time)
  }

  // A letter is hidden just while every layer that's on hides it.
  claim every piece in result {
    every letter: Size, time: Int {
      if piece.span.has(time) {
        piece.hidden.has(letter) != shows_letter(layers, letter, time)
      }
    }
  }

  var pieces = List<Piece>(), sweep = Sweep(layers)
  spans = timing.cut(layers.map(layer => layer.caption.span))
  prove every layer in layers {
    every span in spans {
      layer.caption.span.contains(span) or layer.caption.span.is_apart_from(span)
    }
  }

  for at, span in spans {
    invariant every time: Int {
      (any piece in pieces { piece.span.has(time) })
        == (is_on(layers, time) and any done in spans[..at] { done.has(time) })
    }

    sweep.start_layers(layers, span.start)
    if sweep.first_on(layers) is some(source) {
      hidden = sweep.hidden_letters(layers, source)
      pieces.push(Piece { span, hidden, source })
    }
  }

  pieces
}

// What's known of a line's layers, from those that have started by now.
type Sweep {
  by_start: List<Size>,
  started_count: Size = 0,
  now: Millis = 0,
  started: Heap<Size> = Heap(),  // The first in the script is on top. Some may have ended.
  shown_until: List<Millis>,     // For each letter, the last end of a layer that shows it.
}

fn Sweep.new(layers: [Layer]) -> Sweep {
  claim result.is_sound(layers) and result.now == 0

  var by_start: List<Size> = List.filled_by(layers.size, at => at)
  by_start.sort_by_int(at => layers[at].caption.span.start)
  Sweep { by_start, shown_until: List.filled(layers[0].caption.words.size, 0) }
}

fn Sweep.start_layers(edit self, layers: [Layer], now: Millis) {
  proved require @is_sound(layers) and @now <= now
  claim @is_current(layers) and @now == now

  @now = now
  while @by_start.get(@started_count) is some(at) and layers[at].caption.span.start <= now {
    invariant @is_sound(layers) and @now == now

    add_shown(edit @shown_until, layers[at])
    @started.push(at, (a, b) => a < b)
    @started_count += 1
  }
}

fn Sweep.first_on(edit self, layers: [Layer]) -> Size? {
  proved require @is_current(layers)
  claim @is_current(layers) and @now == old @now
  claim match result {
    some(at) => at < layers.size and layers[at].caption.span.has(@now)
    none => not is_on(layers, @now)
  }

  while @started.peek() is some(at) and layers[at].caption.span.end <= @now {
    invariant @is_current(layers) and @now == old @now

    @started.pop((a, b) => a < b)
  }

  copy try @started.peek()
}

// A letter can only be hidden if the source, which is on, hides it.
fn Sweep.hidden_letters(self, layers: [Layer], source: Size) -> Set<Size> {
  proved require @is_current(layers)
    and source < layers.size
    and layers[source].caption.span.has(@now)
  claim every letter: Size { result.has(letter) != shows_letter(layers, letter, @now) }

  prove every letter in 0..@shown_until.size {
    (@shown_until[letter] > @now) == shows_letter(layers, letter, @now)
  }

  var hidden = Set<Size>()
  for letter in layers[source].hidden {
    if @shown_until[letter] <= @now { hidden.add(letter) }
  }

  hidden
}

fn add_shown(edit shown_until: [Millis], layer: Layer) {
  claim every letter in 0..shown_until.size {
    shown_until[letter]
      == if layer.hidden.has(letter) {
        (old shown_until)[letter]
      } else {
        max((old shown_until)[letter], layer.caption.span.end)
      }
  }

  for letter in 0..shown_until.size {
    if not layer.hidden.has(letter) {
      shown_until[letter] = max(shown_until[letter], layer.caption.span.end)
    }
  }
}
