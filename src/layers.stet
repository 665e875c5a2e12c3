// Puts a line back together from layers that each hide some of it, as when one word is on a layer
// of its own so that it can glow or shake.
import ./caption { Caption }
import ./markup
import ./timing { Millis, Span }

// An event's whole text, and which of its letters are transparent. Some letter isn't.
pub data Layer { caption: Caption, hidden: Set<Size> }

spec fn is_on(layers: [Layer], time: Int) -> Bool {
  any layer in layers { layer.caption.span.has(time) }
}

spec fn is_shown(captions: [Caption], time: Int) -> Bool {
  any caption in captions { caption.span.has(time) }
}

// Returns the dialogue that a viewer reads. It may have copies, which the timeline merges.
pub fn stack(take layers: List<Layer>) -> List<Caption> {
  // Dialogue that hides nothing is left as it is.
  claim every layer in old layers {
    if layer.hidden.is_empty() { result.has(layer.caption) }
  }

  // There's dialogue at just the same times as before.
  claim every time: Int { is_shown(result, time) == is_on(old layers, time) }

  var (captions, lines) = group(layers)
  for _, line in lines { captions.append(stack_line(line)) }

  captions
}

// Returns the captions that hide nothing, and all the layers of each line that hides something.
pub fn group(take layers: List<Layer>) -> (List<Caption>, Map<Text, List<Layer>>) {
  claim every layer in old layers {
    if layer.hidden.is_empty() { result.0.has(layer.caption) }
  }

  claim every time: Int {
    is_on(old layers, time)
      == (is_shown(result.0, time) or any _, line in result.1 { is_on(line, time) })
  }

  var lines = Map<Text, List<Layer>>()
  for layer in layers {
    if not layer.hidden.is_empty() { lines.put(layer.caption.words, []) }
  }

  var captions = List<Caption>()
  captions.reserve(layers.size)
  for layer in take layers {
    if edit lines.get(layer.caption.words) is some(line) {
      if layer.hidden.is_empty() { captions.push(layer.caption) }
      line.push(layer)
    } else {
      captions.push(layer.caption)
    }
  }

  (captions, lines)
}

fn stack_line(layers: [Layer]) -> List<Caption> {
  claim every time: Int { is_shown(result, time) == is_on(layers, time) }

  cut(layers).map(piece => piece.caption(layers))
}

// A time in which no layer of a line starts or ends. Its source is the first layer that's on.
pub data Piece { span: Span, hidden: Set<Size>, source: Size }

pub fn Piece.caption(self, layers: [Layer]) -> Caption {
  claim result.span == @span

  whole = layers[@source].caption
  Caption(@span, markup.without_hidden(whole.lines, @hidden), whole.line_number)
}

spec fn shows_letter(layers: [Layer], letter: Size, time: Int) -> Bool {
  any layer in layers {
    layer.caption.span.has(time) and not layer.hidden.has(letter)
  }
}

// Cuts the time of one line's layers into pieces, in order. It looks at each layer only once.
pub fn cut(layers: [Layer]) -> List<Piece> {
  claim every time: Int {
    (any piece in result { piece.span.has(time) }) == is_on(layers, time)
  }

  // A letter is hidden just while every layer that's on hides it.
  claim every piece in result {
    every letter: Size, time: Int {
      if piece.span.has(time) {
        piece.hidden.has(letter) != shows_letter(layers, letter, time)
      }
    }
  }

  var by_start = List.filled_by(layers.size, at => at)
  by_start.sort_by_int(at => layers[at].caption.span.start)

  var pieces = List<Piece>(), started = Heap<Size>(), next: Size = 0
  var shown_until = List.filled(layers[0].caption.words.size, Millis(0))  // For each letter.
  for span in timing.cut(layers.map(layer => layer.caption.span)) {
    while by_start.get(next) is some(at) and layers[at].caption.span.start <= span.start {
      add_shown(edit shown_until, layers[at])
      started.push(at, (a, b) => a < b)
      next += 1
    }

    while started.peek() is some(at) and layers[at].caption.span.end <= span.start {
      started.pop((a, b) => a < b)
    }

    if started.peek() is some(source) {
      hidden = layers[source].hidden.filter(letter => shown_until[letter] <= span.start)
      pieces.push(Piece { span, hidden, source })
    }
  }

  pieces
}

fn add_shown(edit shown_until: [Millis], layer: Layer) {
  for letter in 0..shown_until.size {
    if not layer.hidden.has(letter) {
      shown_until[letter] = max(shown_until[letter], layer.caption.span.end)
    }
  }
}
