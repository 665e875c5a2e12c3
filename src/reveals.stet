// Leaves out the letters that a sign hides, without making a sign of each step of a quick reveal.
import ./animation/frames { Handovers, changes_in }
import ./animation/neighbors { max_frame_gap }
import ./caption { Caption, merge_copies }
import ./layers { Layer, Piece }
import ./timing { Span }

// What a viewer reads, with its copies and animations still to be collapsed.
pub data Signs { captions: List<Caption>, handovers: Handovers }

pub fn stack(take signs: List<Layer>) -> Signs {
  // A sign that hides nothing is left as it is.
  claim every layer in old signs {
    if layer.hidden.is_empty() { result.captions.has(layer.caption) }
  }

  var (captions, lines) = layers.group(signs)
  var handovers = Handovers(), gaps = List<Caption>()
  for _, line in lines {
    var pieces = layers.cut(line)
    steady(edit pieces)
    for at, piece in pieces {
      caption = piece.caption(line)
      if next_piece(pieces, at) is some(next) and next.hidden != piece.hidden {
        handovers.get_or_insert(next.span.start, Set()).add(caption.key())
        if piece.span.end < next.span.start {
          gap = Span { start: piece.span.end, end: next.span.start }
          gaps.push(Caption(gap, caption.lines, caption.line_number))
        }
      }

      captions.push(caption)
    }
  }

  // The letters before a gap stay through it, unless it holds a frame with other text. Collapsing
  // does the same where the letters don't change.
  if not gaps.is_empty() {
    unbroken = merge_copies(captions, max_gap: 0)
    captions.append(gaps.filter(gap => not changes_in(gap.span, gap.key(), unbroken)))
  }

  Signs { captions, handovers }
}

// The piece that goes on from this one, if there's at most a frame's gap between them.
fn next_piece(pieces: [Piece], at: Size) -> read Piece? {
  next = try pieces.get(at + 1)
  if next.span.start - pieces[at].span.end <= max_frame_gap { next } else { none }
}

// Has each row of flashes show every letter that any of them, or the stretch on either side, shows.
fn steady(edit pieces: [Piece]) {
  claim every i in 0..pieces.size { pieces[i].span == (old pieces)[i].span }

  // No letter is lost, and none is shown that every piece hid.
  claim every i in 0..pieces.size { (old pieces)[i].hidden.has_all(pieces[i].hidden) }
  claim every letter: Size {
    if (old pieces).all(piece => piece.hidden.has(letter)) {
      every piece in pieces { piece.hidden.has(letter) }
    }
  }

  is_flash = find_flashes(pieces)
  for at in 1..pieces.size {
    if is_flash[at] and next_piece(pieces, at - 1) is not none {
      pieces[at].hidden = pieces[at].hidden.intersection(pieces[at - 1].hidden)
    }
  }

  for at in reverse 0..pieces.size {
    if is_flash[at] and next_piece(pieces, at) is some(next) {
      pieces[at].hidden = pieces[at].hidden.intersection(next.hidden)
    }
  }
}

// For each piece, whether the stretch that shows its letters is too short to read. A gap that's
// filled counts as part of the stretch before it.
fn find_flashes(pieces: [Piece]) -> List<Bool> {
  var is_flash = List<Bool>()
  for at, piece in pieces {
    var end = piece.span.end
    if next_piece(pieces, at) is some(next) {
      if next.hidden == piece.hidden { continue }
      end = next.span.start
    }

    stretch = Span { start: pieces[is_flash.size].span.start, end }
    is_flash.grow_to(at + 1, stretch.is_flash())
  }

  is_flash
}
