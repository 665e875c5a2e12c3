// A slow model of a sign whose frames hide different pieces of its text, and the test that compares
// the command with it. The model calls none of the program's code.
import server/scenarios
import ../helpers/command { expect_run }
import ../helpers/formats { Rows, in_style }
import ../helpers/ranges { Gap, Hold, max_gap_ticks, readable_ticks, tick_millis }
import ./layers { Hides, pieces, source_of, text_of }

// A sign's frames follow one another, and each has one or two layers.
type Veils = List<Hides> where 1 <= it.size <= 2
data Reveal { veils: Veils, hold: Hold, gap_after: Gap }
type Reveals = List<Reveal> where it.size <= 12

// Which pieces are shown from one tick to another.
data Stretch { shows: List<Bool>, start: Int, end: Int }

fn Stretch.is_flash(self) -> Bool { @end - @start < readable_ticks }

// Each layer, as the pieces that it shows.
fn layers_of(reveals: [Reveal]) -> List<Stretch> {
  var layers = List<Stretch>(), start = 0
  for frame in reveals {
    end = start + frame.hold.ticks
    for hides in frame.veils {
      layers.push(Stretch { shows: hides.map(is_hidden => not is_hidden), start, end })
    }

    start = end + frame.gap_after.ticks
  }

  layers
}

fn shown_by_any(stretches: [Stretch]) -> List<Bool> {
  List.filled_by(pieces.size, i => stretches.any(one => one.shows[i]))
}

// A short gap counts as part of the stretch before it.
fn stretches_of(layers: [Stretch]) -> List<Stretch> {
  var stretches = List<Stretch>()
  for tick in 0..(layers.map(layer => layer.end).max() else 0) {
    shows = shown_by_any(layers.filter(layer => layer.start <= tick < layer.end))
    if not shows.has(true) { continue }
    if edit stretches.last() is some(last) and tick - last.end <= max_gap_ticks {
      last.end = if last.shows == shows { tick + 1 } else { tick }
      if last.shows == shows { continue }
    }

    stretches.push(Stretch { shows, start: tick, end: tick + 1 })
  }

  stretches
}

// A flash shows all that's shown in its row of flashes, or on either side of that.
fn steadied(stretches: [Stretch], at: Int) -> List<Bool> {
  var first = at, last = at
  while first > 0
      and stretches[first].is_flash()
      and stretches[first - 1].end == stretches[first].start {
    first -= 1
  }

  while last + 1 < stretches.size
      and stretches[last].is_flash()
      and stretches[last].end == stretches[last + 1].start {
    last += 1
  }

  shown_by_any(stretches[first..last + 1])
}

test "a sign shows what its layers do, and a flash of it what its neighbors do too" (
  reveals: Reveals,
) with scenarios {
  layers = layers_of(reveals)
  stretches = stretches_of(layers)
  var cues = Rows(), start: Int? = none
  for at, stretch in stretches {
    from = start.take() else stretch.start
    shows = steadied(stretches, at)
    if stretches.get(at + 1)?.start == stretch.end and steadied(stretches, at + 1) == shows {
      start = from
      continue
    }

    cues.push((from * tick_millis, stretch.end * tick_millis, "[{text_of(shows)}]"))
  }

  rows: Rows = layers.map(
    layer => (layer.start * tick_millis, layer.end * tick_millis, source_of(layer.shows))
  )
  expect_run("--sign-style Default", in_style("Default", rows.reversed()), cues)
}
