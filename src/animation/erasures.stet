// Tells a number that's erased from one that's counted down. "Room 123", "Room 12", "Room 1" could
// be either. It's an erasure if the frames go on to lose more than digits, as with "Room".
import ../caption { Caption }
import ./neighbors { Followers, gap_between }
import ./numbers { differ_in_numbers, ends_with_digit, has_digit }
import ./steps { is_start_of, leads_to, without_cursor }

// For each frame, whether it's one of the flashes that erase a number. The frames are in order of
// appearance, and were made from these signs.
pub fn find(frames: [Caption], signs: [Caption]) -> List<Bool> {
  next_frames = Followers(frames)
  next_signs = Followers(signs)
  shorter = frames.map(frame => find_shorter(frame, frames, next_frames))

  // Going backward, find the frames whose last number is about to be erased. Those go on to lose
  // text, either in the very next frame or after it, if that one is only a flash.
  var gets_erased = List.filled(frames.size, false)
  for at, frame in reverse frames {
    next = shorter[at] else continue
    if not ends_with_digit(typed(frame)) { continue }

    gets_erased[at] = has_lost_text(frames[next], frame)
      or (frames[next].span.is_flash() and match shorter[next] {
        some(_) => gets_erased[next]
        none => loses_text_in_a_copy(frames[next], next_frames, next_signs)
      })
  }

  // Going forward, mark all the flashes that such a frame is shortened to.
  var is_erasure = List.filled(frames.size, false)
  for at in 0..frames.size {
    if (gets_erased[at] or is_erasure[at]) and shorter[at] is some(next) {
      is_erasure[next] = frames[next].span.is_flash()
    }
  }

  is_erasure
}

// For a frame with a number, finds the nearest one after it that has only the start of its key.
// Returns none if one that types or counts on is nearer.
fn find_shorter(frame: Caption, frames: [Caption], next_frames: Followers) -> Int? {
  if not has_digit(frame.key()) { return none }
  text = typed(frame)
  after = next_frames.of(frame.span)
  found = try after
    .filter(at => is_start_of(frames[at].key(), text))
    .min_by(at => gap_between(frame.span, frames[at].span))

  gap = gap_between(frame.span, frames[found].span)
  has_rival = after.any(
    at => gap_between(frame.span, frames[at].span) < gap and types_or_counts_on(frame, frames[at])
  )
  if has_rival { none } else { found }
}

// Whether the later one has the start of the frame's text, and has lost more than digits of it.
fn has_lost_text(later: Caption, frame: Caption) -> Bool {
  text = typed(frame)
  is_start_of(later.key(), text) and not differ_in_numbers(typed(later), text)
}

// The step that loses the text isn't a frame if it was merged into another sign, as "Room" is while
// a sign "Room" is up. So if no frame carries on from this one, the script's own signs are asked.
fn loses_text_in_a_copy(frame: Caption, next_frames: Followers, next_signs: Followers) -> Bool {
  not next_frames.any_of(frame.span, next => types_or_counts_on(frame, next))
    and next_signs.any_of(frame.span, sign => has_lost_text(sign, frame))
}

fn types_or_counts_on(frame: Caption, next: Caption) -> Bool { leads_to(typed(frame), typed(next)) }

fn typed(frame: Caption) -> Str { without_cursor(frame.key()) }
