// Which signs are close enough in time to be frames of one animation, and the search for them.
import ../caption { Caption }
import ../timing { Span }

// Frame times are rounded, and a flickering sign skips a frame or two, so frames needn't touch.
pub const max_frame_gap = 100

// An overlap counts as much as a gap.
pub fn gap_between(earlier: Span, later: Span) -> Int { (later.start - earlier.end).abs() }

// Whether it could be the next frame.
pub fn follows(later: Span, earlier: Span) -> Bool {
  earlier.start < later.start
    and earlier.end < later.end
    and gap_between(earlier, later) <= max_frame_gap
}

// Whether they overlap, or are at most a frame's gap apart.
pub fn are_close(a: Span, b: Span) -> Bool {
  max(a.start, b.start) - min(a.end, b.end) <= max_frame_gap
}

// Finds the captions that follow a span.
pub type Followers { captions: [Caption], by_start: List<Int> }

pub fn Followers.new(captions: [Caption]) -> Followers {
  Followers { captions, by_start: order_by(captions, span => span.start) }
}

// Returns their indexes, in order of their starts.
pub fn Followers.of(self, span: Span) -> List<Int> {
  near(span.end, @by_start, at => @captions[at].span.start)
    .filter(at => follows(@captions[at].span, span))
}

pub fn Followers.any_of(self, span: Span, is_wanted: fn(Caption) -> Bool) -> Bool {
  near(span.end, @by_start, at => @captions[at].span.start)
    .any(at => follows(@captions[at].span, span) and is_wanted(@captions[at]))
}

// Finds the captions that a span follows.
pub type Forerunners { captions: [Caption], by_end: List<Int> }

pub fn Forerunners.new(captions: [Caption]) -> Forerunners {
  Forerunners { captions, by_end: order_by(captions, span => span.end) }
}

pub fn Forerunners.any_of(self, span: Span, is_wanted: fn(Caption) -> Bool) -> Bool {
  near(span.start, @by_end, at => @captions[at].span.end)
    .any(at => follows(span, @captions[at].span) and is_wanted(@captions[at]))
}

// The captions' indexes, in order of this time.
fn order_by(captions: [Caption], time_of: fn(Span) -> Int) -> List<Int> {
  var indexes = List.filled_by(captions.size, at => at)
  indexes.sort_by_int(at => time_of(captions[at].span))
  indexes
}

// Of indexes that are in order of their times, returns those within a frame's gap of this time.
fn near(time: Int, indexes: [Int], time_of: fn(Int) -> Int) -> [Int] {
  from = indexes.partition_point(at => time_of(at) < time - max_frame_gap)
  indexes[from..indexes.partition_point(at => time_of(at) <= time + max_frame_gap)]
}
