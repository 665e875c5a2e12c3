// The times and sizes that generated scripts draw from. There are few, so that events often meet.

// Frames move in ticks, and other events in beats.
pub const tick_millis = 50
pub const beat_ticks = 4
pub const beat_millis = beat_ticks * tick_millis

pub const readable_ticks = 10
pub const max_gap_ticks = 2

pub type Beat = Int where 0 <= it < 10
pub type Beats = Int where 0 <= it <= 6

// How long a frame stays.
pub table Hold    | ticks: Int {
  one             | 1
  two             | 2
  nearly_readable | 9
  readable        | 10
}

// How long it is until the next frame.
pub table Gap | ticks: Int {
  touching    | 0
  short       | 1
  longest     | 2
  too_long    | 3
  overlapping | -1
}

// The values of --lines and --width.
pub type Lines = Int where 1 <= it <= 4
pub type Columns = Int where 1 <= it <= 24
