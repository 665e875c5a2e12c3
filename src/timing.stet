// Times in a video, and how the two subtitle formats spell them.

// Milliseconds from the start of the video.
pub type Millis = Size

// A stretch of time that includes its start and not its end.
pub data Span { start: Millis, end: Millis } where start < end

pub fn Span.length(self) -> Int { @end - @start }

const min_readable_millis = 500

// Whether it's over before any text could be read.
pub fn Span.is_flash(self) -> Bool {
  claim result == (@end - @start < 500)

  @length() < min_readable_millis
}

pub spec fn Span.has(self, time: Int) -> Bool { @start <= time < @end }

// The time is in the span, or in a gap of this length just after it.
pub spec fn Span.reaches(self, time: Int, gap: Int) -> Bool { @start <= time < @end + gap }

pub spec fn Span.contains(self, other: Span) -> Bool { @start <= other.start and other.end <= @end }

pub spec fn Span.is_apart_from(self, other: Span) -> Bool {
  @end <= other.start or other.end <= @start
}

// Reads a SubStation time, such as 1:02:03.45. The fraction may have one to three digits.
pub fn parse(text: Str) -> Millis? {
  (clock, some(fraction)) = text.cut('.') else return none
  parts = clock.split(':').list()
  if parts.size != 3 or not 1 <= fraction.size <= 3 { return none }

  hours = i128(try parts[0].parse_digits(10))
  minutes = i128(try parts[1].parse_digits(10))
  seconds = i128(try parts[2].parse_digits(10))
  thousandths = i128(try fraction.pad_end(3, '0').parse_digits(10))
  if minutes > 59 or seconds > 59 { return none }

  Millis.of(((hours * 60 + minutes) * 60 + seconds) * 1000 + thousandths)
}

// Writes an SRT time, such as 01:02:03,450.
pub fn format(time: Millis) -> Text {
  hours = time / 3_600_000
  minutes = time / 60_000 % 60
  seconds = time / 1000 % 60
  "{hours.zero_pad(2)}:{minutes.zero_pad(2)}:{seconds.zero_pad(2)},{(time % 1000).zero_pad(3)}"
}
