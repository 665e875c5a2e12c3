// Times in a video, and how the two subtitle formats spell them.

// Milliseconds from the start of the video.
pub type Millis = Size

// A stretch of time that includes its start and not its end.
pub data Span { start: Millis, end: Millis } where start < end

pub fn Span.length(self) -> Int { @end - @start }

const min_readable_millis = 500

// Whether it's over before any text could be read.
pub fn Span.is_flash(self) -> Bool {
  claim result == (@end - @start < 500)

  @length() < min_readable_millis
}

pub spec fn Span.has(self, time: Int) -> Bool { @start <= time < @end }

// The time is in the span, or in a gap of this length just after it.
pub spec fn Span.reaches(self, time: Int, gap: Int) -> Bool { @start <= time < @end + gap }

pub spec fn Span.contains(self, other: Span) -> Bool { @start <= other.start and other.end <= @end }

pub spec fn Span.is_apart_from(self, other: Span) -> Bool {
  @end <= other.start or other.end <= @start
}

pub spec fn are_in_order(spans: [Span]) -> Bool {
  every j in 0..spans.size {
    every i in 0..j { spans[i].end <= spans[j].start }
  }
}

// Returns a slice from each start or end of a span to the next.
pub fn cut(spans: [Span]) -> List<Span> {
  claim are_in_order(result)

  // The slices cover each span, and none is partly inside one.
  claim every span in spans {
    (every slice in result { span.contains(slice) or span.is_apart_from(slice) })
      and every time: Int {
        if span.has(time) {
          any slice in result { slice.has(time) }
        }
      }
  }

  var times = spans.map(span => span.start) + spans.map(span => span.end)
  times.sort()
  times.dedup()
  prove every span in spans { times.has(span.start) and times.has(span.end) }

  var slices = List<Span>()
  for at in 1..times.size {
    invariant slices.size == at - 1
    invariant every i in 0..slices.size {
      slices[i].start == times[i] and slices[i].end == times[i + 1]
    }

    invariant every time: Int {
      if at > 1 and times[0] <= time < times[at - 1] {
        any slice in slices { slice.has(time) }
      }
    }

    slices.push(Span { start: times[at - 1], end: times[at] })
  }

  slices
}

// Reads a SubStation time, such as 1:02:03.45. The fraction may have one to three digits.
pub fn parse(text: Str) -> Millis? {
  (clock, some(fraction)) = text.cut('.') else return none
  parts = clock.split(':').list()
  if parts.size != 3 or not 1 <= fraction.size <= 3 { return none }

  hours = i128(try parts[0].parse_digits(10))
  minutes = i128(try parts[1].parse_digits(10))
  seconds = i128(try parts[2].parse_digits(10))
  thousandths = i128(try fraction.pad_end(3, '0').parse_digits(10))
  if minutes > 59 or seconds > 59 { return none }

  Millis.of(((hours * 60 + minutes) * 60 + seconds) * 1000 + thousandths)
}

// Writes an SRT time, such as 01:02:03,450.
pub fn format(time: Millis) -> Text {
  hours = time / 3_600_000
  minutes = time / 60_000 % 60
  seconds = time / 1000 % 60
  "{hours.zero_pad(2)}:{minutes.zero_pad(2)}:{seconds.zero_pad(2)},{(time % 1000).zero_pad(3)}"
}
