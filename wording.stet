// One way to say an announcement, as a series of timed segments.

pub data Segment {
  text: Text,  // The package never reads this, so it can also name a recording.
  length: Duration,
  can_interrupt_after: Bool = true,
}

// A wording has at least one segment, and each segment takes some time.
pub type Wording {
  pub readonly segments: List<Segment>,
  pub readonly length: Duration,

  // An update may need this for every item that's waiting, so it's only added up once.
  internal readonly first_stretch: Duration,
}
  claim @segments.size > 0 and every segment in @segments { segment.length > 0s }
  claim @length.micros() == playing_time(@segments) and @length > 0s
  claim @first_stretch.micros() == playing_time(@segments[..after_stretch(@segments, 0)])

Wording is Equal

pub type InvalidWording =
  | no_segments
  | length_not_positive(Int)  // This holds the segment's index.
  | too_long

InvalidWording is Shown {
  fn text(self) -> Text {
    match self {
      :no_segments => "a wording needs at least one segment"
      :length_not_positive(index) => "segment {index} needs a length above zero"
      :too_long => "the segments add up to more than a Duration can hold"
    }
  }
}

pub fn Wording.new(take segments: List<Segment>) -> Wording fails InvalidWording {
  claim never panics
  claim if succeeds { result.segments == old segments }

  // Only what's invalid is refused. The longest Duration is 2^60 microseconds.
  claim succeeds
    == ((old segments).size > 0
      and (every segment in old segments { segment.length > 0s })
      and playing_time(old segments) <= 1 << 60)

  if segments.is_empty() { fail :no_segments }

  var length = 0s
  for index, segment in segments {
    if segment.length <= 0s { fail :length_not_positive(index) }

    // Adding Durations would clamp, and a wording could then seem to fit a window that it overruns.
    length =
      Duration.checked_from_micros(length.micros() + segment.length.micros()) else fail :too_long
  }

  first_stretch = stretch_length(segments, 0)
  Wording { segments, length, first_stretch }
}

// Makes a wording of one segment, which can't be interrupted.
pub fn Wording.single(text: Str, length: Duration) -> Wording fails InvalidWording {
  claim succeeds == (length > 0s)
  claim if succeeds { result.segments == [Segment { text, length }] }

  Wording([Segment { text, length }])
}

// Returns how long it takes to play this segment and all those after it.
internal fn Wording.length_from(self, first: Size) -> Duration {
  require first < @segments.size
  claim result.micros() == playing_time(@segments[first..]) and 0s < result <= @length

  @length - @segments[..first].sum(segment => segment.length)
}

// Returns how long it takes to play from this segment to the next permitted boundary, or the end.
internal fn Wording.stretch_from(self, first: Size) -> Duration {
  proved require first < @segments.size
  claim result.micros() == playing_time(@segments[first..after_stretch(@segments, first)])
  claim 0s < result <= @length_from(first)

  stretch_length(@segments, first)
}

fn stretch_length(segments: [Segment], first: Size) -> Duration {
  proved require first < segments.size
    and (every segment in segments { segment.length > 0s })
    and playing_time(segments) <= 1 << 60
  claim result.micros() == playing_time(segments[first..after_stretch(segments, first)])

  var length = 0s
  for index in first..segments.size {
    invariant length.micros() == playing_time(segments[first..index])
    invariant every earlier in first..index { not segments[earlier].can_interrupt_after }

    length += segments[index].length
    if segments[index].can_interrupt_after { break }
  }

  length
}

// A permitted boundary, which is reached at this time, just before this segment.
internal data Boundary { at: MonotonicTime, next_segment: Size }

// Lists the permitted boundaries in order, if segment `first` starts at this time. The end isn't
// one, since there's nothing left to interrupt.
internal fn Wording.boundaries(self, first: Size, start: MonotonicTime) -> List<Boundary> {
  proved require first < @segments.size
    and @length_from(first) <= MonotonicTime.distant_future() - start
  claim every boundary in result { is_permitted(boundary, @segments, first, start) }
  claim is_in_order(result) and has_every_boundary(result, @segments, first)

  var found = List<Boundary>(), at = start
  for next_segment in first + 1..@segments.size {
    invariant (at - start).micros() == playing_time(@segments[first..next_segment - 1])

    // The list so far is right for the segments that have been passed.
    invariant is_in_order(found) and has_every_boundary(found, @segments[..next_segment], first)

    segment = @segments[next_segment - 1]
    at += segment.length
    if segment.can_interrupt_after { found.push(Boundary { at, next_segment }) }
  }

  found
}

// How many microseconds these segments take. Unlike a sum of Durations, it's never clamped.
internal spec fn playing_time(segments: [Segment]) -> Int {
  segments.sum(segment => segment.length.micros())
}

// Returns the index just past the stretch that begins with segment `first`.
internal spec fn after_stretch(segments: [Segment], first: Size) -> Int {
  claim if first < segments.size {
    first < result <= segments.size
      and (result == segments.size or segments[result - 1].can_interrupt_after)
      and every index in first..result - 1 { not segments[index].can_interrupt_after }
  }

  if first >= segments.size { return first }
  last =
    segments[first..].find_where(segment => segment.can_interrupt_after) else return segments.size
  first + last + 1
}

// Playing up to a later segment takes at least as long.
internal proof fn time_only_grows(wording: Wording, first: Int) {
  require first >= 0
  claim every later in first..=wording.segments.size, earlier in first..=later {
    playing_time(wording.segments[first..earlier]) <= playing_time(wording.segments[first..later])
  }
}

// Whether a boundary is permitted and has the right time, if segment `first` starts at `start`.
internal spec fn is_permitted(
  boundary: Boundary,
  segments: [Segment],
  first: Int,
  start: MonotonicTime,
) -> Bool {
  0 <= first < boundary.next_segment < segments.size
    and segments[boundary.next_segment - 1].can_interrupt_after
    and (boundary.at - start).micros() == playing_time(segments[first..boundary.next_segment])
}

internal spec fn is_in_order(boundaries: [Boundary]) -> Bool {
  every later in 0..boundaries.size, earlier in 0..later {
    boundaries[earlier].at <= boundaries[later].at
      and boundaries[earlier].next_segment < boundaries[later].next_segment
  }
}

// Whether no permitted boundary is missing, from segment `first` on.
internal spec fn has_every_boundary(
  boundaries: [Boundary],
  segments: [Segment],
  first: Int,
) -> Bool {
  every index, segment in segments {
    if first <= index and index + 1 < segments.size and segment.can_interrupt_after {
      any boundary in boundaries { boundary.next_segment == index + 1 }
    }
  }
}
