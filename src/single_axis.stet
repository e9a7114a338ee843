// Says which pairs a window holds, along one axis and for one offset.
//
// A pair's position is that of whichever of its pixels is nearer the start of the axis. So the
// pairs of a window form a rectangle, which is smaller than the window by the offset.
import ./image { Length }
import ./shape { Span }
import ./spec/fresh { shows }

pub type Axis {
  // The image has pairs at the positions from 0 up to this.
  pub readonly size: Length,

  // Where a window's first and last pairs are, relative to its center, unless the image ends first.
  pub readonly first: Int,
  pub readonly last: Int,
}
  claim @first <= 0 and 0 <= @last - @first < Int.max_value()

// `gap` is the distance between a pair's two pixels along this axis.
pub fn Axis.new(image_length: Length, window_length: Int, gap: Int) -> Axis {
  require 0 <= gap < window_length

  // A window holds a pair just when both of its pixels are in the image and in the window.
  claim every center: Int {
    every at: Int {
      result.holds(center, at)
        == (shows(image_length, window_length, center, at)
          and shows(image_length, window_length, center, at + gap))
    }
  }

  Axis {
    size: max(image_length - gap, 0),
    first: -((window_length - 1) / 2),
    last: window_length / 2 - gap,
  }
}

// Returns the positions of the pairs in the window around `center`.
pub fn Axis.span(self, center: Length) -> Span {
  claim 0 <= result.start <= result.end <= @size
  claim every at: Int { (result.start <= at < result.end) == @holds(center, at) }
  claim result.end - result.start <= @longest_span()

  start = (center + @first).clamp(0, @size)
  Span { start, end: (center + @last + 1).clamp(start, @size) }
}

pub fn Axis.longest_span(self) -> Length { min(@last - @first + 1, @size) }

// Returns the position that the window loses when its center moves by one, from `from` to `to`.
pub fn Axis.leaving(self, from: Length, to: Length) -> Int? {
  require to == from + 1 or to == from - 1

  claim every at: Int { (result == at) == (@holds(from, at) and not @holds(to, at)) }

  edge = from + if to > from { @first } else { @last }
  if 0 <= edge < @size { edge } else { none }
}

// Returns the position that the window gains in the same move.
pub fn Axis.entering(self, from: Length, to: Length) -> Int? {
  require to == from + 1 or to == from - 1

  claim every at: Int { (result == at) == (@holds(to, at) and not @holds(from, at)) }

  @leaving(to, from)
}

pub spec fn Axis.holds(self, center: Int, at: Int) -> Bool {
  0 <= at < @size and @first <= at - center <= @last
}
