// Collects the frames that ignored input, from the frame `first` on.
import ./buttons { Buttons }
import ./machine { lags, max_frames }

pub data Range { first: Size, last: Size }

pub type Lag { pub readonly first: Size, pub readonly ranges: List<Range> = [] }
  claim every range in @ranges { @first <= range.first <= range.last }

  // The ranges are in order, and no two of them touch.
  claim every j in 0..@ranges.size {
    every i in 0..j { @ranges[i].last + 1 < @ranges[j].first }
  }

pub fn Lag.new(first: Size) -> Lag { Lag { first } }

// For a replay whose lag nobody wants. It stays empty, since no console gets to its first frame.
pub fn Lag.unwanted() -> Lag { Lag { first: max_frames + 1 } }

pub spec fn Lag.has(self, frame: Int) -> Bool {
  any range in @ranges { range.first <= frame <= range.last }
}

// Whether it has just the frames that lag in a fresh run, from `first` to `last`.
pub spec fn Lag.matches(self, run: [Buttons], last: Int) -> Bool {
  every frame: Size {
    @has(frame) == (@first <= frame <= last and lags(run, frame))
  }
}

// Leaves out any of these frames that come before `first`.
pub inline fn Lag.add(edit self, start: Size, last: Size) {
  require start <= last, @ranges.is_empty() or @ranges[@ranges.size - 1].last < start
  claim @first == old @first
  claim every frame: Size {
    @has(frame) == ((old self).has(frame) or max(start, @first) <= frame <= last)
  }

  if last < @first { return }
  if edit @ranges.last() is some(latest) and latest.last + 1 == start {
    latest.last = last
  } else {
    @ranges.push(Range { first: max(start, @first), last })
  }
}

// A mark for each frame from `first` to `last`.
pub fn Lag.marks(self, last: Size) -> List<Bool> {
  require @first <= last
  claim result.size == last - @first + 1 and every at, mark in result { mark == @has(@first + at) }

  var marks = List.filled(last - @first + 1, false)
  for range in @ranges {
    marks[range.first - @first..range.last - @first + 1].fill(true)
  }

  marks
}

test "ranges are cut off at the first frame, and joined where they touch" {
  var lag = Lag.new(5)
  for (start, last) in [(1, 2), (4, 5), (6, 6), (8, 9)] { lag.add(start, last) }
  expect lag.ranges == [Range { first: 5, last: 6 }, Range { first: 8, last: 9 }]
  expect lag.marks(10) == [true, true, false, true, true, false]
}

test "unwanted lag isn't collected, even on the last frame that a console can count" {
  var lag = Lag.unwanted()
  lag.add(1, max_frames)
  expect lag.ranges.is_empty()
}
