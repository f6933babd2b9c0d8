// Joins and compares the periods in which UIDs are in use. Times are replaced by their ranks, since
// thousands of UIDs make millions of pairs, and comparing two fractions is slow.
import ./seconds { Seconds }

// A period with no end goes on forever.
pub data Period { start: Seconds, end: Seconds? }

// A period as the ranks of its times in a Scale.
pub data Stretch { start: Size, end: Size }

// The times of some periods, in order. "Forever" ranks after them all.
pub type Scale { times: List<Seconds> }

pub fn Scale.new(periods: [Period]) -> Scale {
  var times = periods.map(period => period.start) + periods.filter_map(period => period.end)
  times.sort_with((a, b) => a.compare(b) < 0)
  Scale { times }
}

// Equal times have one rank, however they're written.
fn Scale.rank(self, time: Seconds) -> Size {
  @times.partition_point(other => other.compare(time) < 0)
}

fn Scale.stretch(self, period: Period) -> Stretch {
  Stretch {
    start: @rank(period.start),
    end: if period.end is some(end) { @rank(end) } else { @times.size },
  }
}

pub fn Scale.period(self, stretch: Stretch) -> Period {
  start = @times.get(stretch.start) else panic("a stretch starts at one of its scale's times")
  Period { start, end: @times.get(stretch.end) }
}

// Puts the stretches in order, and makes one of those that touch or overlap. Those that last no
// time add nothing.
fn joined(stretches: [Stretch]) -> List<Stretch> {
  var found = List<Stretch>()
  for next in stretches.sorted_by(stretch => stretch.start) {
    if next.end <= next.start { continue }
    if found.last() is some(last) and next.start <= last.end {
      found[found.size - 1] = Stretch { start: last.start, end: max(last.end, next.end) }
    } else {
      found.push(next)
    }
  }

  found
}

// The unbroken stretches of some of the periods that the scale was made from.
pub fn Scale.unbroken(self, periods: [Period]) -> List<Stretch> {
  joined(periods.map(period => @stretch(period)))
}

// The first stretch that's in both lists, each of which came from `unbroken`.
pub fn first_together(ones: [Stretch], others: [Stretch]) -> Stretch? {
  var i: Size = 0, j: Size = 0
  while i < ones.size and j < others.size {
    (one, other) = (ones[i], others[j])
    if one.end <= other.start {
      i += 1
    } else if other.end <= one.start {
      j += 1
    } else {
      return Stretch { start: max(one.start, other.start), end: min(one.end, other.end) }
    }
  }

  none
}
