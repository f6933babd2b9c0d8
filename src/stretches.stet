// Joins and compares the periods in which UIDs are in use. Times are replaced by their ranks, since
// thousands of UIDs make millions of pairs, and comparing two fractions is slow.
import ./seconds { Seconds, is_before, order_is_transitive }

// A period with no end goes on forever.
pub data Period { start: Seconds, end: Seconds? }

// A period holds its start and not its end, so two that only touch have no time together.
pub spec fn Period.holds(self, time: Seconds) -> Bool {
  not is_before(time, @start) and if @end is some(end) { is_before(time, end) }
}

pub spec fn any_holds(periods: [Period], time: Seconds) -> Bool {
  any period in periods { period.holds(time) }
}

pub spec fn overlap(ones: [Period], others: [Period]) -> Bool {
  any time: Seconds { any_holds(ones, time) and any_holds(others, time) }
}

// A period as the ranks of its times in a Scale.
pub data Stretch { start: Size, end: Size }

spec fn covers(stretches: [Stretch], rank: Int) -> Bool {
  any stretch in stretches { stretch.start <= rank < stretch.end }
}

pub spec fn meet(ones: [Stretch], others: [Stretch]) -> Bool {
  any rank: Int { covers(ones, rank) and covers(others, rank) }
}

// Whether each lasts some time, and they're in order with a break between each two.
pub spec fn are_unbroken(stretches: [Stretch]) -> Bool {
  every i, stretch in stretches {
    stretch.start < stretch.end and every j in 0..i { stretches[j].end < stretch.start }
  }
}

spec fn are_in_order(times: [Seconds]) -> Bool {
  every i in 0..times.size {
    every j in 0..i { not is_before(times[i], times[j]) }
  }
}

// The times of some periods, in order. "Forever" ranks after them all.
pub type Scale { times: List<Seconds> }
  claim are_in_order(@times)

pub spec fn Scale.has_starts_of(self, periods: [Period]) -> Bool {
  every period in periods { @times.has(period.start) }
}

// Whether the stretches cover just those of the scale's times that the periods hold.
pub spec fn Scale.shows(self, stretches: [Stretch], periods: [Period]) -> Bool {
  every rank: Int {
    covers(stretches, rank) == (0 <= rank < @times.size and any_holds(periods, @times[rank]))
  }
}

// No proof covers the order that the sort gives, so it's checked.
fn rises(times: [Seconds]) -> Bool {
  claim if result { are_in_order(times) }

  if times.is_empty() { return true }
  for at in 1..times.size {
    if times[at].compare(times[at - 1]) < 0 { return false }
  }

  true
}

pub fn Scale.new(periods: [Period]) -> Scale {
  claim result.has_starts_of(periods)

  var times = periods.map(period => period.start) + periods.filter_map(period => period.end)
  times.sort_with((a, b) => a.compare(b) < 0)
  if not rises(times) { panic("sorting puts the times in order") }
  Scale { times }
}

// How many of the scale's times come before this one. So equal times have one rank, however they're
// written.
fn Scale.rank(self, time: Seconds) -> Size {
  claim result <= @times.size
    and every i, other in @times { (i < result) == is_before(other, time) }

  var low: Size = 0, high: Size = @times.size
  while low < high {
    decreases high - low

    middle = (low + high) / 2
    if @times[middle].compare(time) < 0 {
      prove every i in 0..middle { is_before(@times[i], time) } by {
        order_is_transitive(@times[i], @times[middle], time)
      }

      low = middle + 1
    } else {
      prove every i in middle..@times.size { not is_before(@times[i], time) }

      high = middle
    }
  }

  low
}

fn Scale.stretch(self, period: Period) -> Stretch {
  claim result.end <= @times.size
  claim every rank, time in @times { (result.start <= rank < result.end) == period.holds(time) }

  Stretch {
    start: @rank(period.start),
    end: if period.end is some(end) { @rank(end) } else { @times.size },
  }
}

pub fn Scale.period(self, stretch: Stretch) -> Period {
  start = @times.get(stretch.start) else panic("a stretch starts at one of its scale's times")
  Period { start, end: @times.get(stretch.end) }
}

// Puts the stretches in order, and makes one of those that touch or overlap. Those that last no
// time add nothing.
fn joined(stretches: [Stretch]) -> List<Stretch> {
  claim are_unbroken(result)
  claim every rank: Int { covers(result, rank) == covers(stretches, rank) }

  var found = List<Stretch>()
  sorted = stretches.sorted_by(stretch => stretch.start)
  for at, next in sorted {
    invariant every done in found {
      every i in at..sorted.size { done.start <= sorted[i].start }
    }

    invariant every rank: Int { covers(found, rank) == covers(sorted[..at], rank) }

    if next.end <= next.start { continue }
    if found.last() is some(last) and next.start <= last.end {
      found[found.size - 1] = Stretch { start: last.start, end: max(last.end, next.end) }
    } else {
      found.push(next)
    }
  }

  found
}

// The unbroken stretches of some of the periods that the scale was made from.
pub fn Scale.unbroken(self, periods: [Period]) -> List<Stretch> {
  claim are_unbroken(result) and @shows(result, periods)

  joined(periods.map(period => @stretch(period)))
}

// The first stretch that's in both lists.
pub fn first_together(ones: [Stretch], others: [Stretch]) -> Stretch? {
  proved require are_unbroken(ones), are_unbroken(others)
  claim (result is not none) == meet(ones, others)

  var i: Size = 0, j: Size = 0
  while i < ones.size and j < others.size {
    // A stretch is passed over only once it can't meet any in the other list.
    invariant every a in 0..ones.size {
      every b in 0..others.size {
        if a < i or b < j {
          ones[a].end <= others[b].start or others[b].end <= ones[a].start
        }
      }
    }

    decreases ones.size - i + others.size - j

    (one, other) = (ones[i], others[j])
    if one.end <= other.start {
      i += 1
    } else if other.end <= one.start {
      j += 1
    } else {
      start = max(one.start, other.start)
      prove covers(ones, start) and covers(others, start)
      return Stretch { start, end: min(one.end, other.end) }
    }
  }

  none
}

// Two periods that hold one time both hold the later of their starts.
proof fn overlap_is_at_a_start(ones: [Period], others: [Period], time: Seconds) {
  require any_holds(ones, time), any_holds(others, time)
  claim any period in ones + others {
    any_holds(ones, period.start) and any_holds(others, period.start)
  }

  one = ones.first_where(period => period.holds(time)) else return
  other = others.first_where(period => period.holds(time)) else return
  later = if is_before(one.start, other.start) { other } else { one }
  if one.end is some(end) { order_is_transitive(later.start, time, end) }
  if other.end is some(end) { order_is_transitive(later.start, time, end) }
  prove one.holds(later.start) and other.holds(later.start)
}

// Nothing is lost by comparing ranks, however brief the overlap.
pub proof fn ranks_show_every_overlap(
  scale: Scale,
  ones: [Period],
  one_turns: [Stretch],
  others: [Period],
  other_turns: [Stretch],
) {
  require scale.has_starts_of(ones), scale.shows(one_turns, ones)
  require scale.has_starts_of(others), scale.shows(other_turns, others)
  claim meet(one_turns, other_turns) == overlap(ones, others)

  prove every time: Seconds {
    if any_holds(ones, time) and any_holds(others, time) { meet(one_turns, other_turns) }
  } by {
    overlap_is_at_a_start(ones, others, time)
  }
}
