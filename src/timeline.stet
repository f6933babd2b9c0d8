// How the blocks of a channel fit each other and their object.
import ./seconds {
  Seconds, is_before, is_same, is_sum, order_is_transitive, sameness_is_transitive,
}

pub type Span { pub readonly start: Seconds, pub readonly end: Seconds }
  claim not is_before(@end, @start)

pub fn Span.new(start: Seconds, duration: Seconds) -> Span {
  claim result.start == start and is_sum(start, duration, result.end)

  Span { start, end: start.plus(duration) }
}

pub type Fit = touch | gap(Seconds) | overlap(Seconds)

// How a span meets those before it. `earlier` is the one of them that ends last. That needn't be
// its neighbor, since a long span can cover several short ones.
pub data Seam { earlier: Size, fit: Fit }

spec fn is_exact(fit: Fit, end: Seconds, start: Seconds) -> Bool {
  match fit {
    :touch => is_same(end, start)
    :gap(size) => is_before(end, start) and is_sum(end, size, start)
    :overlap(size) => is_before(start, end) and is_sum(start, size, end)
  }
}

fn fit_between(end: Seconds, start: Seconds) -> Fit {
  claim is_exact(result, end, start)

  if start.excess_over(end) is some(size) { return :gap(size) }
  if end.excess_over(start) is some(size) { return :overlap(size) }
  :touch
}

// Whether `last` is one of the first `count` spans, and none of those ends after it.
spec fn ends_last(spans: [Span], count: Int, last: Int) -> Bool {
  0 <= last < count <= spans.size
    and every i in 0..count { not is_before(spans[last].end, spans[i].end) }
}

pub spec fn is_seam_of(seam: Seam, spans: [Span], later: Int) -> Bool {
  later < spans.size
    and ends_last(spans, later, seam.earlier)
    and is_exact(seam.fit, spans[seam.earlier].end, spans[later].start)
}

// Returns a seam for each span after the first. The spans should be in order of their starts.
pub fn seams(spans: [Span]) -> List<Seam> {
  claim result.size == max(spans.size - 1, 0)
  claim every i in 0..result.size { is_seam_of(result[i], spans, i + 1) }

  var found = List<Seam>(), last: Size = 0
  if spans.is_empty() { return found }
  for later in 1..spans.size {
    invariant found.size == later - 1 and ends_last(spans, later, last)

    // A seam depends only on the spans up to its own, so those that were found stay right.
    invariant every i in 0..found.size { is_seam_of(found[i], spans, i + 1) }

    found.push(Seam { earlier: last, fit: fit_between(spans[last].end, spans[later].start) })
    if spans[later].end.compare(spans[last].end) >= 0 {
      prove every i in 0..later { not is_before(spans[later].end, spans[i].end) } by {
        order_is_transitive(spans[i].end, spans[last].end, spans[later].end)
      }

      last = later
    }
  }

  found
}

pub fn last_to_end(spans: [Span]) -> Size? {
  claim (result is none) == spans.is_empty()
  claim if result is some(last) { ends_last(spans, spans.size, last) }

  if spans.is_empty() { return none }
  var last: Size = 0
  for at, span in spans {
    invariant ends_last(spans, max(at, 1), last)

    if span.end.compare(spans[last].end) >= 0 {
      prove every i in 0..at { not is_before(span.end, spans[i].end) } by {
        order_is_transitive(spans[i].end, spans[last].end, span.end)
      }

      last = at
    }
  }

  last
}

pub spec fn touch_until(spans: [Span], count: Int) -> Bool {
  count <= spans.size and every i in 1..count { is_same(spans[i - 1].end, spans[i].start) }
}

proof fn touching_spans_end_in_order(spans: [Span], first: Int, second: Int) {
  require 0 <= first <= second, touch_until(spans, second + 1)
  claim not is_before(spans[second].end, spans[first].end)
  decreases second

  if first < second {
    touching_spans_end_in_order(spans, first, second - 1)
    order_is_transitive(spans[first].end, spans[second].start, spans[second].end)
  }
}

// Whether these are the seams of the spans, as `seams` finds them.
pub spec fn are_seams_of(found: [Seam], spans: [Span]) -> Bool {
  found.size == max(spans.size - 1, 0)
    and every i in 0..found.size { is_seam_of(found[i], spans, i + 1) }
}

// Up to the first seam that doesn't touch, each span is judged against its neighbor.
pub proof fn first_misfit_is_found(found: [Seam], spans: [Span], later: Int) {
  require are_seams_of(found, spans), 1 <= later < spans.size, touch_until(spans, later)
  claim (found[later - 1].fit is :touch) == is_same(spans[later - 1].end, spans[later].start)

  last = found[later - 1].earlier
  touching_spans_end_in_order(spans, last, later - 1)
  sameness_is_transitive(spans[last].end, spans[later - 1].end, spans[later].start)
  sameness_is_transitive(spans[later - 1].end, spans[last].end, spans[later].start)
}

// Blocks that each start where the one before ends all pass, and no others do.
pub proof fn seams_touch_just_if_spans_do(found: [Seam], spans: [Span], count: Int) {
  require are_seams_of(found, spans), 0 <= count <= spans.size
  claim touch_until(spans, count) == every i in 0..count - 1 { found[i].fit is :touch }
  decreases count

  if count > 1 {
    seams_touch_just_if_spans_do(found, spans, count - 1)
    if touch_until(spans, count - 1) { first_misfit_is_found(found, spans, count - 1) }
  }
}

// Two blocks never sound at once unnoticed, even if they aren't neighbors.
pub proof fn no_overlap_is_missed(spans: [Span], earlier: Int, later: Int) {
  require 0 <= earlier < later < spans.size, is_before(spans[later].start, spans[earlier].end)
  claim seams(spans)[later - 1].fit is :overlap(_)

  last = seams(spans)[later - 1].earlier
  order_is_transitive(spans[later].start, spans[earlier].end, spans[last].end)
}

// A block that starts after all the earlier ones have ended never goes unnoticed.
pub proof fn no_gap_is_missed(spans: [Span], later: Int) {
  require 1 <= later < spans.size
  require every i in 0..later { is_before(spans[i].end, spans[later].start) }
  claim seams(spans)[later - 1].fit is :gap(_)
}

// The first span that ends too late, by how much it does, and how many spans do in all.
pub data Overrun { first: Size, excess: Seconds, count: Int }

// Compares the spans with the length of their object, from whose start they're measured.
pub fn overrun(spans: [Span], length: Seconds) -> Overrun? {
  claim (result is none) == every span in spans { not is_before(length, span.end) }
  claim if result is some(found) {
    found.first < spans.size
      and is_before(length, spans[found.first].end)
      and is_sum(length, found.excess, spans[found.first].end)
      and every i in 0..found.first { not is_before(length, spans[i].end) }
      and found.count == spans.count(span => is_before(length, span.end))
  }

  for first, span in spans {
    excess = span.end.excess_over(length) else continue
    return Overrun { first, excess, count: spans.count(other => other.end.compare(length) > 0) }
  }

  none
}
