// Checks that the blocks of a channel follow each other exactly.
import ./adm { Definition, Key }
import ./block { Block }
import ./catalog { Catalog }
import ./problem { Problem, has_error, has_error_at }
import ./seconds { Seconds, is_before, is_same, is_sum, sums_agree }
import ./timecode { length_text, time_text }
import ./timeline { Seam, Span, are_seams_of, seams_touch_just_if_spans_do, touch_until }

// The blocks whose times are known, in order of their starts. `blocks` has the position of each
// span's block in its channel.
pub data Schedule { spans: List<Span>, blocks: List<Size> }

pub spec fn has_known_times(block: Block, is_alone: Bool) -> Bool {
  if is_alone { block.times.is_readable() } else { block.times.is_complete() }
}

pub spec fn is_span_of(span: Span, block: Block) -> Bool {
  block.times.start.means(span.start) and match block.times.duration {
    :given(duration) => is_sum(span.start, duration, span.end)
    :absent => is_same(span.start, span.end)
    :unreadable => false
  }
}

pub spec fn is_in_order(blocks: [Block]) -> Bool {
  (every block in blocks { block.times.is_complete() })
    and every i in 1..blocks.size { not starts_before(blocks[i], blocks[i - 1]) }
}

spec fn starts_before(a: Block, b: Block) -> Bool {
  a.times.start is :given(first) and b.times.start is :given(second) and is_before(first, second)
}

pub spec fn is_entry_of(span: Span, number: Int, blocks: [Block]) -> Bool {
  0 <= number < blocks.size
    and has_known_times(blocks[number], blocks.size == 1)
    and is_span_of(span, blocks[number])
}

// The schedule has each block whose times are known, with those times, and nothing else. Blocks
// that are in order stay as they are, even those that start together.
pub spec fn is_schedule_of(schedule: Schedule, blocks: [Block]) -> Bool {
  Schedule { spans, blocks: numbers } = schedule
  spans.size == numbers.size <= blocks.size
    and (every i, number in numbers { is_entry_of(spans[i], number, blocks) })
    and (every number, block in blocks {
      if has_known_times(block, blocks.size == 1) {
        any kept in numbers { kept == number }
      }
    })
    and if is_in_order(blocks) {
      numbers.size == blocks.size and every i, number in numbers { number == i }
    }
}

// A channel's only block may leave out its times, and then lasts as long as its object. It gets a
// span of no length, which overruns only if it starts too late.
fn span_of(block: Block, is_alone: Bool) -> Span? {
  claim (result is not none) == has_known_times(block, is_alone)
  claim if result is some(span) { is_span_of(span, block) }

  match (block.times.start, block.times.duration) {
    (:given(start), :given(duration)) => Span(start, duration)
    (:absent, :given(duration)) if is_alone => Span(Seconds.of(0), duration)
    (_, :absent) if is_alone => Span(try block.times.start_or_zero(), Seconds.of(0))
    else => none
  }
}

fn starts_rise(timed: [(Span, Size)]) -> Bool {
  claim result == every i in 1..timed.size { not is_before(timed[i].0.start, timed[i - 1].0.start) }

  for i in 1..timed.size {
    if timed[i].0.start.compare(timed[i - 1].0.start) < 0 { return false }
  }

  true
}

// Each block whose times are known, as its span and its position, in the order of the file.
fn timed_blocks(blocks: [Block]) -> List<(Span, Size)> {
  claim result.size <= blocks.size
  claim every entry in result { is_entry_of(entry.0, entry.1, blocks) }
  claim every number, block in blocks {
    if has_known_times(block, blocks.size == 1) {
      any entry in result { entry.1 == number }
    }
  }

  claim if every block in blocks { block.times.is_complete() } {
    result.size == blocks.size and every i, entry in result { entry.1 == i }
  }

  var timed = List<(Span, Size)>()
  for number, block in blocks {
    if span_of(block, blocks.size == 1) is some(span) { timed.push((span, number)) }
  }

  timed
}

pub fn Schedule.new(channel: Definition) -> Schedule {
  claim is_schedule_of(result, channel.blocks)

  var timed = timed_blocks(channel.blocks)

  // No proof covers the order that the sort gives, so only a channel with an error depends on it.
  if not starts_rise(timed) { timed.sort_with((a, b) => a.0.start.compare(b.0.start) < 0) }

  spec sorted = timed
  var schedule = Schedule { spans: [], blocks: [] }
  for at, (span, number) in take timed {
    invariant schedule.spans == sorted[..at].map(entry => entry.0)
    invariant schedule.blocks == sorted[..at].map(entry => entry.1)

    schedule.spans.push(span)
    schedule.blocks.push(number)
  }

  schedule
}

pub spec fn are_schedules_of(found: Map<Key, Schedule>, catalog: Catalog) -> Bool {
  (every key, schedule in found {
    catalog.get(key) is some(channel) and is_schedule_of(schedule, channel.blocks)
  })
    and every owner in catalog.definitions {
      if owner.key.kind is :channel and catalog.get(owner.key) is not none { found.has(owner.key) }
    }
}

// The schedule of each channel that isn't ambiguous.
pub fn schedules(catalog: Catalog) -> Map<Key, Schedule> {
  claim are_schedules_of(result, catalog)

  var found = Map<Key, Schedule>()
  for Definition { key, .. } in catalog.definitions {
    if key.kind is :channel and catalog.get(key) is some(channel) { found[key] = Schedule(channel) }
  }

  found
}

pub spec fn are_readable(blocks: [Block]) -> Bool {
  every block in blocks { block.times.is_readable() }
}

// Whether `later` starts exactly where `earlier` ends.
spec fn touches(earlier: Block, later: Block) -> Bool {
  earlier.times.start is :given(start)
    and earlier.times.duration is :given(duration)
    and later.times.start is :given(next)
    and later.times.duration is :given(_)
    and is_sum(start, duration, next)
}

pub spec fn all_touch(blocks: [Block]) -> Bool {
  every i in 1..blocks.size { touches(blocks[i - 1], blocks[i]) }
}

fn check_as_written(blocks: [Block], edit problems: List<Problem>) {
  claim if blocks.size > 1 and are_readable(blocks) {
    has_error(problems) == (has_error(old problems) or not is_in_order(blocks))
  }

  claim if blocks.size <= 1 { problems == old problems }

  for number, block in blocks {
    if blocks.size > 1 and (block.times.start is :absent or block.times.duration is :absent) {
      problems.push(
        block.at.error(
          "{block.id} needs an rtime and a duration, since its channel has several blocks"
        )
      )
    }

    if number > 0
        and blocks[number - 1].times.start is :given(previous)
        and block.times.start is :given(start)
        and start.compare(previous) < 0 {
      problems.push(
        block.at.error("{block.id} is out of order: it starts before {blocks[number - 1].id}")
      )
    }
  }
}

// Whether the block just before this one in the file has unknown times, and so may fill a gap.
fn follows_untimed(blocks: [Block], number: Size) -> Bool {
  proved require number < blocks.size

  number > 0 and span_of(blocks[number - 1], false) is none
}

// Every overlap is an error, and so is every gap that no untimed block could fill.
spec fn is_misfit(blocks: [Block], number: Int, seam: Seam) -> Bool {
  match seam.fit {
    :touch => false
    :gap(_) => not (0 < number <= blocks.size) or blocks[number - 1].times.is_complete()
    :overlap(_) => true
  }
}

fn seam_problem(blocks: [Block], schedule: Schedule, later: Size, seam: Seam) -> Problem? {
  proved require is_schedule_of(schedule, blocks), seam.earlier < later < schedule.blocks.size
  claim (result is not none) == is_misfit(blocks, schedule.blocks[later], seam)
  claim if result is some(problem) {
    problem.at == blocks[schedule.blocks[later]].at and problem.severity is :error
  }

  claim if result is some(problem) and seam.fit is :gap(size) {
    problem.message.starts_with("gap of {length_text(size)}: ")
  }

  claim if result is some(problem) and seam.fit is :overlap(size) {
    problem.message.starts_with("overlap of {length_text(size)}: ")
  }

  (what, size) = match seam.fit {
    :touch => return none
    :gap(_) if follows_untimed(blocks, schedule.blocks[later]) => return none
    :gap(size) => ("gap", size)
    :overlap(size) => ("overlap", size)
  }

  block = blocks[schedule.blocks[later]]
  ends = "{blocks[schedule.blocks[seam.earlier]].id} ends at {time_text(schedule.spans[seam.earlier].end)}"
  starts = "{block.id} starts at {time_text(schedule.spans[later].start)}"
  block.at.error("{what} of {length_text(size)}: {ends}, and {starts}")
}

fn late_start_problem(blocks: [Block], schedule: Schedule) -> Problem? {
  proved require is_schedule_of(schedule, blocks)
  claim if blocks.size > 0 and is_in_order(blocks) and blocks[0].times.start is :given(start) {
    (result is not none) == (start.count.value() > 0)
  }

  number = try schedule.blocks.first()
  if follows_untimed(blocks, number) { return none }
  size = try schedule.spans[0].start.excess_over(Seconds.of(0))
  blocks[number].at.warning(
    "gap of {length_text(size)} before the first block, {blocks[number].id}"
  )
}

// There's an error at each block that misfits, so one misfit doesn't hide another. And there's some
// error unless the blocks all touch.
pub spec fn reports_misfits(found: [Problem], blocks: [Block]) -> Bool {
  (has_error(found) or all_touch(blocks) or not are_readable(blocks)) and any schedule: Schedule {
    is_schedule_of(schedule, blocks) and any seams: List<Seam> {
      are_seams_of(seams, schedule.spans) and every i, seam in seams {
        if is_misfit(blocks, schedule.blocks[i + 1], seam) {
          has_error_at(found, blocks[schedule.blocks[i + 1]].at)
        }
      }
    }
  }
}

fn problems(channel: Definition, schedule: Schedule) -> List<Problem> {
  proved require is_schedule_of(schedule, channel.blocks)

  // A channel passes just if each block starts exactly where the one before it ends. An unreadable
  // time got its error as it was read.
  claim if are_readable(channel.blocks) { has_error(result) == not all_touch(channel.blocks) }

  claim reports_misfits(result, channel.blocks)

  var found = List<Problem>()
  check_as_written(channel.blocks, edit found)
  if late_start_problem(channel.blocks, schedule) is some(problem) { found.push(problem) }
  seams = timeline.seams(schedule.spans)
  spec had_error = has_error(found)
  for index, seam in seams {
    invariant has_error(found)
      == (had_error
        or any i in 0..index { is_misfit(channel.blocks, schedule.blocks[i + 1], seams[i]) })
    invariant every i in 0..index {
      if is_misfit(channel.blocks, schedule.blocks[i + 1], seams[i]) {
        has_error_at(found, channel.blocks[schedule.blocks[i + 1]].at)
      }
    }

    if seam_problem(channel.blocks, schedule, index + 1, seam) is some(problem) {
      found.push(problem)
    }
  }

  proof touching_blocks_are_in_order(channel.blocks)
  proof spans_touch_as_blocks_do(schedule, channel.blocks)
  proof seams_touch_just_if_spans_do(seams, schedule.spans, schedule.spans.size)
  found
}

// Whether `found` has all the problems of each channel that isn't ambiguous.
pub spec fn reports_channels(found: [Problem], catalog: Catalog) -> Bool {
  every key: Key {
    if key.kind is :channel and catalog.get(key) is some(channel) {
      reports_misfits(found, channel.blocks)
    }
  }
}

pub fn all_problems(catalog: Catalog, schedules: Map<Key, Schedule>) -> List<Problem> {
  proved require are_schedules_of(schedules, catalog)
  claim reports_channels(result, catalog)

  var found = List<Problem>()
  for key, schedule in schedules {
    invariant every done, _ in schedules {
      if not _rest.has(done) and catalog.get(done) is some(checked) {
        reports_misfits(found, checked.blocks)
      }
    }

    channel = catalog.get(key) else panic("an ambiguous channel has no schedule")
    found.append(problems(channel, schedule))
  }

  found
}

proof fn touching_blocks_are_in_order(blocks: [Block]) {
  claim if blocks.size > 1 and all_touch(blocks) { is_in_order(blocks) }
}

proof fn spans_touch_as_blocks_do(schedule: Schedule, blocks: [Block]) {
  require is_schedule_of(schedule, blocks)
  claim if is_in_order(blocks) {
    touch_until(schedule.spans, blocks.size) == all_touch(blocks)
  }

  if is_in_order(blocks) {
    prove every i in 1..blocks.size {
      touches(blocks[i - 1], blocks[i])
        == is_same(schedule.spans[i - 1].end, schedule.spans[i].start)
    } by {
      if blocks[i - 1].times.duration is :given(duration) {
        sums_agree(
          schedule.spans[i - 1].start,
          duration,
          schedule.spans[i - 1].end,
          schedule.spans[i].start,
        )
      }
    }
  }
}
