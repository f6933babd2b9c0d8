// Checks that the blocks of a channel follow each other exactly.
import ./adm { Definition, Key }
import ./block { Block }
import ./catalog { Catalog }
import ./problem { Problem }
import ./seconds { Seconds }
import ./timecode { length_text, time_text }
import ./timeline { Seam, Span }

// The blocks whose times are known, in order of their starts. `blocks` has the position of each
// span's block in its channel.
pub data Schedule { spans: List<Span>, blocks: List<Size> }

// A channel's only block may leave out its times, and then lasts as long as its object. It gets a
// span of no length, which overruns only if it starts too late.
fn span_of(block: Block, is_alone: Bool) -> Span? {
  match (block.times.start, block.times.duration) {
    (:given(start), :given(duration)) => Span(start, duration)
    (:absent, :given(duration)) if is_alone => Span(Seconds.of(0), duration)
    (_, :absent) if is_alone => Span(try block.times.start_or_zero(), Seconds.of(0))
    else => none
  }
}

pub fn Schedule.new(channel: Definition) -> Schedule {
  var timed = List<(Span, Size)>()
  for number, block in channel.blocks {
    if span_of(block, channel.blocks.size == 1) is some(span) { timed.push((span, number)) }
  }

  timed.sort_with((a, b) => a.0.start.compare(b.0.start) < 0)
  var schedule = Schedule { spans: [], blocks: [] }
  for (span, number) in take timed {
    schedule.spans.push(span)
    schedule.blocks.push(number)
  }

  schedule
}

// The schedule of each channel that isn't ambiguous.
pub fn schedules(catalog: Catalog) -> Map<Key, Schedule> {
  var found = Map<Key, Schedule>()
  for Definition { key, .. } in catalog.definitions {
    if key.kind is :channel and catalog.get(key) is some(channel) { found[key] = Schedule(channel) }
  }

  found
}

fn check_as_written(blocks: [Block], edit problems: List<Problem>) {
  for number, block in blocks {
    if blocks.size > 1 and (block.times.start is :absent or block.times.duration is :absent) {
      problems.push(
        block.at.error(
          "{block.id} needs an rtime and a duration, since its channel has several blocks"
        )
      )
    }

    if number > 0
        and blocks[number - 1].times.start is :given(previous)
        and block.times.start is :given(start)
        and start.compare(previous) < 0 {
      problems.push(
        block.at.error("{block.id} is out of order: it starts before {blocks[number - 1].id}")
      )
    }
  }
}

// Whether the block just before this one in the file has unknown times, and so may fill a gap.
fn follows_untimed(blocks: [Block], number: Size) -> Bool {
  number > 0 and span_of(blocks[number - 1], false) is none
}

fn seam_problem(blocks: [Block], schedule: Schedule, later: Size, seam: Seam) -> Problem? {
  (what, size) = match seam.fit {
    :touch => return none
    :gap(_) if follows_untimed(blocks, schedule.blocks[later]) => return none
    :gap(size) => ("gap", size)
    :overlap(size) => ("overlap", size)
  }

  block = blocks[schedule.blocks[later]]
  ends = "{blocks[schedule.blocks[seam.earlier]].id} ends at {time_text(schedule.spans[seam.earlier].end)}"
  starts = "{block.id} starts at {time_text(schedule.spans[later].start)}"
  block.at.error("{what} of {length_text(size)}: {ends}, and {starts}")
}

fn late_start_problem(blocks: [Block], schedule: Schedule) -> Problem? {
  number = try schedule.blocks.first()
  if follows_untimed(blocks, number) { return none }
  size = try schedule.spans[0].start.excess_over(Seconds.of(0))
  blocks[number].at.warning(
    "gap of {length_text(size)} before the first block, {blocks[number].id}"
  )
}

pub fn problems(channel: Definition, schedule: Schedule) -> List<Problem> {
  var found = List<Problem>()
  check_as_written(channel.blocks, edit found)
  if late_start_problem(channel.blocks, schedule) is some(problem) { found.push(problem) }
  for index, seam in timeline.seams(schedule.spans) {
    if seam_problem(channel.blocks, schedule, index + 1, seam) is some(problem) {
      found.push(problem)
    }
  }

  found
}
