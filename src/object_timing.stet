// Checks that an object lies within what contains it, and that its blocks lie within it. Every
// object's start is measured from the start of the programme, even if it's nested.
import ./adm { Definition, Key }
import ./block { Block }
import ./catalog { Catalog }
import ./chain
import ./channel_timing {
  Schedule, are_schedules_of, has_known_times, is_in_order, is_schedule_of, is_span_of,
}
import ./nesting { Nesting, is_nesting_of }
import ./packs { Layout, are_layouts_of, is_way_down }
import ./problem { Problem, has_error_at }
import ./routes { carries }
import ./seconds { Seconds, is_before, is_sum, order_is_transitive }
import ./timecode { length_text, time_text }
import ./timeline { Span }

// When something has to be over, and the programme or object whose times say so.
data End { time: Seconds, owner: Key }

fn programme_ends(catalog: Catalog, object: Key) -> List<End> {
  programmes = catalog.holders_of(catalog.referrers(object, :content), :programme)
  programmes.filter_map(key => {
    :given(length) = (try catalog.get(key)).times.duration else return none
    End { time: length, owner: key }
  })
}

fn earliest(ends: [End]) -> End? {
  claim (result is none) == ends.is_empty()
  claim if result is some(found) {
    ends.has(found) and every end in ends { not is_before(end.time, found.time) }
  }

  var first = try ends.first()
  for at, end in ends {
    order = end.time.compare(first.time)
    if order < 0 or order == 0 and end.owner.id < first.owner.id {
      prove every done in ends[..at] { not is_before(done.time, end.time) } by {
        order_is_transitive(end.time, first.time, done.time)
      }

      first = end
    }
  }

  first
}

fn check_start(object: Definition, parent: Definition) -> Problem? {
  claim if object.times.start_or_zero() is some(start)
      and parent.times.start_or_zero() is some(limit) {
    (result is not none) == is_before(start, limit)
  }

  claim if result is some(problem) { problem.at == object.at and problem.severity is :error }

  early = try (try parent.times.start_or_zero()).excess_over(try object.times.start_or_zero())
  object.at.error(
    "{object.key.id} starts {length_text(early)} before {parent.key.id}, which contains it"
  )
}

fn check_end(object: Definition, limit: End) -> Problem? {
  claim if object.times.end() is some(end) { (result is not none) == is_before(limit.time, end) }

  claim if object.times.duration is :absent and object.times.start_or_zero() is some(start) {
    (result is not none) == is_before(limit.time, start)
  }

  claim if result is some(problem) { problem.at == object.at and problem.severity is :error }

  (verb, time) = if object.times.end() is some(end) {
    ("ends", end)
  } else {
    ("starts", try object.times.start_or_zero())
  }

  late = try time.excess_over(limit.time)
  object.at.error(
    "{object.key.id} {verb} {length_text(late)} after the end of {limit.owner.id}, which contains it"
  )
}

// Returns the end of each object that has one. An object with no duration lasts until the first of
// the objects and programmes around it ends.
fn check_nesting(
  catalog: Catalog,
  nesting: Nesting,
  edit problems: List<Problem>,
) -> Map<Key, End> {
  var ends = Map<Key, End>()
  for key in nesting.outermost_first {
    if key.kind is not :object { continue }
    object = catalog.get(key) else continue

    parents = nesting.parents_of(catalog, key)
    problems.append(parents.filter_map(parent => check_start(object, try catalog.get(parent))))

    limit = earliest(parents.filter_map(parent => ends.get(parent)) + programme_ends(catalog, key))
    if limit is some(outer) and check_end(object, outer) is some(problem) { problems.push(problem) }

    if object.times.end() is some(time) {
      ends[key] = End { time, owner: key }
    } else if object.times.duration is :absent and limit is some(inherited) {
      ends[key] = inherited
    }
  }

  ends
}

// Returns none if the length is unknown, or the object starts after its end.
fn length_of(object: Definition, ends: Map<Key, End>) -> Seconds? {
  if object.times.duration is :given(duration) { return duration }
  (try ends.get(object.key)).time.since(try object.times.start_or_zero())
}

spec fn is_in_pack(all: [Definition], pack: Key, channel: Key) -> Bool {
  any path: List<Key> {
    is_way_down(all, path) and path[0] == pack and path[path.size - 1] == channel
  }
}

// Whether the channel is in one of the object's packs, or one of its tracks carries it.
pub spec fn plays(all: [Definition], object: Definition, channel: Key) -> Bool {
  any inner: Key {
    object.names(inner)
      and (inner.kind is :pack and is_in_pack(all, inner, channel)
        or inner.kind is :track and carries(all, inner, channel))
  }
}

fn channels_of(catalog: Catalog, layouts: Map<Key, Layout>, object: Definition) -> Set<Key> {
  proved require are_layouts_of(layouts, catalog.definitions)
  claim every channel: Key {
    if plays(catalog.definitions, object, channel) { result.has(channel) }
  }

  var channels = Set<Key>()
  own_packs = object.targets(:pack)
  for at, pack in own_packs {
    invariant every done in own_packs[..at] {
      every channel: Key {
        if is_in_pack(catalog.definitions, done, channel) { channels.has(channel) }
      }
    }

    layout = packs.layout_in(layouts, pack)

    // Without this step, the proof needs the longer search.
    prove every channel: Key {
      if is_in_pack(catalog.definitions, pack, channel) { layout.channels.has(channel) }
    }

    channels.add_all(layout.channels)
  }

  spec from_packs = channels
  tracks = object.targets(:track)
  for at, track in tracks {
    invariant every channel in from_packs { channels.has(channel) }
    invariant every done in tracks[..at] {
      every channel: Key {
        if carries(catalog.definitions, done, channel) { channels.has(channel) }
      }
    }

    channels.add(chain.channel_of(catalog, track) catch _ { continue })  // That has its own error.
  }

  channels
}

// Whether the block's own times put its end after `length`.
spec fn overruns(block: Block, is_alone: Bool, length: Seconds) -> Bool {
  has_known_times(block, is_alone) and every span: Span {
    if is_span_of(span, block) { is_before(length, span.end) }
  }
}

// If any of the blocks overruns `length`, there's an error at one that does.
pub spec fn reports_overrun(problems: [Problem], blocks: [Block], length: Seconds) -> Bool {
  if any block in blocks { overruns(block, blocks.size == 1, length) } {
    any block in blocks {
      has_error_at(problems, block.at)
        and any span: Span { is_span_of(span, block) and is_before(length, span.end) }
    }
  }
}

fn overrun_problem(
  object: Key,
  length: Seconds,
  channel: Definition,
  schedule: Schedule,
) -> Problem? {
  proved require is_schedule_of(schedule, channel.blocks)
  claim (result is not none) == any span in schedule.spans { is_before(length, span.end) }
  claim if result is some(problem) {
    problem.severity is :error and any i, span in schedule.spans {
      problem.at == channel.blocks[schedule.blocks[i]].at
        and is_before(length, span.end)
        and any excess: Seconds {
          is_sum(length, excess, span.end)
            and problem.message.starts_with("overrun of {length_text(excess)}: ")
        }
    }
  }

  found = try timeline.overrun(schedule.spans, length)
  block = channel.blocks[schedule.blocks[found.first]]
  verb = if block.times.duration is :absent { "starts" } else { "ends" }
  var message = "overrun of {length_text(found.excess)}: {block.id} {verb} at "
  message.add(
    "{time_text(schedule.spans[found.first].end)}, but {object.id} lasts {length_text(length)}"
  )
  if found.count > 1 { message.add(" ({found.count} blocks overrun it)") }
  block.at.error(message)
}

fn early_end_problem(
  object: Key,
  length: Seconds,
  channel: Definition,
  schedule: Schedule,
) -> Problem? {
  proved require is_schedule_of(schedule, channel.blocks)
  claim if result is not none {
    every span in schedule.spans { is_before(span.end, length) }
  }

  claim if channel.blocks.size > 0
      and is_in_order(channel.blocks)
      and every span in schedule.spans { is_before(span.end, length) } {
    result is not none
  }

  if channel.blocks.any(block => block.times.duration is :absent) { return none }
  if schedule.spans.size < channel.blocks.size { return none }

  last = try timeline.last_to_end(schedule.spans)
  size = try length.excess_over(schedule.spans[last].end)

  block = channel.blocks[schedule.blocks[last]]
  block.at.warning(
    "gap of {length_text(size)} from the end of {block.id} to the end of {object.id}"
  )
}

fn channel_problem(
  catalog: Catalog,
  schedules: Map<Key, Schedule>,
  object: Key,
  length: Seconds,
  channel_key: Key,
) -> Problem? {
  proved require are_schedules_of(schedules, catalog)
  claim if catalog.get(channel_key) is some(channel) {
    reports_overrun(if result is some(problem) { [problem] } else { [] }, channel.blocks, length)
  }

  channel = try catalog.get(channel_key)
  schedule = schedules.get(channel_key) else panic("each channel has a schedule")
  overrun_problem(object, length, channel, schedule)
    else early_end_problem(object, length, channel, schedule)
}

pub spec fn reports_overruns(
  problems: [Problem],
  catalog: Catalog,
  object: Definition,
  length: Seconds,
) -> Bool {
  every key: Key {
    if plays(catalog.definitions, object, key) and catalog.get(key) is some(channel) {
      reports_overrun(problems, channel.blocks, length)
    }
  }
}

fn block_problems(
  catalog: Catalog,
  layouts: Map<Key, Layout>,
  schedules: Map<Key, Schedule>,
  object: Definition,
  length: Seconds,
) -> List<Problem> {
  proved require are_layouts_of(layouts, catalog.definitions), are_schedules_of(schedules, catalog)
  claim reports_overruns(result, catalog, object, length)

  var found = List<Problem>()
  keys = channels_of(catalog, layouts, object).keys()
  for at, key in keys {
    invariant every done in keys[..at] {
      if catalog.get(done) is some(channel) { reports_overrun(found, channel.blocks, length) }
    }

    if channel_problem(catalog, schedules, object.key, length, key) is some(problem) {
      found.push(problem)
    }
  }

  found
}

pub spec fn reports_stated_overruns(problems: [Problem], catalog: Catalog) -> Bool {
  every key: Key {
    if key.kind is :object
        and catalog.get(key) is some(object)
        and object.times.duration is :given(length) {
      reports_overruns(problems, catalog, object, length)
    }
  }
}

pub fn problems(
  catalog: Catalog,
  nesting: Nesting,
  layouts: Map<Key, Layout>,
  schedules: Map<Key, Schedule>,
) -> List<Problem> {
  proved require is_nesting_of(nesting, catalog.definitions)
  proved require are_layouts_of(layouts, catalog.definitions), are_schedules_of(schedules, catalog)
  claim reports_stated_overruns(result, catalog)

  var found = List<Problem>()
  ends = check_nesting(catalog, nesting, edit found)
  for at, key in nesting.outermost_first {
    invariant every done in nesting.outermost_first[..at] {
      if done.kind is :object
          and catalog.get(done) is some(checked)
          and checked.times.duration is :given(stated) {
        reports_overruns(found, catalog, checked, stated)
      }
    }

    if key.kind is not :object { continue }
    object = catalog.get(key) else continue
    length = length_of(object, ends) else continue
    found.append(block_problems(catalog, layouts, schedules, object, length))
  }

  found
}
