// Checks that the blocks of each channel that an object plays end when the object does.
import ./adm { Definition, Key }
import ./block { Block }
import ./catalog { Catalog }
import ./chain
import ./channel_timing {
  Schedule, are_schedules_of, has_known_times, is_in_order, is_schedule_of, is_span_of,
}
import ./containment { Containment }
import ./nesting { Nesting, is_nesting_of }
import ./packs { Layout, are_layouts_of, is_way_down }
import ./problem { Problem, has_error_at }
import ./routes { carries }
import ./seconds { Seconds, is_before, is_sum }
import ./timecode { length_text, time_text }
import ./timeline { Span }

spec fn is_in_pack(all: [Definition], pack: Key, channel: Key) -> Bool {
  any path: List<Key> {
    is_way_down(all, path) and path[0] == pack and path[path.size - 1] == channel
  }
}

// Whether the channel is in one of the object's packs, or one of its tracks carries it.
pub spec fn plays(all: [Definition], object: Definition, channel: Key) -> Bool {
  any inner: Key {
    object.names(inner)
      and (inner.kind is :pack and is_in_pack(all, inner, channel)
        or inner.kind is :track and carries(all, inner, channel))
  }
}

fn channels_of(catalog: Catalog, layouts: Map<Key, Layout>, object: Definition) -> Set<Key> {
  proved require are_layouts_of(layouts, catalog.definitions)
  claim every channel: Key {
    if plays(catalog.definitions, object, channel) { result.has(channel) }
  }

  var channels = Set<Key>()
  own_packs = object.targets(:pack)
  for at, pack in own_packs {
    invariant every done in own_packs[..at] {
      every channel: Key {
        if is_in_pack(catalog.definitions, done, channel) { channels.has(channel) }
      }
    }

    layout = packs.layout_in(layouts, pack)

    // Without this step, the proof needs the longer search.
    prove every channel: Key {
      if is_in_pack(catalog.definitions, pack, channel) { layout.channels.has(channel) }
    }

    for channel, _ in layout.channels { channels.add(channel) }
  }

  tracks = object.targets(:track)
  for at, track in tracks {
    invariant every done in tracks[..at] {
      every channel: Key {
        if carries(catalog.definitions, done, channel) { channels.has(channel) }
      }
    }

    channels.add(chain.channel_of(catalog, track) catch _ { continue })  // That has its own error.
  }

  channels
}

// Whether the block's own times put its end after `length`.
spec fn overruns(block: Block, is_alone: Bool, length: Seconds) -> Bool {
  has_known_times(block, is_alone) and every span: Span {
    if is_span_of(span, block) { is_before(length, span.end) }
  }
}

// If any of the blocks overruns `length`, there's an error at one that does.
pub spec fn reports_overrun(problems: [Problem], blocks: [Block], length: Seconds) -> Bool {
  if any block in blocks { overruns(block, blocks.size == 1, length) } {
    any block in blocks {
      has_error_at(problems, block.at)
        and any span: Span { is_span_of(span, block) and is_before(length, span.end) }
    }
  }
}

fn overrun_problem(
  object: Key,
  length: Seconds,
  channel: Definition,
  schedule: Schedule,
) -> Problem? {
  proved require is_schedule_of(schedule, channel.blocks)
  claim (result is not none) == any span in schedule.spans { is_before(length, span.end) }
  claim if result is some(problem) {
    problem.severity is :error and any i, span in schedule.spans {
      problem.at == channel.blocks[schedule.blocks[i]].at
        and is_before(length, span.end)
        and any excess: Seconds {
          is_sum(length, excess, span.end)
            and problem.message.starts_with("overrun of {length_text(excess)}: ")
        }
    }
  }

  found = try timeline.overrun(schedule.spans, length)
  block = channel.blocks[schedule.blocks[found.first]]
  verb = if block.times.duration is :absent { "starts" } else { "ends" }
  var message = "overrun of {length_text(found.excess)}: {block.id} {verb} at "
  message.add(
    "{time_text(schedule.spans[found.first].end)}, but {object.id} lasts {length_text(length)}"
  )
  if found.count > 1 { message.add(" ({found.count} blocks overrun it)") }
  block.at.error(message)
}

fn early_end_problem(
  object: Key,
  length: Seconds,
  channel: Definition,
  schedule: Schedule,
) -> Problem? {
  proved require is_schedule_of(schedule, channel.blocks)
  claim if result is not none {
    every span in schedule.spans { is_before(span.end, length) }
  }

  claim if channel.blocks.size > 0
      and is_in_order(channel.blocks)
      and every span in schedule.spans { is_before(span.end, length) } {
    result is not none
  }

  if channel.blocks.any(block => block.times.duration is :absent) { return none }
  if schedule.spans.size < channel.blocks.size { return none }

  last = try timeline.last_to_end(schedule.spans)
  size = try length.excess_over(schedule.spans[last].end)

  block = channel.blocks[schedule.blocks[last]]
  block.at.warning(
    "gap of {length_text(size)} from the end of {block.id} to the end of {object.id}"
  )
}

fn channel_problem(
  catalog: Catalog,
  schedules: Map<Key, Schedule>,
  object: Key,
  length: Seconds,
  channel_key: Key,
) -> Problem? {
  proved require are_schedules_of(schedules, catalog)
  claim if catalog.get(channel_key) is some(channel) {
    reports_overrun(if result is some(problem) { [problem] } else { [] }, channel.blocks, length)
  }

  channel = try catalog.get(channel_key)
  schedule = schedules.get(channel_key) else panic("each channel has a schedule")
  overrun_problem(object, length, channel, schedule)
    else early_end_problem(object, length, channel, schedule)
}

pub spec fn reports_overruns(
  problems: [Problem],
  catalog: Catalog,
  object: Definition,
  length: Seconds,
) -> Bool {
  every key: Key {
    if plays(catalog.definitions, object, key) and catalog.get(key) is some(channel) {
      reports_overrun(problems, channel.blocks, length)
    }
  }
}

fn block_problems(
  catalog: Catalog,
  layouts: Map<Key, Layout>,
  schedules: Map<Key, Schedule>,
  object: Definition,
  length: Seconds,
) -> List<Problem> {
  proved require are_layouts_of(layouts, catalog.definitions), are_schedules_of(schedules, catalog)
  claim reports_overruns(result, catalog, object, length)

  var found = List<Problem>()
  keys = channels_of(catalog, layouts, object).keys()
  for at, key in keys {
    invariant every done in keys[..at] {
      if catalog.get(done) is some(channel) { reports_overrun(found, channel.blocks, length) }
    }

    if channel_problem(catalog, schedules, object.key, length, key) is some(problem) {
      found.push(problem)
    }
  }

  found
}

pub spec fn reports_stated_overruns(problems: [Problem], catalog: Catalog) -> Bool {
  every key: Key {
    if key.kind is :object
        and catalog.get(key) is some(object)
        and object.times.duration is :given(length) {
      reports_overruns(problems, catalog, object, length)
    }
  }
}

pub fn problems(
  catalog: Catalog,
  nesting: Nesting,
  containment: Containment,
  layouts: Map<Key, Layout>,
  schedules: Map<Key, Schedule>,
) -> List<Problem> {
  proved require is_nesting_of(nesting, catalog.definitions)
  proved require are_layouts_of(layouts, catalog.definitions), are_schedules_of(schedules, catalog)
  claim reports_stated_overruns(result, catalog)

  var found = List<Problem>()
  for at, key in nesting.outermost_first {
    invariant every done in nesting.outermost_first[..at] {
      if done.kind is :object
          and catalog.get(done) is some(checked)
          and checked.times.duration is :given(stated) {
        reports_overruns(found, catalog, checked, stated)
      }
    }

    if key.kind is not :object { continue }
    object = catalog.get(key) else continue
    length = containment.length_of(object) else continue
    found.append(block_problems(catalog, layouts, schedules, object, length))
  }

  found
}
