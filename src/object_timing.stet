// Checks that an object lies within what contains it, and that its blocks lie within it. Every
// object's start is measured from the start of the programme, even if it's nested.
import ./adm { Definition, Key }
import ./catalog { Catalog }
import ./chain
import ./channel_timing { Schedule }
import ./nesting { Nesting }
import ./packs { Layout }
import ./problem { Problem }
import ./seconds { Seconds }
import ./timecode { length_text, time_text }
import ./timeline

// When something has to be over, and the programme or object whose times say so.
data End { time: Seconds, owner: Key }

fn stated_end(object: Definition) -> End? {
  :given(duration) = object.times.duration else return none
  End { time: (try object.times.start_or_zero()).plus(duration), owner: object.key }
}

fn programme_ends(catalog: Catalog, object: Key) -> List<End> {
  programmes =
    catalog.referrers(object, :content).flat_map(content => catalog.referrers(content, :programme))
  programmes.filter_map(key => {
    :given(length) = (try catalog.get(key)).times.duration else return none
    End { time: length, owner: key }
  })
}

fn earliest(ends: [End]) -> End? {
  var first = try ends.first()
  for end in ends {
    order = end.time.compare(first.time)
    if order < 0 or order == 0 and end.owner.id < first.owner.id { first = end }
  }

  first
}

fn check_start(object: Definition, parent: Definition) -> Problem? {
  early = try (try parent.times.start_or_zero()).excess_over(try object.times.start_or_zero())
  object.at.error(
    "{object.key.id} starts {length_text(early)} before {parent.key.id}, which contains it"
  )
}

fn check_end(object: Definition, limit: End) -> Problem? {
  (verb, time) = if stated_end(object) is some(end) {
    ("ends", end.time)
  } else {
    ("starts", try object.times.start_or_zero())
  }

  late = try time.excess_over(limit.time)
  object.at.error(
    "{object.key.id} {verb} {length_text(late)} after the end of {limit.owner.id}, which contains it"
  )
}

// Returns the end of each object that has one. An object with no duration lasts until the first of
// the objects and programmes around it ends.
fn check_nesting(
  catalog: Catalog,
  nesting: Nesting,
  edit problems: List<Problem>,
) -> Map<Key, End> {
  var ends = Map<Key, End>()
  for key in nesting.outermost_first {
    if key.kind is not :object { continue }
    object = catalog.get(key) else continue

    // On a circle, there's no telling which object is the outer one.
    parents = if nesting.circular.has(key) { [] } else { catalog.referrers(key, :object) }
    problems.append(parents.filter_map(parent => check_start(object, try catalog.get(parent))))

    limit = earliest(parents.filter_map(parent => ends.get(parent)) + programme_ends(catalog, key))
    if limit is some(outer) and check_end(object, outer) is some(problem) { problems.push(problem) }

    end = if object.times.duration is :absent { limit } else { stated_end(object) }
    if end is some(known) { ends[key] = known }
  }

  ends
}

// Returns none if the length is unknown, or the object starts after its end.
fn length_of(object: Definition, ends: Map<Key, End>) -> Seconds? {
  if object.times.duration is :given(duration) { return duration }
  (try ends.get(object.key)).time.since(try object.times.start_or_zero())
}

// The channels in the object's packs, and any others that its tracks carry.
fn channels_of(catalog: Catalog, layouts: Map<Key, Layout>, object: Definition) -> Set<Key> {
  var channels = Set<Key>()
  for pack in object.targets(:pack) { channels.add_all(layouts[pack].channels) }
  for track in object.targets(:track) {
    channels.add(chain.channel_of(catalog, track) catch _ { continue })  // That has its own error.
  }

  channels
}

fn overrun_problem(
  object: Key,
  length: Seconds,
  channel: Definition,
  schedule: Schedule,
) -> Problem? {
  found = try timeline.overrun(schedule.spans, length)
  block = channel.blocks[schedule.blocks[found.first]]
  verb = if block.times.duration is :absent { "starts" } else { "ends" }
  var message = "overrun of {length_text(found.excess)}: {block.id} {verb} at "
  message.add(
    "{time_text(schedule.spans[found.first].end)}, but {object.id} lasts {length_text(length)}"
  )
  if found.count > 1 { message.add(" ({found.count} blocks overrun it)") }
  block.at.error(message)
}

fn early_end_problem(
  object: Key,
  length: Seconds,
  channel: Definition,
  schedule: Schedule,
) -> Problem? {
  if channel.blocks.any(block => block.times.duration is :absent) { return none }
  if schedule.spans.size < channel.blocks.size { return none }

  last = try timeline.last_to_end(schedule.spans)
  size = try length.excess_over(schedule.spans[last].end)
  block = channel.blocks[schedule.blocks[last]]
  block.at.warning(
    "gap of {length_text(size)} from the end of {block.id} to the end of {object.id}"
  )
}

pub fn problems(
  catalog: Catalog,
  nesting: Nesting,
  layouts: Map<Key, Layout>,
  schedules: Map<Key, Schedule>,
) -> List<Problem> {
  var found = List<Problem>()
  ends = check_nesting(catalog, nesting, edit found)
  for key in nesting.outermost_first {
    if key.kind is not :object { continue }
    object = catalog.get(key) else continue
    length = length_of(object, ends) else continue
    for channel_key in channels_of(catalog, layouts, object) {
      channel = catalog.get(channel_key) else continue
      schedule = schedules[channel_key]
      problem = overrun_problem(key, length, channel, schedule)
        else early_end_problem(key, length, channel, schedule)
        else continue
      found.push(problem)
    }
  }

  found
}
