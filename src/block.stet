// Reads an audioBlockFormat of a loudspeaker channel or an object channel.
import ./format_type { FormatType }
import ./position { Coordinate, Position }
import ./problem { Location, Problem, has_error }
import ./times { Times }
import ./unread
import ./xml

pub data Block {
  id: Text,
  at: Location,
  times: Times,  // The start is measured from that of the object.
  speakers: List<Text> = [],
  position: Position? = none,  // None if it's absent or unusable.
}

pub spec fn Block.is_like(self, other: Block) -> Bool {
  @speakers == other.speakers and @position == other.position and @times.is_like(other.times)
}

pub fn Block.means_the_same_as(self, other: Block) -> Bool {
  claim result == @is_like(other)

  @speakers == other.speakers
    and @position == other.position
    and @times.means_the_same_as(other.times)
}

// What a block's child elements say. The others, such as gain and width, only affect rendering.
data Children {
  speakers: List<Text> = [],
  coordinates: List<Coordinate> = [],
  cartesian: Text = "0",
}

fn read_children(
  edit reader: xml.Reader,
  block_at: Location,
  edit problems: List<Problem>,
) -> Children {
  claim if succeeds { reader.work_left() <= (old reader).work_left() }
  claim if has_error(old problems) { has_error(problems) }

  var children = Children {}
  while reader.next_child() is some(tag) {
    decreases reader.work_left()

    match tag.name {
      "speakerLabel" => children.speakers.push(reader.text())
      "cartesian" => children.cartesian = reader.text()
      "position" => children.coordinates.push(Coordinate {
        axis: tag.attribute("coordinate") else "",
        value: reader.text(),
        is_bound: tag.attribute("bound") is not none,
        at: Location.of(block_at.source, tag.at),
      })
      else => unread.skip(edit reader, tag, block_at.source, edit problems)
    }
  }

  children
}

// Reads the rest of the element that has just been opened.
pub fn read(
  edit reader: xml.Reader,
  tag: xml.Tag,
  id: Str,
  at: Location,
  channel_type: FormatType,
  edit problems: List<Problem>,
) -> Block {
  claim if succeeds { reader.work_left() <= (old reader).work_left() }
  claim if has_error(old problems) { has_error(problems) }
  claim if succeeds { result.times.is_readable() or has_error(problems) }

  children = read_children(edit reader, at, edit problems)
  var block = Block {
    id,
    at,
    times: times.read(tag, "rtime", id, at, edit problems),
    speakers: children.speakers,
  }

  if channel_type is :speakers
      and children.coordinates.is_empty()
      and not block.speakers.is_empty() {
    problems.push(at.warning("{id} has a speakerLabel but no position"))
    return block
  }

  place = position.of(id, at, children.coordinates, edit problems) catch problem {
    problems.push(problem)
    return block
  }

  if channel_type is :objects and place.is_polar() == (children.cartesian is "1" | "true") {
    problems.push(at.warning("the coordinates of {id} don't match its cartesian flag"))
  }

  block.position = place
  block
}

fn Block.place(self, channel_type: FormatType) -> Text {
  place = @position?.describe() else "an unknown position"
  if channel_type is :speakers and not @speakers.is_empty() {
    "{@speakers.join(" or ")} at {place}"
  } else {
    place
  }
}

// Sums up a channel's blocks in a line.
pub fn describe(blocks: [Block], channel_type: FormatType) -> Text {
  if not channel_type.is_covered { return "{channel_type.title} audio, which isn't checked" }

  noun = if channel_type is :speakers { "loudspeaker" } else { "object" }
  first = blocks.first() else return "{noun} with no blocks"
  count = if blocks.size > 1 { ", in {blocks.size} blocks" } else { "" }
  if blocks.all(other => other.speakers == first.speakers and other.position == first.position) {
    return "{noun}{count}: {first.place(channel_type)}"
  }

  "moving {noun}{count}: from {first.place(channel_type)} to {blocks[blocks.size - 1].place(channel_type)}"
}
