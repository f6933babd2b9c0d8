// Finds the unknown names where times and blocks are written, since a misspelled one isn't read and
// could hide an overrun.
import ./problem { Location, Problem }
import ./xml

pub const programme_attributes: List<Text> = [
  "audioProgrammeID", "audioProgrammeName", "audioProgrammeLanguage", "start", "end",
  "maxDuckingDepth",
]

pub const object_attributes: List<Text> = [
  "audioObjectID", "audioObjectName", "start", "duration", "dialogue", "importance", "interact",
  "disableDucking",
]

pub const block_attributes: List<Text> = [
  "audioBlockFormatID", "rtime", "duration", "lstart", "lduration", "initializeBlock",
]

const channel_elements: List<Text> = ["audioBlockFormat", "frequency"]

// These are surely meant to be read, in any case and any place. Another name may be a vendor's.
const timing_names: List<Text> = ["start", "end", "duration", "rtime", "audioBlockFormat"]

fn unknown(owner: Str, noun: Str, name: Str, at: Location) -> Problem {
  message = "{owner} has the unknown {noun} {name}"
  is_timing = timing_names.any(timing => timing.equals_no_case_ascii(name))
  if is_timing { at.error(message) } else { at.warning(message) }
}

fn is_foreign(attribute: Str) -> Bool {
  (prefix, rest) = attribute.cut(':')
  attribute == "xmlns" or not prefix.is_empty() and rest is not none
}

pub fn unknown_attributes(tag: xml.Tag, known: [Text], owner: Str, at: Location) -> List<Problem> {
  tag.attributes.filter_map(attribute => {
    if known.any(name => name == attribute.name) or is_foreign(attribute.name) { return none }
    unknown(owner, "attribute", attribute.name, at)
  })
}

// `tag` is directly in a loudspeaker channel or an object channel.
pub fn unknown_element(tag: xml.Tag, channel: Str, at: Location) -> Problem? {
  if channel_elements.any(name => name == tag.name) { return none }
  unknown(channel, "element", tag.name, at)
}
