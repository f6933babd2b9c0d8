// The type of a pack or a channel, which its label, its definition and its ID each state.
import ./problem { Location, Problem }

pub table FormatType | label: Str | title: Str       | is_covered: Bool {
  speakers           | "0001"     | "DirectSpeakers" | true
  matrix             | "0002"     | "Matrix"         | false
  objects            | "0003"     | "Objects"        | true
  hoa                | "0004"     | "HOA"            | false
  binaural           | "0005"     | "Binaural"       | false
  custom             | "1000"     | "User Custom"    | false
}

// Every label from 1000 to FFFF is for custom types.
fn from_label(label: Str) -> FormatType? {
  if label.size == 4 and (try label.parse_digits(16)) >= 0x1000 { return :custom }
  try FormatType.all.first_where(candidate => candidate.label == label)
}

// Returns none if the statements disagree, or none of them names a type.
pub fn read(
  id: Str,
  label: Str?,
  title: Str?,
  at: Location,
  edit problems: List<Problem>,
) -> FormatType? {
  var stated = List<FormatType>()
  if id.slice(3, 7) is some(digits) and from_label(digits) is some(found) { stated.push(found) }

  if label is some(text) {
    if from_label(text) is some(found) {
      stated.push_unique(found)
    } else {
      problems.push(at.error("{id} has the unknown typeLabel \"{text}\""))
    }
  }

  if title is some(text) {
    if FormatType.all.first_where(candidate => candidate.title == text) is some(found) {
      stated.push_unique(found)
    } else if not stated.has(:custom) {
      problems.push(at.error("{id} has the unknown typeDefinition \"{text}\""))
    }
  }

  if label is none and title is none {
    problems.push(at.error("{id} has no typeLabel or typeDefinition"))
  }

  if stated.size > 1 {
    titles = stated.map(found => found.title).join(" and ")
    problems.push(at.error("the ID, typeLabel and typeDefinition of {id} disagree: {titles}"))
    return none
  }

  agreed = try stated.first()
  if not agreed.is_covered {
    problems.push(at.warning("{id} is of type {agreed.title}, whose own rules aren't checked"))
  }

  agreed
}
