// Passes over the elements that this program doesn't read. A definition or a block among them is
// out of place, and gets an error, since none of the checks will see it.
import ./adm { Kind }
import ./problem { Location, Problem, Source, has_error }
import ./xml

// The element that a definition or a block has to be directly in.
fn home_of(element: Str) -> Str? {
  if element == "audioBlockFormat" { return Kind.channel.element }
  if Kind.all.any(kind => kind.element == element) { "audioFormatExtended" } else { none }
}

// Closes the element that has just been opened, with an error that answers for all that's in it.
pub fn reject(edit reader: xml.Reader, at: Location, why: Str, edit problems: List<Problem>) {
  claim if succeeds { reader.work_left() <= (old reader).work_left() }
  claim has_error(problems)

  problems.push(at.error(why))
  reader.skip()
}

// Rejects the element that has just been opened if it's a definition or a block, and returns
// whether it did. Otherwise the element stays open.
pub fn reject_misplaced(
  edit reader: xml.Reader,
  tag: xml.Tag,
  source: Source,
  edit problems: List<Problem>,
) -> Bool {
  claim if succeeds { reader.work_left() <= (old reader).work_left() }
  claim if has_error(old problems) { has_error(problems) }

  home = home_of(tag.name) else return false
  why = "this {tag.name} isn't read, since it has to be directly in {home}"
  reject(edit reader, Location.of(source, tag.at), why, edit problems)
  true
}

// Closes the innermost open element, and ignores what's left in it.
pub fn skip_children(edit reader: xml.Reader, source: Source, edit problems: List<Problem>) {
  claim if succeeds { reader.work_left() <= (old reader).work_left() }
  claim if has_error(old problems) { has_error(problems) }

  depth = reader.depth()
  while reader.depth() >= depth {
    decreases reader.work_left()

    tag = reader.next_child() else continue
    _ = reject_misplaced(edit reader, tag, source, edit problems)
  }
}

// Ignores the element that has just been opened.
pub fn skip(edit reader: xml.Reader, tag: xml.Tag, source: Source, edit problems: List<Problem>) {
  claim if succeeds { reader.work_left() <= (old reader).work_left() }
  claim if has_error(old problems) { has_error(problems) }

  if not reject_misplaced(edit reader, tag, source, edit problems) {
    skip_children(edit reader, source, edit problems)
  }
}
