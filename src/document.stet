// Reads the definitions in an ADM file. Their references aren't followed here.
import ./adm { Definition, Key, Kind, Reference, are_from, block_id_form, hide_no_time }
import ./block { Block }
import ./encoding
import ./format_type
import ./problem { Location, Problem, Source }
import ./spelling
import ./times
import ./unread
import ./xml

pub data Document {
  at: Location,  // That of its audioFormatExtended.
  definitions: List<Definition> = [],
  strays: List<Problem> = [],  // The problems that belong to no definition, and so always count.
}

pub spec fn are_read_from(definitions: [Definition], source: Source) -> Bool {
  are_from(definitions, source) and hide_no_time(definitions)
}

// Valid elements that are outside the core, and so are passed over without a warning.
const other_top_elements: List<Text> = ["profileList", "tagList"]

const other_references: List<Text> = [
  "alternativeValueSetIDRef", "encodePackFormatIDRef", "decodePackFormatIDRef",
  "inputPackFormatIDRef", "outputPackFormatIDRef",
]

fn looks_like_reference(element: Str) -> Bool {
  element.ends_with("Ref") and element.starts_with("audio")
    or element.lower_ascii().ends_with("idref")
}

fn read_block(edit reader: xml.Reader, tag: xml.Tag, at: Location, edit channel: Definition) {
  claim if succeeds { reader.work_left() <= (old reader).work_left() }
  claim if succeeds and (old channel).hides_no_time() { channel.hides_no_time() }

  channel_type = channel.covered_type()
    else return unread.skip_children(edit reader, at.source, edit channel.problems)

  id = adm.canonical_id(tag.attribute("audioBlockFormatID")?.trim() else "")
  name = if id.is_empty() { "a block of {channel.key.id}" } else { id }
  if id.is_empty() {
    channel.problems.push(at.error("{name} has no audioBlockFormatID"))
  } else if not adm.has_form(id, block_id_form) {
    channel.problems.push(
      at.error("the ID {id} should have the form {block_id_form}, in hexadecimal")
    )
  } else if channel.key.id.strip_prefix("AC_") != id[3..11] {
    channel.problems.push(at.warning("{id} isn't numbered after its channel {channel.key.id}"))
  }

  channel.unknown_names.append(
    spelling.unknown_attributes(tag, spelling.block_attributes, name, at)
  )
  channel.blocks.push(block.read(edit reader, tag, name, at, channel_type, edit channel.problems))
}

fn check_blocks(edit channel: Definition) {
  claim if (old channel).hides_no_time() { channel.hides_no_time() }

  if channel.covered_type() is not none and channel.blocks.is_empty() {
    channel.problems.push(channel.at.error("{channel.key.id} has no audioBlockFormat"))
  }

  var first_lines = Map<Str, Int>()
  for Block { id, at, .. } in channel.blocks {
    if first_lines.get(id) is some(line) {
      channel.problems.push(at.already_defined(id, line))
    } else if adm.has_form(id, block_id_form) {
      first_lines[id] = at.line
    }
  }
}

fn read_child(edit reader: xml.Reader, tag: xml.Tag, edit owner: Definition) {
  claim if succeeds { reader.work_left() <= (old reader).work_left() }
  claim if succeeds and (old owner).hides_no_time() { owner.hides_no_time() }

  at = Location.of(owner.at.source, tag.at)
  if owner.key.kind is :channel and tag.name == "audioBlockFormat" {
    return read_block(edit reader, tag, at, edit owner)
  }

  kind = adm.referenced_kind(owner.key.kind, tag.name) else {
    if unread.reject_misplaced(edit reader, tag, at.source, edit owner.problems) { return }
    if looks_like_reference(tag.name) and not other_references.any(name => name == tag.name) {
      owner.problems.push(
        at.error("{tag.name} isn't a reference that {owner.key.kind.element} can have")
      )
    } else if owner.key.kind is :channel
        and owner.covered_type() is not none
        and spelling.unknown_element(tag, owner.key.id, at) is some(problem) {
      owner.unknown_names.push(problem)
    }

    return unread.skip_children(edit reader, at.source, edit owner.problems)
  }

  target = Key { kind, id: adm.canonical_id(reader.text()) }
  if kind is :track and target.id == adm.silent_track_id {
    owner.silent_tracks += 1
  } else {
    is_complement = tag.name == "audioComplementaryObjectIDRef"
    owner.references.push(Reference { target, at, is_complement })
  }
}

// Starts a definition from its element's attributes.
fn definition_of(tag: xml.Tag, key: Key, at: Location) -> Definition {
  claim result.at == at and result.hides_no_time()

  name_attribute = "{key.kind.element}Name"
  name = tag.attribute(name_attribute)
  var problems = List<Problem>()
  if name is none and key.kind is not :track {
    problems.push(at.warning("{key.id} has no {name_attribute}"))
  }

  if not adm.has_form(key.id, key.kind.id_form) {
    problems.push(
      at.error("the ID {key.id} should have the form {key.kind.id_form}, in hexadecimal")
    )
  } else if key.id == adm.silent_track_id {
    problems.push(at.error("{key.id} stands for silence, and can't be defined"))
  }

  var definition = Definition { key, name: name else "", at, problems }
  match key.kind {
    :programme => {
      definition.times = times.read_programme(tag, key.id, at, edit definition.problems)
      definition.unknown_names =
        spelling.unknown_attributes(tag, spelling.programme_attributes, key.id, at)
    }
    :object => {
      definition.times = times.read(tag, "start", key.id, at, edit definition.problems)
      definition.unknown_names =
        spelling.unknown_attributes(tag, spelling.object_attributes, key.id, at)
    }
    :pack | :channel => {
      (label, title) = (tag.attribute("typeLabel"), tag.attribute("typeDefinition"))
      definition.format_type = format_type.read(key.id, label, title, at, edit definition.problems)
    }
    :content | :stream | :track_format | :track => {}
  }

  definition
}

// PCM holds one channel, so a PCM stream that names only a pack has lost a reference.
fn is_coded(tag: xml.Tag, stream: Definition) -> Bool {
  is_pcm = tag.attribute("formatLabel") == "0001" or tag.attribute("formatDefinition") == "PCM"
  not is_pcm and stream.refers_to(:pack) and not stream.refers_to(:channel)
}

fn Document.read_element(edit self, edit reader: xml.Reader, tag: xml.Tag, at: Location) {
  claim if succeeds { reader.work_left() <= (old reader).work_left() }
  claim if are_read_from(old @definitions, at.source) { are_read_from(@definitions, at.source) }

  kind = Kind.all.first_where(candidate => candidate.element == tag.name) else {
    if unread.reject_misplaced(edit reader, tag, at.source, edit @strays) { return }
    if at.source is :mix and not other_top_elements.any(name => name == tag.name) {
      @strays.push(at.warning("{tag.name} isn't an ADM element, and is ignored"))
    }

    return unread.skip_children(edit reader, at.source, edit @strays)
  }

  id = tag.attribute(kind.id_attribute)?.trim() else ""
  if id.is_empty() {
    var errors = List<Problem>()
    unread.reject(edit reader, at, "this {kind.element} has no {kind.id_attribute}", edit errors)

    // No mix can use a common definition that has no ID, so it isn't checked.
    if at.source is :mix { @strays.append(errors) }
    return
  }

  var definition = definition_of(tag, Key { kind, id: adm.canonical_id(id) }, at)
  while reader.next_child() is some(child) {
    decreases reader.work_left()

    read_child(edit reader, child, edit definition)
  }

  if kind is :channel { check_blocks(edit definition) }
  if kind is :stream { definition.is_coded = is_coded(tag, definition) }
  @definitions.push(definition)
}

// The definitions are in audioFormatExtended, which may be the root or have any wrapper around it.
fn read_text(text: Str, source: Source) -> Document {
  claim if succeeds { are_read_from(result.definitions, source) }

  file_start = Location.of(source, xml.Position {})
  var reader = xml.Reader(text), document = Document { at: file_start }, is_found = false
  var next: xml.Tag? = reader.root()
  loop {
    decreases reader.work_left()

    if next is some(tag) and tag.name == "audioFormatExtended" {
      document.at = Location.of(source, tag.at)
      if is_found {
        fail document.at.error("a file can have only one {tag.name}")
      }

      is_found = true
      while reader.next_child() is some(child) {
        decreases reader.work_left()

        document.read_element(edit reader, child, Location.of(source, child.at))
      }
    } else if next is some(tag) {
      _ = unread.reject_misplaced(edit reader, tag, source, edit document.strays)
    }

    if reader.is_done() { break }
    next = reader.next_child()
  }

  reader.finish()
  if not is_found {
    fail file_start.error("this isn't ADM, since it has no audioFormatExtended")
  }

  document
}

// Fails with a Problem if the file isn't well-formed XML, or doesn't hold one ADM description.
pub fn read(bytes: [u8], source: Source) -> Document {
  claim terminates
  claim if fails problem { problem.severity is :error }
  claim if succeeds { are_read_from(result.definitions, source) }

  read_text(encoding.decode(bytes), source) catch xml.XmlError(e) {
    fail Location.of(source, e.at).error(e.message)
  }
}
