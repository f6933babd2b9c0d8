// Gives each UID the references in its rows, so that every check treats them as its own.
import ./adm { Definition, Key, Reference, are_own, hide_no_time }
import ./catalog { is_defined }
import ./mix_files { Files }
import ./track_table { Row, TrackTable, rows_name }

// Whether `done` is `written` with what its rows name, and with no other change.
pub spec fn is_completed(done: Definition, written: Definition, table: TrackTable) -> Bool {
  identical(done, Definition { ..written, references: done.references })
    and (table.rows.has(written.key) or done.references == written.references)
    and (every link in written.references { done.references.has(link) })
    and every target: Key {
      done.names(target) == (written.names(target) or table.names(written.key, target))
    }
}

pub spec fn are_completed(done: [Definition], written: [Definition], table: TrackTable) -> Bool {
  done.size == written.size and every at, one in done { is_completed(one, written[at], table) }
}

// Whether `bare` has one empty definition for each UID that only the table knows, and no other.
pub spec fn are_bare(bare: [Definition], written: Files, table: TrackTable) -> Bool {
  (every key: Key {
    is_defined(bare, key)
      == (table.rows.has(key)
        and not is_defined(written.mix.definitions, key)
        and not is_defined(written.common_definitions(), key))
  })
    and are_own(bare)
    and every one in bare {
      identical(one, Definition { key: one.key, name: "", at: one.at })
    }
}

pub spec fn is_completion(done: Files, written: Files, table: TrackTable) -> Bool {
  done.mix.strays == written.mix.strays
    and done.common?.strays == written.common?.strays
    and are_completed(done.common_definitions(), written.common_definitions(), table)
    and any bare: List<Definition> {
      are_bare(bare, written, table)
        and are_completed(done.mix.definitions, written.mix.definitions + bare, table)
    }
}

pub spec fn define_the_uids_of(files: Files, table: TrackTable) -> Bool {
  every track, _ in table.rows {
    is_defined(files.mix.definitions, track) or is_defined(files.common_definitions(), track)
  }
}

// Repeating a reference in a row adds nothing, or a pack would count as two.
fn add_references(edit definition: Definition, rows: [Row]) {
  claim identical(definition, Definition { ..old definition, references: definition.references })
  claim every link in old definition.references { definition.references.has(link) }
  claim every target: Key {
    definition.names(target) == ((old definition).names(target) or rows_name(rows, target))
  }

  var named =
    Set.of(definition.references.filter(link => not link.is_complement).map(link => link.target))
  links = rows.flat_map(row => row.references)
  for number, Reference { target, at, .. } in links {
    invariant every key: Key { named.has(key) == definition.names(key) }
    invariant every key: Key {
      named.has(key)
        == ((old definition).names(key) or any done in links[..number] { done.target == key })
    }

    if named.has(target) { continue }
    named.add(target)
    definition.references.push(Reference { target, at })
  }
}

fn complete_each(edit definitions: List<Definition>, table: TrackTable) {
  claim are_completed(definitions, old definitions, table)

  for at, edit definition in definitions {
    invariant every i in 0..at { is_completed(definitions[i], (old definitions)[i], table) }
    invariant every i in at..definitions.size { identical(definitions[i], (old definitions)[i]) }

    if table.rows.get(definition.key) is some(rows) { add_references(edit definition, rows) }
  }
}

fn tracks_in(definitions: [Definition]) -> List<Key> {
  claim every key: Key {
    result.has(key) == (key.kind is :track and is_defined(definitions, key))
  }

  definitions.map(definition => definition.key).filter(key => key.kind is :track)
}

// A UID that neither file defines is defined at its first row.
fn bare_definitions(files: Files, table: TrackTable) -> List<Definition> {
  claim are_bare(result, files, table)

  defined = Set.of(tracks_in(files.mix.definitions) + tracks_in(files.common_definitions()))
  table.rows.keys()
    .filter(key => not defined.has(key))
    .map(key => Definition { key, name: "", at: table.rows[key][0].at })
}

// Every copy of a UID is completed, so that copies which agree still do.
pub fn completed(take files: Files, table: TrackTable?) -> Files {
  claim if table is some(given) {
    is_completion(result, old files, given)
  } else {
    identical(result, old files)
  }

  claim if table is some(given) { define_the_uids_of(result, given) }
  claim if are_own(old files.mix.definitions) { are_own(result.mix.definitions) }
  claim if hide_no_time(old files.mix.definitions) { hide_no_time(result.mix.definitions) }
  claim if hide_no_time((old files).common_definitions()) {
    hide_no_time(result.common_definitions())
  }

  given = table else return files
  bare = bare_definitions(files, given)
  files.mix.definitions.append(bare)
  complete_each(edit files.mix.definitions, given)
  if edit files.common is some(common) { complete_each(edit common.definitions, given) }
  files
}
