// All the definitions that a mix can refer to, found by their IDs.
import graph
import ./adm { Definition, Key, Kind, are_own }
import ./problem { Problem, has_all, has_error }
import ./repeats { Repeat }

// If an ID is defined twice in different ways, neither is preferred.
data Entry {
  first: Size,
  is_ambiguous: Bool = false,
  copy_line: Int? = none,  // Where the common file has the definition, if the mix repeats it.
}

pub type Catalog {
  pub readonly definitions: List<Definition> = [],
  pub readonly conflicts: List<Problem> = [],      // Those between an ID's definitions.
  pub readonly copy_problems: List<Problem> = [],  // Those of common copies, which aren't kept.
  entries: Map<Key, Entry> = Map(),
  referrers_by_key: Map<(Key, Kind), Set<Key>> = Map(),
}
  claim every definition in @definitions { @entries.has(definition.key) }
  claim every key, entry in @entries {
    entry.first < @definitions.size
      and @definitions[entry.first].key == key
      and entry.is_ambiguous != all_are_like(@definitions, @definitions[entry.first])
      and if entry.is_ambiguous { has_error(@conflicts) }
  }
  claim is_index_of(@referrers_by_key, @definitions)

pub spec fn is_defined(definitions: [Definition], key: Key) -> Bool {
  any definition in definitions { definition.key == key }
}

// Whether each of the definitions that has the same ID as `model` means the same too.
pub spec fn all_are_like(definitions: [Definition], model: Definition) -> Bool {
  every other in definitions {
    if other.key == model.key { model.is_like(other) }
  }
}

pub spec fn is_referrer(definitions: [Definition], owner: Key, target: Key) -> Bool {
  any definition in definitions { definition.key == owner and definition.names(target) }
}

spec fn is_listed(index: Map<(Key, Kind), Set<Key>>, owner: Key, target: Key, kind: Kind) -> Bool {
  index.get((target, kind)) is some(owners) and owners.has(owner)
}

spec fn is_index_of(index: Map<(Key, Kind), Set<Key>>, definitions: [Definition]) -> Bool {
  every owner: Key {
    every target: Key {
      every kind: Kind {
        is_listed(index, owner, target, kind)
          == (owner.kind == kind and is_referrer(definitions, owner, target))
      }
    }
  }
}

pub spec fn is_among(definitions: [Definition], wanted: Definition) -> Bool {
  any definition in definitions { identical(definition, wanted) }
}

pub spec fn has_one_like(definitions: [Definition], wanted: Definition) -> Bool {
  any definition in definitions { definition.is_like(wanted) }
}

// Whether `user` can't be understood without `other`.
pub spec fn depends_on(user: Definition, other: Definition) -> Bool {
  user.key == other.key
    or (any link in user.references { link.target == other.key })
    or user.key.kind is :track_format and other.key.kind is :stream and other.names(user.key)
}

// All of the mix is kept, nothing is made up, and nothing that's kept depends on what's left out.
pub spec fn is_drawn_from(kept: [Definition], mix: [Definition], common: [Definition]) -> Bool {
  (every definition in mix { is_among(kept, definition) })
    and (every definition in kept { is_among(mix, definition) or is_among(common, definition) })
    and every user in kept {
      every other in common {
        if depends_on(user, other) { has_one_like(kept, other) }
      }
    }
}

// Covers each definition of an ID that's in use, even a copy that isn't kept.
pub spec fn reports_unknown_names(
  problems: [Problem],
  kept: [Definition],
  all: [Definition],
) -> Bool {
  every definition in all {
    if is_defined(kept, definition.key) { has_all(problems, definition.unknown_names) }
  }
}

// An error in any definition of an ID that's in use fails the mix, even in a copy that isn't kept.
pub spec fn hides_no_error(problems: [Problem], kept: [Definition], all: [Definition]) -> Bool {
  every definition in all {
    if is_defined(kept, definition.key) and has_error(definition.problems) { has_error(problems) }
  }
}

pub spec fn Catalog.has_unknown_names_of(self, definition: Definition) -> Bool {
  is_among(@definitions, definition) or has_all(@copy_problems, definition.unknown_names)
}

pub spec fn Catalog.has_an_error(self) -> Bool {
  has_error(@conflicts)
    or has_error(@copy_problems)
    or any definition in @definitions { has_error(definition.problems) }
}

// Holds the mix's definitions and the common ones that it uses, which are then treated alike. The
// other common ones are left out, so that they can't add to the report. The UIDs in `with_rows`
// count as used.
pub fn Catalog.new(
  take mix: List<Definition>,
  take common: List<Definition>,
  with_rows: List<Key>,
) -> Catalog {
  proved require are_own(mix)
  claim is_drawn_from(result.definitions, old mix, old common)
  claim every definition in old common {
    if is_defined(result.definitions, definition.key) { result.has_unknown_names_of(definition) }
  }

  claim every definition in old common {
    if with_rows.has(definition.key) { is_defined(result.definitions, definition.key) }
  }

  claim every definition in old common {
    if is_defined(result.definitions, definition.key) and has_error(definition.problems) {
      result.has_an_error()
    }
  }

  used = keys_in_use(mix, common, with_rows)
  var catalog = Catalog {}
  for at, definition in take mix {
    invariant identical(catalog.definitions, (old mix)[..at])

    catalog.add(definition)
  }

  for at, definition in take common {
    invariant every kept in catalog.definitions {
      is_among(old mix, kept) or is_among(old common, kept) and used.has(kept.key)
    }

    invariant every done in (old common)[..at] {
      if used.has(done.key) { has_one_like(catalog.definitions, done) }
    }

    invariant every done in (old common)[..at] {
      if used.has(done.key) { catalog.has_unknown_names_of(done) }
    }

    invariant every done in (old common)[..at] {
      if used.has(done.key) and has_error(done.problems) { catalog.has_an_error() }
    }

    if used.has(definition.key) { catalog.add(definition) }
  }

  catalog
}

spec fn is_need(needs: Map<Key, List<Key>>, user: Key, needed: Key) -> Bool {
  needs.get(user) is some(keys) and keys.has(needed)
}

spec fn has_needs_of(needs: Map<Key, List<Key>>, definition: Definition) -> Bool {
  (every link in definition.references { is_need(needs, definition.key, link.target) })
    and every format: Key {
      if definition.key.kind is :stream
          and format.kind is :track_format
          and definition.names(format) {
        is_need(needs, format, definition.key)
      }
    }
}

fn add_needs(edit needs: Map<Key, List<Key>>, definition: Definition) {
  claim has_needs_of(needs, definition)
  claim every user: Key {
    every needed: Key {
      if is_need(old needs, user, needed) { is_need(needs, user, needed) }
    }
  }

  needs.get_or_insert(definition.key, []).append(definition.references.map(link => link.target))

  // A track format needs its stream even if only the stream names the other.
  if definition.key.kind is :stream {
    spec before = needs
    formats = definition.targets(:track_format)
    for at, format in formats {
      invariant every user: Key {
        every needed: Key {
          if is_need(before, user, needed) { is_need(needs, user, needed) }
        }
      }

      invariant every done in formats[..at] { is_need(needs, done, definition.key) }

      needs.get_or_insert(format, []).push(definition.key)
    }
  }
}

fn keys_in_use(mix: [Definition], common: [Definition], with_rows: [Key]) -> Set<Key> {
  claim every user in mix {
    every other in common {
      if depends_on(user, other) { result.has(other.key) }
    }
  }

  claim every user in common {
    every other in common {
      if result.has(user.key) and depends_on(user, other) { result.has(other.key) }
    }
  }

  claim every key in with_rows { result.has(key) }

  var needs = Map<Key, List<Key>>()
  for at, definition in common {
    invariant every done in common[..at] { has_needs_of(needs, done) }

    add_needs(edit needs, definition)
  }

  named = mix.flat_map(definition => definition.references.map(link => link.target))
  graph.reachable(
    mix.map(definition => definition.key) + named + with_rows,
    key => needs.get(key) else [],
  )
}

fn Catalog.add(edit self, take definition: Definition) {
  claim identical(@definitions, old @definitions + [definition])
    or identical(@definitions, old @definitions) and definition.at.source is :common
  claim has_one_like(@definitions, definition)
  claim if has_error(definition.problems) or (old self).has_an_error() { @has_an_error() }
  claim @has_unknown_names_of(definition) and has_all(@copy_problems, old @copy_problems)

  proof adm.is_like_itself(definition)
  if edit @entries.get(definition.key) is some(entry) {
    first = @definitions[entry.first]
    repeat = Repeat.of(first, definition)
    @conflicts.append(repeat.conflicts(first, definition, entry.copy_line))
    match take repeat {
      :different => entry.is_ambiguous = true
      :duplicate => {}
      :common_copy(reported) => {
        if entry.copy_line is none { entry.copy_line = definition.at.line }
        @copy_problems.append(reported)
        return
      }
    }
  } else {
    @entries[definition.key] = Entry { first: @definitions.size }
  }

  list_as_referrer(edit @referrers_by_key, definition)
  @definitions.push(definition)
}

fn list_as_referrer(edit index: Map<(Key, Kind), Set<Key>>, definition: Definition) {
  claim every owner: Key {
    every target: Key {
      every kind: Kind {
        is_listed(index, owner, target, kind)
          == (is_listed(old index, owner, target, kind)
            or owner == definition.key and owner.kind == kind and definition.names(target))
      }
    }
  }

  for at, link in definition.references {
    invariant every owner: Key {
      every target: Key {
        every kind: Kind {
          is_listed(index, owner, target, kind)
            == (is_listed(old index, owner, target, kind)
              or owner == definition.key
                and owner.kind == kind
                and any done in definition.references[..at] {
                  done.target == target and not done.is_complement
                })
        }
      }
    }

    if not link.is_complement {
      index.get_or_insert((link.target, definition.key.kind), Set()).add(definition.key)
    }
  }
}

pub fn Catalog.defines(self, key: Key) -> Bool {
  claim result == is_defined(@definitions, key)

  @entries.has(key)
}

// The position of the ID's first definition.
pub fn Catalog.position(self, key: Key) -> Size? { @entries.get(key)?.first }

// Returns none if the ID isn't defined, or is ambiguous.
pub fn Catalog.get(self, key: Key) -> read Definition? {
  from self
  claim if result is some(found) {
    found.key == key and is_among(@definitions, found) and all_are_like(@definitions, found)
  }

  claim if result is none {
    every definition in @definitions {
      if definition.key == key {
        not all_are_like(@definitions, definition) and has_error(@conflicts)
      }
    }
  }

  entry = try @entries.get(key)
  spec first = @definitions[entry.first]
  prove every definition in @definitions {
    if definition.key == key and all_are_like(@definitions, definition) {
      all_are_like(@definitions, first)
    }
  } by {
    any_copy_is_a_model(@definitions, definition, first)
  }

  if entry.is_ambiguous { none } else { @definitions[entry.first] }
}

pub proof fn any_copy_is_a_model(definitions: [Definition], model: Definition, twin: Definition) {
  claim if all_are_like(definitions, model) and model.is_like(twin) {
    all_are_like(definitions, twin)
  }

  if all_are_like(definitions, model) and model.is_like(twin) {
    adm.likeness_is_mutual(model, twin)
    prove every other in definitions {
      if other.key == twin.key { twin.is_like(other) }
    } by {
      adm.likeness_is_transitive(twin, model, other)
    }
  }
}

pub proof fn model_speaks_for_all(definitions: [Definition], model: Definition) {
  require is_among(definitions, model), all_are_like(definitions, model)
  claim every target: Key {
    model.names(target) == is_referrer(definitions, model.key, target)
  }
}

// The definitions of one kind that refer to `key`, each once.
pub fn Catalog.referrers(self, key: Key, kind: Kind) -> List<Key> {
  claim every owner: Key {
    result.has(owner) == (owner.kind == kind and is_referrer(@definitions, owner, key))
  }

  @referrers_by_key.get((key, kind))?.keys() else []
}

// Takes a step up from `keys`. The way stops at an ambiguous ID, since only one of its definitions
// may hold what led to it.
pub fn Catalog.holders_of(self, keys: [Key], kind: Kind) -> List<Key> {
  keys.filter(key => @get(key) is not none).flat_map(key => @referrers(key, kind))
}
