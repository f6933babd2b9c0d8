// Proves that a track carries the same whether its definitions are in the mix or in the common
// file.
import ./adm {
  Definition, Key, is_like_itself, like_definitions_name_the_same, likeness_is_transitive,
}
import ./catalog { Catalog, all_are_like, has_one_like, is_drawn_from, is_referrer }
import ./routes { carries, format_carries, is_settled }

// Whether each definition of `key` in one list has its like in the other.
pub spec fn agree_on(one: [Definition], two: [Definition], key: Key) -> Bool {
  opaque

  (every definition in one {
    if definition.key == key { has_one_like(two, definition) }
  })
    and every definition in two {
      if definition.key == key { has_one_like(one, definition) }
    }
}

// Whether the two lists give `key` the same meaning and the same references.
pub spec fn read_alike(one: [Definition], two: [Definition], key: Key) -> Bool {
  is_settled(one, key) == is_settled(two, key) and every target: Key {
    is_referrer(one, key, target) == is_referrer(two, key, target)
  }
}

proof fn settled_carries_over(one: [Definition], two: [Definition], key: Key) {
  require agree_on(one, two, key)
  claim if is_settled(one, key) { is_settled(two, key) }

  model = one.first_where(found => found.key == key and all_are_like(one, found)) else return
  twin = two.first_where(found => found.is_like(model)) else return
  prove every other in two {
    if other.key == key { twin.is_like(other) }
  } by {
    if one.first_where(found => found.is_like(other)) is some(copied) {
      likeness_is_transitive(model, copied, other)
      likeness_is_transitive(twin, model, other)  // So the twin is a model for the second list.
    }
  }
}

proof fn references_carry_over(one: [Definition], two: [Definition], key: Key, target: Key) {
  require agree_on(one, two, key)
  claim if is_referrer(one, key, target) { is_referrer(two, key, target) }

  owner = one.first_where(found => found.key == key and found.names(target)) else return
  twin = two.first_where(found => found.is_like(owner)) else return
  like_definitions_name_the_same(twin, owner)
}

pub proof fn agreeing_lists_read_alike(one: [Definition], two: [Definition], key: Key) {
  require agree_on(one, two, key)
  claim read_alike(one, two, key)

  settled_carries_over(one, two, key)  // Each fact is shown in one direction, and then the other.
  settled_carries_over(two, one, key)
  prove every target: Key {
    is_referrer(one, key, target) == is_referrer(two, key, target)
  } by {
    references_carry_over(one, two, key, target)
    references_carry_over(two, one, key, target)  // The other direction.
  }
}

// Whether one of the definitions has this ID, or refers to it.
pub spec fn mentions(definitions: [Definition], key: Key) -> Bool {
  any definition in definitions { definition.key == key or definition.names(key) }
}

// Whether `kept` says all that `all` does about the IDs that it mentions.
pub spec fn stands_for(kept: [Definition], all: [Definition]) -> Bool {
  (every key: Key {
    if mentions(kept, key) { read_alike(kept, all, key) }
  })
    and every format: Key {
      every stream: Key {
        if format.kind is :track_format and stream.kind is :stream and is_settled(kept, format) {
          is_referrer(kept, stream, format) == is_referrer(all, stream, format)
        }
      }
    }
}

proof fn kept_definitions_agree(
  kept: [Definition],
  mix: [Definition],
  common: [Definition],
  key: Key,
) {
  require is_drawn_from(kept, mix, common), mentions(kept, key)
  claim agree_on(kept, mix + common, key)

  prove every definition in mix { has_one_like(kept, definition) }
}

pub proof fn kept_stands_for_both(kept: [Definition], mix: [Definition], common: [Definition]) {
  require is_drawn_from(kept, mix, common)
  claim stands_for(kept, mix + common)

  prove every key: Key {
    if mentions(kept, key) { read_alike(kept, mix + common, key) }
  } by {
    kept_definitions_agree(kept, mix, common, key)
    agreeing_lists_read_alike(kept, mix + common, key)
  }
}

proof fn routes_agree(kept: [Definition], all: [Definition], track: Key, channel: Key) {
  require stands_for(kept, all), mentions(kept, track)
  claim carries(kept, track, channel) == carries(all, track, channel)
  claim if carries(kept, track, channel) { mentions(kept, channel) }

  prove read_alike(kept, all, track)
  prove every format: Key {
    if format.kind is :track_format and is_referrer(kept, track, format) {
      format_carries(kept, format, channel) == format_carries(all, format, channel)
        and if format_carries(kept, format, channel) { mentions(kept, channel) }
    }
  }
}

// Leaving out the common definitions that aren't used changes nothing for a track.
pub proof fn both_files_count(
  kept: [Definition],
  mix: [Definition],
  common: [Definition],
  track: Key,
  channel: Key,
) {
  require is_drawn_from(kept, mix, common), mentions(kept, track)
  claim carries(kept, track, channel) == carries(mix + common, track, channel)

  kept_stands_for_both(kept, mix, common)
  routes_agree(kept, mix + common, track, channel)
}

// Whether the lists have the same definitions, apart from their names, places, order and repeats.
spec fn have_the_same(one: [Definition], two: [Definition]) -> Bool {
  (every definition in one { has_one_like(two, definition) })
    and every definition in two { has_one_like(one, definition) }
}

proof fn same_definitions_carry_the_same(
  one: [Definition],
  two: [Definition],
  track: Key,
  channel: Key,
) {
  require have_the_same(one, two), mentions(one, track)
  claim carries(one, track, channel) == carries(two, track, channel)

  prove every key: Key { read_alike(one, two, key) } by { agreeing_lists_read_alike(one, two, key) }

  routes_agree(one, two, track, channel)
}

proof fn kept_definition_has_a_twin(
  kept: [Definition],
  mix: [Definition],
  common: [Definition],
  own: Definition,
) {
  require is_drawn_from(kept, mix, common), has_one_like(mix + common, own)
  claim if mentions(kept, own.key) { has_one_like(kept, own) }

  if not mentions(kept, own.key) { return }
  written = (mix + common).first_where(found => found.is_like(own)) else return
  twin = kept.first_where(found => found.is_like(written)) else return
  likeness_is_transitive(twin, written, own)
}

proof fn model_is_like_its_twins(kept: [Definition], model: Definition, own: Definition) {
  require all_are_like(kept, model), has_one_like(kept, own), model.key == own.key
  claim model.is_like(own)

  twin = kept.first_where(found => found.is_like(own)) else return
  likeness_is_transitive(model, twin, own)
}

// The same definitions may be split between a mix and its common file in two ways. Then a track of
// both mixes is unresolved in each, or carries the same channel, with the same blocks.
pub proof fn the_split_is_ignored(
  mix: List<Definition>,
  common: List<Definition>,
  other_mix: List<Definition>,
  other_common: List<Definition>,
  with_rows: List<Key>,
  track: Key,
  channel: Key,
) {
  require adm.are_own(mix), adm.are_own(other_mix)
  require have_the_same(mix + common, other_mix + other_common)
  require mentions(mix, track), mentions(other_mix, track)
  claim if Catalog(mix, common, with_rows) returns one
      and Catalog(other_mix, other_common, with_rows) returns two {
    carries(one.definitions, track, channel) == carries(two.definitions, track, channel)
      and if one.get(channel) is some(first) and two.get(channel) is some(second) {
        first.is_like(second)
      }
  }

  if Catalog(mix, common, with_rows) returns one
      and Catalog(other_mix, other_common, with_rows) returns two {
    both_files_count(one.definitions, mix, common, track, channel)
    both_files_count(two.definitions, other_mix, other_common, track, channel)
    same_definitions_carry_the_same(mix + common, other_mix + other_common, track, channel)
    if one.get(channel) is some(first) and two.get(channel) is some(second) {
      kept_definition_has_a_twin(one.definitions, mix, common, second)
      model_is_like_its_twins(one.definitions, first, second)
    }
  }
}
