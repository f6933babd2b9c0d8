// Proves that a UID carries the same whether its references are in the XML or in its row.
import ./adm { Definition, Key }
import ./catalog { is_defined, is_referrer }
import ./completion { are_bare, are_completed, is_completion }
import ./either_file { agree_on, agreeing_lists_read_alike, read_alike }
import ./mix_files { Files }
import ./routes { carries, format_carries, is_settled }
import ./track_table { TrackTable }

// Whether the XML or a row has `owner` refer to `target`.
spec fn is_written(written: [Definition], table: TrackTable, owner: Key, target: Key) -> Bool {
  is_referrer(written, owner, target) or table.names(owner, target)
}

proof fn rows_change_only_uids(
  done: [Definition],
  written: [Definition],
  table: TrackTable,
  key: Key,
) {
  require are_completed(done, written, table), key.kind is not :track
  claim agree_on(done, written, key)
}

// Whether `done` reads as the XML does, apart from having the references in the rows as well.
spec fn reads_with_rows(done: [Definition], written: [Definition], table: TrackTable) -> Bool {
  (every owner: Key {
    every target: Key {
      is_referrer(done, owner, target) == is_written(written, table, owner, target)
    }
  })
    and every key: Key {
      if key.kind is not :track { read_alike(done, written, key) }
    }
}

proof fn bare_uids_add_nothing(done: Files, written: Files, table: TrackTable, bare: [Definition]) {
  require are_bare(bare, written, table),
    are_completed(done.common_definitions(), written.common_definitions(), table)
  require are_completed(done.mix.definitions, written.mix.definitions + bare, table)
  claim reads_with_rows(done.all(), written.all(), table)

  own = written.mix.definitions + bare
  prove every owner: Key {
    every target: Key {
      is_referrer(done.all(), owner, target) == is_written(written.all(), table, owner, target)
    }
  }

  prove every key: Key {
    if key.kind is not :track { read_alike(done.all(), written.all(), key) }
  } by {
    rows_change_only_uids(done.mix.definitions, own, table, key)
    parts_agree(
      done.mix.definitions,
      done.common_definitions(),
      written.mix.definitions,
      bare,
      written.common_definitions(),
      key,
    )
    agreeing_lists_read_alike(done.all(), written.all(), key)
  }
}

proof fn parts_agree(
  done_mix: [Definition],
  done_common: [Definition],
  mix: [Definition],
  bare: [Definition],
  common: [Definition],
  key: Key,
) {
  require agree_on(done_mix, mix + bare, key),
    agree_on(done_common, common, key),
    not is_defined(bare, key)
  claim agree_on(done_mix + done_common, mix + common, key)
}

proof fn rows_count_as_written(done: Files, written: Files, table: TrackTable) {
  require is_completion(done, written, table)
  claim reads_with_rows(done.all(), written.all(), table)

  prove every bare: List<Definition> {
    if are_bare(bare, written, table)
        and are_completed(done.mix.definitions, written.mix.definitions + bare, table) {
      reads_with_rows(done.all(), written.all(), table)
    }
  } by {
    bare_uids_add_nothing(done, written, table, bare)
  }
}

proof fn other_uids_are_ignored(one: [Definition], two: [Definition], track: Key, channel: Key) {
  require read_alike(one, two, track)
  require every key: Key {
    if key.kind is not :track { read_alike(one, two, key) }
  }

  claim carries(one, track, channel) == carries(two, track, channel)

  prove every format: Key {
    if format.kind is :track_format {
      format_carries(one, format, channel) == format_carries(two, format, channel)
    }
  }
}

// Two mixes may differ in how much about their UIDs they leave to their tables. Then a UID that has
// the same references, and one meaning in each, carries the same channel or none.
pub proof fn the_place_is_ignored(
  done: Files,
  written: Files,
  table: TrackTable,
  other_done: Files,
  other_written: Files,
  other_table: TrackTable,
  track: Key,
  channel: Key,
) {
  require is_completion(done, written, table), is_completion(other_done, other_written, other_table)
  require every key: Key {
    if key.kind is not :track { agree_on(written.all(), other_written.all(), key) }
  }

  require is_settled(done.all(), track), is_settled(other_done.all(), track)
  require every target: Key {
    is_written(written.all(), table, track, target)
      == is_written(other_written.all(), other_table, track, target)
  }

  claim carries(done.all(), track, channel) == carries(other_done.all(), track, channel)

  rows_count_as_written(done, written, table)
  rows_count_as_written(other_done, other_written, other_table)  // The same goes for the other mix.
  prove every key: Key {
    if key.kind is not :track { read_alike(done.all(), other_done.all(), key) }
  } by {
    agreeing_lists_read_alike(written.all(), other_written.all(), key)
  }

  other_uids_are_ignored(done.all(), other_done.all(), track, channel)
}
