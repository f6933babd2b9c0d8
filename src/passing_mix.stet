// Proves what an engineer can count on when the report has no errors, in terms of the two files.
import ./adm { Definition, Key, hide_no_time }
import ./catalog { Catalog, is_defined, is_drawn_from, is_referrer }
import ./channel_timing { all_touch }
import ./either_file { kept_stands_for_both, mentions, stands_for }
import ./mix_files { Files }
import ./nesting { is_circle }
import ./problem { Problem, has_error }
import ./promises { is_report_on, misses_nothing }
import ./report { Report }
import ./track_table { TrackTable }

spec fn is_sound(mix: [Definition], common: [Definition]) -> Bool {
  (every owner in mix { not has_error(owner.problems) })
    and (every owner in mix {
      every link in owner.references { is_defined(mix + common, link.target) }
    })
    and (every path: List<Key> {
      if is_circle(mix + common, path) { not mentions(mix, path[0]) }
    })
    and every channel in mix {
      if channel.key.kind is :channel {
        any twin in mix + common { twin.is_like(channel) and all_touch(twin.blocks) }
      }
    }
}

pub proof fn a_mix_that_passes_is_sound(found: Report, files: Files, table: TrackTable?) {
  require hide_no_time(files.mix.definitions), hide_no_time(files.common_definitions())
  require is_report_on(found, files, table), not has_error(found.problems)
  claim is_sound(files.mix.definitions, files.common_definitions())

  (mix, common) = (files.mix.definitions, files.common_definitions())
  prove every kept: Catalog {
    if is_drawn_from(kept.definitions, mix, common) and misses_nothing(found.problems, kept) {
      is_sound(mix, common)
    }
  } by {
    clean_catalog_is_sound(found.problems, kept, mix, common)
  }
}

proof fn clean_catalog_is_sound(
  problems: [Problem],
  kept: Catalog,
  mix: [Definition],
  common: [Definition],
) {
  require hide_no_time(mix), hide_no_time(common)
  require is_drawn_from(kept.definitions, mix, common),
    misses_nothing(problems, kept),
    not has_error(problems)
  claim is_sound(mix, common)

  kept_stands_for_both(kept.definitions, mix, common)
  prove every owner in kept.definitions { not has_error(owner.problems) }
  prove every owner in mix {
    every link in owner.references { is_defined(mix + common, link.target) }
  }

  prove every path: List<Key> { not is_circle(kept.definitions, path) }
  prove every path: List<Key> {
    if is_circle(mix + common, path) and mentions(mix, path[0]) {
      is_circle(kept.definitions, path)
    }
  } by {
    circle_is_kept(kept.definitions, mix + common, path, path.size - 1)
  }

  // The catalog's own definition of each channel is the twin whose blocks were checked.
  prove every channel in mix {
    if channel.key.kind is :channel {
      kept.get(channel.key) is some(twin) and twin.is_like(channel) and all_touch(twin.blocks)
    }
  }
}

proof fn circle_is_kept(kept: [Definition], all: [Definition], path: [Key], last: Int) {
  require stands_for(kept, all),
    is_circle(all, path),
    mentions(kept, path[0]),
    0 <= last < path.size
  claim mentions(kept, path[last])
    and every i in 1..=last { is_referrer(kept, path[i - 1], path[i]) }
  decreases last

  if last > 0 { circle_is_kept(kept, all, path, last - 1) }
}
