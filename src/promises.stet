// What a report promises about the files that it's on. This is only for claims, and validation.stet
// is proved to keep to it.
import ./assignment { lists_the_tracks }
import ./catalog { Catalog, hides_no_error, is_defined, is_drawn_from, reports_unknown_names }
import ./channel_timing { reports_channels }
import ./mix_files { Files }
import ./nesting { Nesting, reports_circles }
import ./numbering { all_have_rows }
import ./overruns { reports_stated_overruns }
import ./problem { Problem, has_all, has_error }
import ./references { reports_missing, reports_missing_in_rows }
import ./report { Report }
import ./sharing { has_clash }
import ./track_table { TrackTable }
import ./ways

// What the checks promise, each in its own module's words.
pub spec fn misses_nothing(problems: [Problem], catalog: Catalog) -> Bool {
  (every definition in catalog.definitions { has_all(problems, definition.problems) })
    and (every definition in catalog.definitions { has_all(problems, definition.unknown_names) })
    and has_all(problems, catalog.copy_problems)
    and has_all(problems, catalog.conflicts)
    and reports_missing(problems, catalog.definitions)
    and (any nesting: Nesting { reports_circles(problems, nesting, catalog.definitions) })
    and reports_channels(problems, catalog)
    and reports_stated_overruns(problems, catalog)
}

pub proof fn a_longer_list_misses_nothing(
  longer: [Problem],
  problems: [Problem],
  catalog: Catalog,
) {
  require misses_nothing(problems, catalog), has_all(longer, problems)
  claim misses_nothing(longer, catalog)
}

// What the checks promise about a track table.
pub spec fn misses_no_row(problems: [Problem], catalog: Catalog, table: TrackTable?) -> Bool {
  if table is some(given) {
    has_all(problems, given.problems)
      and reports_missing_in_rows(problems, catalog.definitions, given)
      and (has_error(problems) or all_have_rows(catalog.definitions, given))
  }
}

pub proof fn a_longer_list_misses_no_row(
  longer: [Problem],
  problems: [Problem],
  catalog: Catalog,
  table: TrackTable?,
) {
  require misses_no_row(problems, catalog, table), has_all(longer, problems)
  claim misses_no_row(longer, catalog, table)
}

pub spec fn reports_clashes(problems: [Problem], catalog: Catalog, table: TrackTable?) -> Bool {
  if table is some(given)
      and Nesting(catalog) returns nesting
      and ways.periods(catalog, nesting) returns times
      and has_clash(catalog, times, given) {
    has_error(problems)
  }
}

pub spec fn holds_the_uids_of(catalog: Catalog, table: TrackTable?) -> Bool {
  if table is some(given) {
    every track, _ in given.rows { is_defined(catalog.definitions, track) }
  }
}

pub spec fn reports_strays(problems: [Problem], files: Files) -> Bool {
  has_all(problems, files.mix.strays)
    and if files.common is some(common) { has_all(problems, common.strays) }
}

// Ties the report to the definitions as they were read, so that no step in between can lose one.
pub spec fn is_report_on(report: Report, files: Files, table: TrackTable?) -> Bool {
  (mix, common) = (files.mix.definitions, files.common_definitions())
  reports_strays(report.problems, files) and any catalog: Catalog {
    is_drawn_from(catalog.definitions, mix, common)
      and misses_nothing(report.problems, catalog)
      and misses_no_row(report.problems, catalog, table)
      and reports_clashes(report.problems, catalog, table)
      and holds_the_uids_of(catalog, table)
      and reports_unknown_names(report.problems, catalog.definitions, mix)
      and reports_unknown_names(report.problems, catalog.definitions, common)
      and hides_no_error(report.problems, catalog.definitions, common)
      and lists_the_tracks(report.tracks, catalog)
  }
}
