// Runs every check on a mix, and lays out what was found.
import printf
import ./assignment { Assignment }
import ./catalog { Catalog }
import ./chain
import ./channel_timing
import ./document
import ./loose_ends
import ./nesting { Nesting }
import ./object_timing
import ./packs
import ./problem { Problem }
import ./references

pub data Report {
  tracks: List<Assignment> = [],
  problems: List<Problem>,
  needs_common_file: Bool = false,
}

// A file that can't be read as ADM gets a report with just that problem.
pub fn validate(mix: [u8], common: [u8]?) -> Report {
  check_files(mix, common) catch problem { Report { problems: [problem] } }
}

fn check_files(mix: [u8], common: [u8]?) -> Report {
  document.Document { definitions, problems: loose_problems } = document.read(mix, :mix)
  standard = if common is some(bytes) { document.read(bytes, :common).definitions } else { [] }
  catalog = Catalog(definitions, standard)
  nesting = Nesting(catalog)
  layouts = packs.layouts(catalog, nesting)
  schedules = channel_timing.schedules(catalog)

  var problems = loose_problems + catalog.definitions.flat_map(definition => definition.problems)
  problems.extend(catalog.conflicts)
  problems.append(references.missing(catalog))
  problems.append(nesting.problems())
  problems.append(loose_ends.problems(catalog))
  problems.append(chain.problems(catalog))
  problems.append(packs.problems(catalog, layouts))
  problems.append(object_timing.problems(catalog, nesting, layouts, schedules))
  for key, schedule in schedules {
    channel = catalog.get(key) else panic("an ambiguous channel has no schedule")
    problems.append(channel_timing.problems(channel, schedule))
  }

  problems.sort_by(problem => (Int(problem.at.source), problem.at.line, problem.at.column))
  Report {
    tracks: assignment.assignments(catalog, nesting),
    problems,
    needs_common_file: common is none and references.lacks_common_definitions(catalog),
  }
}

pub fn Report.exit_code(self) -> u8 {
  claim result == if any problem in @problems { problem.severity is :error } { 1 } else { 0 }

  if @problems.any(problem => problem.severity is :error) { 1 } else { 0 }
}

// Names come from the files, so they mustn't be able to add a line or control the terminal.
fn add_line(edit out: Text, line: Str) {
  out.add(printf.replace_control_chars(line))
  out.push('\n')
}

fn add_rows(edit out: Text, heading: Str, values: [Text]) {
  for value in values { add_line(edit out, "  {heading.pad_end(10)} {value}") }
}

fn add_track(edit out: Text, track: Assignment) {
  add_line(edit out, track.track)
  add_rows(edit out, "channel", [track.channel])
  if track.sound is some(sound) { add_rows(edit out, "carries", [sound]) }
  add_rows(edit out, "pack", track.packs)
  add_rows(edit out, "object", track.objects)
  add_rows(edit out, "inside", track.enclosing)
  add_rows(edit out, "content", track.contents)
  add_rows(edit out, "programme", track.programmes)
  out.push('\n')
}

// The problems come after the tracks, so that they're still on the screen at the end.
pub fn Report.text(self, mix_name: Str, common_name: Str) -> Text {
  var out = ""
  for track in @tracks { add_track(edit out, track) }
  for Problem { at, severity, message } in @problems {
    file = match at.source {
      :mix => mix_name
      :common => common_name
    }

    add_line(edit out, "{file}:{at.line}:{at.column}: {severity.name}: {message}")
  }

  if @needs_common_file {
    add_line(edit out, "note: this mix cites common definitions, so give their file with --common")
  }

  errors = @problems.count(problem => problem.severity is :error)
  totals = [
    @tracks.size.with_noun("track", "tracks"),
    errors.with_noun("error", "errors"),
    (@problems.size - errors).with_noun("warning", "warnings"),
  ]
  add_line(edit out, totals.join(", "))
  out
}
