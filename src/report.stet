// What was found in a mix, and how it's laid out as text.
import printf
import ./assignment { Assignment }
import ./folding { Line }
import ./problem { Problem, has_error }

pub data Report {
  tracks: List<Assignment> = [],
  problems: List<Problem>,
  needs_common_file: Bool = false,
}

// What a problem's line calls each file.
pub data FileNames { mix: Text, common: Text, tracks: Text }

pub fn Report.exit_code(self) -> u8 {
  claim result == if has_error(@problems) { 1 } else { 0 }

  if @problems.any(problem => problem.severity is :error) { 1 } else { 0 }
}

// Names come from the files, so they mustn't be able to add a line or control the terminal.
fn add_line(edit out: Text, line: Str) {
  out.add(printf.replace_control_chars(line))
  out.push('\n')
}

fn add_rows(edit out: Text, heading: Str, values: [Text]) {
  for value in values { add_line(edit out, "  {heading.pad_end(10)} {value}") }
}

fn add_track(edit out: Text, track: Assignment) {
  add_line(edit out, track.track)
  match track.number {
    :no_table => {}
    :unresolved => add_rows(edit out, "track", ["unresolved"])
    :track(number) => add_rows(edit out, "track", ["{number}"])
  }

  add_rows(edit out, "in use", track.in_use)
  add_rows(edit out, "channel", [track.channel])
  if track.sound is some(sound) { add_rows(edit out, "carries", [sound]) }
  add_rows(edit out, "pack", track.packs)
  add_rows(edit out, "object", track.objects)
  add_rows(edit out, "inside", track.enclosing)
  add_rows(edit out, "content", track.contents)
  add_rows(edit out, "programme", track.programmes)
  out.push('\n')
}

fn Report.totals(self) -> Text {
  errors = @problems.count(problem => problem.severity is :error)
  totals = [
    @tracks.size.with_noun("track", "tracks"),
    errors.with_noun("error", "errors"),
    (@problems.size - errors).with_noun("warning", "warnings"),
  ]
  "{totals.join(", ")}\n"
}

// The problems come after the tracks, so that they're still on the screen at the end.
pub fn Report.text(self, names: FileNames, is_brief: Bool) -> Text {
  claim terminates
  claim result.ends_with(@totals())  // So they're the same, brief or not.

  var out = ""
  for track in @tracks { add_track(edit out, track) }
  lines = if is_brief { folding.folded(@problems) } else { folding.unfolded(@problems) }
  for Line { first, others } in lines {
    Problem { at, severity, message, .. } = @problems[first]
    file = match at.source {
      :mix => names.mix
      :common => names.common
      :tracks => names.tracks
    }

    count = if others > 0 { " (and {others.with_commas()} more like it)" } else { "" }
    add_line(edit out, "{file}:{at.line}:{at.column}: {severity.name}: {message}{count}")
  }

  if @needs_common_file {
    add_line(edit out, "note: this mix cites common definitions, so give their file with --common")
  }

  out.add(@totals())
  out
}
