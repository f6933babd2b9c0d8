// admcheck MIX [--common FILE] [--tracks FILE] [--brief]
must only panic explicitly

import cli
import io
import ./problem { has_error }
import ./report { FileNames, Report }
import ./validation { validate }

// Checks an ITU-R BS.2076 ADM XML file, and prints what each track carries. Exits with 1 if it has
// errors.
data Options {
  mix: cli.FileOrDash,  // the mix's XML, or - for standard input
  common: cli.File?,  // the XML of the common definitions that the mix cites
  tracks: cli.File?,  // the WAV file's track table, with rows of NUMBER UID FORMAT [PACK]
  brief: Bool,  // print only the first of several alike problems, with a count of the others
}

Options is cli.Cli {
  mix as "MIX", common as "-c --common FILE", tracks as "-t --tracks FILE", brief as "-b --brief"
}

fn read_if_given(file: cli.File?) -> List<u8>? { io.read((try file).path()) }

fn validate_files(options: Options) -> Report {
  mix = io.reader_or_stdin(options.mix.path()).read_all()
  validate(mix, read_if_given(options.common), read_if_given(options.tracks))
}

fn main() -> u8 {
  // Only --help exits with 0 without a report that lists a track and is free of errors.
  claim if result == 0 {
    cli.report called or any validate(_, _, _) returned checked {
      not checked.tracks.is_empty() and not has_error(checked.problems)
    }
  }

  // Once a report has been written, it alone decides the exit code, with --brief or without.
  claim not (io.with_stdout returned _)
    or any validate(_, _, _) returned checked { result == checked.exit_code() }

  options = cli.read<Options>("admcheck") catch e { return cli.report(e) }
  found = validate_files(options) catch e { return io.report(2, "admcheck: {e}") }
  names = FileNames {
    mix: options.mix.text(),
    common: options.common?.text() else "",
    tracks: options.tracks?.text() else "",
  }

  text = found.text(names, options.brief)
  io.with_stdout(add => add(text)) catch e {
    return io.report(3, "admcheck: the report is incomplete: {e}")
  }

  found.exit_code()
}
