// admcheck MIX
import cli
import io
import ./report

// Checks an ITU-R BS.2076 ADM XML file, and prints what each track carries. Exits with 1 if it has
// errors.
data Options {
  mix: cli.FileOrDash,  // the mix's XML, or - for standard input
}

Options is cli.Cli { mix as "MIX" }

fn main() -> u8 {
  options = cli.read<Options>("admcheck") catch e { return cli.report(e) }
  mix = io.reader_or_stdin(options.mix.path()).read_all() catch e {
    return io.report(2, "admcheck: {e}")
  }

  found = report.validate(mix)
  io.with_stdout(add => add(found.text(options.mix.text()))) catch e {
    return io.report(3, "admcheck: the report is incomplete: {e}")
  }

  found.exit_code()
}
