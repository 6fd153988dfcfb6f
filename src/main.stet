// sensor-shift --shot X,Y FILE (four times)
import cli
import io
import ./shifts

// Weaves four sensor-shifted exposures into one full-color photo.
data Options {
  shots: List<(Text, cli.File)>,  // a PGM file and its shift. Give each of 0,0 1,0 0,1 and 1,1 once
}

Options is cli.Cli { shots as "--shot X,Y FILE" }

type UnknownShift { label: Text }

UnknownShift is Shown {
  fn text(self) -> Text { "\"{@label}\" isn't a shift: use 0,0 or 1,0 or 0,1 or 1,1" }
}

// Returns the shots' files in the order of `Shift.all`.
fn arrange_files(shots: [(Text, cli.File)]) -> List<cli.File> {
  given = shots.map(((label, _)) => shifts.parse(label) else fail UnknownShift { label })
  shifts.arrange(given).map(position => shots[position].1)
}

fn report(exit_code: u8, message: Str) -> u8 {
  io.print_error("sensor-shift: {message}")
  exit_code
}

fn main() -> u8 {
  options = cli.read<Options>("sensor-shift") catch e { return cli.report(e) }
  _ = arrange_files(options.shots) catch e { return report(2, "{e}") }
  0
}
