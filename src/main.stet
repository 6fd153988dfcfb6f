// sensor-shift --shot X,Y FILE (four times) --out PHOTO --map MAP
// sensor-shift --shot X,Y FILE (four times) --measure
import cli
import io
import ./develop
import ./images { Images }
import ./measure
import ./movement { TooMuchMoved }
import ./percent { Percent }
import ./shifts
import ./thresholds { Threshold }
import ./weave

// Weaves four sensor-shifted exposures into one full-color photo.
data Options {
  shots: List<(Text, cli.File)>,  // a shift and its PGM file, for each of 0,0 1,0 0,1 and 1,1
  out: cli.File?,  // where to write the photo, as PPM (required, unless measuring)
  map: cli.File?,  // where to write the map of estimated pixels, as PGM (required too)
  pattern: weave.Pattern = :rggb,  // the colors of a shot's top left four pixels
  // how far the greens may differ, as N or as a curve LEVEL:N,LEVEL:N,...
  // (default: 2% of the maximum, but required if that's 65535)
  threshold: Threshold?,
  // exit with 3 if more than P% of the covered points are estimated because of movement,
  // and save no photo, but save the map unless one is already there (default: no limit)
  max_moved: Percent?,
  measure: Bool,      // print a curve for --threshold from a still set, and write no file
  black: u16?,        // with --measure, the sensor's reading in darkness (default: 0)
  flicker: Percent?,  // with --measure, the percentage by which flashes may differ (default: 0)
}
  where not measure or out is none, "--out can't be used with --measure",
    not measure or map is none, "--map can't be used with --measure",
    not measure or threshold is none, "--threshold can't be used with --measure",
    not measure or max_moved is none, "--max-moved can't be used with --measure",
    measure or black is none, "--black needs --measure",
    measure or flicker is none, "--flicker needs --measure"

Options is cli.Cli {
  shots as "--shot X,Y FILE"
  out as "-o --out PHOTO"
  map as "-m --map MAP"
  pattern as "-p --pattern"
  threshold as "-t --threshold N"
  max_moved as "--max-moved P"
  black as "--black B"
  flicker as "--flicker P"
}

// Shots are combined with the threshold that the user gave. If there's none, it's 2% of their
// maximum, rounded down, but never for a maximum of 65535.
claim before Images.begin(job, _, _) {
  any cli.read<Options>(_, _, _, _, _) returned options {
    if options.threshold is some(given) {
      job.threshold == given
    } else {
      job.header.max_value != 65_535
        and job.threshold is :plain(limit)
        and limit == 2 * job.header.max_value / 100
    }
  }
}

// A set is held to the limit that the user gave, or to none.
claim before develop.run(request, _) {
  any cli.read<Options>(_, _, _, _, _) returned options { request.max_moved == options.max_moved }
}

// A run with --measure changes no file.
claim never uses files except [files.read, develop.run]

claim before develop.run(_, _) {
  any cli.read<Options>(_, _, _, _, _) returned options { not options.measure }
}

type UnknownShift { label: Text }

UnknownShift is Shown {
  fn text(self) -> Text { "\"{@label}\" isn't a shift: use 0,0 or 1,0 or 0,1 or 1,1" }
}

// Returns the shots' files in the order of `Shift.all`.
fn arrange_files(shots: [(Text, cli.File)]) -> List<cli.File> {
  given = shots.map(((label, _)) => shifts.parse(label) else fail UnknownShift { label })
  shifts.arrange(given).map(position => shots[position].1)
}

table Refusal      | exit_code: u8 {
  unusable_file    | 1
  bad_command_line | 2
  too_much_moved   | 3  // That's too much to combine the set, or to measure it.
}

fn report(refusal: Refusal, message: Str) -> u8 {
  io.print_error("sensor-shift: {message}")
  refusal.exit_code
}

fn main() -> u8 {
  options = cli.read<Options>("sensor-shift") catch e { return cli.report(e) }
  if options.measure { print_curve(options) } else { save_photo(options) }
}

fn print_curve(options: Options) -> u8 {
  files = arrange_files(options.shots) catch e { return report(:bad_command_line, "{e}") }
  request = measure.Request {
    shots: files.map(file => file.path()),
    pattern: options.pattern,
    black: options.black else 0,
    flicker: options.flicker else 0,
  }

  curve = measure.run(request) catch e {
    return report(if e is measure.NotStill(_) { :too_much_moved } else { :unusable_file }, "{e}")
  }

  Console.print("{curve}")
  0
}

fn save_photo(options: Options) -> u8 {
  photo = options.out?.path() else return report(:bad_command_line, "--out is needed (see --help)")
  map = options.map?.path() else return report(:bad_command_line, "--map is needed (see --help)")
  files = arrange_files(options.shots) catch e { return report(:bad_command_line, "{e}") }
  request = develop.Request {
    shots: files.map(file => file.path()),
    photo,
    map,
    pattern: options.pattern,
    threshold: options.threshold,
    max_moved: options.max_moved,
  }

  summary = develop.run(request) catch e {
    refusal: Refusal = match e {
      TooMuchMoved(_) => :too_much_moved
      develop.NeedsThreshold(_) => :bad_command_line
      else => :unusable_file
    }

    return report(refusal, "{e}")
  }

  size = "{summary.header.width}x{summary.header.height}"
  moving = summary.moving.with_noun("pixel", "pixels")
  threshold = match summary.threshold {
    :plain(limit) => "{limit}"
    :curve(_) => "curve"
  }

  Console.print("{size}, threshold {threshold}: {moving} estimated because of movement")
  0
}
