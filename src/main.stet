// reconcile ADJUSTER CONTRACTOR --catalog FILE [--agreed FILE]
//
// Reads the files, and prints the negotiation sheet. Only this module uses ports.
import cli
import io
import system
import ./agreements { Agreement }
import ./catalog { Catalog }
import ./differences
import ./estimate { Line, Side, TooLarge }
import ./rooms { Pair }
import ./sheet
import ./spreadsheet { InvalidRow }

// Aligns two storm repair estimates, and prints where they differ, largest first.
data Options {
  adjuster: cli.File,     // the adjuster's estimate, as CSV
  contractor: cli.File,   // the contractor's estimate, as CSV
  catalog: cli.File,      // the tasks and bundles, as JSON
  agreed: cli.File?,      // what's been agreed so far, as CSV
  pairs: List<PairText>,  // treat two room names as one room
  no_guess: Bool,         // don't guess which rooms are the same
}

Options is cli.Cli {
  adjuster as "ADJUSTER",
  contractor as "CONTRACTOR",
  catalog as "-c --catalog FILE",
  agreed as "--agreed FILE",
  pairs as "--pair ROOM=ROOM"
}

type PairText = Text where it.count("=") == 1, "needs two room names with one = between them"

fn to_pair(text: PairText) -> Pair {
  (first, some(second)) = text.cut('=') else panic("a PairText has an =")
  Pair { first, second }
}

data Failure { exit_code: u8, message: Text }

const invalid_input: u8 = 1
const cannot_start: u8 = 2
const output_lost: u8 = 3

fn read_file(file: cli.File) -> Text {
  io.read_text(file.path()) catch e { fail Failure { exit_code: cannot_start, message: "{e}" } }
}

fn read_catalog(file: cli.File) -> Catalog {
  source = read_file(file)
  catalog.read(source) catch e {
    fail Failure { exit_code: invalid_input, message: "{file.text()}: {e.message}" }
  }
}

fn refusal(file: cli.File, invalid: InvalidRow) -> Failure {
  Failure {
    exit_code: invalid_input,
    message: "{file.text()}: row {invalid.row}: {invalid.message}",
  }
}

fn read_estimate(file: cli.File, side: Side, known: Catalog) -> List<Line> {
  source = read_file(file)
  estimate.read(source, side, known) catch e { fail refusal(file, e) }
}

fn read_agreements(file: cli.File) -> List<Agreement> {
  source = read_file(file)
  agreements.read(source) catch e { fail refusal(file, e) }
}

fn run(options: Options) {
  known = read_catalog(options.catalog)
  lines = read_estimate(options.adjuster, :adjuster, known)
    + read_estimate(options.contractor, :contractor, known)
  var paired = rooms.pair(lines, known, options.pairs.map(text => to_pair(text))) catch e {
    fail Failure {
      exit_code: cannot_start,
      message: "--pair: neither estimate has a room \"{e.name}\"",
    }
  }

  if not options.no_guess { paired.guess(lines) }

  agreed: List<Agreement> = if options.agreed is some(file) { read_agreements(file) } else { [] }
  found = differences.find(lines, paired, agreed) catch e {
    fail match e {
      InvalidRow(invalid) =>
        refusal(options.agreed else panic("only an agreement is refused"), invalid)
      TooLarge { line } => Failure {
        exit_code: invalid_input,
        message: "the {line.side.name}'s row {line.row}: the difference is too large to work out",
      }
    }
  }

  text = sheet.render(lines, paired, found, shows_now: options.agreed is not none)
  io.with_stdout(add => add(text)) catch e {
    fail Failure { exit_code: output_lost, message: "the sheet is incomplete: {e.text()}" }
  }
}

fn main() -> u8 {
  options = cli.read<Options>("reconcile", reject_repeats: true) catch e { return cli.report(e) }
  run(options) catch e {
    return io.report(e.exit_code, "reconcile: {system.unquoted_line(e.message)}")
  }

  0
}
