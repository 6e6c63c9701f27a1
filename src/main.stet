// The command line: reads the arguments, runs a command, and turns its failure into an exit code.
import cli
import file_details
import io
import system
import ./desk { Desk }
import ./hours { Hour }
import ./layout { BadFile }
import ./policy { Edition, PieceName, Refusal, Terms }
import ./public { Public }
import ./sealing { Deposit }
import ./shelf { Conflict, Shelf }

// Assembles forecast editions from pieces, and publishes each when its last piece arrives.
data Options {
  shared: cli.File,  // the folder that has policy.json, where the pieces are kept
  public: cli.File,  // the folder that editions are published in
  wait: Duration?,   // give up after waiting this long for another invocation
  command: Command,
}

type Command =
  | deposit(piece: PieceName, file: cli.File, Target)  // hand in a piece, and publish what's due

data Target {
  run: Hour,            // when the model run started, as in 2027-01-07T06Z
  forecast_time: Hour,  // the hour that the piece is a forecast for
}

Options is cli.Cli {
  shared as "--shared DIR", public as "--public DIR", command as "COMMAND"
}

Target is cli.Cli { run as "--run HOUR", forecast_time as "--for HOUR" }

const refused: u8 = 1
const misused: u8 = 2
const failed: u8 = 3

fn deposit(desk: Desk, piece: Deposit, file: Path, wait: Duration) {
  // These are checked before anything is made, so that a refusal leaves nothing behind.
  _ = terms_for(desk.shelf, piece)
  source = file_details.open_regular_file(file)
  seen = source.stat()
  if seen.size == 0 { fail Refusal.empty_piece }

  turn = desk.shelf.take_turn(piece.edition.forecast_time, wait)
  terms = terms_for(desk.shelf, piece)
  desk.shelf.open_edition(turn, terms)
  is_new = desk.shelf.put(turn, piece, source, seen)
  Console.print("{piece.edition}: {if is_new { "deposited" } else { "already has" }} {piece.name}")
  match desk.settle(turn, terms) {
    :waiting(names) => Console.print("{piece.edition}: waiting for {names.join(", ")}")
    :due(revision) => Console.print("{piece.edition}: published {revision}")
    :published(_) => {}
  }

  desk.public.advance_latest(turn)
}

fn terms_for(shelf: Shelf, piece: Deposit) -> Terms {
  terms = shelf.terms(piece.edition) else shelf.policy().terms_for(piece.edition, Clock.now())
  if not terms.has_piece(piece.name) { fail Refusal.unknown_piece }
  terms
}

data SharedInPublic {}

fn run(options: Options) {
  if io.is_within(options.shared.path(), options.public.path()) { fail SharedInPublic {} }
  desk = Desk {
    shelf: Shelf.open(options.shared.path()),
    public: Public.open(options.public.path()),
  }

  wait = options.wait else forever
  match options.command {
    :deposit(name, file, target) => {
      edition = Edition { forecast_time: target.forecast_time, run: target.run }
      deposit(desk, Deposit { edition, name }, file.path(), wait)
    }
  }
}

fn report(exit_code: u8, message: Str) -> u8 {
  io.report(exit_code, "lastpiece: {system.unquoted_line(message)}")
}

fn main() -> u8 {
  options = cli.read<Options>("lastpiece") catch e { return cli.report(e) }
  run(options) catch e {
    return match e {
      Refusal(refusal) => report(refused, refusal.message)
      Conflict(_) => report(refused, "that piece was already deposited, with other contents")
      SharedInPublic(_) => report(misused, "the shared folder can't be in the public one")
      BadFile(file) => report(failed, "{file}")
      io.Error(error) => report(failed, error.unquoted())
    }
  }

  0
}
