// The command line: reads the arguments, runs a command, and turns its failure into an exit code.
import cli
import io
import system
import ./access
import ./commands
import ./desk { Desk }
import ./hours { Hour }
import ./layout { BadFile }
import ./policy { Edition, PieceName, Refusal }
import ./public { Public }
import ./report { Report }
import ./retirement
import ./shelf { Shelf }
import ./versioning { PieceId, Reason }

// The folders are checked against each other when they're opened, and again at each turn.
claim never uses io.Folder.open_to_edit except [Desk.open]
claim never uses Shelf.lock except [Desk.take_turn, Desk.take_turn_unless_retired]

// There's one way to publish, so nothing can go round the claims along it.
claim never uses Public.prepare except [Desk.settle]
claim never uses Public.publish except [Desk.settle]
claim never uses Shelf.save_receipt except [Desk.settle]
claim never uses io.Folder.rename_new except [Public.publish]
claim never uses io.Folder.remove_tree except [Public.prepare, retirement.remove_retired]

// The latest link is only moved by the functions that check what it leads to.
claim never uses Public.point_latest except [Public.advance_latest, Public.retreat_latest]
claim never uses Public.retreat_latest except [Desk.settle_link]
claim never uses io.Folder.rename except [Public.point_latest, retirement.set_aside]
claim never uses retirement.set_aside except [commands.retire]

// Assembles forecast editions from pieces, and publishes each when its last piece arrives.
data Options {
  shared: cli.File,  // the folder that has policy.json, where the pieces are kept
  public: cli.File,  // the folder that editions are published in
  wait: Duration?,   // give up after waiting this long for another invocation
  command: Command,
}

type Command =
  | deposit(piece: PieceName, file: cli.File, Target)     // hand in a piece, and publish what's due
  | correct(piece: PieceName, file: cli.File, Amendment)  // replace a piece with a new version
  | withdraw(piece: PieceName, Amendment)                 // take a bad piece out of use
  | waive(piece: PieceName, Target)                       // let one edition go without a piece
  | seal(Scope)                                           // publish what's due, as after a deadline
  | status(Scope)                                         // show where each edition stands
  | retire(Retirement)                                    // remove a forecast time for good

data Target {
  run: Hour,            // when the model run started, as in 2027-01-07T06Z
  forecast_time: Hour,  // the hour that the piece is a forecast for
}

data Amendment {
  run: Hour,            // the model run that deposited the piece
  forecast_time: Hour,  // the hour that the piece is a forecast for
  reason: Reason,       // what was wrong, which readers are told
}

data Scope {
  forecast_time: Hour?,  // only the editions for this hour
}

data Retirement {
  forecast_time: Hour,  // the hour to remove from both folders
}

Options is cli.Cli {
  shared as "--shared DIR", public as "--public DIR", command as "COMMAND"
}

Target is cli.Cli { run as "--run HOUR", forecast_time as "--for HOUR" }

Amendment is cli.Cli {
  run as "--run HOUR", forecast_time as "--for HOUR", reason as "--reason TEXT"
}

Scope is cli.Cli { forecast_time as "--for HOUR" }
Retirement is cli.Cli { forecast_time as "--for HOUR" }

fn Target.piece(self, name: PieceName) -> PieceId {
  PieceId { edition: Edition { forecast_time: @forecast_time, run: @run }, name }
}

fn Amendment.piece(self, name: PieceName) -> PieceId {
  PieceId { edition: Edition { forecast_time: @forecast_time, run: @run }, name }
}

const refused: u8 = 1
const misused: u8 = 2
const failed: u8 = 3

data SharedInPublic {}

fn run(options: Options, edit report: Report) {
  if io.is_within(options.shared.path(), options.public.path()) { fail SharedInPublic {} }
  desk = Desk.open(options.shared.path(), options.public.path())
  access.relax_umask()
  if options.command is not :status(_) | :retire(_) {
    access.check_default_acl(desk.shelf.root)
    access.check_default_acl(desk.public.root)
  }

  wait = options.wait else forever
  match options.command {
    :deposit(name, file, target) => {
      commands.deposit(desk, target.piece(name), file.path(), wait, edit report)
    }
    :correct(name, file, amendment) => {
      commands.correct(
        desk,
        amendment.piece(name),
        file.path(),
        amendment.reason,
        wait,
        edit report,
      )
    }
    :withdraw(name, amendment) => {
      commands.withdraw(desk, amendment.piece(name), amendment.reason, wait, edit report)
    }
    :waive(name, target) => commands.waive(desk, target.piece(name), wait, edit report)
    :seal(scope) => commands.seal(desk, scope.forecast_time, wait, edit report)
    :status(scope) => commands.status(desk, scope.forecast_time, edit report)
    :retire(retirement) => commands.retire(desk, retirement.forecast_time, wait, edit report)
  }
}

fn complain(exit_code: u8, message: Str) -> u8 {
  io.report(exit_code, "lastpiece: {system.unquoted_line(message)}")
}

fn main() -> u8 {
  options = cli.read<Options>("lastpiece") catch e { return cli.report(e) }
  var report = Report {}, exit_code: u8 = 0
  run(options, edit report) catch e {
    exit_code = match e {
      Refusal(refusal) => complain(refused, refusal.message)
      SharedInPublic(_) => complain(misused, "the shared folder can't be in the public one")
      BadFile(file) => complain(failed, "{file}")
      io.Error(error) => complain(failed, error.unquoted())
    }
  }

  for problem in report.problems { exit_code = complain(failed, problem) }
  for line in report.lines { Console.print(line) }
  exit_code
}
