// missing [ROUND]
//
// Plays a round, and prints its scorecard on standard error.
import cli
import io
import system
import ./caddie
import ./card
import ./script

// Plays a round of golf on a tiny planet. With no ROUND, it reads standard input.
data Options { round: cli.File? }

Options is cli.Cli { round as "ROUND" }

const exit_finished: u8 = 0
const exit_hit: u8 = 1
const exit_unplayable: u8 = 2

fn complain(exit_code: u8, message: Str) -> u8 {
  io.report(exit_code, "missing: {system.unquoted_line(message)}")
}

fn main() -> u8 {
  options = cli.read<Options>("missing") catch e { return cli.report(e) }
  bytes = io.reader_or_stdin(options.round?.path()).read_all() catch e {
    return complain(exit_unplayable, "{e}")
  }

  source = bytes.utf8() else return complain(exit_unplayable, "the round isn't UTF-8 text")

  played = caddie.play(script.parse(source)) catch mistake {
    return complain(exit_unplayable, "line {mistake.line}: {mistake.message}")
  }

  for line in card.lines(played) { io.print_error(line) }
  if played.hit is none { exit_finished } else { exit_hit }
}
