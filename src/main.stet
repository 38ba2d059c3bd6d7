// missing [ROUND] [-o FILE]
//
// Plays a round, writes its picture, and prints its scorecard on standard error.
import cli
import io
import system
import ./caddie
import ./card
import ./murmur { Mistake }
import ./picture
import ./round { Round }
import ./script

// Plays a round of golf on a tiny planet, and draws what its misses cut, as SVG. With no ROUND, it
// reads standard input.
data Options {
  round: cli.File?,
  out: cli.File?,  // save the picture here, and don't print it
}

Options is cli.Cli { round as "ROUND", out as "-o --out FILE" }

const exit_finished: u8 = 0
const exit_hit: u8 = 1
const exit_unplayable: u8 = 2
const exit_not_written: u8 = 3

table Refusal    | message: Str {
  not_text       | "the round isn't UTF-8 text"
  is_also_output | "the picture would overwrite the round"
  not_a_picture  | "the picture would overwrite a file that doesn't look like a picture"
}

fn complain(exit_code: u8, message: Str) -> u8 {
  io.report(exit_code, "missing: {system.unquoted_line(message)}")
}

fn read_round(options: Options) -> Text {
  bytes = io.reader_or_stdin(options.round?.path()).read_all()
  bytes.into_text() else fail Refusal.not_text
}

// With no clock, file or random number to hand, the same round always draws the same picture.
fn play_and_draw(source: Str) -> (Round, Text) uses nothing {
  plan = script.parse(source)
  played = caddie.play(plan)
  svg = picture.svg(played, plan.title, plan.papers)
  (played, svg)
}

// These are written as streams, even if the shell has sent them to a file.
const standard_streams = ["/dev/stdout", "/dev/stderr", "/dev/fd/1", "/dev/fd/2"]

const picture_openings = ["<svg", "<?xml"]

// Why the picture mustn't go where -o says, or none if it may. The round that's being played comes
// first, since it has a message of its own, and is spared even if it's empty or behind a stream.
fn overwrite_refusal(options: Options, source: Str) -> Refusal? {
  out = try options.out
  path = out.path()
  if options.round is some(round) and io.is_same_file(round.path(), path) { return :is_also_output }

  // Only an ordinary file with something in it has anything to lose.
  stat = try io.stat(path)
  if stat.kind is not :file or stat.size == 0 { return none }

  // A round that comes down a pipe has no name, so we know its file by what's in it.
  if stat.size == source.size and io.read(path) == source.bytes { return :is_also_output }

  // Anything but a picture may be another round.
  if standard_streams.has(out.text()) or begins_as_picture(path) { none } else { :not_a_picture }
}

// It's false for a file that we aren't allowed to read.
fn begins_as_picture(path: Path) -> Bool {
  file = io.open(path) catch io.Error { reason: :denied, .. } { return false }
  picture_openings.any(opening => file.read_exact(0, opening.size) == opening.bytes)
}

fn save(options: Options, source: Str, svg: Str) {
  if overwrite_refusal(options, source) is some(refusal) { fail refusal }
  io.save_or_print(options.out?.path(), add => add(svg))
}

fn draw(options: Options) -> u8 {
  source = read_round(options)
  (played, svg) = play_and_draw(source)
  save(options, source, svg) catch io.Error(e) {
    return complain(exit_not_written, "the picture wasn't written: {e}")
  }

  for line in card.lines(played) { io.print_error(line) }
  if played.hit is none { exit_finished } else { exit_hit }
}

fn main() -> u8 {
  options = cli.read<Options>("missing") catch e { return cli.report(e) }
  draw(options) catch failure {
    match failure {
      io.Error(e) => complain(exit_unplayable, "{e}")
      Refusal(why) => complain(exit_unplayable, why.message)
      Mistake(mistake) => complain(exit_unplayable, "line {mistake.line}: {mistake.message}")
    }
  }
}
