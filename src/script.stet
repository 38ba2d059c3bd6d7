// Reads the text of a round into the steps that it asks for.
import unicode
import ./clubs { Club }
import ./flight { Bearing, Count, Ticks, bearing_of }
import ./murmur { Phrase }
import ./papers { Colour, Pack, Papers }
import ./stack

// A setting is given outright, or as a change from what it was.
pub type Amount = exactly(Int) | changed_by(Int)

pub type Action =
  | aim_at(Bearing)
  | turn(Bearing)  // clockwise
  | aim_between
  | pick(Club)
  | change_club(deeper_by: Int)
  | bend(Amount)
  | bend_for(Amount, petals: Count)
  | reach(Amount)
  | swing
  | swing_ring(folds: Count)
  | wait(Ticks)
  | wait_for_gap
  | repeat(times: Int, steps: List<Step>)
  | play(routine: Size)

pub data Step { line: Int, action: Action }

// A routine can only play those before it, so every round comes to an end.
pub data Script {
  title: Text = "Drawing by Missing",
  papers: Papers = Pack.cathedral.papers(),
  steps: List<Step> = [],
  routines: List<List<Step>> = [],
  putts_out: Bool = false,  // whether its last phrase is "putt out"
}

// How deep repeats and routines may nest. It's only there so that the stack can't overflow.
pub const max_nesting = 1000
pub const too_deep = "this is nested too deeply for me to follow"

type Parser {
  phrases: [Phrase],
  next: Size = 0,
  script: Script = Script {},
  routine_numbers: Map<Text, Size> = Map(),  // by the name_key of each name
}

pub fn parse(source: Str) -> Script {
  phrases = murmur.phrases(source)
  var parser = Parser { phrases }
  while parser.take_phrase() is some(phrase) {
    match phrase.words {
      ["call", ..] => parser.script.title = title(phrase)
      ["papers", ..] => parser.script.papers = chosen_papers(phrase)
      ["remember", ..] => parser.remember(phrase)
      ["putt", "out"] if parser.next == phrases.size => parser.script.putts_out = true
      else => {
        step = parser.step(phrase, 0)
        parser.script.steps.push(step)
      }
    }
  }

  parser.script
}

fn Parser.take_phrase(edit self) -> Phrase? {
  phrase = try @phrases.get(@next)
  @next += 1
  phrase
}

fn Parser.remember(edit self, phrase: Phrase) {
  if phrase.is_joined {
    fail phrase.mistake(
      "a routine's name can't have \"and\" or \"then\" in it: end the name with a colon or a comma"
    )
  }

  name = phrase.words[1..].join(" ")
  if name.is_empty() {
    fail phrase.mistake("a routine needs a name, as in \"remember the petal\"")
  }

  if phrase.words is [.., "times"] {
    fail phrase.mistake("a routine's name can't end in \"times\", or I'd take it for a repeat")
  }

  key = unicode.name_key(name)
  if @routine_numbers.has(key) {
    fail phrase.mistake(
      "I already know a routine called \"{name}\": "
        + "soothing words such as \"easy\" and \"nice\" aren't part of a name"
    )
  }

  steps = @block(phrase, 1)
  @routine_numbers[key] = @script.routines.size
  @script.routines.push(steps)
}

// Reads the steps after `opener`, up to its "that's it".
fn Parser.block(edit self, opener: Phrase, nesting: Int) -> List<Step> {
  if nesting > max_nesting { fail opener.mistake(too_deep) }
  var steps = List<Step>()
  while @take_phrase() is some(phrase) {
    if phrase.words is ["that's"] { return steps }
    steps.push(@step(phrase, nesting))
  }

  fail opener.mistake("this never gets its \"that's it\"")
}

fn Parser.step(edit self, phrase: Phrase, nesting: Int) -> Step {
  line = phrase.line
  [.., count, "times"] = phrase.words else return Step { line, action: @action(phrase) }

  times = phrase.whole_number(count)
  repeated = Phrase { line, words: phrase.words[..phrase.words.size - 2] }
  steps: List<Step> = if repeated.words.is_empty() {
    @block(phrase, nesting + 1)
  } else {
    [Step { line, action: @action(repeated) }]
  }

  Step { line, action: :repeat(times, steps) }
}

fn Parser.action(self, phrase: Phrase) -> Action {
  match phrase.words {
    ["aim", "right", degrees] => :turn(bearing_of(phrase.hundredths(degrees)))
    ["aim", "left", degrees] => :turn(bearing_of(-phrase.hundredths(degrees)))
    ["aim", "between", "petal" | "petals"] => :aim_between
    ["aim", degrees] => :aim_at(bearing_of(phrase.hundredths(degrees)))
    ["take", ..] => :pick(club(phrase))
    ["club", "down"] => :change_club(1)
    ["club", "up"] => :change_club(-1)
    ["keep", "straight"] => :bend(:exactly(0))
    ["hook", ..] => bend(phrase, sign: -1)
    ["slice", ..] => bend(phrase, sign: 1)
    ["give", ..] => :reach(amount(phrase, sign: 1))
    ["swing"] => :swing
    ["swing", "ring", "of", folds] => :swing_ring(count_of(phrase, folds))
    ["wait", "gap"] => :wait_for_gap
    ["wait", "second"] => :wait(flight.ticks_per_second)
    ["wait", seconds] | ["wait", seconds, "second" | "seconds"] => :wait(phrase.hundredths(seconds))
    ["play", ..] => :play(@routine_number(phrase))
    ["call" | "papers" | "remember", ..] =>
      fail phrase.mistake("this can't go inside a routine or a repeat")
    ["putt", "out"] => fail phrase.mistake(
      "\"putt out\" must be the round's last phrase, outside any routine or repeat"
    )
    ["that's"] => fail phrase.mistake("there's nothing for this \"that's it\" to end")
    else => fail phrase.mistake("I don't know what \"{phrase.words.join(" ")}\" means")
  }
}

fn Parser.routine_number(self, phrase: Phrase) -> Size {
  name = phrase.words[1..].join(" ")
  @routine_numbers.get(unicode.name_key(name))
    else fail phrase.mistake("I don't know a routine called \"{name}\" yet")
}

fn club(phrase: Phrase) -> Club {
  name = phrase.words[1..].join(" ").replace("-", " ")
  clubs.called(name)
    else fail phrase.mistake("there's no \"{name}\": take the driver, a 2 to 9 iron or the wedge")
}

// The "it" and "for" of "hook it 77 for 7 petals" only soothe, so they're gone by now.
fn bend(phrase: Phrase, sign: Int) -> Action {
  [_, .., number, "petal" | "petals"] = phrase.words else return :bend(amount(phrase, sign))

  petals = count_of(phrase, number)
  rest = Phrase { line: phrase.line, words: phrase.words[..phrase.words.size - 2] }
  :bend_for(if rest.words.size == 1 { :exactly(sign * 90) } else { amount(rest, sign) }, petals)
}

// One message does for every bad count, so that -1 and a number too big to read get the range too.
fn count_of(phrase: Phrase, word: Str) -> Count {
  mistake = phrase.mistake("a count is a whole number from 1 to 360, but I heard \"{word}\"")
  number = phrase.whole_number(word) catch _ { fail mistake }
  Count.of(number) else fail mistake
}

fn amount(phrase: Phrase, sign: Int) -> Amount {
  match phrase.words {
    [_, number] => :exactly(sign * phrase.whole_number(number))
    [_, number, "more"] => :changed_by(sign * phrase.whole_number(number))
    [_, number, "less"] => :changed_by(-sign * phrase.whole_number(number))
    else => fail phrase.mistake("say how much, as in \"150\", \"10 more\" or \"10 less\"")
  }
}

fn title(phrase: Phrase) -> Text {
  if phrase.words is not [_, word] or word.strip_prefix("\"") is not some(quoted) {
    fail phrase.mistake("a title goes in quotes, as in: call it \"Lily\"")
  }

  // XML has no way to write most of these.
  if quoted.char_list().any(char => char < ' ' or char is '\u{fffe}' | '\u{ffff}') {
    fail phrase.mistake("the title has a character that can't be printed")
  }

  quoted
}

fn chosen_papers(phrase: Phrase) -> Papers {
  words = phrase.words[1..]
  if words is [name] and Pack.from_name(name) is some(pack) { return pack.papers() }

  colours = words.filter_map(word => Colour.parse(word))
  if colours.is_empty() or colours.size < words.size {
    packs = Pack.all.map(pack => pack.name).join(", ")
    fail phrase.mistake("the papers are a pack ({packs}), or colours such as #c2204a")
  }

  if colours.size > stack.sheet_count {
    fail phrase.mistake("the stack only has {stack.sheet_count} sheets")
  }

  colours
}
