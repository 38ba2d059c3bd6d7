import unicode
import ./samples

fn actions(source: Str) -> List<Action> { parse(source).steps.map(step => step.action) }

// What's wrong with `source` as it's read, before any of it is played.
fn misreading(source: Str) -> Text { samples.mistake_in(() => parse(source)) }

expect actions("aim at 382.5, aim right 30, aim left 30")
  == [:aim_at(2250), :turn(3000), :turn(33_000)]

expect actions("aim between the petals") == [:aim_between]

expect actions("take the 7-iron, take a 2 iron, club down, club up")
  == [:pick(:iron_7), :pick(:iron_2), :change_club(1), :change_club(-1)]

expect actions("hook it 60, slice it 20, keep it straight")
  == [:bend(:exactly(-60)), :bend(:exactly(20)), :bend(:exactly(0))]

expect actions("hook it 5 more, hook it 5 less, slice it 5 more")
  == [:bend(:changed_by(-5)), :bend(:changed_by(5)), :bend(:changed_by(5))]

expect actions("hook it 77 for 7 petals, slice it 20 for 1 petal, hook it 5 less for 360 petals")
  == [:bend_for(:exactly(-77), 7), :bend_for(:exactly(20), 1), :bend_for(:changed_by(5), 360)]

expect actions("hook it for 7 petals, slice it for 77 petal")
  == [:bend_for(:exactly(-90), 7), :bend_for(:exactly(90), 77)]

expect actions("swing a ring of 360, swing a ring of 1 2 times")
  == [:swing_ring(360), :repeat(2, [Step { line: 1, action: :swing_ring(1) }])]

test "a bad count is a mistake that gives the range, even if it's never played" {
  count = each("0", "361", "-1", "2.5", "seven", "99999999999999999999")
  said =
    each("hook it for {count} petals", "slice it 20 for {count} petals", "swing a ring of {count}")
  expect misreading("0 times:\n{said}\nthat's it")
    == "2: a count is a whole number from 1 to 360, but I heard \"{count}\""
}

expect actions("give it 300, give it 20 less") == [:reach(:exactly(300)), :reach(:changed_by(-20))]
expect actions("wait 1.5 seconds, wait for a gap, and swing") == [:wait(150), :wait_for_gap, :swing]

test "a repeat is a block, or the end of a phrase" {
  expect actions("3 times:\nswing\nthat's it") == [:repeat(3, [Step { line: 2, action: :swing }])]
  expect actions("swing 3 times") == [:repeat(3, [Step { line: 1, action: :swing }])]
}

test "a routine is played by its name" {
  script = parse("remember the long petal:\nswing\nthat's it\nplay a Long Petal")
  expect script.routines == [[Step { line: 2, action: :swing }]]
  expect script.steps == [Step { line: 4, action: :play(0) }]
}

test "a mistake names its line" {
  expect misreading("swing\nyell fore") == "2: I don't know what \"yell fore\" means"
  expect misreading("take the putter").starts_with("1: there's no \"putter\"")
  expect misreading("hook it").starts_with("1: say how much")
  expect misreading("wait -1").starts_with("1: expected a number")
  expect misreading("1.5 times, that's it").starts_with("1: expected a whole number")
  expect misreading("\n2 times\nswing") == "2: this never gets its \"that's it\""
  expect misreading("that's it") == "1: there's nothing for this \"that's it\" to end"
  expect misreading("2 times\nremember x") == "2: this can't go inside a routine or a repeat"
  expect misreading("remember it").starts_with("1: a routine needs a name")
  expect misreading("remember the good old times").starts_with("1: a routine's name can't")
  expect misreading("remember x, that's it\nremember x")
    == "2: I already know a routine called \"x\": "
      + "soothing words such as \"easy\" and \"nice\" aren't part of a name"
  expect misreading("2 times\n".repeat(5000)) == "1001: {too_deep}"
}

test "only asides, blank lines and soothing words may follow a putt out" {
  said = each("putt out", "Now just PUTT it out")
  rest = each("", ".\n", ", nice and easy", " -- swing\n\n-- swing\n", "\r\nThere, there…")
  expect parse("swing, and {said}{rest}") == Script { ..parse("swing"), putts_out: true }
}

test "a putt out anywhere else is a mistake on its own line, even if it's never played" {
  source = each(
    "swing\nputt out\nswing",
    "swing\nputt out, and wait 1",
    "swing\nputt out\nputt out",
    "swing\nputt out\ncall it \"Lily\"",
    "swing\nputt out\npapers frost",
    "swing\nputt out\nremember x, that's it",
    "swing\nputt out\nthat's it",
    "swing\nputt out\nyell fore",
    "swing\nputt out 1 times",
    "0 times:\nputt out\nthat's it",
    "1 times:\nputt out",
    "remember the finish:\nputt out",
    "remember the finish:\nputt out\nthat's it\nplay the finish",
    "remember the finish:\nputt out\nthat's it\nputt out",
  )
  expect misreading(source)
    == "2: \"putt out\" must be the round's last phrase, outside any routine or repeat"
}

test "a title, an aside or a routine's name doesn't putt out" {
  source = each(
    "call it \"putt out\"",
    "swing -- putt out",
    "remember the putt out: swing, that's it, play the putt out",
  )
  expect not parse(source).putts_out
}

test "a routine can't play itself" {
  expect misreading("remember x\nplay x\nthat's it") == "2: I don't know a routine called \"x\" yet"
}

test "a round can choose its title and its papers" {
  script = parse("call it \"The Lily, Again\"\npapers frost")
  expect script.title == "The Lily, Again" and script.papers == Pack.frost.papers()
  expect parse("papers #000000 #FFfFff").papers.map(colour => colour.hex())
    == ["#000000", "#ffffff"]

  expect misreading("call it lily").starts_with("1: a title goes in quotes")
  expect misreading("call it \"a\u{1}\"") == "1: the title has a character that can't be printed"
  expect misreading(each("papers", "papers tartan", "papers #000000 frost"))
    .starts_with("1: the papers are a pack (cathedral, ")
  expect misreading("papers{" #000000".repeat(12)}") == "1: the stack only has 11 sheets"
  expect misreading("2 times: papers frost") == "1: this can't go inside a routine or a repeat"
}

test "the last title and the last papers count" {
  script = parse("call it \"One\", papers frost, swing, call it \"Two\", papers garden")
  expect script.title == "Two" and script.papers == Pack.garden.papers()
}

test "\"second\" is a unit in a wait, and a word in a routine's name" {
  expect actions("wait a second, wait 1 second, wait 2") == [:wait(100), :wait(100), :wait(200)]
  expect actions(
    "remember the nine, that's it, remember the second nine, that's it, play the second nine"
  ) == [:play(1)]
}

test "capitals don't matter in a routine's name" {
  expect actions("remember the Étoile, that's it, play the étoile") == [:play(0)]
  expect actions("remember \"Lily\", that's it, play \"lily\"") == [:play(0)]
}

expect actions("remember “Lily”, that's it, play \"lily\", play “LILY”") == [:play(0), :play(0)]
expect misreading("remember the times, that's it").starts_with("1: a routine's name can't")

// Words from other alphabets, and words that mean something else to the parser.
const name_words = `petal étoile größe роза ανθός 花 "lily" 2 2.5 times play remember swing call papers that's`.words()
  .map(word => Text(word))

test "a routine is either refused as it's learned, or played by its name in any capitals" {
  (first, last) = (each(name_words + ["the"]), each(name_words))
  name = "{first} {last}"
  learned = "remember other, that's it\nremember {name}, that's it\n"
  if last == "times" {
    expect misreading(learned).starts_with("2: a routine's name can't")
    return
  }

  for said in [name, unicode.upper(name), unicode.nfd(name)] {
    expect actions("{learned}play {said}") == [:play(1)]
    expect actions("{learned}play {said} 3 times")
      == [:repeat(3, [Step { line: 3, action: :play(1) }])]
    expect misreading("{learned}remember {said}, that's it").starts_with("3: I already know")
  }
}

expect actions("remember rose, that's it, remember rosé, that's it, play ROSÉ") == [:play(1)]

test "an \"and\" in a routine's name is a mistake, and adds no swings" {
  expect misreading("""
    remember the aim and swing: aim right 30, wait for a gap, swing, that's it
    play the aim and swing
    """)
    .starts_with("1: a routine's name")
}

test "names that differ by soothing words are the same, and the mistake says why" {
  refusal = misreading(
    "remember the easy petal: swing, that's it\nremember the nice petal: wait 3, that's it"
  )
  expect refusal.starts_with("2: I already know") and refusal.contains("soothing")
}

table NameWord | said: Str | joins: Bool {
  petal        | "petal"   | false
  swing        | "swing"   | false
  soothing     | "nice"    | false
  sand         | "sand"    | false
  quoted       | `"and"`   | false
  plain_and    | "and"     | true
  capital_then | "Then"    | true
}

test "whatever its name, a routine is refused or has just the steps that follow the name" (
  words: List<NameWord>,
) {
  name = "long {words.map(word => Text(word.said)).join(" ")}"
  stop = each(":", ", and", ". Then", "\nand", " -- and\n")
  source = "wait 1\nremember the {name}{stop} wait 2, that's it, play the {name}, and wait 3"
  if words.any(word => word.joins) {
    expect misreading(source).starts_with("2: a routine's name")
  } else {
    expect parse(source).routines.map(steps => steps.map(step => step.action)) == [[:wait(200)]]
    expect actions(source) == [:wait(100), :play(0), :wait(300)]
  }
}

expect actions("remember the turn, and aim right 30, that's it, play the turn and swing")
  == [:play(0), :swing]
