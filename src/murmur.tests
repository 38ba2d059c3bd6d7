fn heard(source: Str) -> List<Text> {
  phrases(source).map(phrase => "{phrase.line} {phrase.words.join("|")}")
}

expect heard("Take the Driver, aim at 22.5 and swing.")
  == ["1 take|driver", "1 aim|22.5", "1 swing"]

expect heard("\u{feff}nice and easy now\r\n\r\n\twait for a gap!") == ["3 wait|gap"]
expect heard("wait 3. swing-- don't look up, \"ever") == ["1 wait|3", "1 swing"]
expect heard("That’s it") == ["1 that's"]

expect heard("call it \"The End -- Café, 2\" then swing")
  == ["1 call|\"The End -- Café, 2", "1 swing"]

expect phrases("\ncall it \"oops") fails Mistake { line: 2, message: "this quote is never closed" }

test "any text is split, or has an open quote" (source: Text) {
  _ = phrases(source) catch mistake {
    expect source.contains("\"") or source.contains("“")
    expect mistake.message == "this quote is never closed"
  }
}

// A word processor's marks, and others that begin with the same bytes or stay as they are.
table Mark    | typed: Str {
  letter      | "a"
  digit       | "5"
  space       | " "
  no_break    | "\u{a0}"
  comma       | ","
  ellipsis    | "…"
  aside       | "--"
  long_dash   | "—"
  degree      | "°"
  straight    | "\""
  curly_open  | "“"
  curly_close | "”"
}

type Piece = word(Small) | space | stop | quoted(List<Mark>)
type Small = Int where 0 <= it <= 3

test "a line reads the same with a word processor's marks as with plain ones" (
  pieces: List<(Piece, Bool)>,
) {
  var plain = "", pasted = ""
  for (piece, is_changed) in pieces {
    (before, after): (Text, Text) = match piece {
      :word(number) => {
        word = ["Swing", "and", "5°", "—"][number]
        (word, word)
      }
      :space => (" ", "\u{a0}")
      :stop => (";", "…")
      :quoted(marks) => {
        inside = marks.filter(mark => mark is not :straight | :curly_close)
        text = inside.map(mark => mark.typed).join("")
        ("\"{text}\"", "“{text}”")
      }
    }

    plain.add(before)
    pasted.add(if is_changed { after } else { before })
  }

  expect heard(pasted) == heard(plain)
}

test "a quote keeps every mark up to its own kind of close, which has to be on its line" (
  marks: List<Mark>,
) {
  (open, close) = each(("\"", "\""), ("“", "”"))
  text = marks.map(mark => mark.typed).filter(typed => typed != close).join("")
  expect heard("call it{open}{text}{close}swing{open}{close}") == ["1 call|\"{text}|swing|\""]
  expect phrases("\ncall it {open}{text}\n{close}") fails Mistake {
    line: 2,
    message: "this quote is never closed",
  }
}

expect heard("wait 3…5 times") == ["1 wait|3", "1 5|times"]
expect heard("swing — wait—3 5” -- “") == ["1 swing|—|wait—3|5”"]

type LineEnd = lf | cr | cr_lf

test "each line keeps its number, its aside and its quotes, however the lines end" (
  lines: List<(Bool, LineEnd)>,
) {
  var source = "", expected = List<Text>()
  for index, (is_blank, end) in lines {
    if not is_blank {
      source.add("wait {index} -- or swing")
      expected.push("{index + 1} wait|{index}")
    } else if end is :lf and source.ends_with("\r") {
      source.add(" ")  // Or the two would end one line.
    }

    source.add(match end {
      :lf => "\n"
      :cr => "\r"
      :cr_lf => "\r\n"
    })
  }

  expect heard(source) == expected
  expect phrases("{source}call it \"Lily\rRose\"") fails Mistake {
    line: lines.size + 1,
    message: "this quote is never closed",
  }
}

const sample = Phrase { line: 1, words: [] }

expect ["30", "22.5", "0.07", ".5"].map(word => sample.hundredths(word)) == [3000, 2250, 7, 50]
expect sample.whole_number("12") == 12
expect sample.whole_number("1.5") fails Mistake { .. }

test "what isn't a number that fits is refused" {
  expect sample.hundredths(
    each("-3", "+3", "1.234", "1.2.3", "ten", "1.é", "99999999999999999")
  ) fails Mistake { .. }
}
