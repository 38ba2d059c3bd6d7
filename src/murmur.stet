// Splits a caddie's murmur into phrases, and drops the words that are only there to soothe.

// Something wrong with a round, which stops it from being drawn.
pub data Mistake { line: Int, message: Text }

// A to Z are in lower case in `words`, apart from in a quoted one, which starts with a straight
// quote, whichever kind it was written in. `is_joined` means that "and" or "then" ended it.
pub data Phrase { line: Int, words: List<Text>, is_joined: Bool = false }

const soothing = Set.of(
  "a an the your it at for now just please easy nice gently steady there degrees".words()
    .map(word => Text(word))
)

const joining = ["and", "then"]

const no_break_space = '\u{a0}'

table closing_quote(opening: Char) -> Str? {
  '"'  => "\""
  '“'  => "”"
  else => none
}

fn char_at(line: Str, at: Size) -> Char {
  (char, _) = line.decode_char(at) else panic("we step through a line by whole characters")
  char
}

// A full stop ends a phrase too, unless it's a decimal point.
fn ends_phrase(line: Str, at: Size) -> Bool {
  if line[at] == '.' {
    return not (line.get(at + 1) is some(next) and next.is_digit())
  }

  char_at(line, at) is ',' | ';' | ':' | '!' | '?' | '…'
}

fn ends_word(line: Str, at: Size) -> Bool {
  char = char_at(line, at)
  is_space = line[at].is_space() or char == no_break_space
  is_space or closing_quote(char) is not none or ends_phrase(line, at) or is_aside(line, at)
}

fn is_aside(line: Str, at: Size) -> Bool { line.bytes[at..].starts_with("--") }

fn line_phrases(line: Str, number: Int) -> List<Phrase> {
  var found = List<Phrase>(), words = List<Text>(), at: Size = 0
  while at < line.size and not is_aside(line, at) {
    (start, first) = (at, char_at(line, at))
    at += first.utf8_size()
    var is_joined = false
    if closing_quote(first) is some(close) {
      (quoted, some(_)) = line[at..].cut_text(close)
        else fail Mistake { line: number, message: "this quote is never closed" }
      words.push("\"{quoted}")
      at += quoted.size + close.size
    } else if not ends_word(line, start) {
      while at < line.size and not ends_word(line, at) { at += char_at(line, at).utf8_size() }
      word = line[start..at].lower_ascii().replace("’", "'")
      is_joined = joining.has(word)
      if not is_joined and not soothing.has(word) { words.push(word) }
    }

    if is_joined or ends_phrase(line, start) {
      found.push(Phrase { line: number, words: replace(edit words, []), is_joined })
    }
  }

  found.push(Phrase { line: number, words })
  found.filter(phrase => not phrase.words.is_empty())
}

pub fn phrases(source: Str) -> List<Phrase> {
  var found = List<Phrase>()
  with_line_feeds = source.replace("\r\n", "\n").replace("\r", "\n")
  for index, line in with_line_feeds.trim_prefix("\u{feff}").lines() {
    found.append(line_phrases(line, index + 1))
  }

  found
}

pub fn Phrase.mistake(self, message: Str) -> Mistake { Mistake { line: @line, message } }

// Reads a number with up to two decimal places, as a count of hundredths.
pub fn Phrase.hundredths(self, word: Str) -> Int {
  (whole, after_point) = word.cut('.')
  places = after_point else ""
  digits = "{whole}{places.pad_end(2, '0')}"
  if places.size > 2 or not digits.bytes.all(byte => byte.is_digit()) {
    fail @mistake("expected a number such as 30 or 22.5, but heard \"{word}\"")
  }

  digits.to_int() else fail @mistake("{word} is more than I can count")
}

pub fn Phrase.whole_number(self, word: Str) -> Int {
  number = @hundredths(word)
  if number % 100 != 0 {
    fail @mistake("expected a whole number, but heard \"{word}\"")
  }

  number / 100
}
