// The coloured papers that a round can be played through.

pub data Colour { red: u8, green: u8, blue: u8 }

// From the top sheet down. If there are fewer than there are sheets, they repeat.
pub type Papers = List<Colour> where it.size > 0

pub table Pack | colours: Str {
  cathedral    | "#17142b #2b3690 #2a6fc4 #5cc0d0 #6d2585 #c2204a #ee6a35 #f7b733 #1f8a6d #14406e #fbeec8"
  garden       | "#f4eedf #a9c79a #4f9470 #1f5c4d #7d1f4b #c23a67 #ec7391 #f8b3b4 #e8862e #f6c445 #fff4d2"
  sunrise      | "#1d1b45 #352a6e #5d3490 #93409b #c94f8c #ee6b73 #f9925f #fcb957 #fdd96e #feeca2 #fffbe0"
  frost        | "#0b1d33 #123a5c #17597f #1f7ba0 #3a9dbb #66bccf #97d6df #c6ebee #7f9fd6 #b9c8ef #fbfeff"
  harvest      | "#2a1a14 #3f5a2a #7b8f35 #8c2f1b #c8501e #e98a1f #f6bf3a #fbe08a #6b3a1e #b5762c #f9ecc9"
}

pub fn Pack.papers(self) -> Papers {
  @colours.words().map(word => Colour.parse(word) else panic("a pack's colours are well formed"))
}

// Reads a colour such as #c2204a.
pub fn Colour.parse(word: Str) -> Colour? {
  digits = try word.strip_prefix("#")
  if digits.size != 6 { return none }
  number = try digits.parse_digits(16)
  Colour { red: u8.wrap(number >> 16), green: u8.wrap(number >> 8), blue: u8.wrap(number) }
}

pub fn Colour.hex(self) -> Text { "#{@red.hex(2)}{@green.hex(2)}{@blue.hex(2)}" }

pub fn Colour.is_dark(self) -> Bool { 3 * Int(@red) + 6 * Int(@green) + Int(@blue) < 700 }

expect Colour.parse("#c2204a") == Colour { red: 0xc2, green: 0x20, blue: 0x4a }
expect Colour.parse(each("c2204a", "#c24", "#c2204g", "#+2204a")) is none
expect each(Pack.all).papers().size == 11

test "a colour reads back the same" (colour: Colour) { expect Colour.parse(colour.hex()) == colour }
