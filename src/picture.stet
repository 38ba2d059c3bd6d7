// Draws a played round as an SVG file: the stack of paper in a mount, with its scorecard below.
//
// The units are millimetres, from the planet's centre.
import markup
import ./card
import ./figure
import ./geometry { Point }
import ./papers { Colour, Papers }
import ./round { Round }
import ./stack { Layer }

pub fn svg(played: Round, title: Str, colours: Papers) -> Text {
  var sheets = List<Html>()
  for index, layer in reverse stack.layers(played) {
    sheets.push(sheet(index + 1, layer, colours[index % colours.size]))
  }

  // The sheets are drawn in hundredths of a millimetre, so that their paths are short integers.
  picture: Html = """
    <svg xmlns="http://www.w3.org/2000/svg" width="1120" height="1220" viewBox="-560 -560 1120 1220" stroke-linejoin="round" stroke-linecap="round">
    <title>{title}</title>
    <filter id="shadow" x="0" y="0" width="1" height="1" color-interpolation-filters="sRGB">
    <feDropShadow dx="90" dy="200" stdDeviation="260" flood-opacity="0.38"/>
    </filter>
    <g transform="scale(0.01)">
    {sheets}</g>
    {figure.scene(played)}
    <path d="M-560-560h1120v1220h-1120zM-500-500v1000h1000v-1000z" fill="#fbf8f1"/>
    <path d="M-502-502h1004v1004h-1004z" fill="none" stroke="#d9d2c1" stroke-width="4" stroke-linejoin="miter"/>
    {caption(title, card.lines(played))}
    </svg>

    """
  picture.text()
}

fn sheet(number: Int, layer: Layer, colour: Colour) -> Html {
  holes = layer.holes.map(hole => "{path_data(hole)}z").join("")
  line_colour = if colour.is_dark() { "#fff" } else { "#000" }

  var scores = List<Html>()
  for path in layer.scores { scores.push("<path d='{path_data(path)}'/>\n") }

  // The sheet runs on under the mount, so only its holes cast shadows. Its shape also clips its
  // scores, since those fall out with the paper that they're on.
  """
    <g filter="url(#shadow)">
    <path id="sheet{number}" d="M-52000-52000h104000v104000h-104000z{holes}" fill="{colour.hex()}" fill-rule="evenodd" clip-rule="evenodd" stroke="{line_colour}" stroke-opacity="0.35" stroke-width="70"/>
    </g>
    <clipPath id="left{number}"><use href="#sheet{number}"/></clipPath>
    <g clip-path="url(#left{number})" fill="none" stroke="{line_colour}" stroke-opacity="0.25" stroke-width="80">
    {scores}</g>

    """
}

fn path_data(points: [Point]) -> Text {
  var data = "M{points[0].x} {points[0].y}"
  for at in 1..points.size {
    data.push(if at == 1 { 'l' } else { ' ' })
    data.add("{points[at].x - points[at - 1].x} {points[at].y - points[at - 1].y}")
  }

  data
}

fn caption(title: Str, scorecard: [Text]) -> Html {
  var lines: List<Html> = [
    "<text y='565' font-size='{font_size(title, 36.0)}' font-style='italic'>{title}</text>\n",
  ]
  for index, line in scorecard {
    lines.push("<text y='{600 + 25 * index}' font-size='{font_size(line, 18.0)}'>{line}</text>\n")
  }

  """
    <g font-family="Georgia, 'Liberation Serif', serif" text-anchor="middle" fill="#3a342b">
    {lines}</g>
    """
}

// The mount is 1,120 wide.
const caption_width = 1080.0

// Long text is set smaller, to fit under the picture.
fn font_size(text: Str, usual: F64) -> Text {
  width = F64(text.char_list().sum(widest)) / 100.0
  (if width * usual <= caption_width { usual } else { caption_width / width }).to_fixed(2)
}

// In hundredths of the font's size. The viewer chooses the font, so we allow for a wide one.
table widest(char: Char) -> Int {
  ' ' or ',' or '.' or ':' or '(' or ')' or '\'' or '-' => 40
  'f' or 'i' or 'j' or 'l' or 't' or 'I' => 40
  'm' or 'w' or 'M' or 'W' or '%' or '@' => 103
  'a'..='z' or '0'..='9'                 => 64
  '!'..='~'                              => 89
  else                                   => 125
}
