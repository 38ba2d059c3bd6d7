// Reads an SVG picture as a viewer would, so that other modules' tests can ask what it shows. It
// knows only as much SVG as we draw with, and panics at a tag, a transform or a command that's new.
import html
import math { pi }
import vectors { vec2 }
import ./outlines { Place, winding }

// A path or a circle, with its curves as short lines, and in millimetres from the planet's centre.
pub data Shape {
  tag: Text,
  ids: List<Text>,         // its own, and those of the groups that it's in
  style: Map<Text, Text>,  // its attributes, and those that it inherits
  outlines: List<List<Place>>,
}

// In the order that they're painted. `clips` has the id of the shape that each clip path uses.
pub data Drawing { shapes: List<Shape>, clips: Map<Text, Text> }

// What a tag inherits. `turn` is where (1, 0) goes, so it scales as well.
type Context {
  origin: Place = vec2(0.0, 0.0),
  turn: Place = vec2(1.0, 0.0),
  ids: List<Text> = [],
  style: Map<Text, Text> = Map(),
}

pub fn view(svg: Str) -> Drawing {
  var drawing = Drawing { shapes: [], clips: Map() }, open: List<Context> = [Context {}]
  for token in html.tokens(svg) {
    if token is :end(_) { open.pop() }
    :start(tag) = token else continue
    context = open[open.size - 1].inside(tag)
    match tag.name {
      "path" | "circle" => drawing.shapes.push(context.shape(tag))
      "use" => drawing.clips["url(#{context.ids[0]})"] = attribute(tag, "href").trim_prefix("#")
      "svg" | "g" | "title" | "text" | "filter" | "fedropshadow" | "clippath" => {}
      else => panic("the viewer doesn't know <{tag.name}>")
    }

    if not tag.is_self_closing { open.push(context) }
  }

  expect open.size == 1
  drawing
}

fn attribute(tag: html.Tag, name: Str) -> Text { tag.get(name) else "0" }
fn number(text: Str) -> F64 { text.to_float() else panic("{text} isn't a number") }

fn Context.inside(self, tag: html.Tag) -> Context {
  var inner = copy self
  for (name, value) in tag.attributes { inner.style[name] = value }
  if tag.get("id") is some(id) { inner.ids.insert(0, id) }
  for transform in (tag.get("transform") else "").split(')') {
    (name, some(arguments)) = transform.trim().cut('(') else continue
    match (name, numbers(arguments)) {
      ("translate", [x, y]) => inner.origin += vec2(x, y).rotate(inner.turn)
      ("rotate", [degrees]) => inner.turn = inner.turn.rotate(heading(degrees.to_radians()))
      ("scale", [factor]) => inner.turn = inner.turn * factor
      else => panic("the viewer doesn't know {transform})")
    }
  }

  inner
}

fn Context.shape(self, tag: html.Tag) -> Shape {
  outlines: List<List<Place>> = if tag.name == "circle" {
    centre = vec2(number(attribute(tag, "cx")), number(attribute(tag, "cy")))
    [arc(centre, number(attribute(tag, "r")), 0.0, 2.0 * pi)]
  } else {
    path_outlines(attribute(tag, "d"))
  }

  Shape {
    tag: tag.name,
    ids: @ids,
    style: @style,
    outlines: outlines.map(outline => outline.map(point => @origin + point.rotate(@turn))),
  }
}

fn heading(angle: F64) -> Place { vec2(angle.cos(), angle.sin()) }

// This leaves out where it starts.
fn arc(centre: Place, radius: F64, start: F64, sweep: F64) -> List<Place> {
  List.filled_by(72, at => centre + heading(start + sweep * F64(at + 1) / 72.0) * radius)
}

// A number also ends where the next one's sign begins.
pub fn numbers(text: Str) -> List<F64> { text.replace("-", " -").words().map(word => number(word)) }

fn path_outlines(data: Str) -> List<List<Place>> {
  var outlines = List<List<Place>>(), pen = vec2(0.0, 0.0), smooth = pen, rest = data
  while not rest.is_empty() {
    end = 1 + (rest.bytes[1..].find_where(byte => byte.is_letter()) else rest.size - 1)
    (letter, is_relative, values) = (rest[0].lower_ascii(), rest[0] >= 'a', numbers(rest[1..end]))
    rest = rest[end..]
    if letter == 'm' { outlines.push([]) }
    edit outline = outlines[outlines.size - 1]
    if letter == 'z' { pen = outline[0] }
    for arguments in values.chunks(argument_count(letter)) {
      base = if is_relative { pen } else { vec2(0.0, 0.0) }
      outline.append(stroke(letter, arguments, pen, base, smooth))
      pen = outline[outline.size - 1]
      smooth = match (letter, arguments) {
        ('q' | 'c' | 's', [.., x, y, _, _]) => pen * 2.0 - (base + vec2(x, y))
        ('t', _) => pen * 2.0 - smooth
        else => pen
      }
    }
  }

  outlines
}

table argument_count(letter: u8) -> Int {
  'h' or 'v' => 1
  'q' or 's' => 4
  'c'        => 6
  'a'        => 7
  else       => 2
}

// The points that one command draws from `pen`. Its coordinates count from `base`, and `smooth`
// is the control point that would carry on from the last curve.
fn stroke(letter: u8, arguments: [F64], pen: Place, base: Place, smooth: Place) -> List<Place> {
  match (letter, arguments) {
    ('m' | 'l', [x, y]) => [base + vec2(x, y)]
    ('h', [x]) => [vec2(base.x + x, pen.y)]
    ('v', [y]) => [vec2(pen.x, base.y + y)]
    ('q' | 'c' | 's' | 't', _) => {
      var controls = [pen] + arguments.chunks(2).map(pair => base + vec2(pair[0], pair[1]))
      if letter is 's' | 't' { controls.insert(1, smooth) }
      List.filled_by(16, at => on_curve(controls, F64(at + 1) / 16.0))
    }
    ('a', [radius, _, _, large, clockwise, x, y]) => {
      chord = base + vec2(x, y) - pen
      half = (chord.length() / 2.0 / radius).asin()
      sweep = (if large == 1.0 { 2.0 * (pi - half) } else { 2.0 * half }) * (2.0 * clockwise - 1.0)
      centre = pen + chord / 2.0 + vec2(-chord.y, chord.x) / (2.0 * (sweep / 2.0).tan())
      arc(centre, radius, (pen.y - centre.y).atan2(pen.x - centre.x), sweep)
    }
    else => panic("the viewer doesn't know {Char(letter)} with {arguments.size} numbers")
  }
}

fn on_curve(controls: [Place], part: F64) -> Place {
  if controls.size == 1 { return controls[0] }
  on_curve(List.filled_by(controls.size - 1, at => controls[at].mix(controls[at + 1], part)), part)
}

pub fn Shape.get(self, name: Str) -> Text { @style.get(name) else "none" }

// `rule` is "fill-rule" or "clip-rule". Either is nonzero unless the picture says otherwise.
pub fn Shape.covers(self, place: Place, rule: Str = "fill-rule") -> Bool {
  laps = @outlines.sum(outline => winding(outline, place))
  if @get(rule) == "evenodd" { laps % 2 != 0 } else { laps != 0 }
}

// Whether the clip that `shape` is under, if any, lets it be seen at `place`.
pub fn Drawing.is_unclipped(self, shape: Shape, place: Place) -> Bool {
  clip = shape.style.get("clip-path") else return true
  id = @clips.get(clip) else return true
  @shapes.any(other => other.ids.first() == id and other.covers(place, "clip-rule"))
}

// The colour of the topmost fill that can't be seen through.
pub fn Drawing.colour_at(self, place: Place) -> Text {
  top = @shapes.last_where(
    shape => shape.get("fill") != "none"
      and not shape.style.has("opacity")
      and not shape.style.has("fill-opacity")
      and shape.covers(place)
      and @is_unclipped(shape, place)
  )
  if top is some(shape) { shape.get("fill") } else { "none" }
}

test "the viewer follows transforms, curves and fill rules" {
  drawing = view(`
    <g transform="translate(10 0) rotate(90)" fill="red">
    <path d="M0 0h8v8H0zM2 2l4 0 0 4-4 0z" fill-rule="evenodd"/>
    <path d="M20 0A5 5 0 1 1 28 0Q24 8 20 0z" fill="blue"/></g>
    `)
  places = [
    (9.0, 1.0),
    (6.0, 4.0),
    (11.0, 1.0),
    (17.9, 24.0),
    (18.1, 24.0),
    (6.1, 24.0),
    (5.9, 24.0),
  ]
  expect places.map(((x, y)) => drawing.colour_at(vec2(x, y)))
    == ["red", "none", "none", "blue", "none", "blue", "none"]
}
