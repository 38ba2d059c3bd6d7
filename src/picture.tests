import html
import random
import vectors { vec2 }
import ./enclosure { Enclosure, Trace }
import ./outlines { Place, places_of }
import ./samples
import ./script
import ./viewer

fn drawn(source: Str) -> Text {
  plan = script.parse(source)
  svg(samples.played(source), plan.title, plan.papers)
}

// The line of `picture` that draws a sheet, counting from 1 at the top.
fn sheet_line(picture: Str, number: Int) -> Text {
  picture.lines().first_where(line => line.contains("id=\"sheet{number}\""))
    else panic("every sheet is drawn")
}

expect path_data([Point { x: 5, y: -5 }, Point { x: 7, y: 0 }, Point { x: 0, y: 0 }])
  == "M5 -5l2 5 -7 0"

test "the sheets are drawn from the bottom up, with their own colours and holes" {
  picture = drawn("papers #111111 #222222 #333333, take the 2 iron, give it 300, swing")
  expect (picture.find_bytes("id=\"sheet11\""), picture.find_bytes("id=\"sheet1\""))
      is (some(bottom), some(top))
    and bottom < top

  for number in 1..=11 {
    line = sheet_line(picture, number)
    expect line.contains(["#333333", "#111111", "#222222"][number % 3])
    expect line.contains("zM-12000 0l") == (number <= 2)
  }
}

test "the caption has the title, escaped, and names the line that hit her" {
  picture = drawn("call it \"<Fish & Chips>\"\nswing\nwait 116\nswing")
  expect picture.count("&lt;Fish &amp; Chips&gt;") == 2
  expect picture.contains("She was hit by ball 1, the driver from line 2.")
}

test "each loop that a frozen round has closed shows the sheet below" {
  // Two balls have each gone twice round a loop, on opposite sides. Their cuts don't meet.
  drawing = viewer.view(drawn("""
    papers #111111 #222222
    hook it 179, swing, aim at 180, swing, wait 118
    keep it straight, aim at 115.5, swing
    """))
  expect drawing.colour_at(vec2(0.0, -300.0)) == "#222222"
  expect drawing.colour_at(vec2(0.0, 300.0)) == "#222222"
  expect drawing.colour_at(vec2(300.0, 0.0)) == "#111111"
}

test "she and her planet are in front of the paper" {
  // Her shirt is low and to the left when she crouches, and this frozen round has her at the top.
  (source, shirt) =
    each(("swing", vec2(-15.0, -70.0)), ("aim at 114, swing, wait 116, swing", vec2(7.0, -105.0)))
  drawing = viewer.view(drawn(source))
  expect drawing.colour_at(shirt) == "#1f9fb0"
  expect drawing.colour_at(vec2(35.0, 0.0)) == "#3f9a55"
}

test "the whole paper is in view, with the scorecard below it" {
  tags = html.tokens(drawn("swing, wait 116, swing"))
    .filter_map(token => if token is :start(tag) { copy tag } else { none })
  [left, top, width, height] =
    viewer.numbers(tags[0].get("viewbox") else "") else panic("the picture has a view box")
  expect max(left, top) <= -500.0 and min(left + width, top + height) >= 500.0

  baselines = tags.filter(tag => tag.name == "text").filter_map(tag => tag.get("y")?.to_float())
  expect baselines.size == 3 and baselines.all(y => 530.0 < y < top + height)
}

fn expect_same_lines(drawn: [List<Place>], wanted: [List<Point>]) {
  expect drawn.map(line => line.size) == wanted.map(line => line.size)
  for index, line in wanted {
    for at, place in places_of(line) { expect (drawn[index][at] - place).length() < 1e-6 }
  }
}

// What a viewer sees is compared with what the cuts enclose, and not with the holes that we found.
fn expect_shows_the_stack(source: Str, seed: u64) {
  played = samples.played(source)
  (drawing, layers) = (viewer.view(drawn(source)), stack.layers(played))
  colours = script.parse(source).papers
  var cuts = List<Trace>(), scores = List<(viewer.Shape, Int)>()
  for depth, layer in layers {
    paper = drawing.shapes.filter(shape => shape.ids.has("sheet{depth + 1}"))
    lines = drawing.shapes.filter(shape => shape.get("clip-path") == "url(#left{depth + 1})")
    expect paper.size == 1 and (paper + lines).all(shape => shape.get("stroke") != "none")
    expect_same_lines(paper[0].outlines[1..], layer.holes)
    expect_same_lines(lines.flat_map(line => line.outlines), layer.scores)
    for line in lines { scores.push((line, depth)) }
    for path in layer.scores { cuts.push(Trace { path, depth }) }
  }

  (model, generous) = (Enclosure(cuts), Enclosure.generous(cuts))
  var rng = random.new(seed)
  for _ in 0..40 {
    // Within 190 mm of the centre, the golfer and her club may be in front.
    angle = rng.float() * 6.28
    place = vec2(angle.cos(), angle.sin()) * (190.0 + rng.float() * 309.0)
    missing = model.depth_at(place * 100.0)

    // The tests of the stack and of meetings cover the places that are behind a narrow strip.
    if generous.is_on_a_cut(place * 100.0) or generous.depth_at(place * 100.0) != missing {
      continue
    }

    is_under_a_ball = played.hit is not none
      and drawing.shapes.any(shape => shape.ids.has("orbiting") and shape.covers(place))
    expect drawing.colour_at(place) == if is_under_a_ball { "#fff" } else { colours[missing].hex() }

    // A score falls out with the paper that it's on.
    for (line, depth) in scores {
      expect drawing.is_unclipped(line, place) == (missing <= depth)
    }
  }
}

test "a finished picture shows the first sheet that's left, and every cut" (seed: u64) {
  expect_shows_the_stack(samples.finished(seed), seed)
}

test "a frozen picture shows the first sheet that's left, and every cut" (seed: u64) {
  expect_shows_the_stack(samples.frozen(seed), seed)
}

test "when she putts out, the picture shows the first sheet that's left, and every cut" (
  seed: u64,
) {
  expect_shows_the_stack(samples.putted_out(seed), seed)
}

// The size of the title, and of each line of the scorecard.
fn font_sizes(picture: Str) -> List<F64> {
  html.tokens(picture)
    .filter_map(token => if token is :start(tag) { tag.get("font-size")?.to_float() } else { none })
}

const mount_width = 1120.0

test "a title of thirty roses isn't cut off" {
  // An emoji is 1.25 times as wide as its font's size.
  expect 30.0 * 1.25 * font_sizes(drawn("call it \"{"🌹".repeat(30)}\""))[0] < mount_width
}

// Widths in hundredths of the font's size, as Chromium measured them. Each is the most that it took
// in Liberation Serif or DejaVu Serif, upright or italic. 花 is a full square, as Chinese always
// is.
const glyphs: List<(Text, Int)> = [
  ("'", 27),
  ("j", 31),
  (" ,.il", 32),
  (`-/:;\|`, 34),
  ("f", 37),
  ("()[]", 39),
  ("!It", 40),
  ("J", 44),
  ("r", 48),
  ("*_", 50),
  ("s", 51),
  ("z", 53),
  ("?", 54),
  ("cvxy", 56),
  ("eé", 59),
  ("ao", 60),
  ("k", 61),
  (`$0123456789bdghnpqu{}`, 64),
  ("Lя", 66),
  ("PT", 67),
  ("FSZ", 69),
  ("AVXY", 72),
  ("BE", 73),
  ("KR", 75),
  ("C", 77),
  ("DG", 80),
  ("OQ", 82),
  ("#+<=>U^~", 84),
  ("w", 86),
  ("H", 87),
  ("N", 88),
  ("&", 89),
  ("æ", 94),
  ("%mш", 95),
  ("@—…花", 100),
  ("M", 102),
  ("W", 103),
  ("Œж", 114),
  ("Ю", 119),
  ("🌹⛳", 125),
]

fn width(text: Str, font_size: F64) -> F64 {
  hundredths = text.char_list().sum(char => {
    glyph = glyphs.first_where(((chars, _)) => chars.char_list().has(char))
      else panic("{char} hasn't been measured")
    glyph.1
  })

  F64(hundredths) / 100.0 * font_size
}

// Each line fits, and is only set smaller than usual if it would take a good part of the width.
fn expect_caption_fits(title: Str, scorecard: [Text]) {
  sizes = font_sizes(caption(title, scorecard).text())
  for at, line in [Text(title)] + scorecard {
    usual = if at == 0 { 36.0 } else { 18.0 }
    expect width(line, sizes[at]) < mount_width
    expect sizes[at] == usual or (sizes[at] < usual and width(line, sizes[at]) > mount_width / 3.0)
  }
}

test "a line of any one character fits under the picture" {
  for char in glyphs.map(glyph => glyph.0).join("").char_list() {
    for count in [1, 30, 50, 100, 400] {
      line = "{char}".repeat(count)
      expect_caption_fits(line, [line])
    }
  }
}

test "any mixture of characters fits under the picture" (runs: List<(u8, u8)>) {
  line = runs.map(((glyph, count)) => glyphs[glyph % glyphs.size].0.repeat(count % 8)).join("")
  expect_caption_fits(line, [line])
}
