import ./caddie
import ./script

fn drawn(source: Str) -> Text {
  plan = script.parse(source)
  svg(caddie.play(plan), plan.title, plan.papers)
}

// The line of `picture` that draws a sheet, counting from 1 at the top.
fn sheet_line(picture: Str, number: Int) -> Text {
  picture.lines().first_where(line => line.contains("id=\"sheet{number}\""))
    else panic("every sheet is drawn")
}

expect path_data([Point { x: 5, y: -5 }, Point { x: 7, y: 0 }, Point { x: 0, y: 0 }])
  == "M5 -5l2 5 -7 0"

test "the sheets are drawn from the bottom up, with their own colours and holes" {
  picture = drawn("papers #111111 #222222 #333333, take the 2 iron, give it 300, swing")
  expect (picture.find_bytes("id=\"sheet11\""), picture.find_bytes("id=\"sheet1\""))
      is (some(bottom), some(top))
    and bottom < top

  for number in 1..=11 {
    line = sheet_line(picture, number)
    expect line.contains(["#333333", "#111111", "#222222"][number % 3])
    expect line.contains("zM-12000 0l") == (number <= 2)
  }
}

test "the caption has the title, escaped, and names the line that hit her" {
  picture = drawn("call it \"<Fish & Chips>\"\nswing\nwait 116\nswing")
  expect picture.count("&lt;Fish &amp; Chips&gt;") == 2
  expect picture.contains("She was hit by ball 1, the driver from line 2.")
}
