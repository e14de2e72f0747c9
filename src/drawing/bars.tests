// Tests that no support or joint's dot hides a bar whose color tells its role or force.
import ../analysis
import ../drawing { svg }
import ../frame { Frame }
import ../model
import ../parser
import ../samples { Loads, Sample }
import ./keys { Stroke }
import ./picture { Group, Mark, Picture }
import ./scene { bridge, drawn }

const braced_span = """
  joint A 0 0\njoint B 24000 0\njoint C 24000 3000\njoint D 0 3000\npin A\npin P
  bar A B\nbar B C\nbar C D\nbar D A\nbar A C\nbar B D\n
  """

test "the short link that a span hangs by is seen to be critical, and in tension" {
  hung = braced_span + "joint P 24000 3500\nbar P C\nload B 0 -100"
  expect shows_color(hung, 0, "#b8322a")
  expect shows_color(hung, 2, "#0072b2")
}

test "a short suggested bar under a pin is seen" {
  expect shows_color(braced_span + "joint P 24000 3500", 0, "#13934f")
}

test "a rocker that's shorter than its two dots is seen to be critical" {
  expect shows_color(braced_span + "joint P 24000 -250\nbar P B", 0, "#b8322a")
}

test "only a bar that doesn't show gets a spot, at its middle and in its color" {
  panel = drawn(braced_span + "joint P 24000 -250\nbar P B").panels[0]
  expect panel.all("circle").map(spot => (spot.get("cx"), spot.get("cy"), spot.get("fill")))
    == [("830.0", "169.0", "#b8322a")]
  expect drawn(bridge()).panels[0].all("circle").is_empty()
}

// The panel's first line of this color is the bar, since the key comes later.
fn shows_color(text: Str, panel: Int, color: Str) -> Bool {
  seen = drawn(text)
  bar = seen.panels[panel].all("line").first_where(mark => mark.get("stroke") == color)
    else panic("no bar is {color}")
  is_seen(seen, seen.panels[panel], bar)
}

// A step of the sample's grid is drawn 760 / (reach + 3) pixels long, or 0 if `reach` is none.
type Reach = Int where 5 <= it <= 300

test "no support or dot hides a bar's role or force, at any scale" (
  sample: Sample,
  loads: Loads,
  reach: Reach?,
) {
  far: Text = if reach is some(steps) { "{steps}" } else { "9".repeat(400) }
  var text = sample.text(:tiny) + "joint West -{far} 0\njoint East 3 4\npin West\npin East\n"

  // If most of the bars are long, the dots are large.
  text.add("bar West East\n".repeat(each(0, sample.bars.size + 1)))
  frame = parser.parse(text)
  pushes = loads.on(sample.build(:tiny).1) + model.row_of([model.pair(0, 0), model.pair(0, 0)])
  check_bars_are_seen(samples.loaded(frame, pushes))
}

test "a bar is seen even if it passes under a row of other joints' dots" {
  var text = "joint A 0 0\njoint B 40 0\njoint C 760 0\nbar A B\nbar B C\npin A\nload A 0 0\n"
  y = each(0, 3)
  for x in 1..40 by 3 { text.add("joint J{x} {x} {y}\npin J{x}\n") }
  check_bars_are_seen(parser.parse(text))
}

test "a dashed bar of any length is seen, wherever its gaps fall" {
  // The hanger is suggested if it's missing, and its force is indeterminate if it's doubled.
  hanger = "bar P B\n".repeat(each(0, 2))
  for length in 1..40 {
    text = "joint A 0 0\njoint B 760 0\njoint P 760 {length}\npin A\npin P\nload B 0 -1\n"
    check_bars_are_seen(parser.parse(text + "bar A B\n".repeat(3) + hanger))
  }
}

// Looks at every line that has a color of the keys, in the bars' panel and in the loads'.
fn check_bars_are_seen(frame: Frame) {
  findings = analysis.analyze(frame)
  seen = Picture.of(svg(frame, findings))
  for panel in [seen.panels[0], seen.last_panel()] {
    for bar in panel.all("line") {
      if Stroke.all.any(stroke => stroke.color == bar.get("stroke")) {
        expect is_seen(seen, panel, bar)
      }
    }
  }
}

// Whether a bar's color shows for a pixel and a half, somewhere along it, once the supports and the
// joints' dots have been painted too. Other bars, their marks and arrows are allowed to cover it.
fn is_seen(seen: Picture, panel: Group, bar: Mark) -> Bool {
  color = bar.get("stroke")
  layers = seen.shown(panel).marks.filter(mark => {
    mark == bar
      or (mark.tag == "circle" and mark.get("fill") == color)
      or (mark.tag is "circle" | "polygon" | "line" and seen.joints.marks.has(mark))
  })

  (start, end) = bar.ends()
  (run, length) = (end.minus(start), bar.span())
  way = if length == 0.0 {
    Pixel { x: 1.0, y: 0.0 }
  } else {
    Pixel { x: run.x / length, y: run.y / length }
  }

  // This looks from the middle outward, a tenth of a pixel at a time.
  for step in 0..=(5.0 * length).to_int_clamped(0, 9999) {
    for side in [0.1, -0.1] {
      spot = start.plus(run, 0.5).plus(way, side * F64(step))
      if [0.0, -0.75, 0.75].all(off => top_color(layers, spot.plus(way, off)) == color) {
        return true
      }
    }
  }

  false
}

fn top_color(layers: [Mark], spot: Pixel) -> Text? {
  layers.last_where(mark => mark.color_at(spot) is not none)?.color_at(spot)
}
