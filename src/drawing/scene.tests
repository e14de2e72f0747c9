// What the tests of the picture share: ways to draw a frame, and to find its joints and bars.
import ../analysis
import ../drawing
import ../model { Sketch }
import ../parser
import ../reading { Reading }
import ./layout { Pixel }
import ./picture { Group, Mark, Picture }

pub fn picture_of(text: Str) -> Text {
  frame = parser.parse(text)
  drawing.svg(frame, analysis.analyze(frame))
}

pub fn drawn(text: Str) -> Picture { Picture.of(picture_of(text)) }

const bridge_example: [u8] = embed "../../examples/bridge.frame"

pub fn bridge() -> Text { bridge_example.utf8_lossy() }

// The picture's numbers are rounded to a tenth of a pixel.
pub const rounding = 0.15

// `places` has each joint's position, which layout.tests compares with the frame.
pub data Scene { sketch: Sketch, said: Reading, places: List<Pixel> }

pub fn Scene.is_at(self, pixel: Pixel, joint: Int) -> Bool {
  pixel.distance_to(@places[joint]) < rounding
}

pub fn Scene.joins(self, mark: Mark, bar: (Int, Int)) -> Bool {
  @is_at(mark.pixel("x1", "y1"), bar.0) and @is_at(mark.pixel("x2", "y2"), bar.1)
}

// The panel shows each support and each joint's dot, once and in order.
pub fn check_same_joints(seen: Picture, panel: Group) {
  shapes = seen.joints.marks.filter(mark => mark.tag is "circle" | "polygon" | "line")
  expect seen.shown(panel).marks.filter(mark => shapes.has(mark)) == shapes
}

// Where bars run along each other, larger ones are never painted over all of a smaller one.
pub fn check_none_is_hidden(lines: [Mark]) {
  for index, below in lines {
    above = lines[index + 1..].filter(mark => can_hide(mark, below))
    (start, end) = below.ends()
    spots = [0.0, 0.25, 0.5, 0.75, 1.0].map(share => start.plus(end.minus(start), share))
    expect spots.any(spot => not above.any(mark => passes_through(mark, spot)))
  }
}

fn can_hide(above: Mark, below: Mark) -> Bool {
  extra_width = above.number("stroke-width") - below.number("stroke-width")
  is_larger = extra_width > 0.0 or (extra_width == 0.0 and above.span() > below.span() + 2.0)
  is_larger and above.get("stroke-dasharray") == "none" and above.look() != below.look()
}

fn passes_through(mark: Mark, spot: Pixel) -> Bool {
  (start, end) = mark.ends()
  start.distance_to(spot) + spot.distance_to(end) < mark.span() + 0.001
}
