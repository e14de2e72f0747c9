// Draws bars, each in a color and a weight that its panel chooses.
import markup
import ../frame { Bar }
import ./layout { Layout, Pixel }
import ./shapes { circle, dash_gap, dash_length, line }

// `weight` is the line's width, as a multiple of the layout's pen.
pub data PaintedBar { bar: Bar, color: Text, weight: F64, is_dashed: Bool = false }

pub fn PaintedBar.mark(self, places: Layout) -> Html {
  (from, to) = (places.joints[@bar.from], places.joints[@bar.to])
  line(from, to, @color, @weight * places.pen(), @is_dashed)
}

// Bars may run along each other, so the thicker and then the longer ones go underneath.
pub fn layered(take painted: List<PaintedBar>, places: Layout) -> List<PaintedBar> {
  painted.sort_by(each => (-each.weight, -places.length(each.bar).round()))
  painted
}

// Draws a round spot for each bar that the joints' dots or its own dashes would hide. Where spots
// crowd each other, the heavier bar's is on top, which is a critical one or a large force.
pub fn spots(painted: [PaintedBar], places: Layout) -> List<Html> {
  painted
    .filter(each => not each.shows_between_dots(places))
    .sorted_by(each => each.weight)
    .map(each => each.spot(places))
}

fn PaintedBar.spot(self, places: Layout) -> Html {
  (from, to) = (places.joints[@bar.from], places.joints[@bar.to])
  middle = from.plus(to.minus(from), 0.5)
  circle(middle, max(places.pen(), 1.2), places.rim(), @color, fill: @color)
}

// Whether enough of a bar to notice is clear of every joint's dot, and isn't a gap between dashes.
fn PaintedBar.shows_between_dots(self, places: Layout) -> Bool {
  enough = max(2.0 * places.pen(), 2.0)
  if places.length(@bar) < enough { return false }

  var clear_from = 0.0
  for blank in @blanks(places).sorted_by(each => each.from) {
    if blank.from - clear_from >= enough { return true }
    clear_from = max(clear_from, blank.to)
  }

  false  // The bar ends under its own joint's dot.
}

// A stretch of a bar that doesn't show, as two distances from the bar's start.
data Blank { from: F64, to: F64 }

// Returns the stretches that are under a dot, and then the gaps between any dashes.
fn PaintedBar.blanks(self, places: Layout) -> List<Blank> {
  var found = List<Blank>()
  (start, length) = (places.joints[@bar.from], places.length(@bar))
  run = places.joints[@bar.to].minus(start)
  forward = Pixel { x: run.x / length, y: run.y / length }
  (radius, half_width) = (places.joint_radius() + places.rim() / 2.0, @weight * places.pen() / 2.0)
  for joint in places.joints {
    offset = joint.minus(start)
    aside = max(offset.dot(forward.turned()).abs() - half_width, 0.0)
    if aside >= radius { continue }

    (along, reach) = (offset.dot(forward), (radius * radius - aside * aside).sqrt())
    if along - reach < length { found.push(Blank { from: along - reach, to: along + reach }) }
  }

  var gap = dash_length
  while @is_dashed and gap < length {
    found.push(Blank { from: gap, to: gap + dash_gap })
    gap += dash_gap + dash_length
  }

  found
}
