// Decides where the joints' names go, and draws them.
//
// `Names.place` gives each name its usual place, which it has in every panel with no arrows. In a
// panel with arrows, `Names.beside` moves the few that are in the way. Both go in the input's
// order, so of two names that can't both stay, the earlier does.
import markup
import ../frame { Frame }
import ./arrows { Arrow, Arrows }
import ./label { Label }
import ./layout { Area, Layout, Pixel }
import ./supports

const min_bar_for_names = 30.0

// The names that there's room for, in their joints' order.
pub type Names { all: List<Name> }

data Name {
  joint: Size,
  dot: Pixel,            // Where the joint is drawn.
  crowded: List<Pixel>,  // The directions of the joint's bars and support.
  usual: Label,
}

// A name that has no usual place is left out of every panel.
pub fn Names.place(frame: Frame, places: Layout) -> Names {
  if places.typical_bar < min_bar_for_names { return Names { all: [] } }

  var all = List<Name>()
  for joint, crowded in crowded_directions(frame) {
    dot = places.joints[joint]
    labels = choices(crowded, side => Label.beside(frame.joints[joint].name, dot, side))

    // It's better left out than moved to where it would seem to be another joint's.
    usual = labels.first_where(each => {
      not all.any(earlier => each.crowds(earlier.usual.area))
        and (each == labels[0] or each.is_nearest_to(dot, places.joints))
    }) else continue

    all.push(Name { joint, dot, crowded, usual })
  }

  Names { all }
}

// For each joint, returns the directions in which its bars and its support lie.
fn crowded_directions(frame: Frame) -> List<List<Pixel>> {
  var crowded = List.filled(frame.joints.size, List<Pixel>())
  for bar in frame.bars {
    crowded[bar.from].push(layout.heading(frame.step(bar.from, bar.to)))
    crowded[bar.to].push(layout.heading(frame.step(bar.to, bar.from)))
  }

  for index, joint in frame.joints {
    if joint.support is some(support) {
      crowded[index].push(supports.ground_line(support).turned())
    }
  }

  crowded
}

// Returns a label for each side of a joint where the name fits the page best. The first is the one
// that's farthest from all the `crowded` directions.
fn choices(crowded: [Pixel], label_on: fn(Pixel) -> Label) -> List<Label> {
  layout.clearest_headings(crowded, side => label_on(side).overflow()).map(side => label_on(side))
}

// Draws the names among a panel's arrows. One moves if it's on its own arrow, or if an earlier one
// has moved onto it.
pub fn Names.beside(self, panel_arrows: Arrows) -> Html {
  if @all.is_empty() { return "" }

  var areas: List<Area?> = @all.map(name => name.usual.area)
  var moves = List<Move>()
  for index, name in @all {
    arrow = panel_arrows.get(name.joint)
    is_ousted = moves.any(earlier => name.usual.crowds(earlier.to?.area))
    if not is_ousted and not name.usual.covers(arrow) { continue }

    areas[index] = none
    to = name.moved(arrow, areas, index)
    areas[index] = to?.area
    moves.push(Move { index, to })
  }

  group_with(moves, 0, @all.size)
}

// `index` counts the names, and `to` is none if this one is left out of the panel.
data Move { index: Size, to: Label? }

// Returns a place that's clear of the arrow and of the names before this one, whose `index` it is
// in `areas`. If it has to oust a later name, it picks the latest.
fn Name.moved(self, arrow: Arrow?, areas: [Area?], index: Size) -> Label? {
  choices(@crowded, side => Label.well_beside(@usual.text, @dot, side))
    .filter(each => not each.covers(arrow) and each.clear_count(areas) > index)
    .min_by(each => -each.clear_count(areas))
}

// Draws every name in its usual place, for the panels to link to.
pub fn Names.definitions(self) -> Html {
  if @all.is_empty() { "" } else { @group(0, @all.size) }
}

// The names are grouped in halves, quarters and so on. So a panel that moves a few of them can link
// to all the rest in a few steps, and a picture doesn't grow as its joints times its motions.
fn Names.group(self, from: Int, to: Int) -> Html {
  middle = (from + to) / 2
  content: Html = if to - from == 1 {
    @all[from].usual.mark()
  } else {
    "{@group(from, middle)}{@group(middle, to)}"
  }

  "<g id='names-{from}-{to}'>{content}</g>"
}

// Shows one of those groups, with some of its names moved or left out. Those have to be in order.
fn group_with(moves: [Move], from: Int, to: Int) -> Html {
  if moves.is_empty() { return "<use href='#names-{from}-{to}'/>" }
  if to - from == 1 { return moves[0].to?.mark() else "" }

  middle = (from + to) / 2
  split = moves.partition_point(each => each.index < middle)
  "{group_with(moves[..split], from, middle)}{group_with(moves[split..], middle, to)}"
}
