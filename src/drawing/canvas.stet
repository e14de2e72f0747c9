// Draws the frame in one panel, and says what's painted over what.
import markup
import ../frame { Frame }
import ./arrows { Arrows }
import ./bars { PaintedBar }
import ./layout { Layout }
import ./names { Names }
import ./shapes { circle }
import ./supports

const faint = "#aab4bd"

// What all the panels share.
pub data Canvas { frame: read Frame, layout: Layout, names: Names }

pub fn Canvas.of(frame: Frame) -> Canvas {
  places = Layout.of(frame)
  Canvas { frame, names: Names.place(frame, places), layout: places }
}

// What one panel adds.
pub data Marks { bars: List<PaintedBar> = [], rings: List<Html> = [], arrows: Arrows = Map() }

pub type Layer =
  | faint_bars  // All the frame's bars, in gray.
  | painted_bars
  | rings
  | arrows
  | supports
  | dots
  | names
  | joints  // The supports, the dots and the names, with none of those moved.
  | spots

// Each style's layers, from the bottom up. Where a bar's color tells its role or force, no support
// or dot may hide it. So there the supports go underneath, and a hidden bar gets a spot on top.
pub table Style | layers: [Layer] {
  colored       | [:supports, :painted_bars, :arrows, :dots, :names, :spots]
  faint         | [:faint_bars, :arrows, :supports, :dots, :names]
  clustered     | [:painted_bars, :rings, :joints]
}

pub fn Canvas.paint(self, style: Style, marks: Marks) -> List<Html> {
  style.layers.map(each => @layer(each, marks))
}

fn Canvas.layer(self, layer: Layer, marks: Marks) -> Html {
  match layer {
    :faint_bars => "<use href='#bars'/>"
    :painted_bars => "{marks.bars.map(each => each.mark(@layout))}"
    :rings => "{marks.rings}"
    :arrows => "{marks.arrows.map((_, arrow) => arrow.mark())}"
    :supports => "<use href='#supports'/>"
    :dots => "<use href='#dots'/>"
    :names => @names.beside(marks.arrows)
    :joints => "<use href='#joints'/>"
    :spots => "{bars.spots(marks.bars, @layout)}"
  }
}

// Draws what the layers link to. That's done only once, since there may be a great many panels.
pub fn Canvas.definitions(self) -> Html {
  faint_bars: List<Html> =
    @frame.bars.map(bar => PaintedBar { bar, color: faint, weight: 0.8 }.mark(@layout))
  var symbols = List<Html>(), dots = List<Html>()
  for index, joint in @frame.joints {
    at = @layout.joints[index]
    if joint.support is some(support) { symbols.push(supports.mark(at, support)) }
    dots.push(circle(at, @layout.joint_radius(), @layout.rim()))
  }

  joints: Html = "<g id='supports'>{symbols}</g><g id='dots'>{dots}</g>{@names.definitions()}"
  """
    <defs><g id="bars">{faint_bars}</g><g id="joints">{joints}</g></defs>
    """
}
