// Fills the picture's panels: one for the bars' roles, one for the rigid clusters, one for each
// motion and one for any loads.
import markup
import ../analysis { Findings, Role }
import ../clusters { Cluster }
import ../fixed_forces { Forces, Strain }
import ../frame { Frame }
import ../load_verdict { LoadVerdict }
import ../report { Wobble }
import ./arrows
import ./bars { PaintedBar }
import ./canvas { Canvas, Marks }
import ./keys { Key, Stroke }
import ./layout { Pixel, width }
import ./shapes { circle, ink }

const key_height = 24.0
pub const cluster_colors = ["#0072b2", "#e69f00", "#009e73", "#cc79a7", "#56b4e9", "#d55e00"]

// The largest known force adds this to its bar's weight, and the others add their share of it.
const force_weight = 2.0

// A panel is as high as the frame's layout, plus its title and `extra_height`.
pub data Panel { title: Text, content: List<Html>, extra_height: F64 = 0.0 }

pub fn all(canvas: Canvas, findings: Findings) -> List<Panel> {
  var panels: List<Panel> = [role_panel(canvas, findings), cluster_panel(canvas, findings.clusters)]
  for wobble in report.wobbles(findings) { panels.push(motion_panel(canvas, wobble)) }
  if findings.load_verdict is some(judged) {
    panels.push(load_panel(canvas, judged, findings.is_rigid()))
  }

  panels
}

fn role_panel(canvas: Canvas, findings: Findings) -> Panel {
  // Bars may run along each other, so the thicker kind goes underneath.
  var painted = List<PaintedBar>()
  for stroke in [Stroke.critical, Stroke.redundant] {
    for index, bar in canvas.frame.bars {
      if stroke_for(findings.roles[index]) == stroke { painted.push(stroke.paint(bar)) }
    }
  }

  for bar in findings.suggestions { painted.push(Stroke.suggested.paint(bar)) }

  // The key shares the title's line.
  var key = Key(Pixel { x: width - 400.0, y: -5.0 }, spacing: 130.0)
  for stroke in [Stroke.critical, Stroke.redundant, Stroke.suggested] { key.add_stroke(stroke) }
  Panel { title: "Bars", content: canvas.paint(:colored, Marks { bars: painted }) + key.marks }
}

table stroke_for(role: Role) -> Stroke {
  :critical            => :critical
  :redundant or :spare => :redundant
}

fn cluster_panel(canvas: Canvas, found: [Cluster]) -> Panel {
  var painted = List<PaintedBar>(), rings = List<Html>()
  var colors_at = List.filled(canvas.frame.joints.size, List<Text>())
  for index, cluster in found {
    taken = cluster.joints.flat_map(joint => colors_at[joint])
    color = if cluster.is_still { ink } else { cluster_color(index, taken) }
    for joint in cluster.joints { colors_at[joint].push_unique(color) }

    weight = if cluster.is_lone_bar() { 0.6 } else { 1.6 }
    for bar in cluster.bars {
      painted.push(PaintedBar { bar: canvas.frame.bars[bar], color, weight })
    }

    // A joint with no bar in the cluster gets a ring. It may need several, so they're nested.
    for joint in joints_without_bars(canvas.frame, cluster) {
      rings.push(ring(canvas, joint, color, colors_at[joint].size))
    }
  }

  marks = Marks { bars: bars.layered(painted, canvas.layout), rings }
  Panel { title: "Rigid clusters (black is held still)", content: canvas.paint(:clustered, marks) }
}

fn joints_without_bars(frame: Frame, cluster: Cluster) -> List<Size> {
  ends = Set.of(cluster.bars.flat_map(bar => [frame.bars[bar].from, frame.bars[bar].to]))
  cluster.joints.filter(joint => not ends.has(joint))
}

fn ring(canvas: Canvas, joint: Size, color: Str, level: Int) -> Html {
  radius = canvas.layout.joint_radius() + 1.2 * canvas.layout.pen() * F64(level)
  circle(canvas.layout.joints[joint], radius, canvas.layout.pen(), color, fill: "none")
}

// Clusters take the colors in turn. But two of one color that share a joint would look like one
// body, so a color that's `taken` at the cluster's joints is passed over, unless they all are.
fn cluster_color(turn: Int, taken: [Text]) -> Str {
  for skipped in 0..cluster_colors.size {
    color = cluster_colors[(turn + skipped) % cluster_colors.size]
    if not taken.has(color) { return color }
  }

  cluster_colors[turn % cluster_colors.size]
}

fn motion_panel(canvas: Canvas, wobble: Wobble) -> Panel {
  marks = Marks { arrows: arrows.for_motion(wobble.motion, canvas.layout) }
  Panel { title: wobble.title, content: canvas.paint(:faint, marks) }
}

fn load_panel(canvas: Canvas, judged: LoadVerdict, is_rigid: Bool) -> Panel {
  loads = arrows.for_loads(canvas.frame, canvas.layout)
  drawn = if judged is :carried(forces) {
    canvas.paint(:colored, Marks { bars: bars_by_force(canvas, forces), arrows: loads })
  } else {
    canvas.paint(:faint, Marks { arrows: loads })
  }

  Panel {
    title: report.load_summary(judged, is_rigid),
    content: drawn + load_key(canvas, has_forces: judged is :carried(_)).marks,
    extra_height: key_height,
  }
}

// The title may be too long to share its line, so this key goes below the frame.
fn load_key(canvas: Canvas, has_forces: Bool) -> Key {
  var key = Key(Pixel { x: 24.0, y: canvas.layout.height + key_height / 2.0 - 5.0 }, spacing: 160.0)
  if has_forces {
    for strain in Strain.all { key.add_stroke(stroke_under(strain)) }
  }

  key.add_arrow(canvas.layout, "arrows are loads")
  key
}

fn bars_by_force(canvas: Canvas, forces: Forces) -> List<PaintedBar> {
  largest = forces.largest(force => force.sign() != 0)
  var painted = List<PaintedBar>()
  for index, force in forces.bars {
    stroke = stroke_under(Strain.of(force))
    share = if force is some(known) and largest is some((_, most)) {
      known.share_of(most)
    } else {
      0.0
    }

    // Widths are drawn to a tenth of a pixel, and bars that look as thick are layered by length.
    tenth = 0.1 / canvas.layout.pen()
    weight = tenth * ((stroke.weight + force_weight * share) / tenth).round()
    painted.push(PaintedBar { ..stroke.paint(canvas.frame.bars[index]), weight })
  }

  bars.layered(painted, canvas.layout)
}

table stroke_under(strain: Strain) -> Stroke {
  :tension       => :tension
  :compression   => :compression
  :no_force      => :no_force
  :indeterminate => :indeterminate
}
