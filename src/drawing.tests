import ./analysis
import ./drawing/arrows { arrow_color }
import ./drawing/layout { Layout, Pixel }
import ./drawing/names { check_joints_and_names, check_names, joint_of }
import ./drawing/panels { cluster_colors }
import ./drawing/picture { Group, Mark, Picture }
import ./drawing/scene {
  Scene, bridge, check_none_is_hidden, check_same_joints, drawn, picture_of, rounding,
}
import ./model { Root, Row, Sketch }
import ./parser
import ./reading { Reading, Shown }
import ./samples { Loads, Placement, Sample }

test "any frame can be drawn, with an arrow for each joint that moves" (sample: Sample) {
  (frame, _) = sample.build(each(Placement.all))
  findings = analysis.analyze(frame)
  picture = svg(frame, findings)
  arrow_count = report.wobbles(findings).sum(wobble => wobble.motion.moving_joints().size)
  expect picture.count("fill='{arrow_color}'") == arrow_count
  expect not picture.lower_ascii().contains("nan") and not picture.contains("inf")
}

test "an arrow points the way that the report says" {
  // B is drawn at (830, 70), and the report has it going straight up.
  picture = picture_of("joint A 0 0\njoint B 4 0\npin A\nbar {each("A B", "B A")}")
  expect picture.contains("<polygon points='830.0,9.5 ")
}

test "a joint's name can't become markup" {
  expect picture_of("joint <b>&c 0 0").contains(">&lt;b&gt;&amp;c</text>")
}

test "the picture says what the report says" (sample: Sample) {
  (frame, sketch) = sample.build(each(Placement.all))
  check_picture(frame, sketch)
}

test "the picture says what the report says on larger frames" {
  (frame, sketch) = samples.larger(each(0..100))
  check_picture(frame, sketch)
}

fn check_picture(frame: Frame, sketch: Sketch) {
  findings = analysis.analyze(frame)
  said = Reading.of(report.text(frame, findings))
  seen = Picture.of(svg(frame, findings))
  expect seen.header.texts() == [said.paragraphs[0].heading]
  expect seen.panels.map(panel => panel.texts()[0])
    == ["Bars", "Rigid clusters (black is held still)"] + said.motions().map(each => each.title)
  check_joints_and_names(seen, said)

  scene = Scene { sketch, said, places: Layout.of(frame).joints }
  expect scene.draws(seen.faint_bars.all("line"), sketch.bars)
  scene.check_joints(seen.joints)
  scene.check_bars(seen.panels[0])
  scene.check_clusters(seen.panels[1])
  for panel in seen.panels[..2] { check_none_is_hidden(panel.all("line")) }

  rim = seen.joints.all("circle").last()?.get("r").to_float() else panic("no joint is drawn")
  for index, motion in said.motions() { scene.check_arrows(seen.panels[index + 2], motion, rim) }
}

fn Scene.draws(self, lines: [Mark], bars: [(Int, Int)]) -> Bool {
  lines.size == bars.size and every index in 0..bars.size { @joins(lines[index], bars[index]) }
}

fn Scene.check_joints(self, group: Group) {
  circles = group.all("circle")
  for joint in 0..@places.size {
    expect circles.any(circle => @is_at(circle.pixel("cx", "cy"), joint))
  }

  for name in group.all("text") {
    joint = joint_of(name)
    expect name.text == "J{joint}" and name.pixel("x", "y").distance_to(@places[joint]) < 20.0
  }

  // A support's triangle has its tip at the joint, and only a roller's has wheels.
  supported = Set.of(@sketch.blocked.map(blocked => blocked.0)).keys().sorted()
  expect group.all("polygon").size == supported.size
  for index, triangle in group.all("polygon") {
    corners = triangle.corners()
    expect @is_at(corners[0], supported[index])
    if @sketch.blocked.filter(blocked => blocked.0 == supported[index]) is [(_, blocked)] {
      (base, normal) = (corners[2].minus(corners[1]), blocked.heading())
      expect (base.x * normal.0 - base.y * normal.1).abs() < rounding
    }
  }

  roller_count = 2 * supported.size - @sketch.blocked.size
  expect circles.size == @places.size + 2 * roller_count
}

fn Scene.check_bars(self, panel: Group) {
  lines = panel.all("line")
  (bars, key) = (lines[..lines.size - 3], lines[lines.size - 3..])
  expect panel.texts()[1..] == ["critical", "redundant", "suggested"]
  expect key.map(mark => mark.look()) == ["#b8322a none", "#3f7fb5 none", "#13934f 8 5"]

  listed = [@said.bars_under("Critical"), @said.bars_under("Redundant"), @said.suggestions()]
  for index, sample in key {
    expect @draws(bars.filter(mark => mark.look() == sample.look()), listed[index])
  }

  expect bars.size == listed.sum(list => list.size)
}

// Each cluster is drawn in a single color. Bars in the same place are in the report's order.
fn Scene.check_clusters(self, panel: Group) {
  still = @said.clusters("held still")
  lone: List<List<Int>> = @said.lone_bars().map(((a, b)) => [a, b])
  var lines = panel.all("line"), earlier = List<(List<Int>, Text)>(), bar_count = 0
  var rings = panel.all("circle")
  for index, joints in still + @said.clusters("moving as one") + lone {
    bars = @sketch.bars.filter(((a, b)) => joints.has(a) and joints.has(b))
    marks = bars.map(bar => @take_line(edit lines, bar))
    bar_count += bars.size
    expect marks.all(mark => mark.get("stroke") == marks[0].get("stroke"))
    expect marks.all(mark => (mark.get("stroke") == "#22303c") == (index < still.size))

    // Every joint shows the cluster's color, on a bar or else on a ring.
    color = marks.first()?.get("stroke") else "#22303c"
    for joint in joints.filter(joint => not bars.any(((a, b)) => joint == a or joint == b)) {
      expect rings.first() is some(ring)
        and @is_at(ring.pixel("cx", "cy"), joint)
        and ring.get("stroke") == color
        and ring.get("fill") == "none"
      rings.remove(0)
    }

    // Two clusters of one color that share a joint would look like one body.
    taken = Set.of(
      earlier.filter(((other, _)) => other.any(joint => joints.has(joint))).map(each => each.1)
    )
    expect not taken.has(color) or cluster_colors.all(each => taken.has(each))
    earlier.push((joints, color))
  }

  expect lines.is_empty() and rings.is_empty() and bar_count == @sketch.bars.size
}

fn Scene.take_line(self, edit lines: List<Mark>, bar: (Int, Int)) -> Mark {
  lines.remove(lines.find_where(mark => @joins(mark, bar)) else panic("{bar} isn't drawn"))
}

// Each arrow starts at its joint and goes the way of the printed velocity. Past the joint's rim,
// they're all to one scale, except that none is shorter than its head.
fn Scene.check_arrows(self, panel: Group, motion: Shown, rim: F64) {
  (shafts, heads) = (panel.all("line"), panel.all("polygon").map(mark => mark.corners()))
  expect panel.links().has("#bars")
  expect shafts.size == motion.velocities.size and heads.size == shafts.size

  head = heads[0][0].distance_to(shafts[0].pixel("x2", "y2"))
  var reach = 0.0, fastest = 0.0
  for index, velocity in motion.velocities {
    reach = max(reach, heads[index][0].distance_to(@places[velocity.joint]) - rim)
    fastest = max(fastest, velocity.speed())
  }

  for index, velocity in motion.velocities {
    expect @is_at(shafts[index].pixel("x1", "y1"), velocity.joint)
    (x, y) = velocity.heading()
    length = rim + max(reach * velocity.speed() / fastest, head)
    tip = @places[velocity.joint].plus(Pixel { x, y: -y }, length)
    expect heads[index][0].distance_to(tip) < 3.0 * rounding
  }
}

test "in a chain of seven hinged triangles, the two that share the first hinge differ in color" {
  var text = "joint H0 0 0\n"
  for link in [0, 2, 3, 4, 5, 6, 1] {
    text.add("joint H{link + 1} {2 * link + 2} 0\njoint T{link} {2 * link + 1} 1\n")
    text.add("bar H{link} H{link + 1}\nbar H{link} T{link}\nbar T{link} H{link + 1}\n")
  }

  lines = drawn(text).panels[1].all("line")
  bases = lines.filter(mark => mark.get("y1") == mark.get("y2")).sorted_by(it => it.number("x1"))
  expect lines.size == 21 and bases[0].get("stroke") != bases[1].get("stroke")
}

const in_line = "joint A 0 0\njoint B 4 0\njoint C 8 0\n"

test "a redundant bar is drawn over the critical one that runs along it" {
  lines = drawn(in_line + "bar A B\nbar A C\npin A\npin B").panels[0].all("line")
  expect lines[..2].map(mark => mark.get("stroke")) == ["#b8322a", "#3f7fb5"]
}

test "a flat triangle's longest bar doesn't cover the others, as if they were one body" {
  lines = drawn(in_line + "bar A B\nbar B C\nbar A C").panels[1].all("line")
  expect lines.map(mark => (mark.get("x1"), mark.get("x2")))
    == [("70.0", "830.0"), ("70.0", "450.0"), ("450.0", "830.0")]
}

test "a joint that's held still is marked in black, even if none of its bars is" {
  // B can move up and down, but C can't slide.
  panel = drawn(in_line + "bar A B\nbar B C\npin A\nroller C 1 0").panels[1]
  expect panel.all("circle").map(mark => "{mark.get("cx")} {mark.get("stroke")}")
    == ["70.0 #22303c", "830.0 #22303c"]
}

test "loads add a last panel, which agrees with the model" (sample: Sample, loads: Loads) {
  (frame, sketch) = sample.build(each(Placement.all))
  check_load_panel(frame, sketch, loads.on(sketch))
}

test "the panel on loads agrees with the model on larger frames" {
  seed = each(0..50)
  (frame, sketch) = samples.larger(seed)
  check_load_panel(frame, sketch, Loads.seeded(seed).on(sketch))
}

fn check_load_panel(frame: Frame, sketch: Sketch, loads: Row) {
  loaded = samples.loaded(frame, loads)
  findings = analysis.analyze(loaded)
  said = Reading.of(report.text(loaded, findings))
  var seen = Picture.of(svg(loaded, findings))
  var panel = seen.panels.pop() else panic("there's no panel")
  check_load_title(panel, said)
  check_load_key(Group { marks: panel.marks.split_off(panel.marks.size - 4) })

  // All the rest is as it was without the loads, apart from the page's height in the first tag.
  unloaded = Picture.of(svg(frame, analysis.analyze(frame)))
  expect seen.panels == unloaded.panels
    and seen.definitions.marks[1..] == unloaded.definitions.marks[1..]
  expect seen.header.texts() == unloaded.header.texts()

  scene = Scene { sketch, said, places: Layout.of(frame).joints }
  if sketch.forces(loads) is some(forces) {
    // The bars' lines come first, and the four samples and labels of their key last.
    start = panel.marks.find_where(mark => mark.tag == "line") else panic("there's no key")
    key = panel.marks.split_off(panel.marks.size - 4 * 3)
    end = start + sketch.bars.size
    scene.check_forces(Group { marks: panel.marks[start..end] + key }, forces.bars)
    panel.marks.remove_range(start, end)
  } else {
    expect panel.links().has("#bars")
  }

  pushed = List
    .filled_by(frame.joints.size, joint => joint)
    .filter(joint => model.velocity(loads, joint) != model.pair(0, 0))
  scene.check_load_arrows(panel, loads, pushed)
  check_same_joints(seen, panel)
  check_names(seen, panel, pushed)
}

// The title is all that the report says of the loads, short of the forces.
fn check_load_title(panel: Group, said: Reading) {
  section = said.paragraphs.first_where(it => it.heading.starts_with("Loads"))
    else panic("the report has no section on loads")
  expect panel.title() == ([section.heading] + section.lines).join(" ")

  // Its lines fit the page even if they're all bold digits, and they don't lie on each other.
  var baseline = 0.0
  for line in panel.title_lines() {
    size = line.number("font-size")
    expect line.number("x") + 0.7 * size * F64(line.text.size) < width
    expect line.number("y") > baseline + 1.2 * size
    baseline = line.number("y")
  }

  // The frame's own margin begins below them.
  expect drop_of(panel.all("g")[0]) >= baseline
}

// How far down the page a group is moved.
fn drop_of(group: Mark) -> F64 {
  group.get("transform").trim_prefix("translate(0 ").trim_suffix(")").to_float()
    else panic("the group isn't moved straight down")
}

fn check_load_key(key: Group) {
  expect key.texts() == ["arrows are loads"]
  expect key.all("line").map(shaft => shaft.get("stroke")) == [arrow_color]
  expect key.all("polygon").map(head => head.get("fill")) == [arrow_color]
}

test "a title of any length is whole, and the page grows to hold its panel" {
  text = List
    .filled_by(each(1, 11, 12, 13, 40, 130), at => {
      "joint J{at} {at} 0\nroller J{at} 0 1\nload J{at} 0 -1\n"
    })
    .join("")
  frame = parser.parse(text)
  findings = analysis.analyze(frame)
  picture = svg(frame, findings)
  seen = Picture.of(picture)
  panel = seen.last_panel()
  check_load_title(panel, Reading.of(report.text(frame, findings)))

  // The key is below the frame's margin, and above the foot of the page.
  label = panel.all("text").last() else panic("there's no key")
  top = picture.split_text(`<g transform="translate(0 `).list().last_items(2)[0].cut(')').0
  foot = seen.definitions.all("svg")[0].number("height") - (top.to_float() else panic("bad top"))
  expect label.number("y") > Layout.of(frame).height
  expect drop_of(panel.all("g")[0]) + label.number("y") + 5.0 < foot
}

fn Scene.check_forces(self, group: Group, forces: [Root?]) {
  var lines = group.all("line")
  samples = lines.split_off(forces.size).map(mark => mark.look())
  expect group.texts() == ["tension", "compression", "no force", "indeterminate"]
  expect samples == ["#0072b2 none", "#e69f00 none", "#aab4bd none", "#8a4fbf 8 5"]
  check_none_is_hidden(lines)

  // Several bars may be drawn in the same place. The largest force's is then the first of its kind.
  order = List
    .filled_by(forces.size, index => index)
    .sorted_by(index => forces.count(other => exceeds(other, forces[index])))
  var known = List<(Root, F64)>()
  for index in order {
    sample = samples[place_in_key(forces[index]?.sign)]
    at = lines.find_where(mark => @joins(mark, @sketch.bars[index]) and mark.look() == sample)
    mark = lines.remove(at else panic("bar {index} isn't drawn as {sample}"))
    if forces[index] is some(root) { known.push((root, mark.number("stroke-width"))) }
  }

  // A force is never drawn thinner than a smaller one. It's thicker if the smaller one is 0, or if
  // they differ by a tenth of the largest.
  largest =
    known.first_where(((root, _)) => not known.any(other => other.0.is_larger(root))) else return
  for (root, thickness) in known {
    for (smaller, thinner) in known.filter(other => root.is_larger(other.0)) {
      is_plain = smaller.sign == 0 or share(root, largest.0) - share(smaller, largest.0) > 0.1
      expect thickness > thinner or (thickness == thinner and not is_plain)
    }
  }
}

fn exceeds(first: Root?, second: Root?) -> Bool {
  first is some(a) and second is some(b) and a.is_larger(b)
}

table place_in_key(sign: Int?) -> Int {
  some(1)  => 0
  some(-1) => 1
  some(_)  => 2
  none     => 3
}

fn share(root: Root, of: Root) -> F64 {
  model.ratio(root.top.mul(of.bottom), of.top.mul(root.bottom)).sqrt()
}

fn Scene.check_load_arrows(self, panel: Group, loads: Row, pushed: [Int]) {
  (shafts, tips) = (panel.all("line"), panel.all("polygon").map(mark => mark.corners()[0]))
  expect shafts.size == pushed.size and tips.size == pushed.size
  for index, joint in pushed {
    (x, y) = model.velocity(loads, joint).heading()
    length = tips[index].distance_to(@places[joint])
    expect length > 12.0 and @is_at(shafts[index].pixel("x1", "y1"), joint)
    expect tips[index].distance_to(@places[joint].plus(Pixel { x, y: -y }, length)) < 3.0 * rounding

    // A support may be drawn over the arrow, and reaches up to 30 pixels from its joint.
    if @sketch.blocked.any(blocked => blocked.0 == joint) { expect shafts[index].span() > 30.0 }
  }
}

test "a load on a support shows past it, even in a crowded picture" {
  crowded = "joint A 0 0\njoint B 1 0\njoint C 900 0\nbar A B\npin A\nload A 0 -1\nload B 1 0"
  panel = drawn(crowded).last_panel()
  shafts = panel.all("line").filter(mark => mark.get("stroke") == arrow_color)
  expect shafts[..2].map(shaft => shaft.span().round()) == [35.0, 11.0]
}

test "forces too large or too small for a float are drawn to scale" {
  hangers =
    "joint A 0 0\njoint B 0 -1\njoint C 0 -2\njoint D 0 1\npin A\nbar A B\nbar B C\nbar A D\n"
  zeros = "0".repeat(400)
  picture = picture_of(hangers + "load B 0 -1{zeros}\nload C 0 -1{zeros}\nload D 0 -1")
  panel = Picture.of(picture).last_panel()
  expect panel.all("line")[..3].map(mark => mark.get("stroke-width")) == ["8.4", "5.4", "2.4"]
}

test "the loads' panel numbers the motion that a load drives, and says what its arrow is" {
  panel = drawn(bridge() + "load C 0 -10").last_panel()
  expect panel.title() == "Loads aren't carried. They drive these motions: 1"
  expect panel.texts().has("arrows are loads")
}

test "a cable's 24 driven motions take a second line" {
  var text = "joint J0 0 0\npin J0\npin J26\n"
  for joint in 1..=26 {
    text.add("joint J{joint} {4 * joint} 0\nbar J{joint - 1} J{joint}\n")
    if joint != 13 and joint != 26 { text.add("load J{joint} 0 -1\n") }
  }

  expect drawn(text).last_panel().title_lines().map(line => line.text) == [
    "Loads aren't carried. They drive these motions: 2, 3, 4, 5, 6, 7, 8, 9, 10, 11,",
    "12, 13, 14, 15, 16, 17, 18, 19, 20, 21, 22, 23, 24, 25",
  ]
}
