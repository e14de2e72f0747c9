// Tests that the picture says what the report does. The tests of names, of hidden bars and of the
// loads' panel are in drawing/.
import ./analysis
import ./drawing/arrows { arrow_color }
import ./drawing/layout { Layout, Pixel }
import ./drawing/names { check_joints_and_names, joint_of }
import ./drawing/panels { cluster_colors }
import ./drawing/picture { Group, KeyEntry, Mark, Picture }
import ./drawing/scene { Scene, check_none_is_hidden, drawn, picture_of, rounding }
import ./model { Sketch }
import ./reading { Reading, Shown }
import ./samples { Placement, Sample }

const in_line = "joint A 0 0\njoint B 4 0\njoint C 8 0\n"

test "the picture says what the report says" (sample: Sample) {
  (frame, sketch) = sample.build(each(Placement.all))
  check_picture(frame, sketch)
}

test "the picture says what the report says on larger frames" {
  (frame, sketch) = samples.larger(each(0..100))
  check_picture(frame, sketch)
}

fn check_picture(frame: Frame, sketch: Sketch) {
  findings = analysis.analyze(frame)
  said = Reading.of(report.text(frame, findings))
  seen = Picture.of(svg(frame, findings))
  expect seen.header.texts() == [said.paragraphs[0].heading]
  expect seen.panels.map(panel => panel.texts()[0])
    == ["Bars", "Rigid clusters (black is held still)"] + said.motions().map(each => each.title)
  check_joints_and_names(seen, said)

  scene = Scene { sketch, said, places: Layout.of(frame).joints }
  expect scene.draws(seen.faint_bars.all("line"), sketch.bars)
  scene.check_joints(seen.joints)
  scene.check_bars(seen.panels[0])
  scene.check_clusters(seen.panels[1])
  for panel in seen.panels[..2] { check_none_is_hidden(panel.all("line")) }

  rim = seen.joints.all("circle").last()?.get("r").to_float() else panic("no joint is drawn")
  for index, motion in said.motions() { scene.check_arrows(seen.panels[index + 2], motion, rim) }
}

fn Scene.draws(self, lines: [Mark], bars: [(Int, Int)]) -> Bool {
  lines.size == bars.size and every index in 0..bars.size { @joins(lines[index], bars[index]) }
}

// The joints and supports

test "a joint's name can't become markup" {
  expect picture_of("joint <b>&c 0 0").contains(">&lt;b&gt;&amp;c</text>")
}

fn Scene.check_joints(self, group: Group) {
  circles = group.all("circle")
  for joint in 0..@places.size {
    expect circles.any(circle => @is_at(circle.pixel("cx", "cy"), joint))
  }

  for name in group.all("text") {
    joint = joint_of(name)
    expect name.text == "J{joint}" and name.pixel("x", "y").distance_to(@places[joint]) < 20.0
  }

  // A support's triangle has its tip at the joint, and only a roller's has wheels.
  supported = Set.of(@sketch.blocked.map(blocked => blocked.0)).keys().sorted()
  expect group.all("polygon").size == supported.size
  for index, triangle in group.all("polygon") {
    corners = triangle.corners()
    expect @is_at(corners[0], supported[index])
    if @sketch.blocked.filter(blocked => blocked.0 == supported[index]) is [(_, blocked)] {
      (base, normal) = (corners[2].minus(corners[1]), blocked.heading())
      expect (base.x * normal.0 - base.y * normal.1).abs() < rounding
    }
  }

  roller_count = 2 * supported.size - @sketch.blocked.size
  expect circles.size == @places.size + 2 * roller_count
}

// The bars' roles

test "a redundant bar is drawn over the critical one that runs along it" {
  lines = drawn(in_line + "bar A B\nbar A C\npin A\npin B").panels[0].all("line")
  expect lines[..2].map(mark => mark.get("stroke")) == ["#b8322a", "#3f7fb5"]
}

fn Scene.check_bars(self, take panel: Group) {
  key = panel.take_key()
  expect panel.texts() == ["Bars"]
  expect key == [
    KeyEntry { label: "critical", look: "#b8322a none" },
    KeyEntry { label: "redundant", look: "#3f7fb5 none" },
    KeyEntry { label: "suggested", look: "#13934f 8 5" },
  ]

  bars = panel.all("line")
  listed = [@said.bars_under("Critical"), @said.bars_under("Redundant"), @said.suggestions()]
  for index, entry in key {
    expect @draws(bars.filter(mark => mark.look() == entry.look), listed[index])
  }

  expect bars.size == listed.sum(list => list.size)
}

// The clusters

test "in a chain of seven hinged triangles, the two that share the first hinge differ in color" {
  var text = "joint H0 0 0\n"
  for link in [0, 2, 3, 4, 5, 6, 1] {
    text.add("joint H{link + 1} {2 * link + 2} 0\njoint T{link} {2 * link + 1} 1\n")
    text.add("bar H{link} H{link + 1}\nbar H{link} T{link}\nbar T{link} H{link + 1}\n")
  }

  lines = drawn(text).panels[1].all("line")
  bases = lines.filter(mark => mark.get("y1") == mark.get("y2")).sorted_by(it => it.number("x1"))
  expect lines.size == 21 and bases[0].get("stroke") != bases[1].get("stroke")
}

test "a flat triangle's longest bar doesn't cover the others, as if they were one body" {
  lines = drawn(in_line + "bar A B\nbar B C\nbar A C").panels[1].all("line")
  expect lines.map(mark => (mark.get("x1"), mark.get("x2")))
    == [("70.0", "830.0"), ("70.0", "450.0"), ("450.0", "830.0")]
}

test "a joint that's held still is marked in black, even if none of its bars is" {
  // B can move up and down, but C can't slide.
  panel = drawn(in_line + "bar A B\nbar B C\npin A\nroller C 1 0").panels[1]
  expect panel.all("circle").map(mark => "{mark.get("cx")} {mark.get("stroke")}")
    == ["70.0 #22303c", "830.0 #22303c"]
}

// Each cluster is drawn in a single color. Bars in the same place are in the report's order.
fn Scene.check_clusters(self, panel: Group) {
  still = @said.clusters("held still")
  lone: List<List<Int>> = @said.lone_bars().map(((a, b)) => [a, b])
  var lines = panel.all("line"), earlier = List<(List<Int>, Text)>(), bar_count = 0
  var rings = panel.all("circle")
  for index, joints in still + @said.clusters("moving as one") + lone {
    bars = @sketch.bars.filter(((a, b)) => joints.has(a) and joints.has(b))
    marks = bars.map(bar => @take_line(edit lines, bar))
    bar_count += bars.size
    expect marks.all(mark => mark.get("stroke") == marks[0].get("stroke"))
    expect marks.all(mark => (mark.get("stroke") == "#22303c") == (index < still.size))

    // Every joint shows the cluster's color, on a bar or else on a ring.
    color = marks.first()?.get("stroke") else "#22303c"
    for joint in joints.filter(joint => not bars.any(((a, b)) => joint == a or joint == b)) {
      expect rings.first() is some(ring)
        and @is_at(ring.pixel("cx", "cy"), joint)
        and ring.get("stroke") == color
        and ring.get("fill") == "none"
      rings.remove(0)
    }

    // Two clusters of one color that share a joint would look like one body.
    taken = Set.of(
      earlier.filter(((other, _)) => other.any(joint => joints.has(joint))).map(each => each.1)
    )
    expect not taken.has(color) or cluster_colors.all(each => taken.has(each))
    earlier.push((joints, color))
  }

  expect lines.is_empty() and rings.is_empty() and bar_count == @sketch.bars.size
}

fn Scene.take_line(self, edit lines: List<Mark>, bar: (Int, Int)) -> Mark {
  lines.remove(lines.find_where(mark => @joins(mark, bar)) else panic("{bar} isn't drawn"))
}

// The motions

test "any frame can be drawn, with an arrow for each joint that moves" (sample: Sample) {
  (frame, _) = sample.build(each(Placement.all))
  findings = analysis.analyze(frame)
  picture = svg(frame, findings)
  arrow_count = report.wobbles(findings).sum(wobble => wobble.motion.moving_joints().size)
  expect picture.count("fill='{arrow_color}'") == arrow_count
  expect not picture.lower_ascii().contains("nan") and not picture.contains("inf")
}

test "an arrow points the way that the report says" {
  // B is drawn at (830, 70), and the report has it going straight up.
  picture = picture_of("joint A 0 0\njoint B 4 0\npin A\nbar {each("A B", "B A")}")
  expect picture.contains("<polygon points='830.0,9.5 ")
}

// Each arrow starts at its joint and goes the way of the printed velocity. Past the joint's rim,
// they're all to one scale, except that none is shorter than its head.
fn Scene.check_arrows(self, panel: Group, motion: Shown, rim: F64) {
  (shafts, heads) = (panel.all("line"), panel.all("polygon").map(mark => mark.corners()))
  expect panel.links().has("#bars")
  expect shafts.size == motion.velocities.size and heads.size == shafts.size

  head = heads[0][0].distance_to(shafts[0].pixel("x2", "y2"))
  var reach = 0.0, fastest = 0.0
  for index, velocity in motion.velocities {
    reach = max(reach, heads[index][0].distance_to(@places[velocity.joint]) - rim)
    fastest = max(fastest, velocity.speed())
  }

  for index, velocity in motion.velocities {
    expect @is_at(shafts[index].pixel("x1", "y1"), velocity.joint)
    (x, y) = velocity.heading()
    length = rim + max(reach * velocity.speed() / fastest, head)
    tip = @places[velocity.joint].plus(Pixel { x, y: -y }, length)
    expect heads[index][0].distance_to(tip) < 3.0 * rounding
  }
}
