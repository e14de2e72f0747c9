// Tests the panel on loads.
import ../analysis
import ../drawing { svg }
import ../frame { Frame }
import ../model { Root, Row, Sketch }
import ../parser
import ../reading { Reading }
import ../report
import ../samples { Loads, Placement, Sample }
import ./arrows { arrow_color }
import ./layout { Layout, Pixel, width }
import ./names { check_names }
import ./picture { Group, KeyEntry, Mark, Picture }
import ./scene {
  Scene, bridge, check_none_is_hidden, check_same_joints, drawn, picture_of, rounding,
}

test "loads add a last panel, which agrees with the model" (sample: Sample, loads: Loads) {
  (frame, sketch) = sample.build(each(Placement.all))
  check_load_panel(frame, sketch, loads.on(sketch))
}

test "the panel on loads agrees with the model on larger frames" {
  seed = each(0..50)
  (frame, sketch) = samples.larger(seed)
  check_load_panel(frame, sketch, Loads.seeded(seed).on(sketch))
}

fn check_load_panel(frame: Frame, sketch: Sketch, loads: Row) {
  loaded = samples.loaded(frame, loads)
  findings = analysis.analyze(loaded)
  said = Reading.of(report.text(loaded, findings))
  var seen = Picture.of(svg(loaded, findings))
  var panel = seen.panels.pop() else panic("there's no panel")
  check_load_title(panel, said)
  (key, statics) = (panel.take_key(), sketch.forces(loads))
  check_load_key(key, has_forces: statics is not none)

  // All the rest is as it was without the loads, apart from the page's height in the first tag.
  unloaded = Picture.of(svg(frame, analysis.analyze(frame)))
  expect seen.panels == unloaded.panels
    and seen.definitions.marks[1..] == unloaded.definitions.marks[1..]
  expect seen.header.texts() == unloaded.header.texts()

  scene = Scene { sketch, said, places: Layout.of(frame).joints }
  if statics is some(forces) {
    scene.check_forces(take_bars(edit panel), key, forces.bars)
  } else {
    expect panel.links().has("#bars")
  }

  pushed = List
    .filled_by(frame.joints.size, joint => joint)
    .filter(joint => model.velocity(loads, joint) != model.pair(0, 0))
  scene.check_load_arrows(panel, loads, pushed)
  check_same_joints(seen, panel)
  check_names(seen, panel, pushed)
}

// The title and the key

test "the loads' panel numbers the motion that a load drives, and says what its arrow is" {
  panel = drawn(bridge() + "load C 0 -10").last_panel()
  expect panel.title() == "Loads aren't carried. They drive these motions: 1"
  expect panel.texts().has("arrows are loads")
}

test "a cable's 24 driven motions take a second line" {
  var text = "joint J0 0 0\npin J0\npin J26\n"
  for joint in 1..=26 {
    text.add("joint J{joint} {4 * joint} 0\nbar J{joint - 1} J{joint}\n")
    if joint != 13 and joint != 26 { text.add("load J{joint} 0 -1\n") }
  }

  expect drawn(text).last_panel().title_lines().map(line => line.text) == [
    "Loads aren't carried. They drive these motions: 2, 3, 4, 5, 6, 7, 8, 9, 10, 11,",
    "12, 13, 14, 15, 16, 17, 18, 19, 20, 21, 22, 23, 24, 25",
  ]
}

test "a title of any length is whole, and the page grows to hold its panel" {
  text = List
    .filled_by(each(1, 11, 12, 13, 40, 130), at => {
      "joint J{at} {at} 0\nroller J{at} 0 1\nload J{at} 0 -1\n"
    })
    .join("")
  frame = parser.parse(text)
  findings = analysis.analyze(frame)
  picture = svg(frame, findings)
  seen = Picture.of(picture)
  panel = seen.last_panel()
  check_load_title(panel, Reading.of(report.text(frame, findings)))

  // The key is below the frame's margin, and above the foot of the page.
  label = panel.all("text").last() else panic("there's no key")
  top = picture.split_text(`<g transform="translate(0 `).list().last_items(2)[0].cut(')').0
  foot = seen.definitions.all("svg")[0].number("height") - (top.to_float() else panic("bad top"))
  expect label.number("y") > Layout.of(frame).height
  expect drop_of(panel.all("g")[0]) + label.number("y") + 5.0 < foot
}

// The title is all that the report says of the loads, short of the forces.
fn check_load_title(panel: Group, said: Reading) {
  section = said.paragraphs.first_where(it => it.heading.starts_with("Loads"))
    else panic("the report has no section on loads")
  expect panel.title() == ([section.heading] + section.lines).join(" ")

  // Its lines fit the page even if they're all bold digits, and they don't lie on each other.
  var baseline = 0.0
  for line in panel.title_lines() {
    size = line.number("font-size")
    expect line.number("x") + 0.7 * size * F64(line.text.size) < width
    expect line.number("y") > baseline + 1.2 * size
    baseline = line.number("y")
  }

  // The frame's own margin begins below them.
  expect drop_of(panel.all("g")[0]) >= baseline
}

// How far down the page a group is moved.
fn drop_of(group: Mark) -> F64 {
  group.get("transform").trim_prefix("translate(0 ").trim_suffix(")").to_float()
    else panic("the group isn't moved straight down")
}

// The key explains the arrows, after any colors of forces.
fn check_load_key(key: [KeyEntry], has_forces: Bool) {
  forces: List<(Text, Text)> = [
    ("tension", "#0072b2 none"),
    ("compression", "#e69f00 none"),
    ("no force", "#aab4bd none"),
    ("indeterminate", "#8a4fbf 8 5"),
  ]
  var expected = List<KeyEntry>()
  if has_forces {
    expected = forces.map(((label, look)) => KeyEntry { label, look })
  }

  expected.push(KeyEntry {
    label: "arrows are loads",
    look: "{arrow_color} none",
    head: arrow_color,
  })

  expect key == expected[..]
}

// The forces

test "forces too large or too small for a float are drawn to scale" {
  hangers =
    "joint A 0 0\njoint B 0 -1\njoint C 0 -2\njoint D 0 1\npin A\nbar A B\nbar B C\nbar A D\n"
  zeros = "0".repeat(400)
  picture = picture_of(hangers + "load B 0 -1{zeros}\nload C 0 -1{zeros}\nload D 0 -1")
  panel = Picture.of(picture).last_panel()
  expect panel.all("line")[..3].map(mark => mark.get("stroke-width")) == ["8.4", "5.4", "2.4"]
}

// Takes out the lines that aren't arrows, which have to be under those that are.
fn take_bars(edit panel: Group) -> List<Mark> {
  lines = panel.marks.filter(mark => mark.tag == "line" and mark.get("stroke") != arrow_color)
  expect panel.all("line")[..lines.size] == lines[..]
  panel.marks.retain(mark => not lines.has(mark))
  lines
}

fn Scene.check_forces(self, take lines: List<Mark>, key: [KeyEntry], forces: [Root?]) {
  expect lines.size == forces.size
  check_none_is_hidden(lines)

  // Several bars may be drawn in the same place. The largest force's is then the first of its kind.
  order = List
    .filled_by(forces.size, index => index)
    .sorted_by(index => forces.count(other => exceeds(other, forces[index])))
  var known = List<(Root, F64)>()
  for index in order {
    sample = key[place_in_key(forces[index]?.sign)].look
    at = lines.find_where(mark => @joins(mark, @sketch.bars[index]) and mark.look() == sample)
    mark = lines.remove(at else panic("bar {index} isn't drawn as {sample}"))
    if forces[index] is some(root) { known.push((root, mark.number("stroke-width"))) }
  }

  // A force is never drawn thinner than a smaller one. It's thicker if the smaller one is 0, or if
  // they differ by a tenth of the largest.
  largest =
    known.first_where(((root, _)) => not known.any(other => other.0.is_larger(root))) else return
  for (root, thickness) in known {
    for (smaller, thinner) in known.filter(other => root.is_larger(other.0)) {
      is_plain = smaller.sign == 0 or share(root, largest.0) - share(smaller, largest.0) > 0.1
      expect thickness > thinner or (thickness == thinner and not is_plain)
    }
  }
}

fn exceeds(first: Root?, second: Root?) -> Bool {
  first is some(a) and second is some(b) and a.is_larger(b)
}

table place_in_key(sign: Int?) -> Int {
  some(1)  => 0
  some(-1) => 1
  some(_)  => 2
  none     => 3
}

fn share(root: Root, largest: Root) -> F64 {
  model.ratio(root.top.mul(largest.bottom), largest.top.mul(root.bottom)).sqrt()
}

// The arrows

test "a load on a support shows past it, even in a crowded picture" {
  crowded = "joint A 0 0\njoint B 1 0\njoint C 900 0\nbar A B\npin A\nload A 0 -1\nload B 1 0"
  panel = drawn(crowded).last_panel()
  shafts = panel.all("line").filter(mark => mark.get("stroke") == arrow_color)
  expect shafts[..2].map(shaft => shaft.span().round()) == [35.0, 11.0]
}

fn Scene.check_load_arrows(self, panel: Group, loads: Row, pushed: [Int]) {
  (shafts, tips) = (panel.all("line"), panel.all("polygon").map(mark => mark.corners()[0]))
  expect shafts.size == pushed.size and tips.size == pushed.size
  for index, joint in pushed {
    (x, y) = model.velocity(loads, joint).heading()
    length = tips[index].distance_to(@places[joint])
    expect length > 12.0 and @is_at(shafts[index].pixel("x1", "y1"), joint)
    expect tips[index].distance_to(@places[joint].plus(Pixel { x, y: -y }, length)) < 3.0 * rounding

    // A support may be drawn over the arrow, and reaches up to 30 pixels from its joint.
    if @sketch.blocked.any(blocked => blocked.0 == joint) { expect shafts[index].span() > 30.0 }
  }
}
