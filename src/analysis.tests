import ./model { Row, Sketch }
import ./parser
import ./samples { Placement, Sample }

fn findings_of(text: Str) -> Findings { analyze(parser.parse(text)) }

fn all_motions(frame: Frame, findings: Findings) -> List<Row> {
  (findings.flexes + findings.drifts).map(each => samples.velocities(each, frame.joints.size))
}

test "the motions are possible and independent, and none is missed" (sample: Sample) {
  (frame, sketch) = sample.build(each(Placement.all))
  check_motions(frame, sketch)
}

fn check_motions(frame: Frame, sketch: Sketch) {
  motions = all_motions(frame, analyze(frame))
  expect motions.all(velocities => sketch.allows(velocities))
  expect model.rank(motions) == motions.size
  expect motions.size == sketch.motion_count()
}

test "a joint that's off the line by one part in 10^60 is told from one that's on it" {
  zeros = "0".repeat(59)
  ends = "joint A 0 0\njoint C 6{zeros}0 14{zeros}0\nbar A B\nbar B C\npin A\npin C\n"
  expect not findings_of(ends + "joint B 3{zeros}0 7{zeros}0").is_rigid()
  expect findings_of(ends + "joint B 3{zeros}0 7{zeros}1").is_rigid()
}

// Bolker and Roth showed that this frame is rigid unless its six joints are on a conic.
test "a hexagon with three long diagonals wobbles only when its joints are on a conic" {
  hexagon = """
    joint A 5 0\njoint B 3 4\njoint C -4 3\njoint D -5 0\njoint E -3 -4
    bar A B\nbar B C\nbar C D\nbar D E\nbar E F\nbar F A\nbar A D\nbar B E\nbar C F
    pin A\nroller D 1 0\n
    """
  expect findings_of(hexagon + "joint F 0 -5").flexes.size == 1
  expect findings_of(hexagon + "joint F 0 -6").is_rigid()
}

test "each bar's cluster is all the joints that move with it" (sample: Sample) {
  (frame, sketch) = sample.build(each(Placement.all))
  check_clusters(frame, sketch)
}

fn check_clusters(frame: Frame, sketch: Sketch) {
  findings = analyze(frame)
  motions = all_motions(frame, findings)
  joints = List.filled_by(frame.joints.size, joint => Size(joint))
  for index, (a, b) in sketch.bars {
    body = joints.filter(joint => motions.all(motion => sketch.is_welded(motion, a, b, joint)))
    homes = findings.clusters.filter(cluster => cluster.bars.has(index))
    expect homes.map(cluster => cluster.joints) == [body]
  }

  still = joints.filter(j => motions.all(motion => model.velocity(motion, j) == model.pair(0, 0)))
  expect findings.clusters.filter(cluster => cluster.is_still).flat_map(it => it.joints) == still
  expect findings.clusters.all(cluster => cluster.is_still or not cluster.bars.is_empty())
}

test "two triangles that hinge on a joint are two clusters that share it" {
  bow_tie = """
    joint A 0 0\njoint B 0 2\njoint C 2 1\njoint D 4 0\njoint E 4 2
    bar C D\nbar D E\nbar E C\nbar A B\nbar B C\nbar C A\npin A\npin B
    """
  expect findings_of(bow_tie).clusters == [
    Cluster { joints: [0, 1, 2], bars: [3, 4, 5], is_still: true },
    Cluster { joints: [2, 3, 4], bars: [0, 1, 2], is_still: false },
  ]
}

test "the drifts are the slides and turns that the supports allow" (sample: Sample) {
  (frame, sketch) = sample.build(each(Placement.all))
  check_drifts(frame, sketch)
}

fn check_drifts(frame: Frame, sketch: Sketch) {
  findings = analyze(frame)
  drifts = findings.drifts.map(each => samples.velocities(each, frame.joints.size))
  expect model.rank(sketch.body_motions() + drifts) == model.rank(sketch.body_motions())
  expect drifts.size == sketch.drift_count()

  harmless = if sketch.blocked.is_empty() { sketch.drift_count() } else { 0 }
  expect findings.is_rigid() == (sketch.motion_count() == harmless)
}

test "a flex leaves the largest moving cluster still, if a drift could have" (sample: Sample) {
  (frame, _) = sample.build(each(Placement.all))
  check_held_cluster(frame)
}

fn check_held_cluster(frame: Frame) {
  findings = analyze(frame)
  moving = findings.clusters.filter(cluster => not cluster.is_still)
  largest = moving.min_by(cluster => -cluster.joints.size) else return
  drifts = findings.drifts.map(drift => velocities_of(drift, largest.joints))
  for flex in findings.flexes {
    shown = velocities_of(flex, largest.joints)
    expect model.rank([shown]) == 0 or model.rank(drifts + [shown]) > model.rank(drifts)
  }
}

fn velocities_of(motion: Motion, joints: [Size]) -> Row {
  joints.flat_map(joint => [motion.velocity(joint).x, motion.velocity(joint).y])
}

test "three rollers whose normals meet at a point let the frame turn" {
  triangle = """
    joint A 0 0\njoint B 4 0\njoint C 2 3\nbar A B\nbar B C\nbar C A
    roller A 1 -2\nroller B 1 2\n
    """
  expect findings_of(triangle + "roller C 1 0").drifts.size == 1
  expect findings_of(triangle + "roller C 1000 1").is_rigid()
}

test "a bar is critical just when losing it adds a motion" (sample: Sample) {
  (frame, sketch) = sample.build(each(Placement.all))
  check_critical_bars(frame, sketch)
}

fn check_critical_bars(frame: Frame, sketch: Sketch) {
  roles = analyze(frame).roles
  expect roles.size == sketch.bars.size
  count = sketch.motion_count()
  for lost, role in roles {
    expect (role is :critical) == (sketch.keeping(bar => bar != lost).motion_count() > count)
  }
}

test "the spare bars can all go together, and then no more can" (sample: Sample) {
  (frame, sketch) = sample.build(each(Placement.all))
  check_spare_bars(frame, sketch)
}

fn check_spare_bars(frame: Frame, sketch: Sketch) {
  roles = analyze(frame).roles
  lean = sketch.keeping(bar => roles[bar] is not :spare)
  expect lean.motion_count() == sketch.motion_count()
  expect model.rank(lean.rows()) == lean.rows().size
}

test "each suggestion is a shortest bar that removes a motion, until none can" (sample: Sample) {
  (frame, sketch) = sample.build(each(Placement.all))
  check_suggestions(frame, sketch)
}

fn check_suggestions(frame: Frame, sketch: Sketch) {
  findings = analyze(frame)
  var braced = copy sketch
  for bar in findings.suggestions {
    expect braced.shortest(braced.helpful_bars()) == (bar.from, bar.to)

    before = braced.motion_count()
    braced.bars.push((bar.from, bar.to))
    expect braced.motion_count() == before - 1
  }

  expect braced.helpful_bars().is_empty()
  expect findings.suggestions.size == findings.flexes.size or sketch.is_on_one_line()
}

test "all of that holds for larger frames" {
  set_time_limit(120s)
  (frame, sketch) = samples.larger(each(0..25))
  check_motions(frame, sketch)
  check_clusters(frame, sketch)
  check_drifts(frame, sketch)
  check_held_cluster(frame)
  check_critical_bars(frame, sketch)
  check_spare_bars(frame, sketch)
  check_suggestions(frame, sketch)
}
