// Works out all that the program has to say about a frame.
import ./balance_spec
import ./body { keeps_shape }
import ./bracing
import ./clusters { Cluster }
import ./frame { Bar, Frame }
import ./load_verdict { LoadVerdict }
import ./mixing { are_independent, is_mix_of }
import ./motion { Motion, is_allowed, is_motion, stretch }
import ./ordering
import ./redundancy { can_lose, is_critical }
import ./solver { Space, satisfies }
import ./splitting { cover, only_share_zero }
import ./trimming
import ./vector { Values }

pub type Role =
  | critical   // Losing this bar would give the frame another motion.
  | redundant  // Losing this bar alone would change nothing.
  | spare      // It's redundant, and all the spare bars could be lost together.

// Every motion that the frame allows is a sum of multiples of the flexes and the drifts, which are
// all independent.
pub data Findings {
  flexes: List<Motion>,  // These change the frame's shape.
  drifts: List<Motion>,  // These slide or turn it as a whole.
  is_supported: Bool,
  clusters: List<Cluster>,
  roles: List<Role>,  // There's one for each bar.
  suggestions: List<Bar>,  // Each of these removes one more flex.
  trim: List<Size>?,  // The longest bars that can go together. It's none unless it was asked for.
  load_verdict: LoadVerdict?,  // It's none if the frame was given no loads.
}

// The drifts that count as wobbling. A frame with no supports isn't meant to stay put.
pub fn Findings.unwanted_drifts(self) -> [Motion] {
  if @is_supported { @drifts } else { [] }
}

pub fn Findings.wobble_count(self) -> Int { @flexes.size + @unwanted_drifts().size }

pub fn Findings.is_rigid(self) -> Bool { @wobble_count() == 0 }

// The frame was given loads, and its bars and supports can't balance them.
pub fn Findings.has_uncarried_loads(self) -> Bool {
  @load_verdict is some(:drives(_) | :unbalanced)
}

// Lists the bars that are marked as spare.
spec fn spare_bars(roles: [Role]) -> [Size] {
  opaque

  claim every index: Size {
    result.has(index) == (index < roles.size and roles[index] is :spare)
  }

  if roles.size == 0 { return [] }

  last = roles.size - 1
  if roles[last] is :spare { spare_bars(roles[..last]) + [last] } else { spare_bars(roles[..last]) }
}

// Its claims are on the motions, the verdict, the clusters, the bars and the loads, in that order.
pub fn analyze(frame: Frame, should_trim: Bool = false) -> Findings {
  // No reported motion stretches a bar or goes against a support.
  claim every flex in result.flexes { is_allowed(frame, flex.vector.values()) }
  claim every drift in result.drifts { is_allowed(frame, drift.vector.values()) }

  // No motion is missed, and none is counted twice. So each moves some joint, as
  // `mixing.none_is_zero` proves.
  claim motion.are_all_motions(frame, result.flexes + result.drifts)
  claim are_independent(motion.parts_of(result.flexes + result.drifts))

  // What's said to change the frame's shape does, and what's said to move it as a whole doesn't.
  claim every flex in result.flexes { not keeps_shape(frame, flex.vector.values()) }
  claim every drift in result.drifts { keeps_shape(frame, drift.vector.values()) }
  claim every velocities: Values {
    if is_motion(frame, velocities) and keeps_shape(frame, velocities) {
      is_mix_of(velocities, motion.parts_of(result.drifts))
    }
  }

  // A supported frame that's called rigid can't move at all.
  claim if frame.joints.any(joint => joint.support is not none) and result.is_rigid() {
    every velocities: Values {
      if velocities.numbers.size == 2 * frame.joints.size and is_allowed(frame, velocities) {
        velocities.is_zero()
      }
    }
  }

  // And one that's said to wobble can.
  claim if not result.is_rigid() {
    any velocities: Values { is_motion(frame, velocities) and not velocities.is_zero() }
  }

  // A frame with no supports is called rigid just when it can't change its shape.
  claim if frame.joints.all(joint => joint.support is none) {
    result.is_rigid() == every velocities: Values {
      if is_motion(frame, velocities) { keeps_shape(frame, velocities) }
    }
  }

  // All the motions count against a supported frame, and only the changes of shape against another.
  claim result.is_supported == frame.joints.any(joint => joint.support is not none)
  claim result.wobble_count()
    == result.flexes.size
      + if frame.joints.all(joint => joint.support is none) { 0 } else { result.drifts.size }

  // Each cluster is a whole rigid body, or is all the joints that can't move.
  claim clusters.are_right(frame, result.clusters)

  // Each suggested bar removes a motion.
  claim bracing.each_removes_a_motion(frame, result.suggestions)

  // A bar is called critical just when losing it would loosen the frame.
  claim every index, role in result.roles { (role is :critical) == is_critical(frame, index) }

  // Every bar has a role, and the spare ones can all go at once.
  claim result.roles.size == frame.bars.size and can_lose(frame, spare_bars(result.roles))

  // The longest bars are picked, if they're asked for. Each is redundant, and they can all go.
  claim (result.trim is not none) == should_trim
  claim if result.trim is some(bars) {
    trimming.are_longest(frame, bars)
      and can_lose(frame, bars)
      and every bar in bars { not is_critical(frame, bar) }
  }

  // Loads are called carried just when they can be balanced, and no force is guessed or held back.
  claim (result.load_verdict is none) == frame.joints.all(joint => joint.load is none)
  claim if result.load_verdict is some(found) {
    (found is :carried(_)) == balance_spec.can_balance(frame)
  }

  claim if result.load_verdict is some(found) {
    found.is_right(frame, result.flexes, result.drifts)
  }

  joint_order = ordering.joint_order(frame)
  stresses = redundancy.Stresses.of(frame, joint_order)
  trim = if should_trim { trimming.longest_spares(frame, stresses) } else { none }
  var roles = redundancy.redundant_bars(frame, stresses)
    .map(is_redundant => if is_redundant { Role.redundant } else { Role.critical })
  var allowed = allowed_motions(frame, joint_order, edit roles)
  proof allowed.spans()
  found_clusters = clusters.find(frame, motions_of(allowed))
  drifts = drifts_of(frame, allowed)
  flexes = flexes_of(allowed, drifts, holding_order(frame, found_clusters))
  prove motion.parts_of(motions_of(flexes) + motions_of(drifts)) == flexes.parts() + drifts.parts()
  proof splitting.bases_join(flexes, drifts, allowed)
  (flex_motions, drift_motions) = (motions_of(flexes), motions_of(drifts))

  // If the frame wobbles, its first flex or its first drift shows that it can move.
  prove if flex_motions.size > 0 { is_motion(frame, flex_motions[0].vector.values()) }
  prove if drift_motions.size > 0 { is_motion(frame, drift_motions[0].vector.values()) }
  prove if flex_motions.size > 0 { not flex_motions[0].vector.values().is_zero() }
  prove if drift_motions.size > 0 { not drift_motions[0].vector.values().is_zero() }
  Findings {
    load_verdict: if frame.is_loaded() {
      load_verdict.judge(frame, joint_order, flex_motions, drift_motions)
    } else {
      none
    },
    flexes: flex_motions,
    drifts: drift_motions,
    is_supported: frame.support_count() > 0,
    clusters: found_clusters,
    roles,
    trim,
    suggestions: bracing.brace(frame, edit allowed, drifts.dimension()),
  }
}

// Solves the frame's equations, and marks each bar that turns out to add nothing as spare.
fn allowed_motions(frame: Frame, joint_order: [Size], edit roles: [Role]) -> Space {
  proved require roles.size == frame.bars.size, every role in roles { role is not :spare }
  claim result.unknown_count == 2 * frame.joints.size
  claim can_lose(frame, spare_bars(roles))
  claim every index, role in roles { role is :spare or role == (old roles)[index] }
  claim every velocities: Values {
    satisfies(velocities, result.equations) == is_allowed(frame, velocities)
  }

  var allowed = solver.solve(motion.unknown_count(frame), motion.support_equations(frame))
  order = ordering.bar_order(frame, joint_order)
  for turn, index in order {
    invariant every velocities: Values {
      satisfies(velocities, allowed.equations)
        == (motion.respects_supports(frame, velocities)
          and every done in 0..turn { stretch(frame, frame.bars[order[done]], velocities) == 0 })
    }

    invariant every later in turn..order.size { roles[order[later]] is not :spare }
    invariant every velocities: Values {
      if velocities.is_zero_from(2 * frame.joints.size)
          and motion.respects_supports(frame, velocities)
          and every done in 0..turn {
            roles[order[done]] is :spare or stretch(frame, frame.bars[order[done]], velocities) == 0
          } {
        allowed.has(velocities)
      }
    }

    if not allowed.impose(motion.bar_equation(frame, frame.bars[index])) { roles[index] = :spare }
  }

  allowed
}

fn motions_of(space: Space) -> List<Motion> {
  claim motion.parts_of(result) == space.parts()

  space.basis.map(solution => Motion { vector: solution.vector })
}

// Keeps the allowed motions that move the whole frame as one body.
fn drifts_of(frame: Frame, take allowed: Space) -> Space {
  claim result.is_within(old allowed) and result.unknown_count == (old allowed).unknown_count
  claim every velocities: Values {
    result.has(velocities) == ((old allowed).has(velocities) and keeps_shape(frame, velocities))
  }

  for equation in motion.one_body_equations(frame) { _ = allowed.impose(equation) }
  allowed
}

// Takes the drifts out of the allowed motions, by holding just enough of `joints` to stop them.
fn flexes_of(take allowed: Space, take drifts: Space, joints: [Size]) -> Space {
  proved require every velocities: Values {
    if drifts.has(velocities) { allowed.has(velocities) }
  }

  proved require every unknown in 0..drifts.unknown_count { joints.has(unknown / 2) }
  claim result.dimension() + (old drifts).dimension() >= (old allowed).dimension()
  claim result.is_within(old allowed)
  claim every velocities: Values {
    if result.has(velocities) { (old allowed).has(velocities) }
  }

  claim cover(result, old drifts, old allowed) and only_share_zero(result, old drifts)

  proof splitting.cover_at_first(allowed, drifts)
  equations = motion.pins_for(joints)
  for at, equation in equations {
    // Each motion that's been ruled out is still a drift plus one that's left.
    invariant cover(allowed, old drifts, old allowed)
    invariant every velocities: Values {
      drifts.has(velocities) == (allowed.has(velocities) and (old drifts).has(velocities))
    }

    invariant every velocities: Values {
      if drifts.has(velocities) { satisfies(velocities, equations[..at]) }
    }

    spec before = allowed
    if drifts.impose(equation) {
      _ = allowed.impose(equation)
      proof splitting.still_cover(before, allowed, equation, old drifts, old allowed)
    }
  }

  // Every joint has been held, so no drift is left.
  prove every velocities: Values {
    every unknown in 0..(old drifts).unknown_count {
      if drifts.has(velocities) {
        joints.has(unknown / 2)
          and not motion.moves(velocities, unknown / 2)
          and velocities.at(unknown) == 0
      }
    }
  }

  allowed
}

// A flex is easiest to read if the largest cluster stays where it is.
fn holding_order(frame: Frame, found_clusters: [Cluster]) -> List<Size> {
  claim every joint in 0..frame.joints.size { result.has(joint) }

  found_clusters.flat_map(cluster => cluster.joints) + frame.joint_indexes()
}
