// Laws about one weighing of a contact that has never been 10 mm from where it landed.

part of evidence

// In any scene, a still, finger-sized contact fares as if it had landed at its full size.
pub proof fn light_landing_costs_nothing(scene: Scene, light: Trace, full: Trace) {
  require full.largest_size <= 22.0 and full.is_full_landing_of(light) and light.farthest < 10.0

  claim shape_points(light) == shape_points(full)
  claim movement_points(light) == movement_points(full)
  claim scene.is_palm(light) == scene.is_palm(full)
}

// In any scene, a contact that has slipped by less than 10 mm fares as if it hadn't moved.
pub proof fn slip_gains_nothing(scene: Scene, slipped: Trace) {
  require slipped.farthest < 10.0

  claim scene.is_palm(slipped) == scene.is_palm(slipped.as_if_unmoved())
}

// A still contact is given away by a plain palm, or by a pen that's writing.
pub proof fn knuckle_is_caught(scene: Scene, knuckle: Trace) {
  require knuckle.farthest < 10.0

  claim if any other in scene.traces { is_at_edge_of(knuckle, other) } { scene.is_palm(knuckle) }
  claim if is_under_pen_hand(knuckle, scene.tip, scene.lean) {
    scene.is_palm(knuckle) or is_inside(knuckle.at, scene.toolbar)
  }
}
