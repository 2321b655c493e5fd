// A point of a drawing could be anywhere along its line of sight. As it slides along that line,
// its shadow slides along a straight lane on the clouds. So a point of the drawn shadow that lies
// on the lane explains the point of the wire, and tells its depth.
import ./space { Point, mix }
import ./span { Span }
import ./sun { Sun }
import ./viewpoint { Viewpoint, nearest, project }

// A hand is never exact, so a shadow may miss a lane by this much of the picture.
pub const reach = 18.0

// Where a lane stops. That's where the shadow shows when the wire is at `depth`, and how deep that
// shadow is itself.
pub data Bound { shadow: Point, depth: F64, shadow_depth: F64 }

pub data Lane { near: Bound, far: Bound }

// Returns none if all of the lane is behind the eye.
pub fn Lane.of(from: Viewpoint, light: Sun, point: Point, depths: Span) -> Lane? {
  near = from.to_local(light.shadow_of(from.place(point, depths.near)))
  far = from.to_local(light.shadow_of(from.place(point, depths.far)))
  if near.z < nearest and far.z < nearest { return none }

  // Only the part in front of the eye can be drawn on.
  cut = (nearest - near.z) / (far.z - near.z)
  shares = [if near.z < nearest { cut } else { 0.0 }, if far.z < nearest { cut } else { 1.0 }]
  bounds = shares.map(share => {
    local = near.mix(far, share)
    Bound {
      shadow: project(local),
      depth: mix(depths.near, depths.far, share),
      shadow_depth: local.z,
    }
  })

  Lane { near: bounds[0], far: bounds[1] }
}

fn Lane.share_beside(self, shadow: Point) -> F64 {
  space.share_beside(@near.shadow, @far.shadow, shadow)
}

fn Lane.point_at(self, share: F64) -> Point { @near.shadow.mix(@far.shadow, share) }

// Perspective squeezes the far part of a lane, so half way along its picture isn't half as deep.
fn Lane.depth_at(self, share: F64) -> F64 {
  within = share.clamp(0.0, 1.0)
  weight = within * @near.shadow_depth
  mix(@near.depth, @far.depth, weight / (weight + (1.0 - within) * @far.shadow_depth))
}

pub fn Lane.closest_to(self, shadow: Point) -> Point {
  @point_at(@share_beside(shadow).clamp(0.0, 1.0))
}

pub fn Lane.miss(self, shadow: Point) -> F64 { (@closest_to(shadow) - shadow).length() }

// The depth at which the wire's shadow falls closest to the drawn one.
pub fn Lane.best_depth(self, shadow: Point) -> F64 { @depth_at(@share_beside(shadow)) }

// The least and the greatest depth at which it falls within reach of the drawn one.
pub fn Lane.fair_depths(self, shadow: Point) -> (F64, F64) {
  share = @share_beside(shadow)
  aside = (@point_at(share) - shadow).length()
  length = max((@far.shadow - @near.shadow).length(), 1e-6)
  slack = max(reach * reach - aside * aside, 0.0).sqrt() / length
  (@depth_at(share - slack), @depth_at(share + slack))
}
