// A point of a drawing could be anywhere along its line of sight. As it slides along that line,
// its shadow slides along a straight lane on the clouds. So a point of the drawn shadow that lies
// on the lane explains the point of the wire, and tells its depth.
import ./space { Point, mix }
import ./span { Span }
import ./sun { Sun }
import ./viewpoint { Viewpoint, nearest, project }

// A hand is never exact, so a shadow may miss a lane by this much of the picture.
pub const reach = 18.0

// Where the shadow shows when the wire is at `depth`, and how deep that shadow is itself.
pub data End { shadow: Point, depth: F64, shadow_depth: F64 }

pub data Lane { near: End, far: End }

// Returns none if all of the lane is behind the eye.
pub fn Lane.of(from: Viewpoint, light: Sun, point: Point, depths: Span) -> Lane? {
  near = from.to_local(light.shadow_of(from.place(point, depths.near)))
  far = from.to_local(light.shadow_of(from.place(point, depths.far)))
  if near.z < nearest and far.z < nearest { return none }

  // Only the part in front of the eye can be drawn on.
  cut = (nearest - near.z) / (far.z - near.z)
  shares = [if near.z < nearest { cut } else { 0.0 }, if far.z < nearest { cut } else { 1.0 }]
  ends = shares.map(share => {
    local = near.mix(far, share)
    End {
      shadow: project(local),
      depth: mix(depths.near, depths.far, share),
      shadow_depth: local.z,
    }
  })

  Lane { near: ends[0], far: ends[1] }
}

// How far along the lane's picture its closest point to `shadow` is, from 0 to 1.
fn Lane.share_beside(self, shadow: Point) -> F64 {
  along = @far.shadow - @near.shadow
  if along.length_squared() < 1e-12 { return 0.0 }
  ((shadow - @near.shadow).dot(along) / along.length_squared()).clamp(0.0, 1.0)
}

// Perspective squeezes the far part of a lane, so half way along its picture isn't half as deep.
fn Lane.depth_at(self, share: F64) -> F64 {
  weight = share * @near.shadow_depth
  mix(@near.depth, @far.depth, weight / (weight + (1.0 - share) * @far.shadow_depth))
}

pub fn Lane.closest_to(self, shadow: Point) -> Point {
  @near.shadow.mix(@far.shadow, @share_beside(shadow))
}

pub fn Lane.miss(self, shadow: Point) -> F64 { (@closest_to(shadow) - shadow).length() }

pub fn Lane.is_explained_by(self, shadow: Point) -> Bool { @miss(shadow) <= reach }

// The depth at which the wire's shadow falls closest to the drawn one.
pub fn Lane.best_depth(self, shadow: Point) -> F64 { @depth_at(@share_beside(shadow)) }

// The least and the greatest depth at which it falls within reach of the drawn one.
pub fn Lane.fair_depths(self, shadow: Point) -> (F64, F64) {
  length = max((@far.shadow - @near.shadow).length(), 1e-6)
  slack = max(reach * reach - @miss(shadow).powi(2), 0.0).sqrt() / length
  share = @share_beside(shadow)
  (@depth_at(max(share - slack, 0.0)), @depth_at(min(share + slack, 1.0)))
}
