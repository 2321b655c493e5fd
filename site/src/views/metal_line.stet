// A wire in a small picture, such as a thumbnail or an entry on the shelf.
import ../rules/sketch { Metal }
import ../rules/space { Point }

// This is `metal.shade(-6.0)`, but an attribute's color can't be given as text.
pub view MetalLine(points: [Point], metal: Metal) {
  <polyline
    points={points.map(point => "{point.x},{point.y}").join(" ")}
    stroke="hsl({metal.hue} {metal.saturation}% {metal.lightness - 6.0}%)"
  />
}
