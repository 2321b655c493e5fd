// Where the sun is now. Each wire remembers where it was when that wire was drawn.
import ../rules/sun { Sun }
import ./studio

pub var light = studio.work.latest_sketch().light

pub fn put_sun(moved: Sun) { @light = moved }
