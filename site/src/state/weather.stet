// Where the sun is now. Each wire remembers where it was when that wire was drawn.
import ../rules/sun { Sun }

pub var light = sun.morning

pub fn put_sun(moved: Sun) { @light = moved }
