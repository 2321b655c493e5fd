// All that the picture shows at one moment.
import ./draft { Draft }
import ./sculpture { Sculpture }
import ./sun { Sun }
import ./viewpoint { Viewpoint }

pub data Scene {
  from: Viewpoint = viewpoint.home,
  light: Sun = sun.morning,
  work: Sculpture = Sculpture(),
  draft: Draft? = none,
}
