// The sculpture that's on show.
import ../rules/sculpture { Sculpture }
import ../rules/sketch { Sketch }

pub var work = Sculpture()

pub fn add(drawn: Sketch) { @work.add(drawn) }
