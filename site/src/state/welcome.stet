// Plays the demonstration to a newcomer, until they do anything at all.
import ../rules/lesson { Lesson }
import ../rules/sun
import ../rules/viewpoint
import ./camera
import ./pencil
import ./pointers
import ./screen
import ./studio
import ./weather

var demonstration = Lesson()
var seconds: F64? = if studio.work.is_empty() { lesson.opening_seconds } else { none }

pub live shown = @seconds.map(now => @demonstration.scene_at(now))
pub live part = @seconds.map(now => lesson.part_at(now).0)

live has_begun = pencil.has_draft
  or pointers.tool == :walk
  or not studio.work.is_empty()
  or camera.from != viewpoint.home
  or weather.light != sun.morning

task end_when_begun {
  await until @has_begun
  @seconds = none
}

task play {
  run while @seconds is not none

  if screen.prefers_stillness() { return }
  began = await Window.next_frame()
  loop {
    now = await Window.next_frame()
    if @seconds is not none { @seconds = lesson.opening_seconds + (now - began) / 1000.0 }
  }
}
