// Sending a sculpture to a friend, as a link or a picture, and opening such a link.
import browser
import router
import ../paint/picture
import ../rules/saved
import ../rules/scene { Scene }
import ./camera
import ./gallery
import ./notices
import ./screen
import ./studio
import ./weather

// The sculpture goes after the #, which a browser never sends to a server.
const link_prefix = "wires="

pub action copy_link() {
  skip if running

  link = "{window.location.href.cut('#').0}#{link_prefix}{saved.to_code(studio.work)}"
  if await Clipboard.write(link) {
    notices.show("Link copied. The whole sculpture is in it.", kind: :success)
  } else {
    notices.show("This browser wouldn't copy the link.", kind: :error)
  }
}

task open_link {
  restart on router.fragment()

  fragment = router.fragment()
  code = fragment.strip_prefix(link_prefix) else return
  if saved.from_code(code) is some(work) and not work.is_empty() {
    gallery.visit("A sculpture for you", work)
    await until studio.guest?.work != work
  } else {
    notices.show("That link is damaged, or was cut short.", kind: :error)
  }

  // Once the sketcher has moved on, a reload shouldn't open the link again.
  router.replace("#")
}

pub action save_picture() {
  skip if running

  (back, front) = (document.element("canvas#sky"), document.create_element("canvas"))
  shown = Scene {
    from: camera.from,
    light: weather.light,
    work: studio.work,
    marks_loose_ends: false,
  }

  picture.paint(front, screen.size, shown)
  both = OffscreenCanvas(front.width, front.height)
  pen = both.get_context("2d") else panic("a new canvas has a 2D context")
  for layer in [back, front] { pen.draw_image(layer, 0, 0, front.width, front.height) }
  Files.download(File([await both.convert_to_blob()], "wire-sculpture.png"))
}
