// The canvas at the back, which has the sky and the clouds.
import browser
import worker
import ../sky/backdrop { Backdrop }
import ../sky/billows { Billows }

// The backdrop is rough while it moves, and is painted finely once it has rested.
const rough_pixels = 60_000.0
const fine_pixels = 600_000.0

pub view Sky(shown: Backdrop) {
  var clouds = Billows()

  task keep_painted {
    restart on shown

    await next_draw()
    paint(shown.render(@clouds, rough_pixels))

    // On a slow device, a long gap between two frames isn't a rest.
    await sleep(200ms)
    for _ in 0..2 { _ = await Window.next_frame() }
    (resting, heights) = (shown, @clouds)
    paint(await worker.run(() => resting.render(heights, fine_pixels)) else return)
  }

  <canvas id="sky" aria-hidden="true"></canvas>
}

fn paint(bitmap: backdrop.Bitmap) {
  canvas = document.element("canvas#sky")
  pen = canvas.get_context("2d") else return
  if canvas.width != bitmap.columns or canvas.height != bitmap.rows {
    canvas.width = bitmap.columns
    canvas.height = bitmap.rows
  }

  pen.put_image_data(ImageData(Uint8ClampedArray(bitmap.bytes), bitmap.columns), 0, 0)
}
