// Getting a drawing out of the page, as a picture or as a link that pours it again.
import browser
import router
import worker
import widgets/toasts
import ./rules/drawing { Drawing }
import ./rules/glass
import ./studio

// A gallery has millions of grains to pour, so that's done off the page's thread if it can be.
pub fn image_of(saved: Drawing) -> ImageData {
  pixels = await worker.run(() => saved.picture()) else saved.picture()
  ImageData(Uint8ClampedArray(pixels), glass.width, glass.height)
}

pub action download(saved: Drawing) {
  queue if running

  canvas = OffscreenCanvas(glass.width, glass.height)
  pen = canvas.get_context("2d") else panic("a new canvas has a 2D context")
  pen.put_image_data(await image_of(saved), 0, 0)
  png = await canvas.convert_to_blob(type: "image/png")
  bytes = (await png.array_buffer()).list()
  Files.download(Files.from_bytes("sand-drawing.png", "image/png", bytes))
}

pub action copy_link(saved: Drawing) {
  skip if running

  link = "{window.location.origin}{window.location.pathname}?drawing={saved.code()}"
  if await Clipboard.write(link) {
    toasts.show("The link is copied. It pours this drawing for whoever opens it.", kind: :success)
  } else {
    toasts.show("This browser wouldn't copy the link.", kind: :error)
  }
}

pub fn open_linked_drawing() {
  code = router.query("drawing") else return
  if drawing.from_code(code) is some(linked) {
    studio.open(linked)
  } else {
    toasts.show("The drawing in this link is damaged, and can't be poured.", kind: :error)
  }

  // Otherwise a reload would pour it again, however much had been done since.
  router.replace("?")
}
