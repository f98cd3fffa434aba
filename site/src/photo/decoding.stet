// Has the browser read a JPEG or a PNG.
import browser
import ./picture { Picture, reduced_size }

const png_start: [u8] = [0x89, 'P', 'N', 'G']
const jpeg_start: [u8] = [0xff, 0xd8, 0xff]

pub fn starts_as_picture(bytes: [u8]) -> Bool {
  bytes.starts_with(png_start) or bytes.starts_with(jpeg_start)
}

// This is none if the file is damaged.
pub fn picture_in(file: File) -> Picture? {
  bitmap = await window.create_image_bitmap(file, image_orientation: :from_image) catch _ {
    return none
  }

  (width, height) = reduced_size(bitmap.width, bitmap.height)
  pen = OffscreenCanvas(width, height).get_context("2d", will_read_frequently: true)
    else panic("a new canvas has a 2D context")
  pen.fill_style = "white"
  pen.fill_rect(0, 0, width, height)
  pen.image_smoothing_quality = :high
  pen.draw_image(bitmap, 0, 0, width, height)
  bitmap.close()
  Picture.of_colours(width, height, pen.get_image_data(0, 0, width, height).data.list())
}
