// Makes a chosen photo into a JPEG that's small enough to save in the browser, and reads its shape.
import browser
import codec
import ../press/paper { Shape, shape_of }

// These are about 250 dots an inch on A4, for a lead story's picture and for a greeting's.
pub const story_side = 1100.0
pub const greeting_side = 750.0

const jpeg_prefix = "data:image/jpeg;base64,"

pub data Photo { address: Text, shape: Shape }

// Returns none if the browser can't read the file as a picture.
pub fn shrink(file: File, longest_side: F64) -> Photo? {
  bytes = try await Files.read_bytes(file)
  bitmap = await window.create_image_bitmap(Blob([Uint8Array(bytes)])) catch _ { return none }
  scale = min(longest_side / F64(max(bitmap.width, bitmap.height)), 1.0)
  (width, height) = (pixels(F64(bitmap.width) * scale), pixels(F64(bitmap.height) * scale))
  canvas = OffscreenCanvas(width, height)
  pen = try canvas.get_context("2d")

  // A JPEG has no transparency, and would be black wherever the picture is clear.
  pen.fill_style = "white"
  pen.fill_rect(0, 0, width, height)
  pen.draw_image(bitmap, 0, 0, width, height)
  jpeg = await canvas.convert_to_blob(type: "image/jpeg", quality: 0.8) catch _ { return none }
  buffer = await jpeg.array_buffer() catch _ { return none }
  address = "{jpeg_prefix}{codec.base64(Uint8Array(buffer).list())}"
  Photo { address, shape: shape_of(width, height) }
}

fn pixels(length: F64) -> Int { length.round().to_int_clamped(1, 10_000) }

// Reads a photo's shape from its JPEG header, which is in the first few kilobytes.
pub fn shape_at(address: Str) -> Shape? {
  jpeg = try codec.from_base64((try address.strip_prefix(jpeg_prefix)).first_bytes(8000))

  // Each segment begins with a marker and a length, and the one that's marked ffc0 has the size.
  var at = 2
  while try jpeg.be16(at) != 0xffc0 { at += 2 + Int(try jpeg.be16(at + 2)) }
  (height, width) = (try jpeg.be16(at + 5), try jpeg.be16(at + 7))
  if width > 0 { shape_of(width, height) } else { none }
}
