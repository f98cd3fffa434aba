// Tells what kind of file the student has given, and reads it if it isn't too large.
import /site/src/photo/decoding { picture_in, starts_as_picture }
import /site/src/photo/picture { Picture }
import ./outline { Unreadable }

// What the browser's chooser offers. A file of any kind can still be picked or dropped.
pub const file_kinds = "image/jpeg,image/png,.svg,.txt,.csv"

const most_text_megabytes = 4
const most_picture_megabytes = 25

pub type Opened = picture(Picture) | text(Text)

pub fn open_file(file: File) -> Opened fails Unreadable {
  start = await Files.read_bytes(Files.slice(file, 0, 512)) else []
  if starts_as_picture(start) {
    :picture(await read_picture(file))
  } else {
    :text(await read_text(file, start))
  }
}

fn read_picture(file: File) -> Picture fails Unreadable {
  check_size(file, most_picture_megabytes)
  await picture_in(file) else fail refusal(file, "is damaged, so it can't be opened")
}

fn read_text(file: File, start: [u8]) -> Text fails Unreadable {
  if Files.content_type(file) is "image/jpeg" | "image/png" {
    fail refusal(file, "is damaged, or isn't really a JPEG or a PNG")
  }

  // Its kind comes before its size, or a large photo of the wrong kind would seem just too large.
  other_kind = refusal(file, "isn't a JPEG, a PNG, an SVG or a text file of coordinates")
  if start.has(0) or start.starts_with("%PDF") { fail other_kind }
  check_size(file, most_text_megabytes)
  await Files.read_text(file) else fail other_kind
}

fn check_size(file: File, megabytes: Int) fails Unreadable {
  if Files.size(file) > megabytes * 1_000_000 {
    fail refusal(file, "is over {megabytes} MB, which is too large")
  }
}

fn refusal(file: File, problem: Str) -> Unreadable {
  Unreadable { reason: "{Files.name(file)} {problem}." }
}
