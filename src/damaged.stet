// Why some bytes couldn't be opened as an image.

pub type Damaged =
  | not_an_image
  | unknown_version(Int)
  | bad_checksum
  // The checksum is right, but the compiler can't have written the part at this offset.
  | malformed(Int)

pub Damaged is Shown {
  fn text(self) -> Text {
    match self {
      :not_an_image => "this isn't a loot image"
      :unknown_version(version) =>
        "the image is in version {version} of the format, which is unknown"
      :bad_checksum => "the image has been damaged or cut short"
      :malformed(offset) => "the image is malformed at byte {offset}"
    }
  }
}
