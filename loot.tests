fn damaged_text(failure: Damaged) -> Text { "{failure}" }

test damaged_text {
  :not_an_image       => "this isn't a loot image"
  :unknown_version(2) => "the image is in version 2 of the format, which is unknown"
  :bad_checksum       => "the image has been damaged or cut short"
  :malformed(30)      => "the image is malformed at byte 30"
}

fn unknown_text(failure: Unknown) -> Text { "{failure}" }

test unknown_text {
  :no_table("orc")   => "there's no table 'orc'"
  :no_region("moon") => "there's no region 'moon'"
  :no_item("gem")    => "there's no item 'gem'"
  :no_level(0)       => "there's no level 0"
  :no_kill("orc")    => "there's no kill 'orc'"
}
