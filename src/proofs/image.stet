// What follows from the checks that an image passes when it's opened.

part of image

// Says whether an entry of the directory has one of these offsets.
spec fn Contents.is_among(self, entry: Int, offsets: Set<u32>) -> Bool {
  @directory + 4 * entry + 4 <= @bytes.size
    and offsets.has(layout.word_at(@bytes, @directory + 4 * entry))
}

proof fn all_that_is_reached_is_sound(contents: Contents, offsets: Set<u32>, reached: Reached) {
  spec region_count = contents.header.regions.size

  require every entry in 0..contents.header.tables.size * region_count {
    contents.is_among(entry, offsets)
  }

  require every offset in offsets {
    reached.has_all_of(contents.schedule_at(offset), contents.header.levels)
  }

  require every odds in reached.odds { contents.are_sound(odds) }

  claim contents.is_sound()

  prove every table_id in 0..contents.header.tables.size {
    every region in 0..region_count {
      contents.directory + 4 * (table_id * region_count + region) + 4 <= contents.bytes.size
        and contents.is_sound_schedule(contents.schedule_in(table_id, region))
    }
  } by {
    prove (table_id + 1) * region_count <= contents.header.tables.size * region_count
    prove contents.is_among(table_id * region_count + region, offsets)
    unfold layout.schedule_in(contents.bytes, contents.header, contents.directory, table_id, region)
    prove reached.has_all_of(contents.schedule_in(table_id, region), contents.header.levels)
  }
}

proof fn schedule_is_sound(contents: Contents, table_id: Int, region: Int) {
  spec schedule = contents.schedule_in(table_id, region)

  require contents.is_sound(),
    0 <= table_id < contents.header.tables.size,
    0 <= region < contents.header.regions.size

  claim contents.is_sound_schedule(schedule)
  claim contents.directory + 4 * (table_id * contents.header.regions.size + region) + 4
    <= contents.bytes.size

  unfold contents.is_sound()
}
