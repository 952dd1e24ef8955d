// The versions of an image's bytes. Both are read where they lie, and only the second is written.

pub table Format | version: u16 {
  first          | 1
  second         | 2
}
