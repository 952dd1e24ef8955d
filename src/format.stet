// The versions of an image's bytes. Both are read where they lie, and only the second is written.
// Version 3 is the second with kills added (see layout.stet).

pub table Format | version: u16 {
  first          | 1
  second         | 2
}
