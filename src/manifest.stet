// The manifest says which files make up the store. Saving it is the one step that changes what a
// reader sees, so bytes that it doesn't account for were never acknowledged.
import bytes { Bytes }

// The first `size` bytes of a numbered file, and their CRC-32C.
pub data Extent { number: Size, size: Size = 0, checksum: u32 = 0 }

pub data Manifest { log: Extent = Extent { number: 1 }, logged_entries: Size = 0 }

pub Manifest is Bytes { is_saved = true }
