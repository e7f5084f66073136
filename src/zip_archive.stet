// Reads files from a ZIP archive, which is what an Office document is.
import crc
import gzip

pub data Damaged {}

data Entry { method: Size, checksum: u32, packed_size: Size, size: Size, offset: Size }

// Office ignores the case of names, so the keys are in lower case.
pub type Archive { bytes: [u8], entries: Map<Text, Entry> }

const file_signature = "PK\u{3}\u{4}"
const entry_signature = "PK\u{1}\u{2}"
const end_signature = "PK\u{5}\u{6}"
const zip64_locator_signature = "PK\u{6}\u{7}"

// A 32-bit field holds this if its value is in a ZIP64 record.
const see_zip64 = 0xffff_ffff

pub fn is_archive(bytes: [u8]) -> Bool { bytes.starts_with(file_signature) }

fn part(bytes: [u8], at: Int, size: Size) -> [u8] {
  bytes.slice(at, at + size) else fail Damaged {}
}

fn size16(bytes: [u8], at: Int) -> Size { bytes.le16(at) else fail Damaged {} }
fn size32(bytes: [u8], at: Int) -> Size { bytes.le32(at) else fail Damaged {} }

fn size64(bytes: [u8], at: Int) -> Size {
  Size.of(bytes.le64(at) else fail Damaged {}) else fail Damaged {}
}

// Returns the directory, and how many entries it should have.
fn find_directory(bytes: [u8]) -> ([u8], Size) {
  // The end record has 22 bytes, and may be followed by a comment.
  for end in reverse max(bytes.size - 22 - 0xffff, 0)..bytes.size - 21 {
    if not bytes[end..].starts_with(end_signature) { continue }
    if end >= 20 and bytes[end - 20..].starts_with(zip64_locator_signature) {
      record = size64(bytes, end - 12)
      directory = part(bytes, size64(bytes, record + 48), size64(bytes, record + 40))
      return (directory, size64(bytes, record + 32))
    }

    return (part(bytes, size32(bytes, end + 16), size32(bytes, end + 12)), size16(bytes, end + 10))
  }

  fail Damaged {}
}

fn Entry.read_zip64(edit self, extra_fields: [u8]) {
  var at = 0
  while size16(extra_fields, at) != 1 { at += 4 + size16(extra_fields, at + 2) }

  var values = [@size, @packed_size, @offset]
  for edit value in values {
    if value != see_zip64 { continue }
    value = size64(extra_fields, at + 4)
    at += 8
  }

  self = Entry { ..self, size: values[0], packed_size: values[1], offset: values[2] }
}

// No checksum covers the directory, and a file that it loses would just seem to be absent. So each
// name has to match the one beside the file, and there have to be as many names as it says.
pub fn open(bytes: [u8]) -> Archive {
  (directory, count) = find_directory(bytes)
  var entries = Map<Text, Entry>(), rest = directory
  while not rest.is_empty() {
    if not rest.starts_with(entry_signature) { fail Damaged {} }

    name = part(rest, 46, size16(rest, 28))
    extra_fields = part(rest, 46 + name.size, size16(rest, 30))
    comment = part(rest, 46 + name.size + extra_fields.size, size16(rest, 32))
    var entry = Entry {
      method: size16(rest, 10),
      checksum: rest.le32(16) else fail Damaged {},
      packed_size: size32(rest, 20),
      size: size32(rest, 24),
      offset: size32(rest, 42),
    }

    if [entry.size, entry.packed_size, entry.offset].has(see_zip64) {
      entry.read_zip64(extra_fields)
    }

    if name != part(bytes, entry.offset + 30, size16(bytes, entry.offset + 26)) { fail Damaged {} }

    entries[name.utf8_lossy().lower_ascii()] = entry
    rest = rest[46 + name.size + extra_fields.size + comment.size..]
  }

  if entries.size != count { fail Damaged {} }

  Archive { bytes, entries }
}

// ZIP and gzip compress in the same way, and both record a checksum and a size.
fn inflate(packed: [u8], entry: Entry) -> List<u8> {
  var wrapped: List<u8> = [0x1f, 0x8b, 8, 0, 0, 0, 0, 0, 0, 0]
  wrapped.extend(packed)
  wrapped.put_le32(entry.checksum)
  wrapped.put_le32(u32.wrap(entry.size))  // gzip keeps only the low bits.
  gzip.decompress(wrapped, max_output: entry.size) catch _ { fail Damaged {} }
}

// These are in lower case.
pub fn Archive.names(self) -> List<Text> { @entries.keys() }

pub fn Archive.has(self, name: Str) -> Bool { @entries.has(name.lower_ascii()) }

// Returns none if the archive has no such file.
pub fn Archive.file(self, name: Str) -> List<u8>? {
  entry = try @entries.get(name.lower_ascii())
  start = entry.offset + 30 + size16(@bytes, entry.offset + 26) + size16(@bytes, entry.offset + 28)
  packed = part(@bytes, start, entry.packed_size)
  match entry.method {
    0 if crc.crc32(0, packed) == entry.checksum => copy packed
    8 => inflate(packed, entry)
    else => fail Damaged {}
  }
}
