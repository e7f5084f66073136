import codec

// Python's zipfile wrote these. Each has a stored file, a compressed one and a comment.
const ordinary = """
  UEsDBBQAAAAAAAAAIQAL+UNWBgAAAAYAAAABAAAAQXN0b3JlZFBLAwQUAAAACAAAACEALC/0XQcAAABkAAAAAQAAAGJLTEqk
  OQQAUEsBAhQDFAAAAAAAAAAhAAv5Q1YGAAAABgAAAAEAAAAAAAAAAAAAAIABAAAAAEFQSwECFAMUAAAACAAAACEALC/0XQcA
  AABkAAAAAQAAAAAAAAAAAAAAgAElAAAAYlBLBQYAAAAAAgACAF4AAABLAAAAAgBoaQ==
  """

const zip64 = """
  UEsDBC0AAAAAAAAAIQAL+UNW//////////8BABQAQQEAEAAGAAAAAAAAAAYAAAAAAAAAc3RvcmVkUEsDBC0AAAAIAAAAIQAs
  L/Rd//////////8BABQAYgEAEABkAAAAAAAAAAcAAAAAAAAAS0xKpDkEAFBLAQItAy0AAAAAAAAAIQAL+UNW//////////8B
  ABQAAAAAAAAAAACAAQAAAABBAQAQAAYAAAAAAAAABgAAAAAAAABQSwECLQMtAAAACAAAACEALC/0Xf//////////AQAcAAAA
  AAAAAAAAgAH/////YgEAGABkAAAAAAAAAAcAAAAAAAAAOQAAAAAAAABQSwYGLAAAAAAAAAAtAC0AAAAAAAAAAAACAAAAAAAA
  AAIAAAAAAAAAjgAAAAAAAABzAAAAAAAAAFBLBgcAAAAAAQEAAAAAAAABAAAAUEsFBgAAAAACAAIAjgAAAHMAAAACAGhp
  """

fn sample(encoded: Str) -> List<u8> {
  codec.from_base64(encoded.replace("\n", "")) else panic("not base64")
}

test "files are read by name, in any case" {
  bytes = sample(each(ordinary, zip64))
  archive = open(bytes)
  expect archive.file("a") == copy "stored".bytes
  expect archive.file("B") == "ab".repeat(50).into_bytes()
  expect archive.file("c") is none
}

test "an archive that's cut short is refused" {
  bytes = sample(ordinary)
  for size in 0..bytes.size - 2 { expect open(bytes[..size]) fails Damaged {} }
}

test "a damaged byte never gives wrong contents" {
  bytes = sample(each(ordinary, zip64))
  name = each("a", "b")
  for at in 0..bytes.size {
    var damaged = copy bytes
    damaged[at] = ~damaged[at]
    contents = open(damaged).file(name) catch Damaged {} { none }
    expect contents is none or contents == open(bytes).file(name)
  }
}
