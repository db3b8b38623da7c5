import file_details
import io
import system { FakeDisk }
import unix { FakeProcess }

with Fs, Disk, FileInfo, FileControl = FakeDisk.new(), Process = FakeProcess.new()

fn packed(folder: Path) -> List<u8> {
  var bytes = List<u8>()
  pack(folder, piece => bytes.extend(piece))
  bytes
}

// Unpacks into the folder "out", from a source that gives a few bytes at a time.
fn unpack_slowly(bytes: [u8]) {
  var input = Buffer.new(), at = 0
  create_folder("out", (edit tree) => unpack(edit tree, edit input, () => {
    if at == bytes.size { return none }
    piece = bytes[at..].first_items(7)
    at += piece.size
    copy piece
  }))
}

fn sample() -> List<u8> {
  io.make_folders("in/empty")
  io.make_folders("in/notes")
  io.save("in/notes/blank", "")
  io.save("in/terms.txt", "the price")
  packed("in")
}

test "a folder comes out as it went in" (contents: List<u8>) {
  _ = sample()
  io.save("in/two\nlines", contents)
  bytes = packed("in")
  unpack_slowly(bytes)
  expect io.list_names("out") == ["empty", "notes", "terms.txt", "two\nlines"]
  expect io.read("out/two\nlines") == contents and io.read("out/notes/blank").is_empty()
  expect packed("out") == bytes
}

test "a transfer that's cut anywhere leaves no folder" {
  bytes = sample()
  for size in 0..bytes.size {
    expect unpack_slowly(bytes[..size]) fails Problem.cut_short
    expect io.list_names(".") == ["in"]
  }
}

test "an entry can't lead out of the folder" {
  entry = Entry.file(each("../escaped", "/here/escaped"), 0)
  bytes = frame(json.encode(entry)) + frame(json.encode(Entry.end))
  expect unpack_slowly(bytes) fails error.Error { .. }
  expect io.list_names(".").is_empty()
}

test "a link isn't packed" {
  _ = sample()
  file_details.make_symlink("/etc/passwd", "in/notes/link")
  expect packed("in") fails Problem.has_link("notes/link")
}
