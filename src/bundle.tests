import file_details
import io
import system { FakeDisk }
import unix { FakeProcess }

with Fs, Disk, FileInfo, FileControl = FakeDisk.new(), Process = FakeProcess.new()

fn packed(folder: Path) -> List<u8> {
  var bytes = List<u8>()
  pack(folder, piece => bytes.extend(piece))
  bytes
}

// Unpacks into the folder "out", from a source that gives a few bytes at a time.
fn unpack_slowly(bytes: [u8]) {
  var input = Buffer.new(), at = 0
  create_folder("out", (edit tree) => unpack(edit tree, edit input, () => {
    if at == bytes.size { return none }
    piece = bytes[at..].first_items(7)
    at += piece.size
    copy piece
  }))
}

fn sample() -> List<u8> {
  io.make_folders("in/empty")
  io.make_folders("in/notes")
  io.save("in/notes/blank", "")
  io.save("in/terms.txt", "the price")
  packed("in")
}

test "a folder comes out as it went in" (contents: List<u8>) {
  _ = sample()
  io.save("in/two\nlines", contents)
  bytes = packed("in")
  unpack_slowly(bytes)
  expect io.list_names("out") == ["empty", "notes", "terms.txt", "two\nlines"]
  expect io.read("out/two\nlines") == contents and io.read("out/notes/blank").is_empty()
  expect packed("out") == bytes
}

test "a transfer that's cut anywhere leaves no folder" {
  bytes = sample()
  for size in 0..bytes.size {
    expect unpack_slowly(bytes[..size]) fails Problem.cut_short
    expect io.list_names(".") == ["in"]
  }
}

test "an entry can't lead out of the folder" {
  entry = Entry.file(each("../escaped", "/here/escaped"), 0)
  bytes = frame(json.encode(entry)) + frame(json.encode(Entry.end))
  expect unpack_slowly(bytes) fails error.Error { .. }
  expect io.list_names(".").is_empty()
}

test "a link isn't packed" {
  _ = sample()
  file_details.make_symlink("/etc/passwd", "in/notes/link")
  expect packed("in") fails Problem.has_link("notes/link")
}

// All that's in "in", where a path that ends in a slash is a folder.
const places: List<Text> = ["a", "b/", "b/a", "b/b/", "b/b/a", "b/c/", "c", "d/", "d/a"]

// What someone else does to one of those, or beside them. A Folder is where the new name goes.
type Meddling = add_file(Folder) | add_folder(Folder) | remove | rename(Folder) | grow | shrink

table Folder | path: Str {
  top        | "in"
  early      | "in/b/c"
  late       | "in/d"
}

// Returns false if it can't be done to that place.
fn meddle(place: Str, meddling: Meddling) -> Bool {
  path = "in/{place.trim_suffix("/")}"
  match meddling {
    :add_file(folder) => io.save(system.any_path("{folder.path}/0"), "")
    :add_folder(folder) => io.make_folders(system.any_path("{folder.path}/0"))
    :remove => io.remove_tree(system.any_path(path))
    :rename(folder) if folder.path.starts_with(path) => return false
    :rename(folder) => io.rename(system.any_path(path), system.any_path("{folder.path}/0"))
    :grow | :shrink if place.ends_with("/") => return false
    :grow => io.open_to_write(system.any_path(path)).add("more")
    :shrink => io.open_to_write(system.any_path(path)).resize(1)
  }

  true
}

test "whatever changes in a folder, and at whichever point of the copy, it isn't packed" (
  meddling: Meddling,
) {
  for place in places {
    path = system.any_path("in/{place}")
    if place.ends_with("/") { io.make_folders(path) } else { Fs.files["in/{place}"] = [1, 2, 3] }
  }

  // There's a piece for each place, and one more for each file's bytes.
  place = each(places)
  turn = each(0..places.size + places.count(name => not name.ends_with("/")))
  var pieces = 0, has_changed = false, message = ""
  pack("in", _ => {
    if pieces == turn {
      has_changed = meddle(place, meddling) catch e { panic("couldn't meddle: {e}") }
    }

    pieces += 1
  }) catch Problem(problem) {
    message = problem.message()
  }

  expect pieces > turn
  expect message.starts_with("the folder in changed") == has_changed
}
