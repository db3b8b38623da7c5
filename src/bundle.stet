// A folder as one stream of bytes, which is how a packet's papers are stored and sent. Each entry
// is a frame of JSON, and a file's bytes follow its frame. An end mark shows that nothing was lost.
import error
import file_trees { TreeWriter }
import json { Json }
import streams { Buffer }
import system

// Paths are spelled as by `system.decode_file_name`, so they needn't be UTF-8.
type Entry = folder(Text) | file(Text, Size) | end

Entry is Json { is_saved = true }

pub type Problem = has_link(Text) | cut_short | garbled

pub fn Problem.message(self) -> Text {
  match self {
    :has_link(path) => "{path} is a symbolic link, which a packet can't hold"
    :cut_short => "the transfer was cut short"
    :garbled => "the transfer was garbled"
  }
}

// The bytes, preceded by their length.
pub fn frame(bytes: [u8]) -> List<u8> { concat([u32(bytes.size).be_bytes(), bytes]) }

pub fn read_frame<E>(edit input: Buffer, source: fn() -> List<u8>? fails E) -> List<u8> {
  if input.fill(4, source) < 4 { fail Problem.cut_short }
  size = Int(input.read(4).be32(0) else panic("four bytes were read"))
  if input.fill(size, source) < size { fail Problem.cut_short }
  copy input.read(size)
}

// A link is refused, since it could lead to another company's papers.
pub fn pack<E>(folder: Path, add: fn([u8]) fails E) {
  file_trees.read_tree(folder, (step, bytes) => match step {
    :folder(path, _) => add(frame(json.encode(Entry.folder(system.decode_file_name(path)))))
    :file(path, size, _) => add(frame(json.encode(Entry.file(system.decode_file_name(path), size))))
    :link(path, _, _) => fail Problem.has_link(system.decode_file_name(path))
    :bytes => add(bytes)
    :done => add(frame(json.encode(Entry.end)))
  })
}

// Creates a private folder, which appears only once `fill` has succeeded. Whatever could be packed
// has to fit, since by then its analyst has been barred from the rivals.
pub fn create_folder<E>(folder: Path, fill: fn(edit TreeWriter) fails E | error.Error) {
  options = system.TreeOptions {
    max_total_bytes: Size.largest(),
    max_entries: Size.largest(),
    max_name_bytes: Size.largest(),
    max_depth: Size.largest(),
    allow_control_chars: true,
  }

  file_trees.save_tree_with(folder, options, fill)
}

pub fn unpack<E>(edit tree: TreeWriter, edit input: Buffer, source: fn() -> List<u8>? fails E) {
  loop {
    entry = json.decode_saved<Entry>(read_frame(edit input, source)) catch json.Error(_) {
      fail Problem.garbled
    }

    match entry {
      :folder(path) => tree.add_folder(path)
      :file(path, size) => tree.add_file(path, add => copy_bytes(edit input, size, source, add))
      :end => return
    }
  }
}

fn copy_bytes<E>(
  edit input: Buffer,
  size: Size,
  source: fn() -> List<u8>? fails E,
  add: fn([u8]) fails E,
) {
  var left: Int = size
  while left > 0 {
    if input.fill(1, source) == 0 { fail Problem.cut_short }
    count = min(left, input.size())
    add(input.read(count))
    left -= count
  }
}
