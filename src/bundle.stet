// A folder as one stream of bytes, which is how a packet's papers are stored and sent. Each entry
// is a frame of JSON, and a file's bytes follow its frame. An end mark shows that nothing was lost.
import error
import file_trees { TreeWriter }
import io
import json { Json }
import streams { Buffer }
import system

// Paths are spelled as by `system.decode_file_name`, so they needn't be UTF-8.
type Entry = folder(Text) | file(Text, Size) | end

Entry is Json { is_saved = true }

pub type Problem = has_link(Text) | folder_changed(Text) | cut_short | garbled

pub fn Problem.message(self) -> Text {
  match self {
    :has_link(path) => "{path} is a symbolic link, which a packet can't hold"
    :folder_changed(path) => "the folder {path} changed while it was being copied"
    :cut_short => "the transfer was cut short"
    :garbled => "the transfer was garbled"
  }
}

// The bytes, preceded by their length.
pub fn frame(bytes: [u8]) -> List<u8> { concat([u32(bytes.size).be_bytes(), bytes]) }

pub fn read_frame<E>(edit input: Buffer, source: fn() -> List<u8>? fails E) -> List<u8> {
  if input.fill(4, source) < 4 { fail Problem.cut_short }
  size = Int(input.read(4).be32(0) else panic("four bytes were read"))
  if input.fill(size, source) < size { fail Problem.cut_short }
  copy input.read(size)
}

// Adds the folder as it was at one moment, or fails. The reader passes over whatever is renamed or
// added behind its back, so the folder is surveyed before and after.
pub fn pack<E>(folder: Path, add: fn([u8]) fails E | io.Error) {
  before = survey(folder)
  pack_entries(folder, before, add) catch e {
    check_unchanged(folder, before)  // A change can show up as some other failure.
    fail e
  }

  check_unchanged(folder, before)
  add(frame(json.encode(Entry.end)))
}

// A link is refused, since it could lead to another company's papers.
fn pack_entries<E>(folder: Path, expected: Survey, add: fn([u8]) fails E | io.Error) {
  // A change that's undone within one tick of the disk's clock shows only in what was read.
  var unread = Set.of(expected.keys().filter(path => not path.is_empty()))
  file_trees.read_tree(folder, (step, bytes) => match step {
    :folder(path, _) => {
      if not unread.swap_remove(path) { fail changed(folder) }
      add(frame(json.encode(Entry.folder(system.decode_file_name(path)))))
    }
    :file(path, size, _) => {
      if not unread.swap_remove(path) or expected[path].size != size { fail changed(folder) }
      add(frame(json.encode(Entry.file(system.decode_file_name(path), size))))
    }
    :link(path, _, _) => fail Problem.has_link(system.decode_file_name(path))
    :bytes => add(bytes)
    :done => if not unread.is_empty() { fail changed(folder) }
  })
}

fn changed(folder: Path) -> Problem { :folder_changed(folder.display()) }

// The size, time and identity of each file and folder that belongs in a bundle, by its path. The
// top's is empty. A folder's time moves whenever a name in it comes or goes.
type Survey = Map<List<u8>, io.Stat>

fn survey(folder: Path) -> Survey {
  var found = Survey()
  file_trees.walk(folder, entry => {
    if file_trees.is_unfinished(entry.name) { return :skip }
    match entry.event {
      :found(:file | :folder) => {
        now = file_trees.metadata_of(entry) else fail changed(folder)
        found[entry.relative_path] = io.Stat {
          kind: now.kind,
          size: now.size,
          modified: now.modified,
          device: now.device,
          inode: now.inode,
        }
      }
      :failed(:missing | :not_folder | :busy) => fail changed(folder)
      :failed(reason) => fail file_trees.error_at(entry, reason)
      :found(_) | :leaving(..) => {}
    }

    :enter
  })

  found
}

fn check_unchanged(folder: Path, before: Survey) {
  after = survey(folder) catch io.Error { reason: :missing | :not_folder | :busy, .. } {
    fail changed(folder)
  }

  if after != before { fail changed(folder) }
}

// Creates a private folder, which appears only once `fill` has succeeded. Whatever could be packed
// has to fit, since by then its analyst has been barred from the rivals.
pub fn create_folder<E>(folder: Path, fill: fn(edit TreeWriter) fails E | error.Error) {
  options = system.TreeOptions {
    max_total_bytes: Size.largest(),
    max_entries: Size.largest(),
    max_name_bytes: Size.largest(),
    max_depth: Size.largest(),
    allow_control_chars: true,
  }

  file_trees.save_tree_with(folder, options, fill)
}

pub fn unpack<E>(edit tree: TreeWriter, edit input: Buffer, source: fn() -> List<u8>? fails E) {
  loop {
    entry = json.decode_saved<Entry>(read_frame(edit input, source)) catch json.Error(_) {
      fail Problem.garbled
    }

    match entry {
      :folder(path) => tree.add_folder(path)
      :file(path, size) => tree.add_file(path, add => copy_bytes(edit input, size, source, add))
      :end => return
    }
  }
}

fn copy_bytes<E>(
  edit input: Buffer,
  size: Size,
  source: fn() -> List<u8>? fails E,
  add: fn([u8]) fails E,
) {
  var left: Int = size
  while left > 0 {
    if input.fill(1, source) == 0 { fail Problem.cut_short }
    count = min(left, input.size())
    add(input.read(count))
    left -= count
  }
}
