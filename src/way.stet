// The way to a desk: each folder that Linux passes through to reach it, and each link that it
// follows. Whoever can change one of those can swap the desk for another.
import file_details
import io
import system
import unix { Metadata }

const root_user = 0
const sticky_bit = 0o1000

// The bits of a mode that let the group or other users write.
pub const others_can_write = 0o022

// Linux gives up on a path after this many links.
const max_links = 40

// Each case holds the full path of the folder or link at fault.
pub type Hazard = foreign(Text, owner: Int) | too_open(Text, mode: Int)

pub fn Hazard.message(self) -> Text {
  match self {
    :foreign(place, owner) => "{place} belongs to user ID {owner}, who could swap the desk"
    :too_open(place, mode) =>
      "{place} has mode {mode.to_radix(8)}, so other users can write it and could swap the desk"
  }
}

// Fails unless only the officer or root could change where `path` leads. Returns false if its last
// name is free, which in a sticky folder anyone may then take. The mode of what's at the end is
// left to the caller.
//
// It goes from the root down, so that nobody else can change a place once it has been passed.
pub fn check(path: Path, officer: Int) -> Bool {
  // It goes no further than the first place that someone else could change.
  claim before file_details.metadata {
    every file_details.metadata returned found { is_safe_to_pass(found, officer) }
  }

  // The way can lead anywhere, so this is all that may be done with what's on it.
  claim never uses files except [file_details.metadata, file_details.link_target, io.real_path]

  given = path.display()
  var ahead = steps_in(if given.starts_with("/") { given } else { "{io.real_path(".")}/{given}" })
  var folder = "/", links = 0
  while ahead.pop() is some(step) {
    place = after_step(folder, step)
    found = file_details.metadata(system.any_path(place), follow: false) else {
      if ahead.is_empty() { return false }
      fail io.error(path, :missing)
    }

    if found.user != officer and found.user != root_user { fail Hazard.foreign(place, found.user) }
    if found.kind is :link {
      if links == max_links { fail io.error(path, :invalid) }
      links += 1
      target = file_details.link_target(system.any_path(place))
      ahead.append(steps_in(system.decode_file_name(target)))
    } else if not ahead.is_empty() {
      if found.kind is not :folder { fail io.error(path, :not_folder) }
      if lets_others_rename(found) { fail Hazard.too_open(place, found.mode) }
      folder = place
    }
  }

  true
}

spec fn is_safe_to_pass(place: Metadata?, officer: Int) -> Bool {
  place is some(found)
    and (found.user == officer or found.user == 0)
    and (found.kind is :link or (found.mode & 0o022) == 0 or (found.mode & 0o1000) != 0)
}

// In a sticky folder, other users can rename only what they own.
fn lets_others_rename(folder: Metadata) -> Bool {
  (folder.mode & others_can_write) != 0 and (folder.mode & sticky_bit) == 0
}

// The names in a path, last first. An absolute path begins with a step to "/".
fn steps_in(path: Str) -> List<Text> {
  var steps: List<Text> = if path.starts_with("/") { ["/"] } else { [] }
  for name in path.split('/') {
    if name != "" and name != "." { steps.push(name) }
  }

  steps.reversed()
}

expect steps_in("//a/./../b/") == ["b", "..", "a", "/"]

// `folder` is a full path with no link in it, so ".." leads to the folder that's written before it.
fn after_step(folder: Str, step: Str) -> Text {
  match step {
    "/" => "/"
    ".." => "/" + folder.cut_last('/').0.trim_prefix("/")
    else => "{folder.trim_suffix("/")}/{step}"
  }
}

expect ["/", "/a", "/a/b"].map(folder => after_step(folder, "..")) == ["/", "/", "/a"]
