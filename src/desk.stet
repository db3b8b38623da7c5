// The desk on disk:
//
//     DESK/has-ledger            empty, and there from the first change on, even if private/ is lost
//     DESK/private/              only its owner may enter, and its flock orders all changes
//     DESK/private/ledger.json   replaced whole, so a crash leaves the old one or the new
//     DESK/private/papers/       a bundle for each packet
//
// Here `desk` is always an open Desk, and `path` is the path of a desk's own folder.
import file_details
import io
import json
import unix { Metadata, Process }
import ./bundle
import ./ledger { Ledger, Period, may_read }
import ./names { Name }
import ./way { Hazard, others_can_write }

// Why the desk can't be used. Each case holds a path.
pub type Fault =
  | no_desk(Text)
  | desk_exists(Text)
  | not_owner(Text)
  | too_open(Text)
  | swappable(Hazard)
  | replaced(Text)
  | overlaps(Text)
  | damaged(Text, why: Text)

pub fn Fault.message(self) -> Text {
  match self {
    :no_desk(path) => "there is no desk at {path}"
    :desk_exists(path) => "there is already a desk at {path}"
    :not_owner(path) => "only the owner of {path} can do that"
    :too_open(path) => "other users have too much access to {path}"
    :swappable(hazard) => hazard.message()
    :replaced(path) => "{path} has been moved or replaced since this command began"
    :overlaps(path) => "{path} overlaps the desk, so it could hold other packets"
    :damaged(path, why) => "{path} is damaged: {why}"
  }
}

// The desk that a command began with. Its files are reached through these open folders, since the
// path may come to lead to another desk at any moment.
pub type Desk { path: Path, top: io.Folder, private: io.Folder }

fn private_path(path: Path) -> Path { "{path}/private" }

// What the private folder holds.
table Stored | file_name: Str {
  ledger     | "ledger.json"
  papers     | "papers"
}

// The names are spelled out again, since `stet check` can't trace a path that's built from one.
fn Stored.path(self, path: Path) -> Path {
  match self {
    :ledger => "{path}/private/ledger.json"
    :papers => "{path}/private/papers"
  }
}

const mark_name = "has-ledger"

// The bits of a mode that give the group or other users any access at all.
const others_have_access = 0o077

// This reads nothing yet, and each use checks the desk for itself.
pub fn open(path: Path) -> Desk {
  {
    private = io.Folder.open_to_edit(private_path(path))
    Desk { path, top: io.Folder.open_to_edit(path), private }
  } catch e {
    // The system only says "missing" or "denied", and an inspection can usually say why.
    if inspect(path, :top) is :faulty(fault) { fail fault }
    if inspect(path, :private) is :faulty(fault) { fail fault }
    fail e
  }
}

pub fn create(path: Path, period: Period) {
  claim before file_details.make_folder { way.check(path) returned _ }
  claim before io.Folder.save_new {
    any open(opened) returned desk {
      opened == path and has_taken_turn(desk) and was_checked_since_waiting(desk)
    }
  }

  _ = way.check(path, Process.user()) catch Hazard(hazard) { fail way_fault(path, hazard) }
  if not io.exists(path) {
    // Another `init` may get there first. The chmod gives back what a strict umask takes away.
    file_details.make_folder(path, 0o711) catch io.Error { reason: :exists, .. } {}
    file_details.chmod(path, 0o711)
  }

  if inspect(path, :top) is :faulty(fault) { fail fault }
  if not io.exists(private_path(path)) and remains_at(path) is some(remains) {
    fail no_ledger(path, remains)
  }

  io.make_private_folders(private_path(path))
  desk = open(path)
  check_safe_to_use(desk)
  _lock = wait_for_turn(desk, desk.private)
  if desk.private.exists(Stored.ledger.file_name) { fail Fault.desk_exists(path.display()) }
  if remains_in(desk) is some(remains) { fail no_ledger(desk.path, remains) }
  desk.private.save_new(Stored.ledger.file_name, json.encode(Ledger.new(period)))
}

// Fails unless both open folders are still at the desk's path, belong to this account, are closed
// to others, and lie at the end of a way that nobody else could change.
//
// Whoever could write the desk's folder could swap the private one for an older copy. Even root is
// refused on another's desk, since its owner couldn't read the files that root would leave. A desk
// that has moved is refused too, since it's no longer its way that was checked.
pub fn check_safe_to_use(desk: Desk) {
  // The modes are written out here, so that a slip in one of the constants would be caught.
  claim if succeeds {
    was_found_ours(desk.top, desk.path, 0o022)
      and was_found_ours(desk.private, private_path(desk.path), 0o077)
  }

  check_found(desk.top, inspect(desk.path, :top))
  check_found(desk.private, inspect(desk.path, :private))
  if not io.is_within(private_path(desk.path), desk.path) { fail desk.private.error("", :denied) }
}

// Fails unless the inspection found the very folder that's open, and nothing wrong with it.
fn check_found(opened: io.Folder, finding: Finding) {
  found = match finding {
    :sound(found) => found
    :faulty(fault) => fail fault
  }

  held = opened.stat()
  if held?.device != found.device or held?.inode != found.inode { fail Fault.replaced(opened.name) }
}

// The folder was the one that's open, belonged to this process's account, had none of the forbidden
// modes, and lay at the end of a way that was safe for that account.
spec fn was_found_ours(opened: io.Folder, folder: Path, forbidden: u16) -> Bool {
  any file_details.metadata(path) returned some(found) {
    path == folder
      and (any io.Folder.stat(handle, name) returned some(held) {
        identical(handle, opened)
          and name == ""
          and held.device == found.device
          and held.inode == found.inode
      })
      and Process.user returned found.user
      and (found.mode & forbidden) == 0
      and any way.check(end, officer) returned true {
        end == folder and Process.user returned officer
      }
  }
}

// The desk's two folders, with the modes that each mustn't have.
table Level | forbidden: Int {
  top       | others_can_write
  private   | others_have_access
}

// What's at the path of one of them.
type Finding = sound(Metadata) | faulty(Fault)

fn inspect(path: Path, level: Level) -> Finding {
  folder = if level is :top { path } else { private_path(path) }
  is_there = way.check(folder, Process.user()) catch e {
    match e {
      Hazard(hazard) => return :faulty(way_fault(folder, hazard))
      io.Error { reason: :missing | :not_folder, .. } => false
      io.Error(cause) => fail cause
    }
  }

  if not is_there { return :faulty(no_ledger(path, remains_at(path))) }
  found = file_details.metadata(folder, follow: true) else return :faulty(:no_desk(path.display()))
  if found.user != Process.user() { return :faulty(:not_owner(folder.display())) }
  if (found.mode & level.forbidden) != 0 { return :faulty(:too_open(folder.display())) }
  :sound(found)
}

// On another officer's desk, it's the caller who is out of place, and not that officer's folders.
fn way_fault(folder: Path, hazard: Hazard) -> Fault {
  if hazard is :foreign(_, owner) and belongs_to(folder, owner) {
    :not_owner(folder.display())
  } else {
    :swappable(hazard)
  }
}

// This only chooses a message, so a folder that can't be reached counts as nobody's.
fn belongs_to(folder: Path, user: Int) -> Bool {
  found = file_details.metadata(folder, follow: true) catch _ { none }
  found?.user == user
}

// A file or a folder, by its name below one of the desk's open folders.
type Place { folder: read io.Folder, name: Text }

// An open folder follows no link, so this finds where one in the private folder leads. That mustn't
// be out of the desk, to a place whose way wasn't checked.
fn locate(desk: Desk, stored: Stored) -> Place {
  from desk
  claim if succeeds {
    (identical(result.folder, desk.private) and result.name == stored.file_name)
      or (identical(result.folder, desk.top)
        and any io.Folder.stat(folder, link) returned some(found) {
          identical(folder, desk.private) and link == stored.file_name and found.kind is :link
        })
  }

  name = stored.file_name
  if desk.private.stat(name)?.kind != :link { return Place { folder: desk.private, name } }
  top = io.real_path(desk.path)
  target = io.real_path(stored.path(desk.path))
  check_safe_to_use(desk)  // Those went by the path.
  below = target.strip_prefix("{top.trim_suffix("/")}/") else fail desk.private.error(name, :denied)
  Place { folder: desk.top, name: below }
}

spec fn is_place_of(desk: Desk, wanted: Stored, folder: io.Folder, name: Str) -> Bool {
  any locate(of, located) returned place {
    identical(of, desk)
      and located == wanted
      and identical(place.folder, folder)
      and place.name == name
  }
}

fn open_papers(desk: Desk) -> io.Folder {
  claim if succeeds {
    any io.Folder.subfolder(folder, name) returned papers {
      is_place_of(desk, :papers, folder, name) and identical(papers, result)
    }
  }

  place = locate(desk, :papers)
  place.folder.subfolder(place.name)
}

// A ledger that's missing or damaged is never taken for an empty one, which would lift every bar.
fn load(desk: Desk) -> Ledger {
  claim if succeeds {
    any io.Folder.read(folder, name) returned saved {
      is_place_of(desk, :ledger, folder, name)
        and identical(json.decode_saved<Ledger>(saved), result)
    }
  }

  saved = {
    place = locate(desk, :ledger)
    place.folder.read(place.name)
  } catch io.Error { reason: :missing, .. } {
    fail no_ledger(desk.path, remains_in(desk))
  }

  json.decode_saved<Ledger>(saved) catch e { fail damaged(desk.path, "{e}") }
}

fn damaged(path: Path, why: Str) -> Fault {
  :damaged("{private_path(path).display()}/{Stored.ledger.file_name}", why)
}

// What shows that a desk once had a ledger. Papers are all that an older desk may have.
type Remains = papers | mark

// Tells a desk that has lost its ledger from one that never had one.
fn no_ledger(path: Path, remains: Remains?) -> Fault {
  match remains {
    none => :no_desk(path.display())
    some(:papers) => damaged(path, "it's missing, though the desk has papers")
    some(:mark) => damaged(path, "it's missing, though the desk has been used")
  }
}

fn remains_in(desk: Desk) -> Remains? {
  stored = open_papers(desk).list_names() catch io.Error { reason: :missing, .. } { [] }
  if not stored.is_empty() { return :papers }
  if desk.top.exists(mark_name) { :mark } else { none }
}

// A desk that has no private folder can't be opened, and has no papers to look for.
fn remains_at(path: Path) -> Remains? {
  if io.exists("{path}/{mark_name}") { :mark } else { none }
}

fn save(desk: Desk, ledger: Ledger) {
  claim if succeeds {
    any io.Folder.save(folder, name, bytes, _, durable) returned _ {
      is_place_of(desk, :ledger, folder, name) and bytes == json.encode(ledger) and durable
    }
  }

  // No change is saved until the desk's mark is safely on disk.
  claim before io.Folder.save {
    any io.Folder.open_to_write(folder, name, creates, _, durable) returned _ {
      identical(folder, desk.top) and name == mark_name and creates and durable
    }
  }

  // The ledger and the mark are all that it writes.
  claim never uses files except [files.read, io.Folder.open_to_write, io.Folder.save]
  claim before io.Folder.save(folder, name) { is_place_of(desk, :ledger, folder, name) }
  claim before io.Folder.open_to_write(folder, name) {
    identical(folder, desk.top) and name == mark_name
  }

  // This syncs a mark that's already there too, since whoever made it may have been killed first.
  _ = desk.top.open_to_write(mark_name, mode: 0o600)
  place = locate(desk, :ledger)
  place.folder.save(place.name, json.encode(ledger))
}

// Returns the ledger for a report. It takes no lock, so decide nothing by it.
pub fn look(desk: Desk) -> Ledger {
  check_safe_to_use(desk)
  load(desk)
}

spec fn has_taken_turn(desk: Desk) -> Bool {
  any io.Folder.lock(folder, _, is_shared) returned _ {
    identical(folder, desk.private) and not is_shared
  }
}

// A wait for a lock can be long, so a check that was made before it isn't enough.
spec fn was_checked_since_waiting(desk: Desk) -> Bool {
  after io.Folder.lock returned _ { check_safe_to_use(desk) returned _ }
}

fn wait_for_turn(desk: Desk, folder: io.Folder) -> io.Lock {
  lock = folder.lock()
  check_safe_to_use(desk)
  lock
}

// Makes one change, while all others wait, and returns once it's durable. `action` gets the time at
// which its turn began.
pub fn change<T: Owned, E>(desk: Desk, action: fn(edit Ledger, Moment) -> T fails E) -> T {
  claim before load(_) { has_taken_turn(desk) and was_checked_since_waiting(desk) }
  claim before Clock.now { has_taken_turn(desk) }
  claim if succeeds { save returned _ }

  check_safe_to_use(desk)
  _lock = wait_for_turn(desk, desk.private)
  var ledger = load(desk)
  answer = action(edit ledger, Clock.now())
  save(desk, ledger)
  answer
}

// Stores a copy of the folder, and then puts the packet in the queue. Packing can be slow, so it
// has a lock of its own, which also keeps the name free meanwhile.
pub fn add_packet(desk: Desk, name: Name, company: Name, folder: Path) {
  // A packet's papers are never replaced, and it isn't queued until they're stored.
  claim before io.Folder.save_with(papers, stored_as) {
    is_papers_folder(desk, papers)
      and stored_as == name
      and last load returned ledger
      and not ledger.packets.has(name)
  }

  claim before load(_) { was_checked_since_waiting(desk) }
  claim before save(_, saved) {
    io.Folder.save_with returned _
      and saved.packets.get(name) is some(packet)
      and packet.company == company
  }

  check_safe_to_use(desk)
  if overlaps(desk, folder) { fail Fault.overlaps(folder.display()) }
  place = locate(desk, :papers)
  place.folder.make_folders(place.name, mode: 0o700)
  papers = open_papers(desk)
  _lock = wait_for_turn(desk, papers)

  // Trying it first keeps an existing packet's papers from being overwritten.
  var trial = load(desk)
  trial.add_packet(name, company)

  papers.save_with(name, fill: add => bundle.pack(folder, add))
  stored = papers.stat(name)
  change(desk, (edit ledger, _) => {
    // The papers' folder could have been moved or swapped since it was opened, which no lock stops.
    // So it's opened again, to see that a claim would find the very file that was just stored.
    if stored is none or open_papers(desk).stat(name) != stored { fail Fault.replaced(papers.name) }
    ledger.add_packet(name, company)
  })
}

spec fn is_papers_folder(desk: Desk, folder: io.Folder) -> Bool {
  any open_papers(of) returned papers { identical(of, desk) and identical(papers, folder) }
}

// Whether the folder holds the desk, or is among its private files.
//
// `stet check` warns here that the folder isn't one that the program may edit. That's harmless:
// `is_within` only reads, but by an operation that can also open a folder for changes, and check
// assumes that it does. Adding `args` to `may edit` would quiet it, but let a packet's folder be
// written.
fn overlaps(desk: Desk, folder: Path) -> Bool {
  io.is_within(desk.path, folder) or io.is_within(folder, private_path(desk.path))
}

// A packet's bundle. Only `hand_out` makes one.
pub type Papers { pub readonly packet: Name, pub readonly file: io.File }

// Opens the papers of the packet that `choose` names, which it may claim first. They're opened
// before the save, so that nobody is barred over papers that have gone missing.
//
// It saves even if nothing changed. A run that was killed in its save can leave a claim that's
// visible but not yet durable, and papers mustn't leave on the strength of that.
pub fn hand_out<E>(
  desk: Desk,
  analyst: Name,
  choose: fn(edit Ledger, Moment) -> Name fails E,
) -> Papers {
  // By the ledger that was saved, she holds the packet and is clear of its rivals.
  claim if succeeds {
    last save(_, saved) returned _
      and any Clock.now returned now { may_read(saved, analyst, result.packet, now) }
  }

  // The file is the one that's stored under that packet's name.
  claim if succeeds {
    any io.Folder.open(papers, name) returned file {
      is_papers_folder(desk, papers) and name == result.packet and identical(file, result.file)
    }
  }

  change(desk, (edit ledger, now) => {
    packet = choose(edit ledger, now)
    ledger.check_may_read(analyst, packet, now)
    Papers { packet, file: open_papers(desk).open(packet) }
  })
}
