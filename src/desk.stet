// The desk on disk:
//
//     DESK/private/              only its owner may enter, and its flock orders all changes
//     DESK/private/ledger.json   replaced whole, so a crash leaves the old one or the new
//     DESK/private/papers/       a bundle for each packet
import file_details
import io
import json
import unix { Process }
import ./bundle
import ./ledger { Ledger, Period, may_read }
import ./names { Name }
import ./way { Hazard }

// Why the desk can't be used. Each case holds a path.
pub type Fault =
  | no_desk(Text)
  | desk_exists(Text)
  | not_owner(Text)
  | too_open(Text)
  | swappable(Hazard)
  | overlaps(Text)
  | damaged(Text, why: Text)

pub fn Fault.message(self) -> Text {
  match self {
    :no_desk(path) => "there is no desk at {path}"
    :desk_exists(path) => "there is already a desk at {path}"
    :not_owner(path) => "only the owner of {path} can do that"
    :too_open(path) => "other users have too much access to {path}"
    :swappable(hazard) => hazard.message()
    :overlaps(path) => "{path} overlaps the desk, so it could hold other packets"
    :damaged(path, why) => "{path} is damaged: {why}"
  }
}

fn private_path(desk: Path) -> Path { "{desk}/private" }
fn ledger_path(desk: Path) -> Path { "{desk}/private/ledger.json" }
fn papers_folder(desk: Path) -> Path { "{desk}/private/papers" }
fn papers_path(desk: Path, packet: Name) -> Path { "{desk}/private/papers/{packet}" }
fn lock_path(desk: Path) -> Path { "{desk}/private/" }

pub fn create(desk: Path, period: Period) {
  claim before file_details.make_folder { way.check(desk) returned _ }
  claim before io.save_new { has_taken_turn(desk) and was_checked_since_waiting(desk) }

  _ = check_way(desk)
  if not io.exists(desk) {
    // Another `init` may get there first. The chmod gives back what a strict umask takes away.
    file_details.make_folder(desk, 0o711) catch io.Error { reason: :exists, .. } {}
    file_details.chmod(desk, 0o711)
  }

  check_folder(desk, desk, forbidden: 0o022)
  io.make_private_folders(private_path(desk))
  check_private(desk)
  _lock = wait_for_turn(desk, lock_path(desk))
  if io.exists(ledger_path(desk)) { fail Fault.desk_exists(desk.display()) }
  check_never_used(desk)
  io.save_new(ledger_path(desk), json.encode(Ledger.new(period)))
}

// Whoever could write the desk's folder could swap the private one for an older copy. Even root is
// refused on another's desk, since its owner couldn't read the files that root would leave.
fn check_private(desk: Path) {
  claim if succeeds {
    was_found_ours(desk, 0o022) and was_found_ours(private_path(desk), 0o077)
  }

  check_folder(desk, desk, forbidden: 0o022)
  check_folder(desk, private_path(desk), forbidden: 0o077)
}

// The folder belonged to this process's account, had none of the forbidden modes, and lay at the
// end of a way that was safe for that account.
spec fn was_found_ours(folder: Path, forbidden: u16) -> Bool {
  any file_details.metadata(path) returned some(found) {
    path == folder
      and Process.user returned found.user
      and (found.mode & forbidden) == 0
      and any way.check(end, officer) returned true {
        end == folder and Process.user returned officer
      }
  }
}

fn check_folder(desk: Path, folder: Path, forbidden: Int) {
  is_there = check_way(folder) catch io.Error { reason: :missing | :not_folder, .. } { false }
  if not is_there { fail Fault.no_desk(desk.display()) }
  found = file_details.metadata(folder, follow: true) else fail Fault.no_desk(desk.display())
  if found.user != Process.user() { fail Fault.not_owner(folder.display()) }
  if (found.mode & forbidden) != 0 { fail Fault.too_open(folder.display()) }
}

fn check_way(folder: Path) -> Bool {
  way.check(folder, Process.user()) catch Hazard(hazard) {
    // On another officer's desk, it's the caller who is out of place, and not that officer's
    // folders.
    if hazard is :foreign(_, owner) and belongs_to(folder, owner) {
      fail Fault.not_owner(folder.display())
    }

    fail Fault.swappable(hazard)
  }
}

// This only chooses a message, so a folder that can't be reached counts as nobody's.
fn belongs_to(folder: Path, user: Int) -> Bool {
  found = file_details.metadata(folder, follow: true) catch _ { none }
  found?.user == user
}

// A link among the desk's files mustn't lead out of it, to a place whose way wasn't checked.
fn check_inside(desk: Path, path: Path) {
  if not io.is_within(path, desk) { fail io.error(path, :denied) }
}

// A ledger that's missing or damaged is never taken for an empty one, which would lift every bar.
fn load(desk: Path) -> Ledger {
  claim if succeeds {
    any io.read(path) returned saved {
      path == ledger_path(desk) and identical(json.decode_saved<Ledger>(saved), result)
    }
  }

  path = ledger_path(desk)
  check_inside(desk, path)
  saved = io.read(path) catch io.Error { reason: :missing, .. } {
    check_never_used(desk)
    fail Fault.no_desk(desk.display())
  }

  json.decode_saved<Ledger>(saved) catch e { fail Fault.damaged(path.display(), "{e}") }
}

// For a desk that has no ledger. Papers are only stored once there is one, so they show that it was
// lost, along with any claims on them.
fn check_never_used(desk: Path) {
  stored = io.list_names(papers_folder(desk)) catch io.Error { reason: :missing, .. } { return }
  if not stored.is_empty() {
    fail Fault.damaged(ledger_path(desk).display(), "it's missing, though the desk has papers")
  }
}

fn save(desk: Path, ledger: Ledger) {
  claim if succeeds {
    any io.save(path, bytes, durable) returned _ {
      path == ledger_path(desk) and bytes == json.encode(ledger) and durable
    }
  }

  io.save(ledger_path(desk), json.encode(ledger))
}

// Returns the ledger for a report. It takes no lock, so decide nothing by it.
pub fn look(desk: Path) -> Ledger {
  check_private(desk)
  load(desk)
}

spec fn has_taken_turn(desk: Path) -> Bool {
  any io.lock(path, _, is_shared) returned _ { path == lock_path(desk) and not is_shared }
}

// A wait for a lock can be long, so a check that was made before it isn't enough.
spec fn was_checked_since_waiting(desk: Path) -> Bool {
  after io.lock returned _ { check_private(desk) returned _ }
}

fn wait_for_turn(desk: Path, path: Path) -> io.Lock {
  lock = io.lock(path)
  check_private(desk)
  lock
}

// Makes one change, while all others wait, and returns once it's durable. `action` gets the time at
// which its turn began.
pub fn change<T: Owned, E>(desk: Path, action: fn(edit Ledger, Moment) -> T fails E) -> T {
  claim before load(_) { has_taken_turn(desk) and was_checked_since_waiting(desk) }
  claim before Clock.now { has_taken_turn(desk) }
  claim if succeeds { save returned _ }

  check_private(desk)
  _lock = wait_for_turn(desk, lock_path(desk))
  var ledger = load(desk)
  answer = action(edit ledger, Clock.now())
  save(desk, ledger)
  answer
}

// Stores a copy of the folder, and then puts the packet in the queue. Packing can be slow, so it
// has a lock of its own, which also keeps the name free meanwhile.
pub fn add_packet(desk: Path, name: Name, company: Name, folder: Path) {
  // A packet's papers are never replaced, and it isn't queued until they're stored.
  claim before io.save_with(path) {
    path == papers_path(desk, name) and last load returned ledger and not ledger.packets.has(name)
  }

  claim before load(_) { was_checked_since_waiting(desk) }
  claim before save(_, saved) {
    io.save_with returned _
      and saved.packets.get(name) is some(packet)
      and packet.company == company
  }

  check_private(desk)
  if overlaps(desk, folder) { fail Fault.overlaps(folder.display()) }
  io.make_private_folders(papers_folder(desk))
  _lock = wait_for_turn(desk, "{desk}/private/papers/")

  // Trying it first keeps an existing packet's papers from being overwritten.
  var trial = load(desk)
  trial.add_packet(name, company)

  io.save_with(papers_path(desk, name), add => bundle.pack(folder, add))
  change(desk, (edit ledger, _) => ledger.add_packet(name, company))
}

fn overlaps(desk: Path, folder: Path) -> Bool {
  io.is_within(desk, folder) or io.is_within(folder, private_path(desk))
}

// A packet's bundle. Only `hand_out` makes one.
pub type Papers { pub readonly packet: Name, pub readonly file: io.File }

// Opens the papers of the packet that `choose` names, which it may claim first. They're opened
// before the save, so that nobody is barred over papers that have gone missing.
//
// It saves even if nothing changed. A run that was killed in its save can leave a claim that's
// visible but not yet durable, and papers mustn't leave on the strength of that.
pub fn hand_out<E>(
  desk: Path,
  analyst: Name,
  choose: fn(edit Ledger, Moment) -> Name fails E,
) -> Papers {
  // By the ledger that was saved, she holds the packet and is clear of its rivals.
  claim if succeeds {
    last save(_, saved) returned _
      and any Clock.now returned now { may_read(saved, analyst, result.packet, now) }
  }

  // The file is the one that's stored under that packet's name.
  claim if succeeds {
    any io.open(path) returned file {
      path == papers_path(desk, result.packet) and identical(file, result.file)
    }
  }

  change(desk, (edit ledger, now) => {
    packet = choose(edit ledger, now)
    ledger.check_may_read(analyst, packet, now)
    check_inside(desk, papers_folder(desk))
    Papers { packet, file: io.open(papers_path(desk, packet)) }
  })
}
