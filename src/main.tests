// These tests run the real main on a simulated machine.
import file_details
import io
import sim
import sockets { Credentials, Sockets }
import system
import tasks
import time
import server/scenarios {
  CommandResult, check_all_or_nothing, check_concurrent, main_host, power_loss, read_file,
  read_file_bytes, remove_file, run_command, HostProcess, becomes_true, start_command, wait,
  write_file,
}

const ledger_file = "desk/private/ledger.json"

const no_clashes = "Clashes: none\n"
const no_gaps = "Work left without anyone: none\n"

// One of each command that opens the desk's files, with the names from `with_packets`.
const every_command: List<Text> = [
  "init --period 1h",
  "status",
  "serve",
  "add-company initech",
  "rivals acme globex",
  "enroll eve",
  "retire cat",
  "disclose bob globex --ongoing",
  "end-access bob globex",
  "add-packet acme-2 acme in/acme",
  "refile globex-1 acme",
  "withdraw globex-1",
  "history --for bob",
  "return acme-1 --for bob",
  "finish acme-1 --for bob",
  "fetch acme-1 --for bob --into out",
  "claim --for cat --into out",
]

// Runs a command that has to succeed, and returns what it printed.
fn ok(command: Str) -> Text {
  outcome = run_command(command)
  expect (outcome.exit_code, outcome.stderr) == (0, "")
  outcome.stdout
}

fn is_refused(command: Str, words: Str) -> Bool {
  outcome = run_command(command)
  outcome.exit_code == 1 and outcome.stdout == "" and outcome.stderr.contains(words)
}

fn refusal(message: Str) -> CommandResult {
  CommandResult { exit_code: 1, stderr: "reviewdesk: refused: {message}\n" }
}

fn failure(message: Str) -> CommandResult {
  CommandResult { exit_code: 3, stderr: "reviewdesk: {message}\n" }
}

fn empty_status(period: Str) -> Text {
  """
    Barred period: {period}
    Companies: none
    Analysts: none
    Packets: none
    Work left without anyone: none

    """
}

// Runs the commands at the same time, in many orders, and returns their exit codes, sorted.
fn race(commands: [Text]) -> List<Int> {
  simulate(
    only: [],
    () => tasks.map_index(commands.size, at => run_command(commands[at]).exit_code),
  ).sorted()
}

const max_operations = 200

// Runs the command, and has `meddle` run just before its nth file operation, if it gets that far.
fn run_with_pause(command: Str, n: Int, meddle: concurrent fn()) -> CommandResult {
  (outcome, meddled) = sim.pause_at_file_operation(n, 1m, () => run_command(command), _ => meddle())
  if n == max_operations { expect meddled is none }  // So no operation was left out.
  outcome
}

fn start_service() -> HostProcess {
  service = start_command("serve")
  expect becomes_true(5s, () => service.stderr().contains("serving analysts"))
  service
}

fn with_machine(scene: fn()) {
  scenarios.run(
    main,
    autostart: false,
    settings: ["REVIEW_DESK=desk"],
    files: [("in/acme/terms", "acme's terms"), ("in/globex/terms", "globex's terms")],
    scene,
  )
}

// Acme and Globex are rivals. Ann has the account that the tests run under.
fn with_desk(scene: fn()) {
  with_machine(() => {
    for command in [
      "init --period 90d", "add-company acme", "add-company globex", "rivals acme globex",
      "enroll ann --uid 0", "enroll bob", "enroll cat",
    ] {
      _ = ok(command)
    }

    scene()
  })
}

fn with_packets(scene: fn()) {
  with_desk(() => {
    _ = ok("add-packet acme-1 acme in/acme")
    _ = ok("add-packet globex-1 globex in/globex")
    scene()
  })
}

// The desk has this handwritten ledger and no has-ledger, and the day is 2027-01-09.
fn with_saved_ledger(saved: Str, scene: fn()) {
  with_machine(() => {
    day = time.Date { year: 2027, month: 1, day: 9 }
    wait(day.start_of_day() - Clock.now())
    _ = ok("init --period 3650d")
    write_file(ledger_file, saved)
    scene()
  })
}

// A ledger as the program saved it before there were disclosures.
const older_ledger = [
  `{"period":315360000,"rivals":{"acme":["globex"],"globex":["acme"],"initech":[]},`,
  `"analysts":{"ann":{"is_retired":false},"bob":{"is_retired":false},"cy":{"is_retired":true}},`,
  `"packets":{"globex-0":{"company":"globex","stage":"finished"},`,
  `"initech-1":{"company":"initech","stage":"finished"},`,
  `"globex-1":{"company":"globex","stage":{"held":2}},`,
  `"acme-1":{"company":"acme","stage":"waiting"}},`,
  `"history":[{"analyst":"cy","packet":"globex-0","company":"globex",`,
  `"opened":"2010-03-01T09:00:00.000Z","closed":"2010-03-05T18:00:00.000Z"},`,
  `{"analyst":"bob","packet":"initech-1","company":"initech",`,
  `"opened":"2026-10-01T09:00:00.000Z","closed":"2026-10-05T18:00:00.000Z"},`,
  `{"analyst":"ann","packet":"globex-1","company":"globex","opened":"2026-12-01T09:00:00.000Z"}]}`,
].join("")

fn exists(path: Path) -> Bool { main_host().run_function(() => io.exists(path)) }

fn all_files() -> Map<Text, List<u8>> { main_host().edit_disk(disk => disk.files) }

// Each file below a folder, by its path from there, with its contents.
fn files_in(folder: Str) -> Map<Text, List<u8>> {
  var found = Map<Text, List<u8>>()
  for path, contents in all_files() {
    if path.strip_prefix("{folder}/") is some(name) { found[name] = contents }
  }

  found
}

// Whether any of a company's papers have left the desk, even into an unfinished folder.
fn has_left_the_desk(company: Str) -> Bool {
  all_files().any((path, contents) => {
    not path.starts_with("in/") and not path.starts_with("desk/") and contents.starts_with(company)
  })
}

fn make_folder(path: Path, mode: u16, owner: Int = 0) {
  main_host().run_function(() => {
    io.make_folders(path)
    file_details.chmod(path, mode)
    file_details.chown(path, owner, none)
  })
}

fn make_link(target: Str, at: Str) {
  main_host()
    .run_function(() => file_details.make_symlink(system.any_path(target), system.any_path(at)))
}

fn move(from: Path, to: Path) { main_host().run_function(() => io.rename(from, to)) }

fn give(path: Str, owner: u16) {
  main_host().run_function(() => file_details.chown(system.any_path(path), owner, none))
}

test "the officer sets up a desk" with scenarios {
  with_desk(() => {
    expect ok("retire cat") == no_gaps
    expect ok("status") == """
      Barred period: 90 days
      Companies:
        acme    2 eligible  rivals: globex
        globex  2 eligible  rivals: acme
      Analysts:
        ann  uid 0
        bob  no account
        cat  no account, retired
      Packets: none
      Work left without anyone: none

      """
    expect run_command("rivals acme globx") == refusal("there is no company named globx")
    expect run_command("init --period 1s") == failure("there is already a desk at desk")
    expect run_command("--desk other status") == failure("there is no desk at other")
  })
}

test "a bad name or period is a mistake in the command line" with scenarios {
  with_machine(() => {
    command =
      each("init --period 0s", "init --period=-1h", "init", "add-company Acme", "enroll ../x")
    expect run_command(command).exit_code == 2
  })
}

fn asks_for_days(outcome: CommandResult) -> Bool {
  outcome.exit_code == 2 and outcome.stdout == "" and outcome.stderr.contains("days, such as 180d")
}

test "a period in m, or one that can't be read, gets the advice to give days" with scenarios {
  with_machine(() => {
    for period in ["6m", "1y6m", "6mo", "90", "6M", "P6M", "6 months", "0m", "1500ns", ""] {
      expect asks_for_days(run_command("init --period '{period}'"))
    }

    expect not exists("desk")
    expect run_command("status") == failure("there is no desk at desk")
    expect ok("init --period 180d") == ""
    expect ok("status") == empty_status("180 days")
  })
}

test "a desk can still have a period of six minutes" with scenarios {
  with_machine(() => {
    write_file("firm/deals/note", "x\n")
    expect ok("--desk firm/deals/desk init --period {each("360s", "6min", "PT6M")}") == ""
    expect ok("--desk firm/../firm/deals/desk status") == empty_status("6m0s")
  })
}

// Each unit, from the largest down, with all that an officer might mean by it.
const units: List<(Text, List<Duration>)> = [
  ("y", [24h * 365]),
  ("w", [24h * 7]),
  ("d", [24h]),
  ("h", [1h]),
  ("m", [24h * 30, 1m]),
  ("s", [1s]),
  ("ms", [1ms]),
  ("us", [1us]),
]

test "a period is kept as the officer meant it, or is refused if she could mean two things" (
  counts: [u8?; 8],
  has_spaces: Bool,
) with scenarios {
  with_machine(() => {
    gap = if has_spaces { " " } else { "" }
    var parts: List<Text> = [], meant = 0s, is_clear = true
    for at, (unit, meanings) in units {
      count = counts[at] else continue
      parts.push("{count}{gap}{unit}")
      meant += meanings[0] * count
      if meanings.size > 1 { is_clear = false }
    }

    outcome = run_command("init --period '{parts.join(gap)}'")
    if not is_clear {
      expect asks_for_days(outcome) and not exists("desk")
    } else if meant == 0s {
      expect outcome.exit_code == 2 and not exists("desk")
    } else {
      expect outcome == CommandResult {}
      expect main_host().run_function(() => desk.look(desk.open("desk"))).period == meant
    }
  })
}

test "a desk is created whole or not at all" with scenarios {
  with_machine(() => check_all_or_nothing("init --period 90d", reads: ["status"]))
}

fn set_umask(mask: Int) { main_host().edit_disk(disk => disk.default_umask = mask) }

// Whoever can write the folder above a desk can swap it for another, and one that analysts can't
// enter keeps them from the socket.
test "init doesn't make the folders above a desk, whose modes the umask would choose"
    with scenarios {
  with_machine(() => {
    set_umask(each(0o000, 0o077))
    expect run_command("--desk firm/desk init --period 90d").exit_code == 3
    expect main_host().run_function(() => file_details.metadata("firm", follow: false)) is none
  })
}

test "whatever the umask, and wherever init is killed, it leaves nothing that others can write"
    with scenarios {
  with_machine(() => {
    set_umask(each(0o000, 0o002))
    _ = simulate(only: [:crash], () => run_command("init --period 90d"))
    found = main_host().run_function(() => file_details.metadata("desk", follow: false))
    expect ((found?.mode else 0) & 0o022) == 0
  })
}

test "of two inits at once, one makes the desk" with scenarios {
  with_machine(() => check_concurrent("init --period 90d", "init --period 1h", reads: ["status"]))
}

test "two changes at once are both kept" with scenarios {
  with_desk(() => check_concurrent("enroll dan", "add-company initech", reads: ["status"]))
}

test "packets are queued and withdrawn" with scenarios {
  with_desk(() => {
    _ = ok("add-packet acme-1 acme in/acme")
    expect run_command("add-packet acme-1 globex in/globex")
      == refusal("there is already a packet named acme-1")
    expect (read_file("desk/private/papers/acme-1") else "").contains("acme's terms")
    expect run_command("add-packet acme-2 acme missing").exit_code == 3
    _ = ok("withdraw acme-1")
    expect ok("status").contains("Packets:\n  acme-1  acme  withdrawn\nWork")
  })
}

test "a packet can't hold the desk's own files" with scenarios {
  with_desk(() => {
    folder = each(".", "desk", "desk/private/papers")
    expect run_command("add-packet acme-1 acme {folder}")
      == failure("{folder} overlaps the desk, so it could hold other packets")
  })
}

test "a packet is added whole or not at all" with scenarios {
  with_desk(() => check_all_or_nothing("add-packet acme-1 acme in/acme", reads: ["status"]))
}

test "two packets of one name can't mix up their companies and papers" with scenarios {
  with_desk(
    () => check_concurrent("add-packet deal acme in/acme", "add-packet deal globex in/globex")
  )
}

test "whenever papers are moved, the analyst gets all that the folder held, or there's no packet"
    with scenarios {
  with_desk(() => {
    for name in ["a/prices", "scan", "z/notes"] { write_file("in/acme/{name}", name) }
    before = files_in("in/acme")
    outcome = run_with_pause(
      "add-packet acme-1 acme in/acme",
      each(1..=max_operations),
      () => move("in/acme/z", "in/acme/a/annex"),
    )

    if outcome.exit_code != 0 {
      expect outcome.exit_code == 3 and outcome.stderr.contains("the folder in/acme changed")
      _ = ok("add-packet acme-1 acme in/acme")
    }

    _ = ok("claim acme-1 --for bob --into out")
    expect files_in("out") == before or files_in("out") == files_in("in/acme")
  })
}

test "an analyst gets her papers, and a rival's only a period after she returns them"
    with scenarios {
  with_packets(() => {
    write_file("in/acme/terms", "edited after the packet was added")
    expect ok("claim --for bob --into first") == "acme-1\n"
    expect read_file("first/terms") == "acme's terms"
    expect run_command("claim globex-1 --for bob --into second")
      == refusal("bob is barred from globex while holding acme-1")
    expect run_command("fetch globex-1 --for bob --into second")
      == refusal("bob doesn't hold globex-1")

    _ = ok("return acme-1 --for bob")
    wait(24h * 89)
    expect is_refused("claim globex-1 --for bob --into second", "bob is barred from globex until")
    expect read_file("second/terms") is none

    wait(24h)
    expect ok("claim globex-1 --for bob --into second") == "globex-1\n"
    _ = ok("fetch globex-1 --for bob --into third")
    expect read_file("third/terms") == "globex's terms"
    _ = ok("finish globex-1 --for bob")
    expect ok("history --for bob").lines().size == 3
  })
}

test "a returned packet waits again, and a finished one doesn't" with scenarios {
  with_packets(() => {
    _ = ok("claim acme-1 --for bob --into first")
    _ = ok("return acme-1 --for bob")
    _ = ok("claim acme-1 --for cat --into second")
    _ = ok("finish acme-1 --for cat")
    expect run_command("claim acme-1 --for bob --into third")
      == refusal("acme-1 isn't waiting for a reviewer")
  })
}

test "packets with long, similar names keep their own papers" with scenarios {
  with_desk(() => {
    stem = "deal.".repeat(39)
    _ = ok("add-packet {stem}0000a acme in/acme")
    _ = ok("add-packet {stem}0000b globex in/globex")
    _ = ok("claim {stem}0000a --for bob --into out")
    expect read_file("out/terms") == "acme's terms"
  })
}

// Ann has just finished packets of both companies, which aren't yet rivals. Globex has another.
fn with_past_work(scene: fn()) {
  with_machine(() => {
    for command in [
      "init --period 400d",
      "add-company acme",
      "add-company globex",
      "enroll ann",
      "add-packet acme-1 acme in/acme",
      "add-packet globex-1 globex in/globex",
      "claim acme-1 --for ann --into a",
      "finish acme-1 --for ann",
      "claim globex-1 --for ann --into b",
      "finish globex-1 --for ann",
      "add-packet globex-2 globex in/globex",
    ] {
      _ = ok(command)
    }

    scene()
  })
}

test "a new rivalry's report, and every other, counts a claim until its period ends"
    with scenarios {
  with_past_work(() => {
    wait(24h * 400 - 1m)
    report = ok("rivals acme globex")
    expect report.count("CONFLICT") == 2
    expect report.ends_with("Work left without anyone:\n  globex-2  nobody is eligible\n")
    expect ok("rivals acme globex") == report
    expect ok("status").ends_with("globex-2  nobody is eligible\n")
    expect ok("history --for ann").count("bars rivals until") == 2
    expect run_command("claim --for ann --into c")
      == refusal("no packet that ann may review is waiting")

    wait(1m)
    expect ok("rivals acme globex")
      == "acme and globex are rivals.\nAffected claims: none\n" + no_gaps
    expect ok("status").ends_with(no_gaps)
    expect ok("history --for ann").count("bar ended") == 2
    expect ok("claim --for ann --into c") == "globex-2\n"
  })
}

test "a retirement lists the work that it leaves without anyone" with scenarios {
  with_past_work(() => {
    expect ok("retire ann") == "Work left without anyone:\n  globex-2  nobody is eligible\n"
  })
}

test "an analyst's history has nobody else's claims" with scenarios {
  with_packets(() => {
    other = each("bo", "bobby")
    _ = ok("enroll {other}")
    _ = ok("claim acme-1 --for {other} --into out")
    expect ok("history --for bob") == "Claims by bob: none\n"
    expect run_command("history --for eve") == refusal("there is no analyst named eve")
  })
}

test "a claim that would use up the last reviewer is refused" with scenarios {
  with_packets(() => {
    _ = ok("retire ann")
    _ = ok("add-packet acme-2 acme in/acme")
    _ = ok("claim acme-1 --for bob --into bob")
    expect run_command("claim acme-2 --for cat --into cat")
      == refusal("cat is the last eligible reviewer for globex-1")
    expect ok("claim --for cat --into cat") == "globex-1\n"
  })
}

test "a folder that can't be made, or papers that are missing, cost no exposure" with scenarios {
  with_packets(() => {
    expect run_command("claim --for bob --into {each("in", "in/acme/terms", "no/such")}").exit_code
      == 3
    remove_file("desk/private/papers/acme-1")
    expect run_command("claim acme-1 --for bob --into out").exit_code == 3
    expect ok("history --for bob") == "Claims by bob: none\n"
  })
}

test "whatever fails, papers that left the desk are on the record" with scenarios {
  with_packets(() => {
    _ = simulate(() => run_command("claim acme-1 --for bob --into first"))
    if each(false, true) { _ = run_command("fetch acme-1 --for bob --into second") }
    has_seen = has_left_the_desk("acme")
    power_loss()
    is_recorded = ok("history --for bob").contains("acme-1")
    expect is_recorded or not has_seen
    expect is_refused("claim globex-1 --for bob --into third", "barred") == is_recorded
  })
}

test "whatever fails in a return, the bar stays" with scenarios {
  with_packets(() => {
    _ = ok("claim acme-1 --for bob --into first")
    _ = simulate(() => run_command("return acme-1 --for bob"))
    power_loss()
    expect is_refused("claim globex-1 --for bob --into second", "barred")
  })
}

test "an analyst at two terminals gets only one of two rivals" with scenarios {
  with_packets(() => {
    expect race(["claim acme-1 --for bob --into a", "claim globex-1 --for bob --into b"]) == [0, 1]
    expect has_left_the_desk("acme") != has_left_the_desk("globex")
  })
}

test "two analysts at once can't both get one packet" with scenarios {
  with_packets(() => {
    expect race(["claim acme-1 --for bob --into a", "claim acme-1 --for cat --into b"]) == [0, 1]
  })
}

test "three analysts at once still leave one for the rival" with scenarios {
  with_packets(() => {
    _ = ok("add-packet acme-2 acme in/acme")
    _ = ok("add-packet acme-3 acme in/acme")
    expect race([
      "claim acme-1 --for ann --into a",
      "claim acme-2 --for bob --into b",
      "claim acme-3 --for cat --into c",
    ]) == [0, 0, 1]
  })
}

// The tests run as root, whom no mode keeps out.
test "even root can't use a desk that another account owns" with scenarios {
  with_packets(() => {
    _ = ok("claim acme-1 --for bob --into first")
    saved = read_file(ledger_file)
    folder = each("desk", "desk/private")
    give(folder, 1001)
    for command in every_command {
      expect run_command(command) == failure("only the owner of {folder} can do that")
    }

    expect read_file(ledger_file) == saved and read_file("out/terms") is none
  })
}

test "a desk isn't used if others could write its folder, or get into its private one"
    with scenarios {
  with_desk(() => {
    (is_private, mode) = each(
      (false, 0o731),
      (false, 0o713),
      (true, 0o740),
      (true, 0o720),
      (true, 0o710),
      (true, 0o704),
      (true, 0o702),
      (true, 0o701),
    )
    folder: Path = if is_private { "desk/private" } else { "desk" }
    main_host().run_function(() => file_details.chmod(folder, mode))
    for command in ["status", "enroll eve"] {
      expect run_command(command)
        == failure("other users have too much access to {folder.display()}")
    }
  })
}

// The simulated machine's current folder is /here.
fn too_open(folder: Str, mode: Str) -> CommandResult {
  failure("{folder} has mode {mode}, so other users can write it and could swap the desk")
}

test "init creates nothing below a folder that others can write" with scenarios {
  with_machine(() => {
    make_folder("deals", 0o777)
    expect run_command("--desk deals/desk init --period 90d") == too_open("/here/deals", "777")
    expect not exists("deals/desk")
  })
}

fn foreign(place: Str) -> CommandResult {
  failure("{place} belongs to user ID 1001, who could swap the desk")
}

// One part of a path. A link's target is made of parts too.
type Step = down | up | stay | relative_link(List<Step>) | absolute_link(List<Step>)

// The folders and links that a path was laid through, and the names of the folder that it reaches.
type Route { folders: List<Text>, links: List<Text> = [], end: List<Text> }

fn Route.new_place(self) -> Text { "/" + (@end + ["n{@folders.size + @links.size}"]).join("/") }

// Creates a folder or a link for each step that needs one, and returns the path that takes them.
fn Route.lay(edit self, steps: [Step]) -> Text {
  var path = ""
  for step in steps {
    place = @new_place()
    name = place.cut_last('/').1 else panic("it's absolute")
    path += match step {
      :stay => "./"
      :up => {
        _ = @end.pop()
        "../"
      }
      :down => {
        make_folder(system.any_path(place), 0o755)
        @folders.push(place)
        @end.push(name)
        "{name}/"
      }
      :relative_link(inner) | :absolute_link(inner) => {
        @links.push(place)
        is_absolute = step is :absolute_link(_)
        if is_absolute { @end = [] }
        target = (if is_absolute { "/" } else { "./" }) + @lay(inner)
        make_link(target, place)
        "{name}/"
      }
    }
  }

  path
}

// Linux follows at most 40 links in a path.
type FewSteps = List<Step> where count_steps(it) <= 12

fn count_steps(steps: [Step]) -> Int {
  steps.sum(step => match step {
    :relative_link(inner) | :absolute_link(inner) => 1 + count_steps(inner)
    :down | :up | :stay => 1
  })
}

test "however a desk is reached, it's used only while nobody else can change any part of the way" (
  is_absolute: Bool,
  steps: FewSteps,
) with scenarios {
  with_machine(() => {
    var route = if is_absolute {
      Route { folders: ["/"], end: [] }
    } else {
      Route { folders: ["/", "/here"], end: ["here"] }
    }

    path = (if is_absolute { "/" } else { "" }) + route.lay(steps)
    make_folder(system.any_path(route.new_place()), 0o777, 1001)  // It's beside the way.
    _ = ok("--desk {path}desk init --period 90d")
    commands = ["--desk {path}desk enroll ann", "--desk {path}other init --period 90d"]

    for folder in route.folders {
      mode = sim.one_of([u16(0o775), 0o757, 0o777, 0o2770])
      make_folder(system.any_path(folder), mode)
      for command in commands {
        expect run_command(command) == too_open(folder, mode.to_radix(8))
      }

      make_folder(system.any_path(folder), sim.one_of([u16(0o755), 0o711, 0o1777, 0o1770]))
    }

    for place in route.folders + route.links {
      give(place, 1001)
      for command in commands { expect run_command(command) == foreign(place) }
      give(place, 0)
    }

    // Each would fail now if it had taken effect before.
    for command in commands { _ = ok(command) }
  })
}

test "no command uses a desk whose way has been opened up, and it keeps its history"
    with scenarios {
  with_packets(() => {
    _ = ok("claim acme-1 --for bob --into first")
    status = ok("status")
    files = all_files()

    make_folder("/here", 0o777)
    for command in every_command { expect run_command(command) == too_open("/here", "777") }

    expect all_files() == files and not exists("out")
    make_folder("/here", 0o755)
    expect ok("status") == status
  })
}

test "a command fails if the way is opened up while it waits for its turn" with scenarios {
  with_packets(() => {
    (busy, command) = each(
      ("desk/private/", "claim --for bob --into out"),
      ("desk/private/", "init --period 1h"),
      ("desk/private/papers/", "add-packet acme-2 acme in/acme"),
    )
    files = all_files()
    lock = main_host().run_function(() => io.lock(system.any_path(busy)))
    waiting = start_command(command)
    wait(5s)
    make_folder("/here", 0o777)
    _ = take lock
    expect waiting.wait_for_exit(1m) == 3 and waiting.stderr().contains("/here has mode 777")
    expect all_files() == files
  })
}

test "a packet's folder and --into can be anywhere" with scenarios {
  with_desk(() => {
    make_folder("in", 0o777, 1001)
    _ = ok("add-packet acme-1 acme in/acme")
    _ = ok("claim --for bob --into in/out")
    expect read_file("in/out/terms") == "acme's terms"
  })
}

test "a caller isn't told that another officer's own folders are at fault" with scenarios {
  with_desk(() => {
    for place in ["/here", "desk", "desk/private"] { give(place, 1001) }
    expect run_command(each("status", "init --period 1h", "history --for bob"))
      == failure("only the owner of desk can do that")
  })
}

test "a link among the desk's files can't lead out of it" with scenarios {
  with_packets(() => {
    place = each("desk/private", ledger_file, "desk/private/papers")
    make_folder("open", 0o777)
    move(system.any_path(place), "open/moved")
    make_link("/here/open/moved", place)
    expect run_command("claim --for bob --into out").exit_code == 3
    expect not exists("out")
    if place != "desk/private/papers" { expect run_command("status").exit_code == 3 }
  })
}

test "a link among the desk's files is followed within it, and stays a link" with scenarios {
  with_packets(() => {
    place = each("desk/private", ledger_file, "desk/private/papers")
    move(system.any_path(place), "desk/moved")
    from_link = if place == "desk/private" { "moved" } else { "../moved" }
    make_link(each("/here/desk/moved", from_link), place)
    _ = ok("add-packet acme-2 acme in/acme")
    _ = ok("claim acme-2 --for bob --into out")
    expect read_file("out/terms") == "acme's terms" and ok("status").contains("held by bob")
    link = main_host().run_function(() => io.stat_no_follow(system.any_path(place)))
    expect link?.kind == :link
  })
}

test "the service knows an analyst by her account" with scenarios {
  with_packets(() => {
    expect run_command("history")
      == failure("can't reach the desk's service: ./desk/socket: refused")
    service = start_service()
    expect ok("claim --into first") == "acme-1\n"
    expect read_file("first/terms") == "acme's terms"
    expect run_command("claim globex-1 --into second")
      == refusal("ann is barred from globex while holding acme-1")

    _ = ok("claim globex-1 --for bob --into bob")
    expect run_command(each("fetch globex-1 --into second", "return globex-1", "finish globex-1"))
      == refusal("ann doesn't hold globex-1")
    expect ok("fetch acme-1 --into second") == "acme-1\n"
    _ = ok("finish acme-1")
    expect ok("history") == ok("history --for ann")

    service.signal(:term)
    expect service.wait_for_exit(1m) == 0
  })
}

test "the service refuses an account that isn't enrolled" with scenarios {
  with_machine(() => {
    _ = ok("init --period 1h")
    _ = ok("enroll ann --uid 1001")
    _ = start_service()
    expect run_command(each("history", "claim --into out")) == refusal("no analyst has user ID 0")
  })
}

// Runs a command that the service takes to come from this account.
fn call_as(user: Int, group: Int, command: Str) -> CommandResult {
  Sockets.peer_credentials.answer_next(:known(Credentials { process: 7, user, group }))
  run_command(command)
}

test "a caller is known by her user ID, and not by her group or the service's own account"
    with scenarios {
  with_packets(() => {
    _ = ok("enroll bob --uid 1002")
    _ = ok("enroll cat --uid 1003")
    _ = start_service()
    expect call_as(1002, 1003, "claim acme-1 --into bob") == CommandResult { stdout: "acme-1\n" }
    expect ok("status").contains("held by bob")
    for command in ["fetch acme-1 --into out", "return acme-1", "finish acme-1"] {
      expect call_as(1003, 1002, command) == refusal("cat doesn't hold acme-1")
      expect call_as(1004, 1002, command) == refusal("no analyst has user ID 1004")
    }

    expect call_as(1003, 1002, "history") == CommandResult { stdout: "Claims by cat: none\n" }
    expect read_file("out/terms") is none
  })
}

test "a caller whom the kernel can't name gets nothing" with scenarios {
  with_packets(() => {
    _ = start_service()
    Sockets.peer_credentials.answer_next(:unknown)
    expect run_command("claim --into out").exit_code == 3
    expect not ok("status").contains("held")
  })
}

test "the service keeps its failures' details from analysts, and carries on" with scenarios {
  with_packets(() => {
    service = start_service()
    remove_file("desk/private/papers/acme-1")
    expect run_command("claim --into out") == failure("the desk failed, and its log says why")
    expect service.stderr().contains("papers/acme-1")
    expect ok("claim globex-1 --into out") == "globex-1\n"
  })
}

test "the service doesn't quote a damaged ledger to an analyst" with scenarios {
  with_packets(() => {
    service = start_service()
    write_file(ledger_file, "[]")
    expect run_command("history") == failure("the desk failed, and its log says why")
    expect service.stderr().contains("is damaged")
  })
}

test "a delivery that fails says that the claim stands" with scenarios {
  with_packets(() => {
    _ = start_service()
    write_file("desk/private/papers/acme-1", "")
    outcome = run_command("claim --into out")
    expect outcome.exit_code == 3 and outcome.stderr.contains("acme-1 is claimed")
    expect is_refused("claim globex-1 --into out", "barred")
  })
}

test "an analyst gets one of two rivals, from the service and the officer at once" with scenarios {
  with_packets(() => {
    _ = start_service()
    other = each("claim globex-1 --into b", "claim globex-1 --for ann --into b")
    expect race(["claim acme-1 --into a", other]) == [0, 1]
  })
}

test "whatever fails, papers that the service sent are on the record" with scenarios {
  with_packets(() => {
    _ = start_service()
    _ = simulate(() => run_command("claim acme-1 --into first"))
    has_seen = has_left_the_desk("acme")
    power_loss()
    expect ok("history --for ann").contains("acme-1") or not has_seen
  })
}

test "the service fails while a folder above the desk is open, and then carries on" with scenarios {
  with_packets(() => {
    service = start_service()
    _ = ok("claim acme-1 --into first")
    history = ok("history")

    make_folder("/here", 0o775)
    for command in ["history", "claim --into out", "fetch acme-1 --into out", "return acme-1"] {
      expect run_command(command) == failure("the desk failed, and its log says why")
    }

    expect service.stderr().count("/here has mode 775") == 4
    expect not exists("out")

    make_folder("/here", 0o755)
    expect ok("history") == history
    expect is_refused("claim globex-1 --into out", "barred")
  })
}

// The desk in "other" has the same names as the one in "desk", but other papers and a longer
// period.
fn with_two_desks(scene: fn()) {
  with_packets(() => {
    for command in [
      "init --period 400d",
      "add-company acme",
      "enroll ann --uid 0",
      "enroll bob",
      "add-packet acme-1 acme in/globex",
    ] {
      _ = ok("--desk other {command}")
    }

    scene()
  })
}

// Puts the other desk, or just its private folder, in the place of the first, which goes to "old".
fn swap_desks(is_whole: Bool) {
  if is_whole {
    move("desk", "old")
    move("other", "desk")
  } else {
    make_folder("old", 0o711)
    move("desk/private", "old/private")
    move("other/private", "desk/private")
  }
}

// Each has words that its own desk's status has once it's done.
const swapped_commands: List<(Text, Text)> = [
  ("status", "90 days"),
  ("enroll eve", "eve"),
  ("add-packet acme-2 acme in/acme", "acme-2"),
  ("claim acme-1 --for bob --into out", "held by bob"),
  ("claim acme-1 --into out", "held by ann"),
]

test "whenever a desk is replaced, a running command keeps to its own, or fails" with scenarios {
  set_time_limit(120s)
  with_two_desks(() => {
    service = start_service()
    others = files_in("other/private")
    (command, sign) = each(swapped_commands)
    is_whole = each(true, false)

    // A command's first operation opens its desk, and until then it hasn't begun with either.
    n = each(2..=max_operations)
    outcome = run_with_pause(command, n, () => swap_desks(is_whole))
    if not exists("old") { swap_desks(is_whole) }

    expect files_in("desk/private") == others
    expect not outcome.stdout.contains("400 days") and read_file("out/terms") != "globex's terms"
    if outcome.exit_code == 0 {
      expect ok("--desk old status").contains(sign)
      expect exists("old/private/papers/acme-2") or sign != "acme-2"
    } else {
      expect outcome.exit_code == 3
      expect (outcome.stderr + service.stderr()).contains("moved or replaced")
        or outcome.stderr.contains("can't reach the desk's service")
    }
  })
}

test "whenever a desk is replaced as its service starts, the other desk isn't served"
    with scenarios {
  with_two_desks(() => {
    (service, _) = sim.pause_at_file_operation(
      each(2..=max_operations),
      1m,
      () => {
        started = start_command("serve")
        expect becomes_true(5s, () => started.stderr() != "")
        started
      },
      _ => swap_desks(true),
    )

    if not exists("old") { swap_desks(true) }
    expect run_command("history")
      == failure("can't reach the desk's service: ./desk/socket: refused")
    expect run_command("--desk old history").exit_code == 3
    expect service.stderr().contains("moved or replaced")
  })
}

test "whenever an empty folder is replaced by a desk, init leaves that desk alone" with scenarios {
  with_machine(() => {
    make_folder("desk", 0o711)
    _ = ok("--desk other init --period 400d")
    others = files_in("other")
    outcome = run_with_pause("init --period 90d", each(1..=max_operations), () => swap_desks(true))
    if not exists("old") { swap_desks(true) }
    expect files_in("desk") == others
    expect outcome.exit_code == 3 or ok("--desk old status") == empty_status("90 days")
  })
}

test "a packet isn't queued if its stored copy has gone by the time of its turn" with scenarios {
  with_packets(() => {
    lock = main_host().run_function(() => io.lock("desk/private/"))
    waiting = start_command("add-packet acme-2 acme in/acme")
    expect becomes_true(5s, () => exists("desk/private/papers/acme-2"))
    move("desk/private/papers", "lost")
    if each(false, true) { write_file("desk/private/papers/acme-2", "another's papers") }
    _ = take lock
    expect waiting.wait_for_exit(1m) == 3 and not ok("status").contains("acme-2")
  })
}

fn today() -> time.Date { time.date(Clock.now()) }

test "a disclosure keeps a rival's papers from her, until a period after its day" with scenarios {
  with_packets(() => {
    end = today().start_of_day() + 24h * 91
    report = ok("disclose bob acme --last-seen {today()}")
    expect report == """
      Disclosed for bob: acme, bars rivals until {end}
      Clashes: none
      Work left without anyone: none

      """
    saved = read_file(ledger_file)
    expect ok("disclose bob acme --last-seen {today()}") == report
    expect read_file(ledger_file) == saved

    expect run_command("fetch acme-1 --for bob --into out") == refusal("bob doesn't hold acme-1")
    wait(end - Clock.now() - 1m)
    expect run_command("claim globex-1 --for bob --into out")
      == refusal("bob is barred from globex until {end}, having seen acme outside the desk")
    wait(1m)
    expect ok("claim globex-1 --for bob --into out") == "globex-1\n"
  })
}

test "the service keeps to a disclosure, and shows an analyst only her own" with scenarios {
  with_packets(() => {
    _ = start_service()
    _ = ok("claim globex-1 --into first")
    _ = ok("disclose bob globex --ongoing")
    expect not ok("history").contains("(outside)")

    _ = ok("disclose ann acme --ongoing")
    expect ok("history").count("(outside)") == 1
    expect run_command(each("fetch globex-1 --into out", "finish globex-1"))
      == refusal("ann is barred from globex while having access to acme outside the desk")
    expect ok("status").contains("held by ann, in CONFLICT")
    _ = ok("return globex-1")
  })
}

test "a disclosure that's refused or mistyped changes nothing" with scenarios {
  with_desk(() => {
    saved = read_file(ledger_file)
    tomorrow = time.date(Clock.now() + 24h)
    expect run_command("disclose eve acme --ongoing") == refusal("there is no analyst named eve")
    expect run_command("disclose bob acm --ongoing") == refusal("there is no company named acm")
    expect run_command("disclose bob acme --last-seen {tomorrow}")
      == refusal("{tomorrow} is after today, in UTC")

    for options in ["", "--ongoing --last-seen {today()}", "--last-seen"] {
      expect run_command("disclose bob acme {options}").exit_code == 2
    }

    for date in [
      "", "1969-02-29", "1969-11-31", "1969-13-01", "1969-00-10", "1969-1-5", "69-11-30",
      "19691130", "1969/11/30", "1969-11-30T00:00:00Z", " 1969-11-30", "+969-11-30", "today",
    ] {
      expect run_command("disclose bob acme --last-seen '{date}'").exit_code == 2
    }

    expect read_file(ledger_file) == saved
  })
}

test "an ongoing disclosure bars rivals until a period after her access ends" with scenarios {
  with_packets(() => {
    _ = ok("disclose bob acme --ongoing")
    since = ok("history --for bob").trim_suffix("ongoing\n")
    expect since.starts_with("Claims by bob:\n  (outside)  acme  since {today()}T")
    wait(24h * 400)
    expect ok("end-access bob acme") == ""
    expect run_command("end-access bob acme") == refusal("bob has no ongoing disclosure on acme")

    wait(24h * 90 - 1m)
    expect is_refused("claim globex-1 --for bob --into out", "having seen acme outside the desk")
    expect ok("history --for bob").starts_with("{since}bars rivals until ")
    wait(1m)
    expect ok("history --for bob").starts_with("{since}bar ended ")
    expect ok("claim globex-1 --for bob --into out") == "globex-1\n"
  })
}

test "a desk with no disclosures is saved just as it was before" with scenarios {
  with_saved_ledger(older_ledger, () => {
    _ = ok("rivals acme globex")
    expect read_file(ledger_file) == older_ledger
  })
}

test "the officer records disclosures on an older desk" with scenarios {
  with_saved_ledger(older_ledger, () => {
    expect ok("disclose ann acme --last-seen 2026-11-30") == """
      Disclosed for ann: acme, bars rivals until 2036-11-28T00:00:00.000Z
      Clashes:
        globex-1  globex  claimed 2026-12-01T09:00:00.000Z  held
      Work left without anyone:
        globex-1  stuck: everyone eligible is a rival packet's last reviewer

      """

    expect is_refused("finish globex-1 --for ann", "2036-11-28T00:00:00.000Z")

    expect ok("disclose cy acme --last-seen 2009-06-30") == """
      Disclosed for cy: acme, bar ended 2019-06-29T00:00:00.000Z
      Clashes:
        globex-0  globex  claimed 2010-03-01T09:00:00.000Z  bar ended 2020-03-02T18:00:00.000Z
      Work left without anyone:
        globex-1  stuck: everyone eligible is a rival packet's last reviewer

      """

    expect ok("disclose bob globex --ongoing") == """
      Disclosed for bob: globex, ongoing
      Clashes: none
      Work left without anyone:
        acme-1  nobody is eligible

      """

    expect ok("rivals globex initech") == """
      globex and initech are rivals.
      Affected claims:
        bob  initech-1  bars rivals until 2036-10-02T18:00:00.000Z  CONFLICT: also tied to globex
        ann  globex-1   held                                        barred from initech
        bob  (outside)  ongoing                                     CONFLICT: also tied to initech
      Work left without anyone:
        globex-1  nobody is eligible
        acme-1    nobody is eligible

      """

    expect ok("history --for ann") == """
      Claims by ann:
        globex-1   globex  claimed 2026-12-01T09:00:00.000Z  held
        (outside)  acme    last seen 2026-11-30              bars rivals until 2036-11-28T00:00:00.000Z

      """

    expect ok("status") == """
      Barred period: 3,650 days
      Companies:
        acme     0 eligible  rivals: globex
        globex   0 eligible  rivals: acme, initech
        initech  0 eligible  rivals: globex
      Analysts:
        ann  no account
        bob  no account
        cy   no account, retired
      Packets:
        globex-0   globex   finished
        initech-1  initech  finished
        globex-1   globex   held by ann, in CONFLICT
        acme-1     acme     waiting
      Disclosures:
        ann  acme    bars rivals until 2036-11-28T00:00:00.000Z
        bob  globex  ongoing
      Work left without anyone:
        globex-1  nobody is eligible
        acme-1    nobody is eligible

      """
  })
}

fn either_access() -> Text { each("--ongoing", "--last-seen {today()}") }

test "a disclosure is recorded whole or not at all" with scenarios {
  set_time_limit(120s)
  with_desk(() => check_all_or_nothing("disclose bob acme {either_access()}", reads: ["status"]))
}

test "whatever fails, a disclosure that was reported is kept, even if it was a repeat"
    with scenarios {
  with_packets(() => {
    command = "disclose bob acme {either_access()}"
    var report = simulate(() => run_command(command)).stdout
    if each(false, true) { report = ok(command) }
    power_loss()
    recorded = ok("history --for bob").count("(outside)")
    expect recorded == 1 or (recorded == 0 and report == "")
    expect is_refused("claim globex-1 --for bob --into out", "barred") == (recorded == 1)
  })
}

test "whatever fails as her access ends, the bar stays, and so does its beginning" with scenarios {
  with_packets(() => {
    _ = ok("disclose bob acme --ongoing")
    since = ok("history --for bob").trim_suffix("ongoing\n")
    wait(24h * 400)
    outcome = simulate(() => run_command("end-access bob acme"))
    power_loss()
    history = ok("history --for bob")
    expect history.starts_with(since)
    if outcome.exit_code == 0 { expect history.contains("bars rivals until") }
    expect is_refused("claim globex-1 --for bob --into out", "barred")
  })
}

test "a claim that races a disclosure on a rival is refused, or else reported as a clash"
    with scenarios {
  with_packets(() => {
    _ = start_service()
    commands = [
      "disclose ann acme {either_access()}",
      each("claim globex-1 --into out", "claim globex-1 --for ann --into out"),
    ]
    outcomes = simulate(only: [], () => tasks.map_index(2, at => run_command(commands[at])))
    is_clash = outcomes[0].stdout.contains("Clashes:\n  globex-1")
    expect outcomes[0].exit_code == 0 and outcomes[1].exit_code == if is_clash { 0 } else { 1 }
    expect has_left_the_desk("globex") == is_clash
    expect is_refused("fetch globex-1 --into again", if is_clash { "barred" } else { "hold" })
  })
}

test "two disclosures at once are both kept" with scenarios {
  with_desk(() => {
    other = each("disclose bob acme --ongoing", "disclose bob globex --last-seen {today()}")
    check_concurrent("disclose bob acme --last-seen {today()}", other, reads: ["status"])
  })
}

test "a disclosure that's made or ended at two terminals at once counts once" with scenarios {
  with_desk(() => {
    expect race(["disclose cat acme --ongoing", "disclose cat acme --ongoing"]) == [0, 0]
    expect race(["end-access cat acme", "end-access cat acme"]) == [0, 1]
    expect ok("history --for cat").count("(outside)") == 1
  })
}

// A ledger as the program saved it before packets could be refiled.
const ledger_before_refiling = [
  `{"period":315360000,"rivals":{"acme":["globex"],"globex":["acme"],"initech":[]},`,
  `"analysts":{"ann":{"is_retired":false},"bob":{"is_retired":false}},`,
  `"packets":{"acme-0":{"company":"acme","stage":"finished"}},`,
  `"history":[{"analyst":"ann","packet":"acme-0","company":"acme",`,
  `"opened":"2026-12-01T09:00:00.000Z","closed":"2026-12-05T18:00:00.000Z"},`,
  `{"analyst":"bob","company":"acme","opened":"2026-12-02T09:00:00.000Z"}]}`,
].join("")

test "the officer refiles a packet on an older desk" with scenarios {
  with_saved_ledger(ledger_before_refiling, () => {
    write_file("papers/terms", "terms\n")
    expect ok("add-packet deal-1 acme papers") == ""
    expect ok("add-packet deal-2 initech papers") == ""
    report = no_clashes + "Work left without anyone:\n  deal-1  nobody is eligible\n"
    expect ok("refile deal-1 globex") == report
    expect ok("status").contains("  deal-1  globex   waiting\n  deal-2  initech  waiting\n")

    saved = read_file(ledger_file)
    expect ok("refile deal-1 globex") == report and read_file(ledger_file) == saved
    expect is_refused("claim deal-1 --for ann --into for-ann", "2036-12-02T18:00:00.000Z")

    expect ok("refile deal-1 initech") == no_clashes + no_gaps
    expect ok("claim --for bob --into for-bob") == "deal-1\n"
    expect read_file("for-bob/terms") == "terms\n"
    expect run_command("refile deal-1 acme") == refusal("deal-1 isn't waiting for a reviewer")
  })
}

// Ann, Bob and Cy have each returned "deal". They and Dee have all seen Initech, Globex's rival.
const ledger_with_hidden_breach = [
  `{"period":315360000,"rivals":{"acme":[],"globex":["initech"],"initech":["globex"]},`,
  `"analysts":{"ann":{"is_retired":false},"bob":{"is_retired":false},"cy":{"is_retired":false},`,
  `"dee":{"is_retired":false}},`,
  `"packets":{"i0":{"company":"initech","stage":"finished"},"deal":{"company":"acme",`,
  `"stage":"waiting"},"i2":{"company":"initech","stage":"finished"},"i3":{"company":"initech",`,
  `"stage":{"held":7}}},`,
  `"history":[{"analyst":"cy","packet":"i0","company":"initech",`,
  `"opened":"2010-03-01T09:00:00.000Z","closed":"2010-03-05T18:00:00.000Z"},`,
  `{"analyst":"bob","company":"initech","opened":"2026-10-01T09:00:00.000Z"},`,
  `{"analyst":"ann","packet":"deal","company":"acme","opened":"2026-11-02T09:00:00.000Z",`,
  `"closed":"2026-11-03T18:00:00.000Z"},`,
  `{"analyst":"bob","packet":"deal","company":"acme","opened":"2026-11-04T09:00:00.000Z",`,
  `"closed":"2026-11-05T18:00:00.000Z"},`,
  `{"analyst":"cy","packet":"deal","company":"acme","opened":"2026-11-06T09:00:00.000Z",`,
  `"closed":"2026-11-07T18:00:00.000Z"},`,
  `{"analyst":"ann","packet":"deal","company":"acme","opened":"2026-11-09T09:00:00.000Z",`,
  `"closed":"2026-11-10T18:00:00.000Z"},`,
  `{"analyst":"ann","packet":"i2","company":"initech","opened":"2026-12-01T09:00:00.000Z",`,
  `"closed":"2026-12-05T18:00:00.000Z"},`,
  `{"analyst":"dee","packet":"i3","company":"initech","opened":"2026-12-07T09:00:00.000Z"}]}`,
].join("")

test "a refiling lists the clashes that it uncovers, and so does a repeat" with scenarios {
  with_saved_ledger(ledger_with_hidden_breach, () => {
    report = """
      Clashes:
        ann  i2         initech  claimed 2026-12-01T09:00:00.000Z  bars rivals until 2036-12-02T18:00:00.000Z
        bob  (outside)  initech  since 2026-10-01T09:00:00.000Z    ongoing
      Work left without anyone: none

      """
    for _ in 0..2 { expect ok("refile deal globex") == report }
    expect ok("refile deal initech") == no_clashes + no_gaps
  })
}

test "a refiling that's refused changes nothing" with scenarios {
  with_packets(() => {
    _ = ok(each("withdraw acme-1", "claim acme-1 --for bob --into out"))
    saved = read_file(ledger_file)
    expect run_command("refile acme-1 globex") == run_command("withdraw acme-1")
    expect run_command("refile acme-2 globex") == refusal("there is no packet named acme-2")
    expect run_command("refile globex-1 acm") == refusal("there is no company named acm")
    expect run_command("refile globex-1 acme --for bob").exit_code == 2
    expect read_file(ledger_file) == saved
  })
}

// Acme's papers are waiting as "deal", under Initech, which has no rivals.
fn with_misfiled_deal(scene: fn()) {
  with_desk(() => {
    _ = ok("add-company initech")
    _ = ok("add-packet deal initech in/acme")
    _ = ok("add-packet globex-1 globex in/globex")
    scene()
  })
}

fn claim_and_return_deal(analyst: Str) {
  _ = ok("claim deal --for {analyst} --into seen-by-{analyst}")
  _ = ok("return deal --for {analyst}")
}

test "a refiling is carried out even if it leaves another packet without anyone" with scenarios {
  with_misfiled_deal(() => {
    for analyst in ["ann", "bob", "cat"] { claim_and_return_deal(analyst) }
    expect ok("refile deal acme")
      == no_clashes + "Work left without anyone:\n  globex-1  nobody is eligible\n"
  })
}

test "the service bars an analyst from the rivals of the company whose papers she really saw"
    with scenarios {
  with_misfiled_deal(() => {
    _ = start_service()
    claim_and_return_deal("ann")
    (_, some(dates)) = ok("history").cut_text("initech") else panic("she has a claim")
    wait(24h * 30)
    expect ok("refile deal acme") == no_clashes + no_gaps
    expect ok("history") == "Claims by ann:\n  deal  initech{dates}  deal  acme   {dates}"

    wait(24h * 60 - 1m)
    expect is_refused("claim globex-1 --into out", "having seen deal")
    wait(1m)
    expect ok("claim globex-1 --into out") == "globex-1\n"
  })
}

test "a packet is refiled whole or not at all, along with the claims on it" with scenarios {
  set_time_limit(120s)
  with_misfiled_deal(() => {
    claim_and_return_deal("bob")
    check_all_or_nothing("refile deal acme", reads: ["status", "history --for bob"])
  })
}

test "whatever fails, a refiling that was reported is kept, even if it was a repeat"
    with scenarios {
  with_misfiled_deal(() => {
    _ = ok("disclose bob globex --ongoing")
    var report = simulate(() => run_command("refile deal acme")).stdout
    if each(false, true) { report = ok("refile deal acme") }
    power_loss()
    is_refiled = is_refused("claim deal --for bob --into out", "barred from acme")
    expect is_refiled or report == ""
    expect has_left_the_desk("acme") != is_refiled
  })
}

test "of a refiling and a claim that it would bar, only one is carried out" with scenarios {
  with_misfiled_deal(() => {
    _ = start_service()
    _ = ok("disclose ann globex --ongoing")
    asker = each("", "--for ann")
    expect race(["refile deal acme", "claim deal --into out {asker}"]) == [0, 1]
    expect has_left_the_desk("acme") == ok("status").contains("initech  held by ann")
  })
}

test "a refiling that races a return is refused, or else bars the analyst who returned it"
    with scenarios {
  with_misfiled_deal(() => {
    _ = ok("claim deal --for bob --into first")
    is_refiled = race(["refile deal acme", "return deal --for bob"]) == [0, 0]
    expect is_refused("claim globex-1 --for bob --into out", "having seen deal") == is_refiled
  })
}

test "two refilings at once take turns" with scenarios {
  with_misfiled_deal(() => {
    claim_and_return_deal("bob")
    check_concurrent("refile deal acme", "refile deal globex", reads: [
      "status", "history --for bob",
    ])
  })
}

// Ann holds a packet of each company, which aren't yet rivals. She may have returned Acme's.
fn ledger_with_two_claims(others: [Text], has_returned: Bool) -> Text {
  [
    `{"period":315360000,"rivals":{"acme":[],"globex":[]},"analysts":{"ann":{"is_retired":false}`,
    others.map(name => `,"` + name + `":{"is_retired":false}`).join(""),
    `},"packets":{"acme-1":{"company":"acme","stage":`,
    if has_returned { `"waiting"` } else { `{"held":0}` },
    `},"globex-1":{"company":"globex","stage":{"held":1}}},"history":[`,
    `{"analyst":"ann","packet":"acme-1","company":"acme","opened":"2026-12-01T09:00:00.000Z"`,
    if has_returned { `,"closed":"2026-12-05T18:00:00.000Z"` } else { "" },
    `},{"analyst":"ann","packet":"globex-1","company":"globex",`,
    `"opened":"2026-12-02T09:00:00.000Z"}]}`,
  ].join("")
}

test "two held packets that have one replacement between them are stuck" with scenarios {
  with_saved_ledger(ledger_with_two_claims(["bob"], has_returned: false), () => {
    conflicts = """
      acme and globex are rivals.
      Affected claims:
        ann  acme-1    held  CONFLICT: also tied to globex
        ann  globex-1  held  CONFLICT: also tied to acme

      """
    stuck = """
      Work left without anyone:
        acme-1    stuck: everyone eligible is a rival packet's last reviewer
        globex-1  stuck: everyone eligible is a rival packet's last reviewer

      """
    expect ok("rivals acme globex") == conflicts + stuck
    expect ok("status").ends_with(stuck)

    write_file(ledger_file, ledger_with_two_claims(["bob", "cy"], has_returned: false))
    expect ok("rivals acme globex") == conflicts + no_gaps
  })
}

test "a waiting packet isn't stuck over a rival that's still held" with scenarios {
  with_saved_ledger(ledger_with_two_claims(["bob"], has_returned: true), () => {
    expect ok("rivals acme globex") == """
      acme and globex are rivals.
      Affected claims:
        ann  acme-1    bars rivals until 2036-12-02T18:00:00.000Z  CONFLICT: also tied to globex
        ann  globex-1  held                                        CONFLICT: also tied to acme
      Work left without anyone:
        globex-1  stuck: everyone eligible is a rival packet's last reviewer

      """

    _ = ok("add-packet acme-2 acme in/acme")
    expect ok("claim acme-2 --for bob --into out") == "acme-2\n"
  })
}

// Ann has finished Acme's first packet, and has ongoing access to Initech. Bob has seen nothing.
const ledger_with_one_untouched = [
  `{"period":315360000,"rivals":{"acme":["globex"],"globex":["acme"],"initech":[]},`,
  `"analysts":{"ann":{"is_retired":false},"bob":{"is_retired":false}},`,
  `"packets":{"acme-0":{"company":"acme","stage":"finished"},`,
  `"acme-1":{"company":"acme","stage":"waiting"},`,
  `"globex-1":{"company":"globex","stage":"waiting"}},`,
  `"history":[{"analyst":"ann","packet":"acme-0","company":"acme",`,
  `"opened":"2026-12-01T09:00:00.000Z","closed":"2026-12-05T18:00:00.000Z"},`,
  `{"analyst":"ann","company":"initech","opened":"2026-12-07T09:00:00.000Z"}]}`,
].join("")

test "the officer retires a packet's last reviewer, and then withdraws the packet" with scenarios {
  with_saved_ledger(ledger_with_one_untouched, () => {
    expect run_command("claim acme-1 --for bob --into out")
      == refusal("bob is the last eligible reviewer for globex-1")
    expect ok("retire bob") == "Work left without anyone:\n  globex-1  nobody is eligible\n"
    expect ok("withdraw globex-1") == ""
    expect ok("status") == """
      Barred period: 3,650 days
      Companies:
        acme     1 eligible  rivals: globex
        globex   0 eligible  rivals: acme
        initech  1 eligible  no rivals
      Analysts:
        ann  no account
        bob  no account, retired
      Packets:
        acme-0    acme    finished
        acme-1    acme    waiting
        globex-1  globex  withdrawn
      Disclosures:
        ann  initech  ongoing
      Work left without anyone: none

      """
    expect ok("end-access ann initech") == ""
    expect run_command("end-access ann initech")
      == refusal("ann has no ongoing disclosure on initech")
  })
}

fn lost_ledger(though: Str) -> CommandResult {
  failure("{ledger_file} is damaged: it's missing, though the desk {though}")
}

test "a desk that has lost its ledger says so and isn't started afresh, with or without papers"
    with scenarios {
  with_desk(() => {
    _ = ok("disclose bob acme --ongoing")
    has_papers = each(false, true)
    if has_papers {
      _ = ok("add-packet acme-1 acme in/acme")
      _ = ok("claim acme-1 --for bob --into first")
    }

    saved = read_file(ledger_file) else panic("it was saved")
    remove_file(ledger_file)
    damaged = lost_ledger(though: if has_papers { "has papers" } else { "has been used" })
    for command in every_command { expect run_command(command) == damaged }

    expect read_file(ledger_file) is none
    write_file(ledger_file, saved)
    expect ok("status").contains("bob  acme  ongoing")
  })
}

test "an empty file isn't taken for an empty ledger" with scenarios {
  with_desk(() => {
    write_file(ledger_file, "")
    expect run_command("add-company initech").exit_code == 3
    expect read_file(ledger_file) == ""
  })
}

test "init doesn't start afresh in a folder that has only a desk's mark" with scenarios {
  with_machine(() => {
    write_file("desk/has-ledger", "")
    expect run_command("init --period 90d") == lost_ledger(though: "has been used")
    expect not exists("desk/private")
  })
}

// Loses the ledger, alone or with its folder. Nothing may then take the desk for a new one.
fn check_loss_is_noticed() {
  lost: Path = if each(false, true) { "desk/private" } else { "desk/private/ledger.json" }
  main_host().run_function(() => io.remove_tree(lost))
  for command in ["status", "init --period 90d", "enroll eve", "history --for bob", "serve"] {
    outcome = run_command(command)
    expect outcome.exit_code == 3 and outcome.stderr.contains("{ledger_file} is damaged")
  }

  expect not exists(lost)
}

test "whichever command first changes a desk, the loss of its ledger is noticed" with scenarios {
  with_saved_ledger(older_ledger, () => {
    _ = ok(
      each(
        "add-company hooli",
        "rivals acme initech",
        "enroll dan",
        "retire bob",
        "disclose bob acme --ongoing",
        "add-packet acme-2 acme in/acme",
        "refile acme-1 initech",
        "withdraw acme-1",
        "return globex-1 --for ann",
        "finish globex-1 --for ann",
      )
    )
    check_loss_is_noticed()
  })
}

test "whatever fails in a desk's first change, if that's kept, its loss is noticed" with scenarios {
  set_time_limit(120s)
  with_machine(() => {
    _ = ok("init --period 90d")
    _ = simulate(() => run_command("enroll ann"))
    if each(false, true) { _ = ok("enroll bob") }
    power_loss()
    if ok("status") != empty_status("90 days") { check_loss_is_noticed() }
  })
}

test "a report or a refusal doesn't count as a change to a new desk" with scenarios {
  with_machine(() => {
    _ = ok("init --period 90d")
    _ = ok("status")
    expect is_refused("retire ann", "no analyst")
    remove_file(ledger_file)
    expect run_command("status") == failure("there is no desk at desk")
    _ = ok("init --period 90d")
  })
}

// An officer who finds the desk broken may well run her whole setup again.
test "whatever file is lost or cut short, setting up again lifts no bar and replaces no papers"
    with scenarios {
  with_packets(() => {
    _ = ok("claim acme-1 --for bob --into first")
    file = each(all_files().keys().filter(path => path.starts_with("desk/")))
    whole = read_file_bytes(file) else panic("it was listed")
    match each(none, 0, whole.size / 2, max(whole.size - 1, 0)) {
      none => remove_file(file)
      some(size) => write_file(file, whole[..size])
    }

    write_file("in/acme/terms", "a later draft")
    for command in [
      "init --period 90d",
      "add-company acme",
      "add-company globex",
      "rivals acme globex",
      "enroll bob",
      "enroll cat",
      "add-packet acme-1 acme in/acme",
      "add-packet globex-1 globex in/globex",
      "claim globex-1 --for bob --into second",
    ] {
      _ = run_command(command)
    }

    expect not has_left_the_desk("globex")
    expect not (read_file("desk/private/papers/acme-1") else "").contains("a later draft")
  })
}
