// Helpers that run the real main on a simulated machine. The tests that use them are in
// end_to_end/, in a file for each subject.
import file_details
import io
import sim
import system
import tasks
import time
import server/scenarios {
  CommandResult, HostProcess, becomes_true, main_host, run_command, start_command, wait, write_file,
}

pub const ledger_file = "desk/private/ledger.json"

pub const no_clashes = "Clashes: none\n"
pub const no_gaps = "Work left without anyone: none\n"

// One of each command that opens the desk's files, with the names from `with_packets`.
pub const every_command: List<Text> = [
  "init --period 1h",
  "status",
  "serve",
  "add-company initech",
  "rivals acme globex",
  "enroll eve",
  "retire cat",
  "disclose bob globex --ongoing",
  "end-access bob globex",
  "add-packet acme-2 acme in/acme",
  "refile globex-1 acme",
  "withdraw globex-1",
  "history --for bob",
  "return acme-1 --for bob",
  "finish acme-1 --for bob",
  "fetch acme-1 --for bob --into out",
  "claim --for cat --into out",
]

// Runs a command that has to succeed, and returns what it printed.
pub fn ok(command: Str) -> Text {
  outcome = run_command(command)
  expect (outcome.exit_code, outcome.stderr) == (0, "")
  outcome.stdout
}

pub fn is_refused(command: Str, words: Str) -> Bool {
  outcome = run_command(command)
  outcome.exit_code == 1 and outcome.stdout == "" and outcome.stderr.contains(words)
}

pub fn refusal(message: Str) -> CommandResult {
  CommandResult { exit_code: 1, stderr: "reviewdesk: refused: {message}\n" }
}

pub fn failure(message: Str) -> CommandResult {
  CommandResult { exit_code: 3, stderr: "reviewdesk: {message}\n" }
}

pub fn empty_status(period: Str) -> Text {
  """
    Barred period: {period}
    Companies: none
    Analysts: none
    Packets: none
    Work left without anyone: none

    """
}

// Runs the commands at the same time, in many orders, and returns their exit codes, sorted.
pub fn race(commands: [Text]) -> List<Int> {
  simulate(
    only: [],
    () => tasks.map_index(commands.size, at => run_command(commands[at]).exit_code),
  ).sorted()
}

pub const max_operations = 200

// Runs the command, and has `meddle` run just before its nth file operation, if it gets that far.
pub fn run_with_pause(command: Str, n: Int, meddle: concurrent fn()) -> CommandResult {
  (outcome, meddled) = sim.pause_at_file_operation(n, 1m, () => run_command(command), _ => meddle())
  if n == max_operations { expect meddled is none }  // So no operation was left out.
  outcome
}

pub fn start_service() -> HostProcess {
  service = start_command("serve")
  expect becomes_true(5s, () => service.stderr().contains("serving analysts"))
  service
}

pub fn with_machine(scene: fn()) {
  scenarios.run(
    main,
    autostart: false,
    settings: ["REVIEW_DESK=desk"],
    files: [("in/acme/terms", "acme's terms"), ("in/globex/terms", "globex's terms")],
    scene,
  )
}

// Acme and Globex are rivals. Ann has the account that the tests run under.
pub fn with_desk(scene: fn()) {
  with_machine(() => {
    for command in [
      "init --period 90d", "add-company acme", "add-company globex", "rivals acme globex",
      "enroll ann --uid 0", "enroll bob", "enroll cat",
    ] {
      _ = ok(command)
    }

    scene()
  })
}

pub fn with_packets(scene: fn()) {
  with_desk(() => {
    _ = ok("add-packet acme-1 acme in/acme")
    _ = ok("add-packet globex-1 globex in/globex")
    scene()
  })
}

// The desk has this handwritten ledger and no has-ledger, and the day is 2027-01-09.
pub fn with_saved_ledger(saved: Str, scene: fn()) {
  with_machine(() => {
    day = time.Date { year: 2027, month: 1, day: 9 }
    wait(day.start_of_day() - Clock.now())
    _ = ok("init --period 3650d")
    write_file(ledger_file, saved)
    scene()
  })
}

// A ledger as the program saved it before there were disclosures.
pub const older_ledger = [
  `{"period":315360000,"rivals":{"acme":["globex"],"globex":["acme"],"initech":[]},`,
  `"analysts":{"ann":{"is_retired":false},"bob":{"is_retired":false},"cy":{"is_retired":true}},`,
  `"packets":{"globex-0":{"company":"globex","stage":"finished"},`,
  `"initech-1":{"company":"initech","stage":"finished"},`,
  `"globex-1":{"company":"globex","stage":{"held":2}},`,
  `"acme-1":{"company":"acme","stage":"waiting"}},`,
  `"history":[{"analyst":"cy","packet":"globex-0","company":"globex",`,
  `"opened":"2010-03-01T09:00:00.000Z","closed":"2010-03-05T18:00:00.000Z"},`,
  `{"analyst":"bob","packet":"initech-1","company":"initech",`,
  `"opened":"2026-10-01T09:00:00.000Z","closed":"2026-10-05T18:00:00.000Z"},`,
  `{"analyst":"ann","packet":"globex-1","company":"globex","opened":"2026-12-01T09:00:00.000Z"}]}`,
].join("")

pub fn exists(path: Path) -> Bool { main_host().run_function(() => io.exists(path)) }

pub fn all_files() -> Map<Text, List<u8>> { main_host().edit_disk(disk => disk.files) }

// Each file below a folder, by its path from there, with its contents.
pub fn files_in(folder: Str) -> Map<Text, List<u8>> {
  var found = Map<Text, List<u8>>()
  for path, contents in all_files() {
    if path.strip_prefix("{folder}/") is some(name) { found[name] = contents }
  }

  found
}

// Whether any of a company's papers have left the desk, even into an unfinished folder.
pub fn has_left_the_desk(company: Str) -> Bool {
  all_files().any((path, contents) => {
    not path.starts_with("in/") and not path.starts_with("desk/") and contents.starts_with(company)
  })
}

pub fn make_folder(path: Path, mode: u16, owner: Int = 0) {
  main_host().run_function(() => {
    io.make_folders(path)
    file_details.chmod(path, mode)
    file_details.chown(path, owner, none)
  })
}

pub fn make_link(target: Str, at: Str) {
  main_host()
    .run_function(() => file_details.make_symlink(system.any_path(target), system.any_path(at)))
}

pub fn move(from: Path, to: Path) { main_host().run_function(() => io.rename(from, to)) }

pub fn give(path: Str, owner: u16) {
  main_host().run_function(() => file_details.chown(system.any_path(path), owner, none))
}
