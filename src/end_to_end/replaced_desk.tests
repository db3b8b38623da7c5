// A desk that's moved or replaced while a command is running.
import sim
import server/scenarios { becomes_true, read_file, run_command, start_command }
import ../main {
  empty_status, exists, failure, files_in, make_folder, max_operations, move, ok, run_with_pause,
  start_service, with_machine, with_packets,
}

// The desk in "other" has the same names as the one in "desk", but other papers and a longer
// period.
fn with_two_desks(scene: fn()) {
  with_packets(() => {
    for command in [
      "init --period 400d",
      "add-company acme",
      "enroll ann --uid 0",
      "enroll bob",
      "add-packet acme-1 acme in/globex",
    ] {
      _ = ok("--desk other {command}")
    }

    scene()
  })
}

// Puts the other desk, or just its private folder, in the place of the first, which goes to "old".
fn swap_desks(is_whole: Bool) {
  if is_whole {
    move("desk", "old")
    move("other", "desk")
  } else {
    make_folder("old", 0o711)
    move("desk/private", "old/private")
    move("other/private", "desk/private")
  }
}

// Each has words that its own desk's status has once it's done.
const swapped_commands: List<(Text, Text)> = [
  ("status", "90 days"),
  ("enroll eve", "eve"),
  ("add-packet acme-2 acme in/acme", "acme-2"),
  ("claim acme-1 --for bob --into out", "held by bob"),
  ("claim acme-1 --into out", "held by ann"),
]

test "whenever a desk is replaced, a running command keeps to its own, or fails" with scenarios {
  set_time_limit(120s)
  with_two_desks(() => {
    service = start_service()
    others = files_in("other/private")
    (command, sign) = each(swapped_commands)
    is_whole = each(true, false)

    // A command's first operation opens its desk, and until then it hasn't begun with either.
    n = each(2..=max_operations)
    outcome = run_with_pause(command, n, () => swap_desks(is_whole))
    if not exists("old") { swap_desks(is_whole) }

    expect files_in("desk/private") == others
    expect not outcome.stdout.contains("400 days") and read_file("out/terms") != "globex's terms"
    if outcome.exit_code == 0 {
      expect ok("--desk old status").contains(sign)
      expect exists("old/private/papers/acme-2") or sign != "acme-2"
    } else {
      expect outcome.exit_code == 3
      expect (outcome.stderr + service.stderr()).contains("moved or replaced")
        or outcome.stderr.contains("can't reach the desk's service")
    }
  })
}

test "whenever a desk is replaced as its service starts, the other desk isn't served"
    with scenarios {
  with_two_desks(() => {
    (service, _) = sim.pause_at_file_operation(
      each(2..=max_operations),
      1m,
      () => {
        started = start_command("serve")
        expect becomes_true(5s, () => started.stderr() != "")
        started
      },
      _ => swap_desks(true),
    )

    if not exists("old") { swap_desks(true) }
    expect run_command("history")
      == failure("can't reach the desk's service: ./desk/socket: refused")
    expect run_command("--desk old history").exit_code == 3
    expect service.stderr().contains("moved or replaced")
  })
}

test "whenever an empty folder is replaced by a desk, init leaves that desk alone" with scenarios {
  with_machine(() => {
    make_folder("desk", 0o711)
    _ = ok("--desk other init --period 400d")
    others = files_in("other")
    outcome = run_with_pause("init --period 90d", each(1..=max_operations), () => swap_desks(true))
    if not exists("old") { swap_desks(true) }
    expect files_in("desk") == others
    expect outcome.exit_code == 3 or ok("--desk old status") == empty_status("90 days")
  })
}
