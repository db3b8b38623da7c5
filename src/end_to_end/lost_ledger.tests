// A desk whose ledger has been lost or damaged.
import io
import server/scenarios {
  CommandResult, main_host, power_loss, read_file, read_file_bytes, remove_file, run_command,
  write_file,
}
import ../main {
  all_files, empty_status, every_command, exists, failure, has_left_the_desk, is_refused,
  ledger_file, ok, older_ledger, with_desk, with_machine, with_packets, with_saved_ledger,
}

fn lost_ledger(though: Str) -> CommandResult {
  failure("{ledger_file} is damaged: it's missing, though the desk {though}")
}

// Loses the ledger, alone or with its folder. Nothing may then take the desk for a new one.
fn check_loss_is_noticed() {
  lost: Path = if each(false, true) { "desk/private" } else { "desk/private/ledger.json" }
  main_host().run_function(() => io.remove_tree(lost))
  for command in ["status", "init --period 90d", "enroll eve", "history --for bob", "serve"] {
    outcome = run_command(command)
    expect outcome.exit_code == 3 and outcome.stderr.contains("{ledger_file} is damaged")
  }

  expect not exists(lost)
}

test "a desk that has lost its ledger says so and isn't started afresh, with or without papers"
    with scenarios {
  with_desk(() => {
    _ = ok("disclose bob acme --ongoing")
    has_papers = each(false, true)
    if has_papers {
      _ = ok("add-packet acme-1 acme in/acme")
      _ = ok("claim acme-1 --for bob --into first")
    }

    saved = read_file(ledger_file) else panic("it was saved")
    remove_file(ledger_file)
    damaged = lost_ledger(though: if has_papers { "has papers" } else { "has been used" })
    for command in every_command { expect run_command(command) == damaged }

    expect read_file(ledger_file) is none
    write_file(ledger_file, saved)
    expect ok("status").contains("bob  acme  ongoing")
  })
}

test "an empty file isn't taken for an empty ledger" with scenarios {
  with_desk(() => {
    write_file(ledger_file, "")
    expect run_command("add-company initech").exit_code == 3
    expect read_file(ledger_file) == ""
  })
}

test "init doesn't start afresh in a folder that has only a desk's mark" with scenarios {
  with_machine(() => {
    write_file("desk/has-ledger", "")
    expect run_command("init --period 90d") == lost_ledger(though: "has been used")
    expect not exists("desk/private")
  })
}

test "whichever command first changes a desk, the loss of its ledger is noticed" with scenarios {
  with_saved_ledger(older_ledger, () => {
    _ = ok(
      each(
        "add-company hooli",
        "rivals acme initech",
        "enroll dan",
        "retire bob",
        "disclose bob acme --ongoing",
        "add-packet acme-2 acme in/acme",
        "refile acme-1 initech",
        "withdraw acme-1",
        "return globex-1 --for ann",
        "finish globex-1 --for ann",
      )
    )
    check_loss_is_noticed()
  })
}

test "whatever fails in a desk's first change, if that's kept, its loss is noticed" with scenarios {
  set_time_limit(120s)
  with_machine(() => {
    _ = ok("init --period 90d")
    _ = simulate(() => run_command("enroll ann"))
    if each(false, true) { _ = ok("enroll bob") }
    power_loss()
    if ok("status") != empty_status("90 days") { check_loss_is_noticed() }
  })
}

test "a report or a refusal doesn't count as a change to a new desk" with scenarios {
  with_machine(() => {
    _ = ok("init --period 90d")
    _ = ok("status")
    expect is_refused("retire ann", "no analyst")
    remove_file(ledger_file)
    expect run_command("status") == failure("there is no desk at desk")
    _ = ok("init --period 90d")
  })
}

// An officer who finds the desk broken may well run her whole setup again.
test "whatever file is lost or cut short, setting up again lifts no bar and replaces no papers"
    with scenarios {
  with_packets(() => {
    _ = ok("claim acme-1 --for bob --into first")
    file = each(all_files().keys().filter(path => path.starts_with("desk/")))
    whole = read_file_bytes(file) else panic("it was listed")
    match each(none, 0, whole.size / 2, max(whole.size - 1, 0)) {
      none => remove_file(file)
      some(size) => write_file(file, whole[..size])
    }

    write_file("in/acme/terms", "a later draft")
    for command in [
      "init --period 90d",
      "add-company acme",
      "add-company globex",
      "rivals acme globex",
      "enroll bob",
      "enroll cat",
      "add-packet acme-1 acme in/acme",
      "add-packet globex-1 globex in/globex",
      "claim globex-1 --for bob --into second",
    ] {
      _ = run_command(command)
    }

    expect not has_left_the_desk("globex")
    expect not (read_file("desk/private/papers/acme-1") else "").contains("a later draft")
  })
}
