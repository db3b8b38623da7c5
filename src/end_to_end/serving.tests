// The service, and how it knows who is calling.
import sockets { Credentials, Sockets }
import server/scenarios {
  CommandResult, power_loss, read_file, remove_file, run_command, write_file,
}
import ../main {
  exists, failure, has_left_the_desk, is_refused, ledger_file, make_folder, ok, race, refusal,
  start_service, with_machine, with_packets,
}

// Runs a command that the service takes to come from this account.
fn call_as(user: Int, group: Int, command: Str) -> CommandResult {
  Sockets.peer_credentials.answer_next(:known(Credentials { process: 7, user, group }))
  run_command(command)
}

test "the service knows an analyst by her account" with scenarios {
  with_packets(() => {
    expect run_command("history")
      == failure("can't reach the desk's service: ./desk/socket: refused")
    service = start_service()
    expect ok("claim --into first") == "acme-1\n"
    expect read_file("first/terms") == "acme's terms"
    expect run_command("claim globex-1 --into second")
      == refusal("ann is barred from globex while holding acme-1")

    _ = ok("claim globex-1 --for bob --into bob")
    expect run_command(each("fetch globex-1 --into second", "return globex-1", "finish globex-1"))
      == refusal("ann doesn't hold globex-1")
    expect ok("fetch acme-1 --into second") == "acme-1\n"
    _ = ok("finish acme-1")
    expect ok("history") == ok("history --for ann")

    service.signal(:term)
    expect service.wait_for_exit(1m) == 0
  })
}

test "the service refuses an account that isn't enrolled" with scenarios {
  with_machine(() => {
    _ = ok("init --period 1h")
    _ = ok("enroll ann --uid 1001")
    _ = start_service()
    expect run_command(each("history", "claim --into out")) == refusal("no analyst has user ID 0")
  })
}

test "a caller is known by her user ID, and not by her group or the service's own account"
    with scenarios {
  with_packets(() => {
    _ = ok("enroll bob --uid 1002")
    _ = ok("enroll cat --uid 1003")
    _ = start_service()
    expect call_as(1002, 1003, "claim acme-1 --into bob") == CommandResult { stdout: "acme-1\n" }
    expect ok("status").contains("held by bob")
    for command in ["fetch acme-1 --into out", "return acme-1", "finish acme-1"] {
      expect call_as(1003, 1002, command) == refusal("cat doesn't hold acme-1")
      expect call_as(1004, 1002, command) == refusal("no analyst has user ID 1004")
    }

    expect call_as(1003, 1002, "history") == CommandResult { stdout: "Claims by cat: none\n" }
    expect read_file("out/terms") is none
  })
}

test "a caller whom the kernel can't name gets nothing" with scenarios {
  with_packets(() => {
    _ = start_service()
    Sockets.peer_credentials.answer_next(:unknown)
    expect run_command("claim --into out").exit_code == 3
    expect not ok("status").contains("held")
  })
}

test "the service keeps its failures' details from analysts, and carries on" with scenarios {
  with_packets(() => {
    service = start_service()
    remove_file("desk/private/papers/acme-1")
    expect run_command("claim --into out") == failure("the desk failed, and its log says why")
    expect service.stderr().contains("papers/acme-1")
    expect ok("claim globex-1 --into out") == "globex-1\n"
  })
}

test "the service doesn't quote a damaged ledger to an analyst" with scenarios {
  with_packets(() => {
    service = start_service()
    write_file(ledger_file, "[]")
    expect run_command("history") == failure("the desk failed, and its log says why")
    expect service.stderr().contains("is damaged")
  })
}

test "a delivery that fails says that the claim stands" with scenarios {
  with_packets(() => {
    _ = start_service()
    write_file("desk/private/papers/acme-1", "")
    outcome = run_command("claim --into out")
    expect outcome.exit_code == 3 and outcome.stderr.contains("acme-1 is claimed")
    expect is_refused("claim globex-1 --into out", "barred")
  })
}

test "an analyst gets one of two rivals, from the service and the officer at once" with scenarios {
  with_packets(() => {
    _ = start_service()
    other = each("claim globex-1 --into b", "claim globex-1 --for ann --into b")
    expect race(["claim acme-1 --into a", other]) == [0, 1]
  })
}

test "whatever fails, papers that the service sent are on the record" with scenarios {
  with_packets(() => {
    _ = start_service()
    _ = simulate(() => run_command("claim acme-1 --into first"))
    has_seen = has_left_the_desk("acme")
    power_loss()
    expect ok("history --for ann").contains("acme-1") or not has_seen
  })
}

test "the service fails while a folder above the desk is open, and then carries on" with scenarios {
  with_packets(() => {
    service = start_service()
    _ = ok("claim acme-1 --into first")
    history = ok("history")

    make_folder("/here", 0o775)
    for command in ["history", "claim --into out", "fetch acme-1 --into out", "return acme-1"] {
      expect run_command(command) == failure("the desk failed, and its log says why")
    }

    expect service.stderr().count("/here has mode 775") == 4
    expect not exists("out")

    make_folder("/here", 0o755)
    expect ok("history") == history
    expect is_refused("claim globex-1 --into out", "barred")
  })
}
