// Adding packets, storing their papers and withdrawing them.
import io
import server/scenarios {
  becomes_true, check_all_or_nothing, check_concurrent, main_host, read_file, run_command,
  start_command, write_file,
}
import ../main {
  exists, failure, files_in, max_operations, move, ok, refusal, run_with_pause, with_desk,
  with_packets,
}

test "packets are queued and withdrawn" with scenarios {
  with_desk(() => {
    _ = ok("add-packet acme-1 acme in/acme")
    expect run_command("add-packet acme-1 globex in/globex")
      == refusal("there is already a packet named acme-1")
    expect (read_file("desk/private/papers/acme-1") else "").contains("acme's terms")
    expect run_command("add-packet acme-2 acme missing").exit_code == 3
    _ = ok("withdraw acme-1")
    expect ok("status").contains("Packets:\n  acme-1  acme  withdrawn\nWork")
  })
}

test "a packet can't hold the desk's own files" with scenarios {
  with_desk(() => {
    folder = each(".", "desk", "desk/private/papers")
    expect run_command("add-packet acme-1 acme {folder}")
      == failure("{folder} overlaps the desk, so it could hold other packets")
  })
}

test "a packet is added whole or not at all" with scenarios {
  with_desk(() => check_all_or_nothing("add-packet acme-1 acme in/acme", reads: ["status"]))
}

test "two packets of one name can't mix up their companies and papers" with scenarios {
  with_desk(
    () => check_concurrent("add-packet deal acme in/acme", "add-packet deal globex in/globex")
  )
}

test "whenever papers are moved, the analyst gets all that the folder held, or there's no packet"
    with scenarios {
  with_desk(() => {
    for name in ["a/prices", "scan", "z/notes"] { write_file("in/acme/{name}", name) }
    before = files_in("in/acme")
    outcome = run_with_pause(
      "add-packet acme-1 acme in/acme",
      each(1..=max_operations),
      () => move("in/acme/z", "in/acme/a/annex"),
    )

    if outcome.exit_code != 0 {
      expect outcome.exit_code == 3 and outcome.stderr.contains("the folder in/acme changed")
      _ = ok("add-packet acme-1 acme in/acme")
    }

    _ = ok("claim acme-1 --for bob --into out")
    expect files_in("out") == before or files_in("out") == files_in("in/acme")
  })
}

test "packets with long, similar names keep their own papers" with scenarios {
  with_desk(() => {
    stem = "deal.".repeat(39)
    _ = ok("add-packet {stem}0000a acme in/acme")
    _ = ok("add-packet {stem}0000b globex in/globex")
    _ = ok("claim {stem}0000a --for bob --into out")
    expect read_file("out/terms") == "acme's terms"
  })
}

test "a packet isn't queued if its stored copy has gone by the time of its turn" with scenarios {
  with_packets(() => {
    lock = main_host().run_function(() => io.lock("desk/private/"))
    waiting = start_command("add-packet acme-2 acme in/acme")
    expect becomes_true(5s, () => exists("desk/private/papers/acme-2"))
    move("desk/private/papers", "lost")
    if each(false, true) { write_file("desk/private/papers/acme-2", "another's papers") }
    _ = take lock
    expect waiting.wait_for_exit(1m) == 3 and not ok("status").contains("acme-2")
  })
}
