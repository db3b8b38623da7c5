// Claiming, fetching, returning and finishing, even at the same time or in a crash.
import server/scenarios { power_loss, read_file, remove_file, run_command, wait, write_file }
import ../main { has_left_the_desk, is_refused, ok, race, refusal, with_packets }

test "an analyst gets her papers, and a rival's only a period after she returns them"
    with scenarios {
  with_packets(() => {
    write_file("in/acme/terms", "edited after the packet was added")
    expect ok("claim --for bob --into first") == "acme-1\n"
    expect read_file("first/terms") == "acme's terms"
    expect run_command("claim globex-1 --for bob --into second")
      == refusal("bob is barred from globex while holding acme-1")
    expect run_command("fetch globex-1 --for bob --into second")
      == refusal("bob doesn't hold globex-1")

    _ = ok("return acme-1 --for bob")
    wait(24h * 89)
    expect is_refused("claim globex-1 --for bob --into second", "bob is barred from globex until")
    expect read_file("second/terms") is none

    wait(24h)
    expect ok("claim globex-1 --for bob --into second") == "globex-1\n"
    _ = ok("fetch globex-1 --for bob --into third")
    expect read_file("third/terms") == "globex's terms"
    _ = ok("finish globex-1 --for bob")
    expect ok("history --for bob").lines().size == 3
  })
}

test "a returned packet waits again, and a finished one doesn't" with scenarios {
  with_packets(() => {
    _ = ok("claim acme-1 --for bob --into first")
    _ = ok("return acme-1 --for bob")
    _ = ok("claim acme-1 --for cat --into second")
    _ = ok("finish acme-1 --for cat")
    expect run_command("claim acme-1 --for bob --into third")
      == refusal("acme-1 isn't waiting for a reviewer")
  })
}

test "a claim that would use up the last reviewer is refused" with scenarios {
  with_packets(() => {
    _ = ok("retire ann")
    _ = ok("add-packet acme-2 acme in/acme")
    _ = ok("claim acme-1 --for bob --into bob")
    expect run_command("claim acme-2 --for cat --into cat")
      == refusal("cat is the last eligible reviewer for globex-1")
    expect ok("claim --for cat --into cat") == "globex-1\n"
  })
}

test "a folder that can't be made, or papers that are missing, cost no exposure" with scenarios {
  with_packets(() => {
    expect run_command("claim --for bob --into {each("in", "in/acme/terms", "no/such")}").exit_code
      == 3
    remove_file("desk/private/papers/acme-1")
    expect run_command("claim acme-1 --for bob --into out").exit_code == 3
    expect ok("history --for bob") == "Claims by bob: none\n"
  })
}

test "whatever fails, papers that left the desk are on the record" with scenarios {
  with_packets(() => {
    _ = simulate(() => run_command("claim acme-1 --for bob --into first"))
    if each(false, true) { _ = run_command("fetch acme-1 --for bob --into second") }
    has_seen = has_left_the_desk("acme")
    power_loss()
    is_recorded = ok("history --for bob").contains("acme-1")
    expect is_recorded or not has_seen
    expect is_refused("claim globex-1 --for bob --into third", "barred") == is_recorded
  })
}

test "whatever fails in a return, the bar stays" with scenarios {
  with_packets(() => {
    _ = ok("claim acme-1 --for bob --into first")
    _ = simulate(() => run_command("return acme-1 --for bob"))
    power_loss()
    expect is_refused("claim globex-1 --for bob --into second", "barred")
  })
}

test "an analyst at two terminals gets only one of two rivals" with scenarios {
  with_packets(() => {
    expect race(["claim acme-1 --for bob --into a", "claim globex-1 --for bob --into b"]) == [0, 1]
    expect has_left_the_desk("acme") != has_left_the_desk("globex")
  })
}

test "two analysts at once can't both get one packet" with scenarios {
  with_packets(() => {
    expect race(["claim acme-1 --for bob --into a", "claim acme-1 --for cat --into b"]) == [0, 1]
  })
}

test "three analysts at once still leave one for the rival" with scenarios {
  with_packets(() => {
    _ = ok("add-packet acme-2 acme in/acme")
    _ = ok("add-packet acme-3 acme in/acme")
    expect race([
      "claim acme-1 --for ann --into a",
      "claim acme-2 --for bob --into b",
      "claim acme-3 --for cat --into c",
    ]) == [0, 0, 1]
  })
}
