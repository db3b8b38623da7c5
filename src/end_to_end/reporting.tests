// What the reports say of rivalries, of an analyst's claims and of work left without anyone.
import server/scenarios { run_command, wait, write_file }
import ../main { ledger_file, no_gaps, ok, refusal, with_machine, with_packets, with_saved_ledger }

// Ann has just finished packets of both companies, which aren't yet rivals. Globex has another.
fn with_past_work(scene: fn()) {
  with_machine(() => {
    for command in [
      "init --period 400d",
      "add-company acme",
      "add-company globex",
      "enroll ann",
      "add-packet acme-1 acme in/acme",
      "add-packet globex-1 globex in/globex",
      "claim acme-1 --for ann --into a",
      "finish acme-1 --for ann",
      "claim globex-1 --for ann --into b",
      "finish globex-1 --for ann",
      "add-packet globex-2 globex in/globex",
    ] {
      _ = ok(command)
    }

    scene()
  })
}

// Ann holds a packet of each company, which aren't yet rivals. She may have returned Acme's.
fn ledger_with_two_claims(others: [Text], has_returned: Bool) -> Text {
  [
    `{"period":315360000,"rivals":{"acme":[],"globex":[]},"analysts":{"ann":{"is_retired":false}`,
    others.map(name => `,"` + name + `":{"is_retired":false}`).join(""),
    `},"packets":{"acme-1":{"company":"acme","stage":`,
    if has_returned { `"waiting"` } else { `{"held":0}` },
    `},"globex-1":{"company":"globex","stage":{"held":1}}},"history":[`,
    `{"analyst":"ann","packet":"acme-1","company":"acme","opened":"2026-12-01T09:00:00.000Z"`,
    if has_returned { `,"closed":"2026-12-05T18:00:00.000Z"` } else { "" },
    `},{"analyst":"ann","packet":"globex-1","company":"globex",`,
    `"opened":"2026-12-02T09:00:00.000Z"}]}`,
  ].join("")
}

// Ann has finished Acme's first packet, and has ongoing access to Initech. Bob has seen nothing.
const ledger_with_one_untouched = [
  `{"period":315360000,"rivals":{"acme":["globex"],"globex":["acme"],"initech":[]},`,
  `"analysts":{"ann":{"is_retired":false},"bob":{"is_retired":false}},`,
  `"packets":{"acme-0":{"company":"acme","stage":"finished"},`,
  `"acme-1":{"company":"acme","stage":"waiting"},`,
  `"globex-1":{"company":"globex","stage":"waiting"}},`,
  `"history":[{"analyst":"ann","packet":"acme-0","company":"acme",`,
  `"opened":"2026-12-01T09:00:00.000Z","closed":"2026-12-05T18:00:00.000Z"},`,
  `{"analyst":"ann","company":"initech","opened":"2026-12-07T09:00:00.000Z"}]}`,
].join("")

test "a new rivalry's report, and every other, counts a claim until its period ends"
    with scenarios {
  with_past_work(() => {
    wait(24h * 400 - 1m)
    report = ok("rivals acme globex")
    expect report.count("CONFLICT") == 2
    expect report.ends_with("Work left without anyone:\n  globex-2  nobody is eligible\n")
    expect ok("rivals acme globex") == report
    expect ok("status").ends_with("globex-2  nobody is eligible\n")
    expect ok("history --for ann").count("bars rivals until") == 2
    expect run_command("claim --for ann --into c")
      == refusal("no packet that ann may review is waiting")

    wait(1m)
    expect ok("rivals acme globex")
      == "acme and globex are rivals.\nAffected claims: none\n" + no_gaps
    expect ok("status").ends_with(no_gaps)
    expect ok("history --for ann").count("bar ended") == 2
    expect ok("claim --for ann --into c") == "globex-2\n"
  })
}

test "a retirement lists the work that it leaves without anyone" with scenarios {
  with_past_work(() => {
    expect ok("retire ann") == "Work left without anyone:\n  globex-2  nobody is eligible\n"
  })
}

test "an analyst's history has nobody else's claims" with scenarios {
  with_packets(() => {
    other = each("bo", "bobby")
    _ = ok("enroll {other}")
    _ = ok("claim acme-1 --for {other} --into out")
    expect ok("history --for bob") == "Claims by bob: none\n"
    expect run_command("history --for eve") == refusal("there is no analyst named eve")
  })
}

test "two held packets that have one replacement between them are stuck" with scenarios {
  with_saved_ledger(ledger_with_two_claims(["bob"], has_returned: false), () => {
    conflicts = """
      acme and globex are rivals.
      Affected claims:
        ann  acme-1    held  CONFLICT: also tied to globex
        ann  globex-1  held  CONFLICT: also tied to acme

      """
    stuck = """
      Work left without anyone:
        acme-1    stuck: everyone eligible is a rival packet's last reviewer
        globex-1  stuck: everyone eligible is a rival packet's last reviewer

      """
    expect ok("rivals acme globex") == conflicts + stuck
    expect ok("status").ends_with(stuck)

    write_file(ledger_file, ledger_with_two_claims(["bob", "cy"], has_returned: false))
    expect ok("rivals acme globex") == conflicts + no_gaps
  })
}

test "a waiting packet isn't stuck over a rival that's still held" with scenarios {
  with_saved_ledger(ledger_with_two_claims(["bob"], has_returned: true), () => {
    expect ok("rivals acme globex") == """
      acme and globex are rivals.
      Affected claims:
        ann  acme-1    bars rivals until 2036-12-02T18:00:00.000Z  CONFLICT: also tied to globex
        ann  globex-1  held                                        CONFLICT: also tied to acme
      Work left without anyone:
        globex-1  stuck: everyone eligible is a rival packet's last reviewer

      """

    _ = ok("add-packet acme-2 acme in/acme")
    expect ok("claim acme-2 --for bob --into out") == "acme-2\n"
  })
}

test "the officer retires a packet's last reviewer, and then withdraws the packet" with scenarios {
  with_saved_ledger(ledger_with_one_untouched, () => {
    expect run_command("claim acme-1 --for bob --into out")
      == refusal("bob is the last eligible reviewer for globex-1")
    expect ok("retire bob") == "Work left without anyone:\n  globex-1  nobody is eligible\n"
    expect ok("withdraw globex-1") == ""
    expect ok("status") == """
      Barred period: 3,650 days
      Companies:
        acme     1 eligible  rivals: globex
        globex   0 eligible  rivals: acme
        initech  1 eligible  no rivals
      Analysts:
        ann  no account
        bob  no account, retired
      Packets:
        acme-0    acme    finished
        acme-1    acme    waiting
        globex-1  globex  withdrawn
      Disclosures:
        ann  initech  ongoing
      Work left without anyone: none

      """
    expect ok("end-access ann initech") == ""
    expect run_command("end-access ann initech")
      == refusal("ann has no ongoing disclosure on initech")
  })
}
