// Refiling a packet under its real company.
import server/scenarios {
  check_all_or_nothing, check_concurrent, power_loss, read_file, run_command, wait, write_file,
}
import ../main {
  has_left_the_desk, is_refused, ledger_file, no_clashes, no_gaps, ok, race, refusal, start_service,
  with_desk, with_packets, with_saved_ledger,
}

// A ledger as the program saved it before packets could be refiled.
const ledger_before_refiling = [
  `{"period":315360000,"rivals":{"acme":["globex"],"globex":["acme"],"initech":[]},`,
  `"analysts":{"ann":{"is_retired":false},"bob":{"is_retired":false}},`,
  `"packets":{"acme-0":{"company":"acme","stage":"finished"}},`,
  `"history":[{"analyst":"ann","packet":"acme-0","company":"acme",`,
  `"opened":"2026-12-01T09:00:00.000Z","closed":"2026-12-05T18:00:00.000Z"},`,
  `{"analyst":"bob","company":"acme","opened":"2026-12-02T09:00:00.000Z"}]}`,
].join("")

// Ann, Bob and Cy have each returned "deal". They and Dee have all seen Initech, Globex's rival.
const ledger_with_hidden_breach = [
  `{"period":315360000,"rivals":{"acme":[],"globex":["initech"],"initech":["globex"]},`,
  `"analysts":{"ann":{"is_retired":false},"bob":{"is_retired":false},"cy":{"is_retired":false},`,
  `"dee":{"is_retired":false}},`,
  `"packets":{"i0":{"company":"initech","stage":"finished"},"deal":{"company":"acme",`,
  `"stage":"waiting"},"i2":{"company":"initech","stage":"finished"},"i3":{"company":"initech",`,
  `"stage":{"held":7}}},`,
  `"history":[{"analyst":"cy","packet":"i0","company":"initech",`,
  `"opened":"2010-03-01T09:00:00.000Z","closed":"2010-03-05T18:00:00.000Z"},`,
  `{"analyst":"bob","company":"initech","opened":"2026-10-01T09:00:00.000Z"},`,
  `{"analyst":"ann","packet":"deal","company":"acme","opened":"2026-11-02T09:00:00.000Z",`,
  `"closed":"2026-11-03T18:00:00.000Z"},`,
  `{"analyst":"bob","packet":"deal","company":"acme","opened":"2026-11-04T09:00:00.000Z",`,
  `"closed":"2026-11-05T18:00:00.000Z"},`,
  `{"analyst":"cy","packet":"deal","company":"acme","opened":"2026-11-06T09:00:00.000Z",`,
  `"closed":"2026-11-07T18:00:00.000Z"},`,
  `{"analyst":"ann","packet":"deal","company":"acme","opened":"2026-11-09T09:00:00.000Z",`,
  `"closed":"2026-11-10T18:00:00.000Z"},`,
  `{"analyst":"ann","packet":"i2","company":"initech","opened":"2026-12-01T09:00:00.000Z",`,
  `"closed":"2026-12-05T18:00:00.000Z"},`,
  `{"analyst":"dee","packet":"i3","company":"initech","opened":"2026-12-07T09:00:00.000Z"}]}`,
].join("")

// Acme's papers are waiting as "deal", under Initech, which has no rivals.
fn with_misfiled_deal(scene: fn()) {
  with_desk(() => {
    _ = ok("add-company initech")
    _ = ok("add-packet deal initech in/acme")
    _ = ok("add-packet globex-1 globex in/globex")
    scene()
  })
}

fn claim_and_return_deal(analyst: Str) {
  _ = ok("claim deal --for {analyst} --into seen-by-{analyst}")
  _ = ok("return deal --for {analyst}")
}

test "the officer refiles a packet on an older desk" with scenarios {
  with_saved_ledger(ledger_before_refiling, () => {
    write_file("papers/terms", "terms\n")
    expect ok("add-packet deal-1 acme papers") == ""
    expect ok("add-packet deal-2 initech papers") == ""
    report = no_clashes + "Work left without anyone:\n  deal-1  nobody is eligible\n"
    expect ok("refile deal-1 globex") == report
    expect ok("status").contains("  deal-1  globex   waiting\n  deal-2  initech  waiting\n")

    saved = read_file(ledger_file)
    expect ok("refile deal-1 globex") == report and read_file(ledger_file) == saved
    expect is_refused("claim deal-1 --for ann --into for-ann", "2036-12-02T18:00:00.000Z")

    expect ok("refile deal-1 initech") == no_clashes + no_gaps
    expect ok("claim --for bob --into for-bob") == "deal-1\n"
    expect read_file("for-bob/terms") == "terms\n"
    expect run_command("refile deal-1 acme") == refusal("deal-1 isn't waiting for a reviewer")
  })
}

test "a refiling lists the clashes that it uncovers, and so does a repeat" with scenarios {
  with_saved_ledger(ledger_with_hidden_breach, () => {
    report = """
      Clashes:
        ann  i2         initech  claimed 2026-12-01T09:00:00.000Z  bars rivals until 2036-12-02T18:00:00.000Z
        bob  (outside)  initech  since 2026-10-01T09:00:00.000Z    ongoing
      Work left without anyone: none

      """
    for _ in 0..2 { expect ok("refile deal globex") == report }
    expect ok("refile deal initech") == no_clashes + no_gaps
  })
}

test "a refiling that's refused changes nothing" with scenarios {
  with_packets(() => {
    _ = ok(each("withdraw acme-1", "claim acme-1 --for bob --into out"))
    saved = read_file(ledger_file)
    expect run_command("refile acme-1 globex") == run_command("withdraw acme-1")
    expect run_command("refile acme-2 globex") == refusal("there is no packet named acme-2")
    expect run_command("refile globex-1 acm") == refusal("there is no company named acm")
    expect run_command("refile globex-1 acme --for bob").exit_code == 2
    expect read_file(ledger_file) == saved
  })
}

test "a refiling is carried out even if it leaves another packet without anyone" with scenarios {
  with_misfiled_deal(() => {
    for analyst in ["ann", "bob", "cat"] { claim_and_return_deal(analyst) }
    expect ok("refile deal acme")
      == no_clashes + "Work left without anyone:\n  globex-1  nobody is eligible\n"
  })
}

test "the service bars an analyst from the rivals of the company whose papers she really saw"
    with scenarios {
  with_misfiled_deal(() => {
    _ = start_service()
    claim_and_return_deal("ann")
    (_, some(dates)) = ok("history").cut_text("initech") else panic("she has a claim")
    wait(24h * 30)
    expect ok("refile deal acme") == no_clashes + no_gaps
    expect ok("history") == "Claims by ann:\n  deal  initech{dates}  deal  acme   {dates}"

    wait(24h * 60 - 1m)
    expect is_refused("claim globex-1 --into out", "having seen deal")
    wait(1m)
    expect ok("claim globex-1 --into out") == "globex-1\n"
  })
}

test "a packet is refiled whole or not at all, along with the claims on it" with scenarios {
  set_time_limit(120s)
  with_misfiled_deal(() => {
    claim_and_return_deal("bob")
    check_all_or_nothing("refile deal acme", reads: ["status", "history --for bob"])
  })
}

test "whatever fails, a refiling that was reported is kept, even if it was a repeat"
    with scenarios {
  with_misfiled_deal(() => {
    _ = ok("disclose bob globex --ongoing")
    var report = simulate(() => run_command("refile deal acme")).stdout
    if each(false, true) { report = ok("refile deal acme") }
    power_loss()
    is_refiled = is_refused("claim deal --for bob --into out", "barred from acme")
    expect is_refiled or report == ""
    expect has_left_the_desk("acme") != is_refiled
  })
}

test "of a refiling and a claim that it would bar, only one is carried out" with scenarios {
  with_misfiled_deal(() => {
    _ = start_service()
    _ = ok("disclose ann globex --ongoing")
    asker = each("", "--for ann")
    expect race(["refile deal acme", "claim deal --into out {asker}"]) == [0, 1]
    expect has_left_the_desk("acme") == ok("status").contains("initech  held by ann")
  })
}

test "a refiling that races a return is refused, or else bars the analyst who returned it"
    with scenarios {
  with_misfiled_deal(() => {
    _ = ok("claim deal --for bob --into first")
    is_refiled = race(["refile deal acme", "return deal --for bob"]) == [0, 0]
    expect is_refused("claim globex-1 --for bob --into out", "having seen deal") == is_refiled
  })
}

test "two refilings at once take turns" with scenarios {
  with_misfiled_deal(() => {
    claim_and_return_deal("bob")
    check_concurrent("refile deal acme", "refile deal globex", reads: [
      "status", "history --for bob",
    ])
  })
}
