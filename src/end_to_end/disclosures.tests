// Recording what an analyst has seen outside the desk, and ending her access.
import tasks
import time
import server/scenarios {
  check_all_or_nothing, check_concurrent, power_loss, read_file, run_command, wait,
}
import ../main {
  has_left_the_desk, is_refused, ledger_file, ok, older_ledger, race, refusal, start_service,
  with_desk, with_packets, with_saved_ledger,
}

fn today() -> time.Date { time.date(Clock.now()) }

fn either_access() -> Text { each("--ongoing", "--last-seen {today()}") }

test "a disclosure keeps a rival's papers from her, until a period after its day" with scenarios {
  with_packets(() => {
    end = today().start_of_day() + 24h * 91
    report = ok("disclose bob acme --last-seen {today()}")
    expect report == """
      Disclosed for bob: acme, bars rivals until {end}
      Clashes: none
      Work left without anyone: none

      """
    saved = read_file(ledger_file)
    expect ok("disclose bob acme --last-seen {today()}") == report
    expect read_file(ledger_file) == saved

    expect run_command("fetch acme-1 --for bob --into out") == refusal("bob doesn't hold acme-1")
    wait(end - Clock.now() - 1m)
    expect run_command("claim globex-1 --for bob --into out")
      == refusal("bob is barred from globex until {end}, having seen acme outside the desk")
    wait(1m)
    expect ok("claim globex-1 --for bob --into out") == "globex-1\n"
  })
}

test "the service keeps to a disclosure, and shows an analyst only her own" with scenarios {
  with_packets(() => {
    _ = start_service()
    _ = ok("claim globex-1 --into first")
    _ = ok("disclose bob globex --ongoing")
    expect not ok("history").contains("(outside)")

    _ = ok("disclose ann acme --ongoing")
    expect ok("history").count("(outside)") == 1
    expect run_command(each("fetch globex-1 --into out", "finish globex-1"))
      == refusal("ann is barred from globex while having access to acme outside the desk")
    expect ok("status").contains("held by ann, in CONFLICT")
    _ = ok("return globex-1")
  })
}

test "a disclosure that's refused or mistyped changes nothing" with scenarios {
  with_desk(() => {
    saved = read_file(ledger_file)
    tomorrow = time.date(Clock.now() + 24h)
    expect run_command("disclose eve acme --ongoing") == refusal("there is no analyst named eve")
    expect run_command("disclose bob acm --ongoing") == refusal("there is no company named acm")
    expect run_command("disclose bob acme --last-seen {tomorrow}")
      == refusal("{tomorrow} is after today, in UTC")

    for options in ["", "--ongoing --last-seen {today()}", "--last-seen"] {
      expect run_command("disclose bob acme {options}").exit_code == 2
    }

    for date in [
      "", "1969-02-29", "1969-11-31", "1969-13-01", "1969-00-10", "1969-1-5", "69-11-30",
      "19691130", "1969/11/30", "1969-11-30T00:00:00Z", " 1969-11-30", "+969-11-30", "today",
    ] {
      expect run_command("disclose bob acme --last-seen '{date}'").exit_code == 2
    }

    expect read_file(ledger_file) == saved
  })
}

test "an ongoing disclosure bars rivals until a period after her access ends" with scenarios {
  with_packets(() => {
    _ = ok("disclose bob acme --ongoing")
    since = ok("history --for bob").trim_suffix("ongoing\n")
    expect since.starts_with("Claims by bob:\n  (outside)  acme  since {today()}T")
    wait(24h * 400)
    expect ok("end-access bob acme") == ""
    expect run_command("end-access bob acme") == refusal("bob has no ongoing disclosure on acme")

    wait(24h * 90 - 1m)
    expect is_refused("claim globex-1 --for bob --into out", "having seen acme outside the desk")
    expect ok("history --for bob").starts_with("{since}bars rivals until ")
    wait(1m)
    expect ok("history --for bob").starts_with("{since}bar ended ")
    expect ok("claim globex-1 --for bob --into out") == "globex-1\n"
  })
}

test "a desk with no disclosures is saved just as it was before" with scenarios {
  with_saved_ledger(older_ledger, () => {
    _ = ok("rivals acme globex")
    expect read_file(ledger_file) == older_ledger
  })
}

test "the officer records disclosures on an older desk" with scenarios {
  with_saved_ledger(older_ledger, () => {
    expect ok("disclose ann acme --last-seen 2026-11-30") == """
      Disclosed for ann: acme, bars rivals until 2036-11-28T00:00:00.000Z
      Clashes:
        globex-1  globex  claimed 2026-12-01T09:00:00.000Z  held
      Work left without anyone:
        globex-1  stuck: everyone eligible is a rival packet's last reviewer

      """

    expect is_refused("finish globex-1 --for ann", "2036-11-28T00:00:00.000Z")

    expect ok("disclose cy acme --last-seen 2009-06-30") == """
      Disclosed for cy: acme, bar ended 2019-06-29T00:00:00.000Z
      Clashes:
        globex-0  globex  claimed 2010-03-01T09:00:00.000Z  bar ended 2020-03-02T18:00:00.000Z
      Work left without anyone:
        globex-1  stuck: everyone eligible is a rival packet's last reviewer

      """

    expect ok("disclose bob globex --ongoing") == """
      Disclosed for bob: globex, ongoing
      Clashes: none
      Work left without anyone:
        acme-1  nobody is eligible

      """

    expect ok("rivals globex initech") == """
      globex and initech are rivals.
      Affected claims:
        bob  initech-1  bars rivals until 2036-10-02T18:00:00.000Z  CONFLICT: also tied to globex
        ann  globex-1   held                                        barred from initech
        bob  (outside)  ongoing                                     CONFLICT: also tied to initech
      Work left without anyone:
        globex-1  nobody is eligible
        acme-1    nobody is eligible

      """

    expect ok("history --for ann") == """
      Claims by ann:
        globex-1   globex  claimed 2026-12-01T09:00:00.000Z  held
        (outside)  acme    last seen 2026-11-30              bars rivals until 2036-11-28T00:00:00.000Z

      """

    expect ok("status") == """
      Barred period: 3,650 days
      Companies:
        acme     0 eligible  rivals: globex
        globex   0 eligible  rivals: acme, initech
        initech  0 eligible  rivals: globex
      Analysts:
        ann  no account
        bob  no account
        cy   no account, retired
      Packets:
        globex-0   globex   finished
        initech-1  initech  finished
        globex-1   globex   held by ann, in CONFLICT
        acme-1     acme     waiting
      Disclosures:
        ann  acme    bars rivals until 2036-11-28T00:00:00.000Z
        bob  globex  ongoing
      Work left without anyone:
        globex-1  nobody is eligible
        acme-1    nobody is eligible

      """
  })
}

test "a disclosure is recorded whole or not at all" with scenarios {
  set_time_limit(120s)
  with_desk(() => check_all_or_nothing("disclose bob acme {either_access()}", reads: ["status"]))
}

test "whatever fails, a disclosure that was reported is kept, even if it was a repeat"
    with scenarios {
  with_packets(() => {
    command = "disclose bob acme {either_access()}"
    var report = simulate(() => run_command(command)).stdout
    if each(false, true) { report = ok(command) }
    power_loss()
    recorded = ok("history --for bob").count("(outside)")
    expect recorded == 1 or (recorded == 0 and report == "")
    expect is_refused("claim globex-1 --for bob --into out", "barred") == (recorded == 1)
  })
}

test "whatever fails as her access ends, the bar stays, and so does its beginning" with scenarios {
  with_packets(() => {
    _ = ok("disclose bob acme --ongoing")
    since = ok("history --for bob").trim_suffix("ongoing\n")
    wait(24h * 400)
    outcome = simulate(() => run_command("end-access bob acme"))
    power_loss()
    history = ok("history --for bob")
    expect history.starts_with(since)
    if outcome.exit_code == 0 { expect history.contains("bars rivals until") }
    expect is_refused("claim globex-1 --for bob --into out", "barred")
  })
}

test "a claim that races a disclosure on a rival is refused, or else reported as a clash"
    with scenarios {
  with_packets(() => {
    _ = start_service()
    commands = [
      "disclose ann acme {either_access()}",
      each("claim globex-1 --into out", "claim globex-1 --for ann --into out"),
    ]
    outcomes = simulate(only: [], () => tasks.map_index(2, at => run_command(commands[at])))
    is_clash = outcomes[0].stdout.contains("Clashes:\n  globex-1")
    expect outcomes[0].exit_code == 0 and outcomes[1].exit_code == if is_clash { 0 } else { 1 }
    expect has_left_the_desk("globex") == is_clash
    expect is_refused("fetch globex-1 --into again", if is_clash { "barred" } else { "hold" })
  })
}

test "two disclosures at once are both kept" with scenarios {
  with_desk(() => {
    other = each("disclose bob acme --ongoing", "disclose bob globex --last-seen {today()}")
    check_concurrent("disclose bob acme --last-seen {today()}", other, reads: ["status"])
  })
}

test "a disclosure that's made or ended at two terminals at once counts once" with scenarios {
  with_desk(() => {
    expect race(["disclose cat acme --ongoing", "disclose cat acme --ongoing"]) == [0, 0]
    expect race(["end-access cat acme", "end-access cat acme"]) == [0, 1]
    expect ok("history --for cat").count("(outside)") == 1
  })
}
