// Creating a desk, and giving it a period, companies and analysts.
import file_details
import server/scenarios {
  CommandResult, check_all_or_nothing, check_concurrent, main_host, run_command, write_file,
}
import ../desk
import ../main { empty_status, exists, failure, no_gaps, ok, refusal, with_desk, with_machine }

fn asks_for_days(outcome: CommandResult) -> Bool {
  outcome.exit_code == 2 and outcome.stdout == "" and outcome.stderr.contains("days, such as 180d")
}

// Each unit, from the largest down, with all that an officer might mean by it.
const units: List<(Text, List<Duration>)> = [
  ("y", [24h * 365]),
  ("w", [24h * 7]),
  ("d", [24h]),
  ("h", [1h]),
  ("m", [24h * 30, 1m]),
  ("s", [1s]),
  ("ms", [1ms]),
  ("us", [1us]),
]

fn set_umask(mask: Int) { main_host().edit_disk(disk => disk.default_umask = mask) }

test "the officer sets up a desk" with scenarios {
  with_desk(() => {
    expect ok("retire cat") == no_gaps
    expect ok("status") == """
      Barred period: 90 days
      Companies:
        acme    2 eligible  rivals: globex
        globex  2 eligible  rivals: acme
      Analysts:
        ann  uid 0
        bob  no account
        cat  no account, retired
      Packets: none
      Work left without anyone: none

      """
    expect run_command("rivals acme globx") == refusal("there is no company named globx")
    expect run_command("init --period 1s") == failure("there is already a desk at desk")
    expect run_command("--desk other status") == failure("there is no desk at other")
  })
}

test "a bad name or period is a mistake in the command line" with scenarios {
  with_machine(() => {
    command =
      each("init --period 0s", "init --period=-1h", "init", "add-company Acme", "enroll ../x")
    expect run_command(command).exit_code == 2
  })
}

test "a period in m, or one that can't be read, gets the advice to give days" with scenarios {
  with_machine(() => {
    for period in ["6m", "1y6m", "6mo", "90", "6M", "P6M", "6 months", "0m", "1500ns", ""] {
      expect asks_for_days(run_command("init --period '{period}'"))
    }

    expect not exists("desk")
    expect run_command("status") == failure("there is no desk at desk")
    expect ok("init --period 180d") == ""
    expect ok("status") == empty_status("180 days")
  })
}

test "a desk can still have a period of six minutes" with scenarios {
  with_machine(() => {
    write_file("firm/deals/note", "x\n")
    expect ok("--desk firm/deals/desk init --period {each("360s", "6min", "PT6M")}") == ""
    expect ok("--desk firm/../firm/deals/desk status") == empty_status("6m0s")
  })
}

test "a period is kept as the officer meant it, or is refused if she could mean two things" (
  counts: [u8?; 8],
  has_spaces: Bool,
) with scenarios {
  with_machine(() => {
    gap = if has_spaces { " " } else { "" }
    var parts: List<Text> = [], meant = 0s, is_clear = true
    for at, (unit, meanings) in units {
      count = counts[at] else continue
      parts.push("{count}{gap}{unit}")
      meant += meanings[0] * count
      if meanings.size > 1 { is_clear = false }
    }

    outcome = run_command("init --period '{parts.join(gap)}'")
    if not is_clear {
      expect asks_for_days(outcome) and not exists("desk")
    } else if meant == 0s {
      expect outcome.exit_code == 2 and not exists("desk")
    } else {
      expect outcome == CommandResult {}
      expect main_host().run_function(() => desk.look(desk.open("desk"))).period == meant
    }
  })
}

test "a desk is created whole or not at all" with scenarios {
  with_machine(() => check_all_or_nothing("init --period 90d", reads: ["status"]))
}

// Whoever can write the folder above a desk can swap it for another, and one that analysts can't
// enter keeps them from the socket.
test "init doesn't make the folders above a desk, whose modes the umask would choose"
    with scenarios {
  with_machine(() => {
    set_umask(each(0o000, 0o077))
    expect run_command("--desk firm/desk init --period 90d").exit_code == 3
    expect main_host().run_function(() => file_details.metadata("firm", follow: false)) is none
  })
}

test "whatever the umask, and wherever init is killed, it leaves nothing that others can write"
    with scenarios {
  with_machine(() => {
    set_umask(each(0o000, 0o002))
    _ = simulate(only: [:crash], () => run_command("init --period 90d"))
    found = main_host().run_function(() => file_details.metadata("desk", follow: false))
    expect ((found?.mode else 0) & 0o022) == 0
  })
}

test "of two inits at once, one makes the desk" with scenarios {
  with_machine(() => check_concurrent("init --period 90d", "init --period 1h", reads: ["status"]))
}

test "two changes at once are both kept" with scenarios {
  with_desk(() => check_concurrent("enroll dan", "add-company initech", reads: ["status"]))
}
