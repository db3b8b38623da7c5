// The ledger, put into words.
import time
import unicode
import ./ledger { Exposure, Ledger }
import ./names { Name }
import ./refusals { Refusal }
import ./staffing { Staffing }

fn section(title: Str, rows: [List<Text>]) -> Text {
  if rows.is_empty() { return "{title}: none\n" }
  var text = "{title}:\n"
  for line in unicode.format_table(rows, []).lines() { text.add("  {line}\n") }
  text
}

fn standing(ledger: Ledger, entry: Exposure, now: Moment) -> Text {
  closed = entry.closed else return "held"
  end = closed + ledger.period
  if ledger.is_binding(entry, now) { "bars rivals until {end}" } else { "bar ended {end}" }
}

fn gaps_section(staffing: Staffing) -> Text {
  rows: List<List<Text>> = staffing.gaps().map((packet, gap) => [packet, gap.explanation])
  section("Work left without anyone", rows)
}

pub fn gaps(ledger: Ledger, now: Moment) -> Text { gaps_section(Staffing(ledger, now)) }

pub fn rivalry(ledger: Ledger, first: Name, second: Name, now: Moment) -> Text {
  staffing = Staffing(ledger, now)
  var rows = List<List<Text>>()
  for affected in staffing.affected_claims(first, second) {
    entry = affected.entry
    effect = if affected.is_conflict { "CONFLICT: also tied to" } else { "barred from" }
    rows.push([
      entry.analyst,
      entry.packet,
      standing(ledger, entry, now),
      "{effect} {affected.rival}",
    ])
  }

  "{first} and {second} are rivals.\n" + section("Affected claims", rows) + gaps_section(staffing)
}

// Every claim that the analyst has ever made.
pub fn history(ledger: Ledger, analyst: Name, now: Moment) -> Text {
  if not ledger.analysts.has(analyst) { fail Refusal.unknown_analyst(analyst) }
  var rows = List<List<Text>>()
  for entry in ledger.history {
    if entry.analyst == analyst {
      rows.push([
        entry.packet,
        entry.company,
        "claimed {entry.opened}",
        standing(ledger, entry, now),
      ])
    }
  }

  section("Claims by {analyst}", rows)
}

pub fn status(ledger: Ledger, now: Moment) -> Text {
  staffing = Staffing(ledger, now)
  var companies = List<List<Text>>(), analysts = List<List<Text>>(), packets = List<List<Text>>()
  for company, rivals in ledger.rivals {
    listed = if rivals.is_empty() { "no rivals" } else { "rivals: {rivals.keys().join(", ")}" }
    companies.push([company, "{staffing.reviewer_count(company)} eligible", listed])
  }

  for name, analyst in ledger.analysts {
    account = if analyst.uid is some(uid) { "uid {uid}" } else { "no account" }
    analysts.push([name, if analyst.is_retired { "{account}, retired" } else { account }])
  }

  for name, packet in ledger.packets {
    stage = match packet.stage {
      :waiting => "waiting"
      :held(at) => {
        holder = ledger.history[at].analyst
        is_clear = staffing.is_eligible(holder, packet.company)
        if is_clear { "held by {holder}" } else { "held by {holder}, in CONFLICT" }
      }
      :finished => "finished"
      :withdrawn => "withdrawn"
    }

    packets.push([name, packet.company, stage])
  }

  "Barred period: {period(ledger.period)}\n"
    + section("Companies", companies)
    + section("Analysts", analysts)
    + section("Packets", packets)
    + gaps_section(staffing)
}

fn period(length: Duration) -> Text {
  days = length / 24h
  if 24h * days == length { days.with_noun("day", "days") } else { time.format_duration(length) }
}

expect period(24h * 90) == "90 days" and period(36h) == "36h0m0s"
