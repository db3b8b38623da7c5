// The ledger, put into words.
import time
import unicode
import ./clashes
import ./ledger { Exposure, Ledger }
import ./names { Name }
import ./refusals { Refusal }
import ./staffing { Staffing }

fn section(title: Str, rows: [List<Text>]) -> Text {
  if rows.is_empty() { return "{title}: none\n" }
  var text = "{title}:\n"
  for line in unicode.format_table(rows, []).lines() { text.add("  {line}\n") }
  text
}

fn packet_name(entry: Exposure) -> Text { entry.packet else "(outside)" }

// The key to sort by, so that claims come before disclosures and each keep their order.
fn claims_first(entry: Exposure) -> Bool { entry.is_disclosure() }

fn standing(ledger: Ledger, entry: Exposure, now: Moment) -> Text {
  closed = entry.closed else return if entry.is_disclosure() { "ongoing" } else { "held" }
  end = closed + ledger.period
  if ledger.is_binding(entry, now) { "bars rivals until {end}" } else { "bar ended {end}" }
}

fn gaps_section(staffing: Staffing) -> Text {
  rows: List<List<Text>> = staffing.gaps().map((packet, gap) => [packet, gap.explanation])
  section("Work left without anyone", rows)
}

pub fn gaps(ledger: Ledger, now: Moment) -> Text { gaps_section(Staffing(ledger, now)) }

pub fn rivalry(ledger: Ledger, first: Name, second: Name, now: Moment) -> Text {
  staffing = Staffing(ledger, now)
  var rows = List<List<Text>>()
  all_affected = staffing.affected_claims(first, second)
  for affected in all_affected.sorted_by(affected => claims_first(affected.entry)) {
    entry = affected.entry
    effect = if affected.is_conflict { "CONFLICT: also tied to" } else { "barred from" }
    rows.push([
      entry.analyst,
      packet_name(entry),
      standing(ledger, entry, now),
      "{effect} {affected.rival}",
    ])
  }

  "{first} and {second} are rivals.\n" + section("Affected claims", rows) + gaps_section(staffing)
}

fn beginning(entry: Exposure) -> Text {
  if entry.last_seen is some(day) { return "last seen {day}" }
  if entry.is_disclosure() { "since {entry.opened}" } else { "claimed {entry.opened}" }
}

fn history_row(ledger: Ledger, entry: Exposure, now: Moment) -> List<Text> {
  [packet_name(entry), entry.company, beginning(entry), standing(ledger, entry, now)]
}

fn history_rows(ledger: Ledger, entries: [Exposure], now: Moment) -> List<List<Text>> {
  entries.sorted_by(claims_first).map(entry => history_row(ledger, entry, now))
}

// Every claim that the analyst has ever made, and all of her disclosures.
pub fn history(ledger: Ledger, analyst: Name, now: Moment) -> Text {
  if not ledger.analysts.has(analyst) { fail Refusal.unknown_analyst(analyst) }
  hers = ledger.history.filter(entry => entry.analyst == analyst)
  section("Claims by {analyst}", history_rows(ledger, hers, now))
}

pub fn disclosure(ledger: Ledger, entry: Exposure, now: Moment) -> Text {
  "Disclosed for {entry.analyst}: {entry.company}, {standing(ledger, entry, now)}\n"
    + section("Clashes", history_rows(ledger, clashes.of_disclosure(ledger, entry), now))
    + gaps(ledger, now)
}

pub fn refiling(ledger: Ledger, packet: Name, company: Name, now: Moment) -> Text {
  rows = clashes.of_refiling(ledger, packet, company)
    .sorted_by(claims_first)
    .map(entry => [entry.analyst] + history_row(ledger, entry, now))
  section("Clashes", rows) + gaps(ledger, now)
}

pub fn status(ledger: Ledger, now: Moment) -> Text {
  staffing = Staffing(ledger, now)
  var companies = List<List<Text>>(), analysts = List<List<Text>>(), packets = List<List<Text>>()
  for company, rivals in ledger.rivals {
    listed = if rivals.is_empty() { "no rivals" } else { "rivals: {rivals.keys().join(", ")}" }
    companies.push([company, "{staffing.reviewer_count(company)} eligible", listed])
  }

  for name, analyst in ledger.analysts {
    account = if analyst.uid is some(uid) { "uid {uid}" } else { "no account" }
    analysts.push([name, if analyst.is_retired { "{account}, retired" } else { account }])
  }

  for name, packet in ledger.packets {
    stage = match packet.stage {
      :waiting => "waiting"
      :held(at) => {
        holder = ledger.history[at].analyst
        is_barred = staffing.is_holder_barred(packet)
        if is_barred { "held by {holder}, in CONFLICT" } else { "held by {holder}" }
      }
      :finished => "finished"
      :withdrawn => "withdrawn"
    }

    packets.push([name, packet.company, stage])
  }

  "Barred period: {period(ledger.period)}\n"
    + section("Companies", companies)
    + section("Analysts", analysts)
    + section("Packets", packets)
    + disclosures_section(ledger, now)
    + gaps_section(staffing)
}

fn disclosures_section(ledger: Ledger, now: Moment) -> Text {
  rows: List<List<Text>> = ledger.history
    .filter(entry => entry.is_disclosure() and ledger.is_binding(entry, now))
    .map(entry => [entry.analyst, entry.company, standing(ledger, entry, now)])
  if rows.is_empty() { "" } else { section("Disclosures", rows) }
}

fn period(length: Duration) -> Text {
  days = length / 24h
  if 24h * days == length { days.with_noun("day", "days") } else { time.format_duration(length) }
}

expect period(24h * 90) == "90 days" and period(36h) == "36h0m0s"
