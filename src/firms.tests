// Ledgers and dates for the tests of the ledger, its clashes and the staffing.
import time
import ./ledger { Ledger }
import ./names { Name }

// A packet's company is the part of its name before the dash.
pub fn firm(
  analysts: [Name],
  packets: [Name],
  rivalries: [(Name, Name)],
  period: Duration = 24h,
) -> Ledger {
  var ledger = Ledger.new(period)
  for analyst in analysts { ledger.enroll(analyst, none) }
  for packet in packets {
    company: Name = packet.cut('-').0
    if not ledger.has_company(company) { ledger.add_company(company) }
    ledger.add_packet(packet, company)
  }

  for (first, second) in rivalries { ledger.declare_rivals(first, second) }
  ledger
}

// Acme and Globex are rivals, and so are Globex and Initech. Each has one packet.
pub fn rival_chain(analysts: [Name]) -> Ledger {
  firm(
    analysts,
    ["acme-1", "globex-1", "initech-1"],
    [("acme", "globex"), ("globex", "initech")],
    period: 24h * 90,
  )
}

pub fn on_day(days: Int) -> Moment { Moment.epoch() + 24h * days }
pub fn date_of(days: Int) -> time.Date { time.date(on_day(days)) }
