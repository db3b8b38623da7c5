// What an analyst has seen outside the desk.
part of ledger

// It's her disclosure for this day or, with no day, one that's still ongoing.
pub spec fn is_disclosure_of(entry: Exposure, analyst: Str, company: Str, day: time.Date?) -> Bool {
  entry.packet is none
    and entry.analyst == analyst
    and entry.company == company
    and entry.last_seen == day
    and (entry.closed is none) == (day is none)
}

fn Ledger.check_known(self, analyst: Str, company: Str) {
  if not @analysts.has(analyst) { fail Refusal.unknown_analyst(analyst) }
  @check_company(company)
}

// Records that the analyst has seen the company's papers outside the desk, or with no day, that she
// still can. It's a fact, so no bar or shortage refuses it. Returns the disclosure, which for a
// repeat is the one that was already there.
pub fn Ledger.disclose(
  edit self,
  analyst: Name,
  company: Name,
  last_seen: time.Date?,
  now: Moment,
) -> Exposure {
  claim succeeds
    == ((old @analysts).has(analyst)
      and is_company(old @rivals, company)
      and not (last_seen is some(day) and day.start_of_day() > now))

  claim identical(self, Ledger { ..old self, history: @history })
  claim if fails { @history == old @history }
  claim if succeeds {
    is_disclosure_of(result, analyst, company, last_seen) and @history.has(result)
  }

  claim if succeeds {
    is_repeat = any entry in old @history { is_disclosure_of(entry, analyst, company, last_seen) }
    @history == if is_repeat { old @history } else { old @history + [result] }
  }

  // However it's recorded, she isn't eligible for a rival until a period after she last saw it.
  claim if succeeds {
    every rival: Name, then: Moment {
      if @are_rivals(rival, company) and is_eligible(self, analyst, rival, then) {
        last_seen is some(day) and then - (day.start_of_day() + 24h) >= @period
      }
    }
  }

  @check_known(analyst, company)
  if last_seen is some(day) and day.start_of_day() > now { fail Refusal.future_day(day) }
  if @find_disclosure(analyst, company, last_seen) is some(at) { return @history[at] }

  opened = last_seen?.start_of_day() else now
  closed: Moment? = if last_seen is none { none } else { opened + 24h }
  disclosure = Exposure { analyst, packet: none, company, opened, closed, last_seen }
  @history.push(disclosure)
  disclosure
}

// Ends her ongoing disclosure, which starts its barred period.
pub fn Ledger.end_access(edit self, analyst: Name, company: Name, now: Moment) {
  claim succeeds
    == ((old @analysts).has(analyst)
      and any entry in old @history { is_disclosure_of(entry, analyst, company, none) })

  claim if fails { identical(self, old self) }
  claim if succeeds {
    @history.size == (old @history).size and any at, was in old @history {
      is_disclosure_of(was, analyst, company, none)
        and @history[at].closed == max(now, was.opened)
        and every other, entry in old @history { other == at or @history[other] == entry }
    }
  }

  @check_known(analyst, company)
  at = @find_disclosure(analyst, company, none) else fail Refusal.no_access(analyst, company)
  @history[at].close(now)
}

// Returns the position in the history of her disclosure for this day or, with no day, of the one
// that's ongoing.
fn Ledger.find_disclosure(self, analyst: Str, company: Str, last_seen: time.Date?) -> Size? {
  @history.find_where(entry => {
    entry.is_disclosure()
      and entry.analyst == analyst
      and entry.company == company
      and entry.last_seen == last_seen
      and (last_seen is not none or entry.closed is none)
  })
}
