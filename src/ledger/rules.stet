// What every change to the ledger has to keep to. These are only for claims, and never run.
part of ledger

pub spec fn follows_the_rules(before: Ledger, after: Ledger) -> Bool {
  forgets_nothing(before, after)
    and keeps_rivals_apart(before, after)
    and strands_nothing(before, after)
}

// Nothing is removed or rewritten that says who has seen whose papers. An open claim or disclosure
// may be closed, but not backdated.
spec fn forgets_nothing(before: Ledger, after: Ledger) -> Bool {
  after.period == before.period
    and after.history.size >= before.history.size
    and (every at, was in before.history { continues(was, after.history[at]) })
    and (every company, others in before.rivals {
      every other in others { after.rivals.get(company) is some(kept) and kept.has(other) }
    })
    and keeps_accounts(before, after)
    and shares_no_account(before, after)
    and keeps_packets(before, after)
    and (counts_every_claim(after) or not counts_every_claim(before))
}

// History goes by an analyst's name, so an account that moved to another name would shed it.
spec fn keeps_accounts(before: Ledger, after: Ledger) -> Bool {
  every name, was in before.analysts {
    after.analysts.get(name) is some(now) and (was.uid is none or now.uid == was.uid)
  }
}

// Nor is an account given to a second name, under which its owner would have no history.
spec fn shares_no_account(before: Ledger, after: Ledger) -> Bool {
  every name, analyst in after.analysts {
    if analyst.uid is some(uid) and not has_account(before, name, uid) {
      every other, _ in after.analysts { other == name or not has_account(after, other, uid) }
    }
  }
}

// Papers are stored by their packet's name, so that name has to go on meaning the same company,
// unless it's refiled while it waits.
spec fn keeps_packets(before: Ledger, after: Ledger) -> Bool {
  every name, was in before.packets {
    after.packets.get(name) is some(now)
      and (now.company == was.company or (was.stage is :waiting and now.stage is :waiting))
      and (was.stage is :waiting | :held(_) or now.stage == was.stage)
  }
}

spec fn keeps_companies(before: Ledger, after: Ledger) -> Bool {
  every name, was in before.packets {
    after.packets.get(name) is some(now) and now.company == was.company
  }
}

// Each claim is on record, with its own dates, under the company that its packet has now. This
// isn't one of the type's claims, since those are tested on every read, and it would be slow.
spec fn counts_every_claim(ledger: Ledger) -> Bool {
  every entry in ledger.history {
    if entry.packet is some(name) and ledger.packets.get(name) is some(packet) {
      ledger.history.has(Exposure { ..entry, company: packet.company })
    }
  }
}

// It's a copy of a claim that had ended, for the company that its packet has just been refiled
// under.
spec fn is_carried_over(before: Ledger, after: Ledger, entry: Exposure) -> Bool {
  entry.closed is not none
    and entry.packet is some(name)
    and before.packets.get(name)?.company != entry.company
    and after.packets.get(name)?.company == entry.company
    and any was in before.history { entry == Exposure { ..was, company: entry.company } }
}

// For an entry that the change added.
spec fn is_new_claim(before: Ledger, after: Ledger, entry: Exposure) -> Bool {
  entry.packet is not none and not is_carried_over(before, after, entry)
}

spec fn continues(was: Exposure, now: Exposure) -> Bool {
  now == was
    or (was.closed is none
      and now.closed is some(closed)
      and closed >= was.opened
      and now == Exposure { ..was, closed })
}

// Each new claim comes a whole period after the end of its analyst's last exposure to any rival.
spec fn keeps_rivals_apart(before: Ledger, after: Ledger) -> Bool {
  every at in before.history.size..after.history.size {
    if is_new_claim(before, after, after.history[at]) {
      every earlier in 0..at { is_apart(after, after.history[earlier], after.history[at]) }
    }
  }
}

spec fn is_apart(ledger: Ledger, earlier: Exposure, later: Exposure) -> Bool {
  earlier.analyst != later.analyst
    or not (ledger.rivals.get(earlier.company) is some(others) and others.has(later.company))
    or (earlier.closed is some(closed) and later.opened - closed >= ledger.period)
}

// Each waiting packet that had a reviewer before a new claim still has one after it.
spec fn strands_nothing(before: Ledger, after: Ledger) -> Bool {
  every at in before.history.size..after.history.size {
    every _, packet in after.packets {
      if is_new_claim(before, after, after.history[at])
          and packet.stage is :waiting
          and has_reviewer(before, packet.company, after.history[at].opened) {
        has_reviewer(after, packet.company, after.history[at].opened)
      }
    }
  }
}

// A new claim or ongoing disclosure begins now, and one that's closed doesn't start its barred
// period before now. A dated disclosure's day has begun.
pub spec fn is_dated(before: Ledger, after: Ledger, now: Moment) -> Bool {
  every at, entry in after.history {
    before.history.get(at) == entry
      or (at >= before.history.size and is_carried_over(before, after, entry))
      or if entry.last_seen is none {
        (at < before.history.size or entry.opened == now) and (entry.closed else now) >= now
      } else {
        at >= before.history.size and entry.opened <= now
      }
  }
}

// Only this analyst's claims are added or closed, and nothing that's the officer's to set changes.
pub spec fn acts_only_as(analyst: Str, before: Ledger, after: Ledger) -> Bool {
  identical(after.analysts, before.analysts)
    and identical(after.rivals, before.rivals)
    and keeps_companies(before, after)
    and (every at, entry in after.history {
      (entry.analyst == analyst and entry.packet is not none) or before.history.get(at) == entry
    })
    and (every name, packet in after.packets {
      before.packets.get(name) == packet
        or any entry in after.history { entry.analyst == analyst and entry.packet == name }
    })
}
