// The officer's commands for companies, analysts and the queue of packets.
part of ledger

pub fn Ledger.add_company(edit self, company: Name) {
  if @has_company(company) { fail Refusal.company_exists(company) }
  @rivals[company] = Set()
}

// Declaring a rivalry again changes nothing.
pub fn Ledger.declare_rivals(edit self, first: Name, second: Name) {
  claim if succeeds { @are_rivals(first, second) and @are_rivals(second, first) }

  if first == second { fail Refusal.own_rival(first) }
  @check_company(first)
  @check_company(second)
  _ = @rivals[first].add(second)
  _ = @rivals[second].add(first)
}

// An account belongs to one analyst for good, so nobody can shed her history by taking a new name.
// For the same reason, enrolling a known name is how she comes back, or gets her first account.
pub fn Ledger.enroll(edit self, name: Name, uid: UserId?) {
  if uid is some(id) and @analyst_with_uid(id) is some(owner) and owner != name {
    fail Refusal.account_taken(id, owner)
  }

  known = @analysts.get(name)
  account = known?.uid else uid
  if uid is not none and uid != account { fail Refusal.other_account(name) }
  enrolled = Analyst { uid: account, is_retired: false }
  if known == enrolled { fail Refusal.analyst_exists(name) }
  @analysts[name] = enrolled
}

// Someone who has left mustn't go on counting as a packet's last reviewer.
pub fn Ledger.retire(edit self, name: Name) {
  for entry in @history {
    if entry.analyst == name and entry.closed is none and entry.packet is some(packet) {
      fail Refusal.still_holding(name, packet)
    }
  }

  edit analyst = @analysts.get(name) else fail Refusal.unknown_analyst(name)
  analyst.is_retired = true
}

pub fn Ledger.add_packet(edit self, name: Name, company: Name) {
  if @packets.has(name) { fail Refusal.packet_exists(name) }
  @check_company(company)
  @packets[name] = Packet { company, stage: :waiting }
}

// Takes a waiting packet out of the queue for good.
pub fn Ledger.withdraw(edit self, name: Name) {
  edit packet = @packets.get(name) else fail Refusal.unknown_packet(name)
  if packet.stage is not :waiting { fail Refusal.not_waiting(name) }
  packet.stage = :withdrawn
}
