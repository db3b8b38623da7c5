// The reasons that the desk turns a request down. A refusal changes nothing.

pub type Refusal =
  | unknown_company(Text)
  | company_exists(Text)
  | own_rival(Text)
  | unknown_analyst(Text)
  | analyst_exists(Text)
  | account_taken(uid: Int, analyst: Text)
  | packet_exists(Text)

pub fn Refusal.message(self) -> Text {
  match self {
    :unknown_company(company) => "there is no company named {company}"
    :company_exists(company) => "there is already a company named {company}"
    :own_rival(company) => "{company} can't be its own rival"
    :unknown_analyst(analyst) => "there is no analyst named {analyst}"
    :analyst_exists(analyst) => "{analyst} is already enrolled"
    :account_taken(uid, analyst) => "user ID {uid} belongs to {analyst}"
    :packet_exists(packet) => "there is already a packet named {packet}"
  }
}
