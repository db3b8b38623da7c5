// What an analyst can ask of the desk, and how it answers.
import json { Json }
import ./desk { Desk, Papers }
import ./ledger { Outcome, acts_only_as }
import ./names { Name }
import ./reports
import ./staffing { Staffing }

// A claim that names no packet leaves the choice to the desk.
pub type Request = claim_packet(Name?) | fetch(Name) | close(Name, Outcome) | history

pub Request is Json

pub type Answer = text(Text) | papers(Papers)

pub fn answer(opened: Desk, analyst: Name, request: Request) -> Answer {
  // Whatever she asks, only her own claims change, and she's shown only her own papers and history.
  claim before desk.save(_, saved) {
    last desk.load returned loaded and acts_only_as(analyst, loaded, saved)
  }

  claim before desk.hand_out(_, reader, _) { reader == analyst }
  claim before reports.history(_, reader, _) { reader == analyst }

  match request {
    :claim_packet(wanted) => :papers(desk.hand_out(opened, analyst, (edit ledger, now) => {
      packet = wanted else Staffing(ledger, now).best_packet(analyst)
      ledger.claim_packet(analyst, packet, now)
      packet
    }))
    :fetch(packet) => :papers(desk.hand_out(opened, analyst, (edit _, _) => packet))
    :close(packet, outcome) => {
      desk.change(opened, (edit ledger, now) => ledger.close_claim(analyst, packet, outcome, now))
      :text("")
    }
    :history => :text(reports.history(desk.look(opened), analyst, Clock.now()))
  }
}
