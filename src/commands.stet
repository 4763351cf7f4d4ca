// Carries out requests, and decides who may make each. Nothing here waits. A command edits a draft
// of the State, which is discarded if the command is refused.
import ./access { Caller }
import ./protocol { Command }
import ./refusal { Refusal }
import ./state { State, Timing }

// Returns the reply.
pub fn run(edit state: State, caller: Caller, command: Command, now: Moment) -> Text {
  match (caller, command) {
    (:team, :set(room, change)) => {
      state.set(room, change)
      "OK"
    }
    (:partner(name), :fetch(limits)) => listing(
      state.fetch(name, limits, now).map(sent => protocol.range_line(sent.number, sent.offer))
    )
    (:partner(name), :confirm(number, room)) => answer_reply(state.confirm(name, number, room))
    (:partner(name), :reject(number, room, delay)) =>
      answer_reply(state.reject(name, number, room, now + delay))
    (:team, :fetch(_) | :confirm(_, _) | :reject(_, _, _)) | (:partner(_), :set(_, _)) =>
      fail Refusal.denied
  }
}

table answer_reply(timing: Timing) -> Str {
  :in_time => "OK"
  :late    => "OK late"
}

// The team sees every partner's backlog, and a partner sees only its own.
pub fn status(state: State, caller: Caller) -> Text {
  partners: List<Text> = match caller {
    :team => state.partner_names()
    :partner(name) => [name]
  }

  listing(partners.map(partner => status_line(state, partner)))
}

fn status_line(state: State, partner: Str) -> Text {
  var waiting = 0, sent = 0, rejected = 0
  for row in state.backlogs_of(partner) {
    for entry in row.value().backlog.entries {
      match entry.status {
        :waiting => waiting += 1
        :sent(_) => sent += 1
        :rejected(_) => rejected += 1
      }
    }
  }

  "{partner} {waiting} {sent} {rejected}"
}

fn listing(lines: [Text]) -> Text {
  var reply = "OK {lines.size}"
  for line in lines { reply.add("\n{line}") }
  reply
}
