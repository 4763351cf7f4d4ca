// Proves that the reply to a partner's answer says nothing of any other partner, or of a hotel that
// it doesn't sell. None of this is built into the server.
import ./commands { Reply }
import ./protocol { Command }
import ./rates { Room }
import ./refusal { Refusal }
import ./state { State }

type Outcome = replied(Reply) | refused(Refusal)

fn outcome(edit state: State, partner: Text, command: Command, now: Moment) -> Outcome {
  reply = commands.run(edit state, :partner(partner), command, now) catch refusal {
    return :refused(refusal)
  }

  :replied(reply)
}

// Whether two servers have the same rooms in the hotels that this partner sells, and the same rows
// and index total under its name. Their other partners and hotels may be any, with any history. The
// total follows from the rows, but the store doesn't promise that in terms that a proof can use.
spec fn look_alike(one: State, other: State, partner: Text) -> Bool {
  (every room: Room {
    one.sells_spec(partner, room) == other.sells_spec(partner, room)
      and (if one.sells_spec(partner, room) { one.has_room(room) == other.has_room(room) })
      and one.has_closed_room(partner, room) == other.has_closed_room(partner, room)
      and one.pending(partner, room) == other.pending(partner, room)
  })
    and one.backlog_size_spec(partner) == other.backlog_size_spec(partner)
    and every number: Int, room: Room {
      one.is_old(partner, number) == other.is_old(partner, number)
        and one.is_current(partner, number, room) == other.is_current(partner, number, room)
    }
}

// A CONFIRM or a REJECT gets the same reply or refusal from both. The same is only tested of a
// FETCH (commands.tests), whose proof would need the order in which an index gives rows that tie.
pub fn answers_keep_secrets(
  edit one: State,
  edit other: State,
  partner: Text,
  command: Command,
  now: Moment,
) -> Bool fails nothing {
  proved require look_alike(one, other, partner)
  claim result

  command is :fetch(_)
    or outcome(edit one, partner, command, now) == outcome(edit other, partner, command, now)
}
