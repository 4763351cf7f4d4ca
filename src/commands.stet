// Carries out requests, and decides who may make each. Nothing here waits. A command edits a draft
// of the State, which is discarded if the command is refused.
import ./access { Caller }
import ./batch
import ./lookup { NightRates, Span }
import ./protocol { Command }
import ./rates { Room }
import ./refusal { Refusal }
import ./state { Numbered, State, Timing, offers_of }

pub type Reply = updated | batch(List<Numbered>) | answered(Timing)

pub spec fn is_allowed(caller: Caller, command: Command) -> Bool {
  (caller is :team) == (command is :set(_, _) | :forget(_) | :contract(_, _, _))
}

// Whether the reply and the new state are what this command calls for.
pub spec fn is_carried_out(
  after: State,
  before: State,
  caller: Caller,
  command: Command,
  reply: Reply,
  now: Moment,
) -> Bool {
  match (caller, command, reply) {
    (:team, :set(room, change), :updated) =>
      after.is_updated(before, room, change) and after.keeps_schedule(before)
    (:team, :forget(date), :updated) => batch.is_past(date - 1, now)
      and after.has_forgotten(before, date)
      and after.keeps_schedule(before)
    (:team, :contract(name, hotel, contract), :updated) => before.has_partner(name)
      and after.has_listed(before, name, hotel, contract)
      and after.has_switched(before, name)
      and after.keeps_schedule(before)
    (:partner(name), :fetch(limits), :batch(sent)) => after.is_fetched(before, name, sent, now)
      and before.is_best_batch(name, offers_of(sent), limits, now)
      and after.stays_on_schedule(before, name, now)
    (:partner(name), :confirm(number, room), :answered(timing)) => after.is_confirmed(
      before, name, number, room,
    )
      and (timing is :late) == before.is_old(name, number)
      and after.keeps_schedule(before)
    (:partner(name), :reject(number, room, delay), :answered(timing)) => after.is_rejected(
      before,
      name,
      number,
      room,
      now + delay,
    )
      and (timing is :late) == before.is_old(name, number)
      and after.keeps_schedule(before)
    else => false
  }
}

pub fn run(edit state: State, caller: Caller, command: Command, now: Moment) -> Reply {
  claim if succeeds {
    is_carried_out(state, old state, caller, command, result, now)
  }

  // A request is refused only for a quota, for a night that isn't past, for a range that wasn't
  // sent, for a partner who has no token, or for its caller's role.
  claim match (caller, command) {
    (:team, :set(room, change)) => fails == (old state).would_overflow_spec(room, change)
    (:team, :forget(date)) => succeeds == batch.is_past(date - 1, now)
    (:team, :contract(name, hotel, _)) =>
      succeeds == ((old state).has_partner(name) and not (old state).is_list_full(name, hotel))
    (:partner(_), :fetch(_)) => succeeds
    (:partner(name), :confirm(number, room)) =>
      succeeds == (old state).expects_answer(name, number, room)
    (:partner(name), :reject(number, room, _)) => succeeds
      == ((old state).expects_answer(name, number, room)
        and (old state).may_reject(name, number, room))
    else => fails
  }

  // So a refused update can't spoil those that are saved in the same change.
  claim if fails and command is :set(_, _) { identical(state, old state) }

  // Only the team changes or forgets rates or says who sells what, and that's all that it does.
  claim (fails :denied) == not is_allowed(caller, command)

  // Whatever a partner asks for, it changes only its own rows.
  claim if caller is :partner(name) { state.is_same_for_others(old state, name) }

  match (caller, command) {
    (:team, :set(room, change)) => {
      state.set(room, change)
      :updated
    }
    (:team, :forget(date)) => {
      state.forget(date, now)
      :updated
    }
    (:team, :contract(name, hotel, contract)) => {
      state.set_contract(name, hotel, contract)
      :updated
    }
    (:partner(name), :fetch(limits)) => :batch(state.fetch(name, limits, now))
    (:partner(name), :confirm(number, room)) => :answered(state.confirm(name, number, room))
    (:partner(name), :reject(number, room, delay)) =>
      :answered(state.reject(name, number, room, now + delay))
    (:team, :fetch(_) | :confirm(_, _) | :reject(_, _, _))
      | (:partner(_), :set(_, _) | :forget(_) | :contract(_, _, _)) => fail Refusal.denied
  }
}

pub fn Reply.text(self) -> Text {
  match self {
    :updated | :answered(:in_time) => "OK"
    :answered(:late) => "OK late"
    :batch(ranges) => listing(ranges.map(sent => protocol.range_line(sent.number, sent.offer)))
  }
}

// The team sees every partner's backlog, and a partner sees only its own.
pub fn status(state: State, caller: Caller) -> Text {
  claim before State.counts(partner: name) { caller is :team or caller == :partner(name) }

  partners: List<Text> = match caller {
    :team => state.partner_names()
    :partner(name) => [name]
  }

  listing(partners.map(partner => status_line(state, partner)))
}

fn status_line(state: State, partner: Str) -> Text {
  counts = state.counts(partner)
  "{partner} {counts.waiting} {counts.sent} {counts.rejected}"
}

// Only the team sees who sells what.
pub fn hotel_list(state: State, caller: Caller, partner: Text) -> Text {
  claim (fails :denied) == (caller is not :team)

  if caller is not :team { fail Refusal.denied }
  listing(state.hotel_list(partner).map(((hotel, contract)) => "{hotel} {contract.name}"))
}

pub fn show(state: State, caller: Caller, room: Room, span: Span) -> Text {
  listing(visible_rates(state, caller, room, span).map(protocol.night_line))
}

// To a partner, a room of a hotel that it doesn't sell is like one that doesn't exist.
pub fn visible_rates(state: State, caller: Caller, room: Room, span: Span) -> List<NightRates> {
  claim if caller is :partner(name) and not state.sells_spec(name, room) {
    result.is_empty()
  } else {
    lookup.is_listing(result, state.calendar(room), span)
  }

  if caller is :partner(name) and not state.sells(name, room) { return [] }
  state.latest_rates(room, span)
}

fn listing(lines: [Text]) -> Text {
  var reply = "OK {lines.size}"
  for line in lines { reply.add("\n{line}") }
  reply
}
