# Notes

## Open questions
None.

## Rules that must always hold
1. Once my backlog is empty, I have the latest value for every room and night that the team hasn't
   forgotten.
2. A range that's sent to me again never overwrites a newer value.
3. I'm never told to reopen a night before I've confirmed its pending price change.
4. I get closures first and then the nearest stays, and never more than I asked for.
5. An update that got OK reaches every partner, even if the server crashes, apart from the nights
   that the team has forgotten.
6. Only the team changes rates, and no partner can see, clear or hold up another's backlog. The
   replies to my fetches and answers, numbers included, don't depend on what other partners do.
7. No reopening is accepted behind a refused update on the same connection.
8. FORGET never changes a night on or after its date, or a night that isn't past.

## Other rules
- A night's price, minimum stay and availability are separate, so closing a night keeps its price.
- Every `open` counts as a reopening, even if the night wasn't closed. It waits for a pending price,
  but not for a minimum stay.
- A closure that's lifted before it was sent is cut away, like any overwritten night.
- A reopening that has gone out isn't recalled when the price changes. It's held like any other if it
  has to be sent again.
- Any refused line whose first word is SET holds its connection's reopenings, and no other line does.
  That includes a partner's `ERR denied`. A reopening that's malformed or empty is still told so.
- Setting a value that a night already has sends it again.
- A night counts as past once the following day has ended in UTC. Past nights get ranges of their
  own, with closures first and then the earliest. The clock alone never drops them.
- FORGET leaves no mark, so a forgotten night may be SET again like one that never was. Its old price
  is no longer pending, and doesn't hold a reopening.
- Ranges that tie go in the order of their rooms' names, and then availability, price, minimum stay.
- A range is sent with its dates trimmed to its own nights, and only the weekdays that occur in it.
- No two ranges of a batch could be sent as one, unless that would be over the partner's limit on days
  or mix past nights with others.
- A batch has 1,000 ranges at most, whatever a partner asks for.
- A rejected range is retried for as long as it's rejected. A newer value for its nights doesn't wait.
- If the clock is set back, a rejected range waits that much longer. But a FETCH that finds it over a
  day away puts it back in line at once.
- The first answer to a range is the one that counts. But any CONFIRM of a number from before the
  partner's latest batch sends the room again, even if it's a repeat. An empty batch doesn't count as
  the latest.
- Each partner's ranges are numbered 1, 2, 3 and so on, and one who is removed and comes back goes on
  from its last number. In data from when partners shared a counter, a new partner starts where that
  counter stopped, and a partner's numbers from before then all count as its own.
- Only the latest batch's rooms are kept, so a late answer is accepted for any room that has rates, and
  gets `ERR missing` if the whole room has been forgotten. It's the room that a late CONFIRM names
  that's sent again.
- A SET gets `ERR full` if the latest values would take over 50,000 rooms, 5,000 ranges in one room or
  1,000,000 in all. Past nights count until they're forgotten.
- A REJECT gets `ERR full` if the partner's backlog has over 10,000 ranges in that room, or 2,000,000
  in all. The range is then sent again like any that wasn't answered. That quota stops only REJECT.
- "Hold up" in rule 6 is about backlogs, replies and connections. A partner's pace isn't limited, though
  its requests delay other writes. The remedy for abuse is to remove its token.
- Wrong tokens from a public address bring `ERR later`, but never for a right one of 16 bytes or more.
- A partner may have 64 connections. One that's silent for 15 minutes is closed. Until then it counts,
  even if the other end has vanished.
