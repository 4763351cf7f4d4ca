# Notes

## Open questions
- In data from when partners shared a counter, an earlier build could withdraw a hotel without closing
  it. Rule 1 needs those closures, so they're queued at that partner's first start under this build.
  But nothing says when a night was set, so they also cover any nights and rooms that were added after
  the withdrawal. That breaks rule 9, once, by showing dates but no values. Is it the safer mistake?

## Rules that must always hold
1. Once my backlog is empty, I have the latest values of the hotels that I sell, and every night that
   I was sent of any other is closed. Both leave out the nights that the team has forgotten. That holds
   whichever release sent them.
2. A range that's sent to me again never overwrites a newer value.
3. I'm never told to reopen a night before I've confirmed its pending price change. Getting a hotel
   back never reopens a night before I've confirmed its latest price.
4. I get closures first and then the nearest stays, and never more than I asked for.
5. An update that got OK reaches every partner that sells its hotel, even if the server crashes, apart
   from the nights that the team has forgotten.
6. Only the team changes rates, or sees or changes who sells what, and no partner can see, clear or
   hold up another's backlog. The replies to my fetches and answers, numbers included, don't depend on
   what other partners do.
7. No reopening or GRANT is accepted behind a refused update on the same connection.
8. FORGET never changes a night on or after its date, or a night that isn't past.
9. While I don't sell a hotel, nothing that the team sets there changes any reply that I get.
10. Looking something up changes nothing: every other request gets the reply that it would have got
    anyway.
11. The team's SHOW gives just the latest accepted value of each kind, for every unforgotten night
    that it asks about.
12. An unbroken run of equal waiting nights, with no others of that value within seven days, is one
    range, in whatever order it was set.

## Other rules
- A night's price, minimum stay and availability are separate, so closing a night keeps its price.
- Every `open` counts as a reopening, even if the night wasn't closed. It waits for a pending price,
  but not for a minimum stay.
- A closure that's lifted before it was sent is cut away, like any overwritten night.
- A reopening that has gone out isn't recalled when the price changes. It's held like any other if it
  has to be sent again.
- Any refused line whose first word is SET holds its connection's reopenings, and no other line does.
  That includes a partner's `ERR denied`. A reopening that's malformed or empty is still told so. A
  held GRANT gets `ERR held` even if its partner is missing or its list is full.
- A partner's GRANT behind its own denied SET gets `ERR held`, as its `open` does, and not `ERR denied`.
- SHOW lists only what the team has set, and never a withdrawal's closures or a grant's reopenings.
- A partner's SHOW gets `OK 0` for a hotel that it doesn't sell, just as for no such room.
- A partner's SHOW may list an `open` that its FETCH still holds back. That's a lookup, and not being
  told to reopen under rule 3.
- A SHOW with a bad room gets `ERR bad` even if its dates are also the wrong way round.
- SETs that arrive together are saved together, up to the first line that isn't an accepted SET. If they
  can't be saved, the first gets `ERR down` and the rest get no reply.
- Setting a value that a night already has sends it again.
- A night counts as past once the following day has ended in UTC. Past nights get ranges of their
  own, with closures first and then the earliest. The clock alone never drops them.
- FORGET leaves no mark, so a forgotten night may be SET again like one that never was. Its old price
  is no longer pending, and doesn't hold a reopening.
- Ranges that tie go in the order of their rooms' names, and then availability, price, minimum stay.
- A range is sent with its dates trimmed to its own nights, and only the weekdays that occur in it.
- A run under rule 12 is any nights that one range would hold, such as a month's weekends. The limit
  on days, past nights and held reopenings still split what's sent. A run that an earlier build stored
  in pieces may stay so until nights of its value change in that room.
- No two ranges of a batch could be sent as one, unless that would be over the partner's limit on days
  or mix past nights with others.
- A batch has 1,000 ranges at most, whatever a partner asks for.
- A rejected range is retried for as long as it's rejected. A newer value for its nights doesn't wait.
- If the clock is set back, a rejected range waits that much longer. But a FETCH that finds it over a
  day away puts it back in line at once.
- The first answer to a range is the one that counts. But any CONFIRM of a number from before the
  partner's latest batch sends the room again, even if it's a repeat. An empty batch doesn't count as
  the latest.
- Each partner's ranges are numbered 1, 2, 3 and so on, and one who is removed and comes back goes on
  from its last number. In data from when partners shared a counter, a new partner starts where that
  counter stopped, and a partner's numbers from before then all count as its own.
- Only the latest batch's rooms are kept, so a late answer is accepted for any room that has rates and
  that the partner sells, or that a withdrawal has closed for it. It gets `ERR missing` once all those
  rates or closures have been forgotten. It's the room that a late CONFIRM names that's sent again.
- Naming a hotel takes it out from under `*` for good, even if that changes nothing at the time. `*`
  isn't one of a partner's 50,000 hotels, and a hotel that's already named never gets `ERR full`.
- A room whose name begins with `/`, or whose hotel is `*`, always goes by `*`.
- A withdrawal closes the nights of all the hotel's rooms, even those that this partner was never sent,
  if by then it has been sent any range at all. If any range was sent while partners shared a counter,
  every partner in that data counts as having been sent one, whenever it was added.
- In that data, a partner whose withdrawals an earlier build may have missed is checked just once. Each
  withdrawn line of its list that has closed no room is then carried out as if it were new.
- A withdrawal's closures and a grant's reopenings count in the partner's backlog, but not toward the
  quotas on the latest values. No quota on ranges refuses a GRANT or a WITHDRAW, so in a crowded room
  one can put the backlog over REJECT's quota until the partner has confirmed some of it.
- A SET gets `ERR full` if the latest values would take over 50,000 rooms, 5,000 ranges in one room or
  1,000,000 in all. Past nights count until they're forgotten.
- A REJECT gets `ERR full` if the partner's backlog has over 10,000 ranges in that room, or 2,000,000
  in all. The range is then sent again like any that wasn't answered. That quota stops only REJECT.
- "Hold up" in rule 6 is about backlogs, replies and connections. A partner's pace isn't limited, though
  its requests delay other writes. The remedy for abuse is to remove its token.
- Wrong tokens from a public address bring `ERR later`, but never for a right one of 16 bytes or more.
- A partner may have 64 connections. One that's silent for 15 minutes is closed. Until then it counts,
  even if the other end has vanished.
