# Notes

## Rules that must always hold
1. Once my backlog is empty, I have the latest values of the hotels that I sell, and every night that
   I was sent of any other is closed. Both leave out the nights that the team has forgotten. That holds
   whichever release sent them.
2. A range that's sent to me again never overwrites a newer value.
3. I'm never told to reopen a night before I've confirmed its pending price change. Getting a hotel
   back never reopens a night before I've confirmed its latest price.
4. I get closures first and then the nearest stays, and never more than I asked for.
5. An update that got OK reaches every partner that sells its hotel, even if the server crashes, apart
   from the nights that the team has forgotten.
6. Only the team changes rates, or sees or changes who sells what, and no partner can see, clear or
   hold up another's backlog. The replies to my fetches and answers, numbers included, don't depend on
   what other partners do.
7. No reopening or GRANT is accepted behind a refused update on the same connection.
8. FORGET never changes a night on or after its date, or a night that isn't past.
9. While I don't sell a hotel, nothing that the team sets there changes any reply that I get. The one
   exception is the one-time closures for a missed withdrawal (see "Data from the shared counter").
   That data can't say when a night was set, so they also show me the dates, but no values, of nights
   and rooms that were added after the withdrawal. Rule 1 needs them, and they're the safer mistake.
10. Looking something up changes nothing: every other request gets the reply that it would have got
    anyway.
11. The team's SHOW gives just the latest accepted value of each kind, for every unforgotten night
    that it asks about.
12. Equal waiting nights that one range would hold, such as a month's weekends, are one range in
    whatever order they were set, if no others of that value are within seven days. The limit on days,
    past nights and held reopenings still split what's sent. No two ranges of a batch could be sent as
    one, unless that would be over the limit on days or mix past nights with others. Nights that were
    stored in pieces before this rule may stay so until nights of their value change in that room.

## Other rules

### Values and reopenings
- A night's price, minimum stay and availability are separate, so closing a night keeps its price.
- Every `open` counts as a reopening, even if the night wasn't closed. It waits for a pending price,
  but not for a minimum stay. One that has gone out isn't recalled when the price changes, but it waits
  like any other if it has to be sent again.
- A night counts as past once the following day has ended in UTC. Past nights get ranges of their
  own, with closures first and then the earliest.
- FORGET leaves no mark, so a forgotten night may be SET again like one that never was. Its old price
  is no longer pending, and doesn't hold a reopening.

### Refusals
- Any refused line whose first word is SET starts its connection's hold, even a partner's, and no other
  line does. `ERR args`, `ERR bad` and `ERR empty` come before `ERR held`, and it comes before
  `ERR denied`, `ERR missing` and `ERR full`.
- A line that isn't valid UTF-8 gets `ERR unknown`, whatever its first word.
- SETs that arrive together are saved together, up to the first line that isn't an accepted SET. If they
  can't be saved, the first gets `ERR down` and the rest get no reply.
- A SHOW with a bad room gets `ERR bad` even if its dates are also the wrong way round.

### Batches and answers
- Ranges that tie go in the order of their rooms' names, and then availability, price, minimum stay.
- A range is sent with its dates trimmed to its own nights, and only the weekdays that occur in it.
- Each partner's ranges are numbered 1, 2, 3 and so on, and one who is removed and comes back goes on
  from its last number.
- A rejected range is retried for as long as it's rejected. A newer value for its nights doesn't wait.
  If the clock is set back, the range waits that much longer, but a FETCH that finds it over a day away
  puts it back in line at once.
- The first answer to a range is the one that counts, unless the answer is late: its number is from
  before the partner's latest batch that wasn't empty. A late answer may name any room that has rates
  and that the partner sells, or that a withdrawal has closed for it, and gets `ERR missing` once all
  of those are forgotten. A late CONFIRM sends the room that it names again, even if it's a repeat.
- A partner's SHOW may list an `open` that its FETCH still holds back. That's a lookup, and not being
  told to reopen under rule 3.

### Who sells what
- Naming a hotel takes it out from under `*` for good, even if that changes nothing at the time. `*`
  isn't one of a partner's 50,000 hotels, and a hotel that's already named never gets `ERR full`.
- A room whose name begins with `/`, or whose hotel is `*`, always goes by `*`.
- A withdrawal's closures and a grant's reopenings count in the partner's backlog, but not toward the
  quotas on the latest values. No quota on ranges refuses a GRANT or a WITHDRAW, so in a crowded room
  one can put the backlog over REJECT's quota until the partner has confirmed some of it.

### Connections
- "Hold up" in rule 6 is about backlogs, replies and connections. A partner's pace isn't limited, though
  its requests delay other writes. The remedy for abuse is to remove its token.
- Wrong tokens from a public address bring `ERR later`, but never for a right one of 16 bytes or more.
- A connection that's silent for 15 minutes is closed. Until then it counts toward its partner's 64,
  even if the other end has vanished.

### Data from the shared counter
- The first release numbered all partners' ranges from one counter. In its data, a new partner starts
  where that counter stopped, and a partner's numbers from before then all count as its own. A partner
  whose withdrawal may have closed nothing is checked once, at its next start: each withdrawn line of
  its list that has closed no room is then carried out as if it were new.
