# Reviews

## 2027-01-07, of 84fdd17

Two bugs were found. Neither loses data or gives a partner a wrong value.

**Tried on the built server, and found right:**
- 154 random runs of 500 steps against a night-by-night model of my own, with every request, past
  nights, odd room and partner names, restarts, and partners who come and go.
- 60 kills and stops while three team connections and two partners were busy. No update that got `OK`
  was lost, no price went backwards, and both partners ended with what SHOW lists.
- The edges of dates, numbers and line length, text that isn't ASCII, a line cut short, half-closed
  pipelines, wrong tokens and roles, 3,000 silent strangers and a partner that doesn't read.
- A second server on the same data, a linked folder, and a damaged, emptied or missing log.
- A million ranges, as 1,000 rooms with 10 partners and as 50,000 rooms with up to 60. With memory to
  spare, no FETCH that was timed took over a second, and FORGET kept to README.md's time.

### Bugs

**1. With the memory that README.md says to allow, FORGET fails, and so can FETCH.**
- Input: start with `PARTNER_TOKENS={}`. For each r from 0 to 49,999 and each i from 0 to 19, send
  `SET h{r/5}/r{r} first last MTWTFSS price {9000+i}`, for the seven nights from 2026-12-01 plus i
  weeks. Start again with four partners and `STET_MEMORY=1000M`, which is 200 MB for each of the five
  million ranges. Each partner sends `FETCH 1000`, and then the team sends `FORGET 2027-01-06`.
- Right: `OK`. README.md says to allow about 200 MB for each million, that most of that is for FORGET,
  and that FORGET works even after `ERR full`.
- Seen: the connection is reset and nothing is dropped, on a second try and after a restart too. The
  log has `task stopped: Memory`. Meanwhile `SET h0/r0 2028-01-01 2028-01-01 MTWTFSS closed` still gets
  `ERR full`.
- It's the same with 0, 1, 2 or 10 partners. With 4 or 10 it still failed at 275 MB for each million,
  and worked at 300. A FORGET of fewer nights sometimes fits, but with two partners who had fetched
  and 600M, even `FORGET 2026-12-02` was reset.
- With one partner and 400M, its first `FETCH 1000` was reset three times running. `FETCH 1` worked.
  README.md doesn't say that a FETCH can fail in this way.

**2. Neighbors with equal values can stay unjoined, depending on the order that they're set in.**
- Input: from no data, these close every night from March 1 to 21. A partner then fetches.

      SET j 2030-03-17 2030-03-21 MTWTFSS closed
      SET j 2030-03-10 2030-03-14 MTWTFSS closed
      SET j 2030-03-05 2030-03-07 MTWTFSS closed
      SET j 2030-03-01 2030-03-04 MTWTFSS closed
      SET j 2030-03-15 2030-03-16 MTWTFSS closed
      SET j 2030-03-08 2030-03-09 MTWTFSS closed

- Right: one range, `j 2030-03-01 2030-03-21 MTWTFSS closed`. SPEC.md says that the server joins
  neighbors with equal values.
- Seen: STATUS counts 3, and these are sent. So a partner that takes one range at a time closes March
  8 and 9 before March 5 to 7, and needs three batches where one would do.

      j 2030-03-01 2030-03-09 M---FSS closed
      j 2030-03-05 2030-03-21 MTWT--S closed
      j 2030-03-15 2030-03-16 ----FS- closed

- Closing 365 nights one at a time, in random order, gave 13 to 43 ranges in 20 tries. The values are
  right, and NOTES.md's weaker rule holds, since no two of the ranges could be sent as one.

### For the owner to decide
Each of these was seen. The first five follow README.md or NOTES.md, but could hurt someone.
1. **A GRANT can open nights that the team never opened or priced.** After `SET b/d … minstay 2`,
   `WITHDRAW sun b` and `GRANT sun b`, sun is sent `open`, though the nights have no price. A season
   that has prices but hasn't been released is opened in the same way. Should it be?
2. **A closure that's lifted before it's collected is never sent.** After `closed`, `price 120` and
   `open`, sun gets just the price and the `open`, and sells at the old price until then. Should the
   closure stand while that price is pending?
3. **A withdrawal gives away rooms that the partner was never sent.** After `SET secret/suite …` and
   `WITHDRAW sun *`, sun gets `closed` for `secret/suite`, with its dates. Should it get only its own?
4. **A refused GRANT doesn't hold the WITHDRAW behind it.** `GRANT sun a/d` gets `ERR bad`, and then
   `WITHDRAW sun *` closes hotel a, which sun was meant to keep. Should it be held, as an `open` is?
5. **A partner's SHOW lists `price 120 open` before it has confirmed that price.** One that updates its
   system from SHOW gets around the hold. This is also an open question in NOTES.md.
6. **The store doesn't catch all tampering with its files.** A log that was cut in half after a kill
   opened with 34 of 50 updates, and only a line in the server's log. After a clean stop, it's refused.
   A SET sent just as the data folder was swapped for a copy got `OK`, and wasn't in the copy. From
   half a second later, it got `ERR down`. Both are the server library's ways.

## 2027-01-07, a second look, of e6c68d1

Two more bugs were found. The first gives a wrong answer, but only in data from the first release.
The code hasn't changed since the review above, so its findings stand, and weren't tried again.

**Tried on the built server, and found right:**
- 40 random runs that began on a build of 0d3e653, 94bf0d7 or f768102 and were upgraded to this one,
  with kills, open batches, and partners who come and go. Numbers only rose, no night was reopened
  before its price, and every partner ended with the latest values.
- Going back to those builds. They refuse data that this build created, or that has a withdrawal. They
  do open their own data after a SET, a FETCH and a CONFIRM here, though README.md says that they
  won't. No harm was seen.
- The server's clock a year ahead and then put right, with and without a restart, and an hour behind,
  a day ahead and in 1969. Order, retries and FORGET's limit all followed it.
- Six hand-overs by `STET_TAKE_OVER` under load, with a change of partners, and a log that couldn't
  grow and then could. No update that got `OK` was lost, and the one that got `ERR down` didn't show.
- The timeouts of 30 seconds and 15 minutes in real time, with all 64 of a partner's connections in
  use, and 64 connections that flood SHOW and don't read.
- A room of 5,000 ranges withdrawn, granted and drained, 150,000 ranges in 50,000 rooms with 20
  partners in the memory that README.md gives, and FORGET of a million ranges with 40 partners.

### Bugs

**1. A withdrawal closes nothing for a partner who was removed before the upgrade and comes back.**
- Input: on a build of 0d3e653, where partners share a counter, start with sun and sea. The team sends
  these, and sun fetches and confirms both.

      SET a/d 2030-03-01 2030-03-31 MTWTFSS price 9000
      SET a/d 2030-03-01 2030-03-31 MTWTFSS open

  Start that build once with only sea. Then start this build with sun and sea. Before sun fetches, the
  team sends `WITHDRAW sun a`, as README.md says to do before handing over a token.
- Right: sun's FETCH lists `a/d 2030-03-01 2030-03-31 MTWTFSS closed`. By rule 1 in NOTES.md, once its
  backlog is empty, every night that it was sent of a hotel that it doesn't sell is closed.
- Seen: the WITHDRAW gets `OK`, FETCH gets `OK 0` and STATUS lists `sun 0 0 0`. So sun still has March
  open at 9000, and is never told. A second WITHDRAW doesn't help.
- The closure is sent if sun was never removed, or if the older build is 94bf0d7 or f768102.

**2. Pricing rooms night by night takes minutes, and writes gigabytes.**
- Input: start from no data with ten partners, who don't fetch. On one connection, without waiting for
  replies, send `SET h{r/5}/r{r} night night MTWTFSS price {9000+n}` for each r from 0 to 99 and each
  n from 0 to 729, where the night is 2027-02-01 plus n days. That's two years of daily prices for 100
  rooms, and under a sixth of any quota. Then send them all again with `price {19000+n}`.
- Right: about half a minute each time. The same 73,000 SETs, as 10 nights in each of 7,300 rooms, took
  27 and then 35 seconds, and wrote 0.5 and 0.7 GB. README.md warns of no such cost for a SET.
- Seen: 169 seconds and 13 GB written, and then 282 seconds and 25 GB, which is 350 KB for each night's
  price. The data folder was 130 MB after the first round. With 30 partners, changing one night's
  price in such a room took 12 ms and wrote 1 MB. Every reply was `OK`.

### For the owner to decide
Each of these was seen.
1. **Ranges that a partner always rejects can keep it from getting any others.** With closures for
   `unmapped/d` on March 1 and `alpina/d` on March 5, sun sent `FETCH 1` every 61 seconds and rejected
   the first each time. It got that one in all three rounds, and never alpina's. That follows the rules
   on order and retries, and a longer delay or a second FETCH avoids it. Should a retry go behind
   ranges that have yet to be sent?
2. **After a restore from a backup, partners keep values that the server no longer has.** Sun had
   confirmed price 5000, up to number 32. On an earlier copy of the folder, SHOW listed 9000 and STATUS
   `sun 0 0 0`. The next closure came as number 2, which README.md lets a partner skip. README.md says
   nothing of restoring. Should it, or should there be a way to resend everything under higher numbers?
3. **A wrong separator in PARTNER_TOKENS removes partners, and the server still starts.** With
   `sun:TOKEN sea:TOKEN` or `sun:TOKEN;sea:TOKEN`, all that follows `sun:` is taken as sun's token. So
   sun is denied, and sea is removed with its backlog. Should such a token be refused?
4. **A SHOW whose room isn't valid UTF-8 gets `ERR unknown`, which closes the connection.** That's so
   for `café/d` in Latin-1, while in UTF-8 it gets `ERR bad`. The ticket gives `ERR bad` for a room that
   SET wouldn't take. Should it be that in both cases?
