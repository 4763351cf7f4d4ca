# Hotel rate update outbox

A tour operator's contracting team changes hotel prices faster than its sales partners can take them
in. This server stands between the two, and sees that each partner ends up with the latest values.

The team sets prices, minimum stays and closures. Each applies to a *range*, which is a room's nights
between two dates, on some or all days of the week. The server keeps a *backlog* on disk for each
partner, with the ranges that the partner has yet to confirm. It cuts overwritten nights out of the
backlog, and joins neighbors with equal values. Each partner collects batches at its own pace, for just
the hotels that it sells, with closures and the nearest stays first. A night isn't reopened until the
partner has confirmed its new price.

## Try it

Build the server and start it, with one member of the team, ann, and one partner, sun. It keeps its
data in the folder `data`, which shouldn't exist yet. It also logs a few notes, which aren't shown here.

    $ stet build
    $ export TEAM_TOKENS=ann:ann-0123456789abcdef PARTNER_TOKENS=sun:sun-0123456789abcdef
    $ tmp/main --listen 127.0.0.1:7000 --data data
    listening on 127.0.0.1:7000

Clients send lines of text over TCP, so you could type the requests below into `nc 127.0.0.1 7000`.
This example needs only bash. In a second terminal, define `ask`, which sends a request on one of the
shell's connections and prints the reply.

    $ ask() {
        echo "$2" >&$1; read -r reply <&$1; echo "$reply"
        if [[ $reply =~ ^OK\ [1-9] ]]; then head -n "${reply#OK }" <&$1; fi
      }

Open connection 3, and sign in as the team. Then price March, raise its Fridays and Saturdays, open it
for sale, and close two nights of another room in August.

    $ exec 3<>/dev/tcp/127.0.0.1/7000; ask 3 'AUTH team ann-0123456789abcdef'
    OK
    $ ask 3 'SET alpina/double 2030-03-01 2030-03-31 MTWTFSS price 9000'
    OK
    $ ask 3 'SET alpina/double 2030-03-01 2030-03-31 ----FS- price 12000'
    OK
    $ ask 3 'SET alpina/double 2030-03-01 2030-03-31 MTWTFSS open'
    OK
    $ ask 3 'SET alpina/single 2030-08-05 2030-08-06 MTWTFSS closed'
    OK

Open connection 4 as the partner, and fetch up to ten ranges. Each comes with a number. The closure is
first, and the `open` isn't there yet, because it waits for the prices.

    $ exec 4<>/dev/tcp/127.0.0.1/7000; ask 4 'AUTH partner sun-0123456789abcdef'
    OK
    $ ask 4 'FETCH 10'
    OK 3
    1 alpina/single 2030-08-05 2030-08-06 MT----- closed
    2 alpina/double 2030-03-01 2030-03-30 ----FS- price 12000
    3 alpina/double 2030-03-03 2030-03-31 MTWT--S price 9000

The partner confirms each range once it has applied it. Here it rejects the higher price for an hour,
so its next batch opens only the other nights.

    $ ask 4 'CONFIRM 1 alpina/single'
    OK
    $ ask 4 'REJECT 2 alpina/double 3600'
    OK
    $ ask 4 'CONFIRM 3 alpina/double'
    OK
    $ ask 4 'FETCH 10'
    OK 1
    4 alpina/double 2030-03-03 2030-03-31 MTWT--S open
    $ ask 4 'CONFIRM 4 alpina/double'
    OK

The team can see what's left. One of sun's ranges is waiting, none is unanswered, and one is rejected.
It can also look up a room's latest values, whether or not they've been collected.

    $ ask 3 'STATUS'
    OK 1
    sun 1 0 1
    $ ask 3 'SHOW alpina/double 2030-02-27 2030-03-03'
    OK 3
    2030-03-01 price 12000 open
    2030-03-02 price 12000 open
    2030-03-03 price 9000 open

Press Ctrl-C in the first terminal to stop the server. The rest of this page describes
[the protocol](#the-protocol), [running it for real](#running-it-for-real),
[what's proved and what's tested](#whats-proved-and-whats-tested), and [the code](#the-code).

## The protocol

A request is one line of words. The reply is `OK`, `ERR word`, or `OK n` followed by n lines. A change
is on disk before it gets its reply.

| Who | Request | What it does |
|-|-|-|
| anyone | `AUTH team token` or `AUTH partner token` | Signs in. It has to be the first line. |
| team | `SET room first last weekdays value` | Queues a change for every partner that sells the room's hotel. |
| team | `FORGET date` | Drops every night before that date, in every room and every backlog. The date can't be later than yesterday in UTC. |
| team | `GRANT partner hotel` | Says that the partner sells the hotel. |
| team | `WITHDRAW partner hotel` | Says that it doesn't. |
| team | `HOTELS partner` | Lists `*` and then each hotel that has been named for the partner, in byte order, with `granted` or `withdrawn`. |
| partner | `FETCH ranges [days]` | Lists a batch of at most that many ranges, and never over 1,000, each spanning at most that many days. A line is a number and then SET's arguments. |
| partner | `CONFIRM number room` | Says that the range has been applied. |
| partner | `REJECT number room [seconds]` | Asks for its nights again after that long: 60 by default, and 86,400 at most. |
| both | `STATUS` | Lists `partner waiting sent rejected`, as counts of ranges. A partner sees only itself, and `0 0 0` is an empty backlog. |
| both | `SHOW room first last` | Lists each night that has a value, earliest first, over a span of at most 1,000 nights. A line is the date, and then whichever of `price n`, `minstay n` and `closed` or `open` the night has. |

- `room` is one word of up to 128 ASCII characters that names a hotel's room type.
- `hotel` is a room's name before the first `/`, or its whole name if it has none. `*` stands for every
  hotel that has never been named for that partner, and starts as granted. A partner can have 50,000
  named.
- `first` and `last` are nights, as YYYY-MM-DD, and both are included.
- `weekdays` is `MTWTFSS`, with a dash for each day that's left out.
- `value` is `price n` in the currency's smallest unit, `minstay n` in nights, `closed` or `open`.

A SHOW changes nothing, is never held, and holds nothing if it's refused. A value shows as soon as its
SET has got `OK`, and until it's replaced or forgotten. The reply is `OK 0` if there's nothing to list,
if there's no such room, or if a partner asks about a hotel that it doesn't sell. A span of over 1,000
nights gets `ERR bad`, and one whose `last` is before its `first` gets `ERR empty`.

Waiting nights of one room and value that one range would hold are counted and sent as one, in whatever
order they were set, if no other night within seven days of them has that value. The limit on days,
past nights and held reopenings still split what's sent. Elsewhere, ranges are joined only in pairs, so
there may be more of them than the fewest that would do.

src/refusal.stet explains most of the `ERR` words, and such a request changes nothing. There's also
`ERR long` for a line over 1,024 bytes, `ERR busy` if the server is full or the partner already has 64
connections, and `ERR down` if a change couldn't be saved. The connection is closed after those three,
`ERR unknown` or a failed sign-in. After `ERR down` or no reply, the change may or may not have been
saved.

### If you're on the team

Send a price before you reopen its nights, on the same connection.
- Once a SET has been refused, every later `open` or GRANT on that connection gets `ERR held`, whatever
  its room. Closures, prices, minimum stays and withdrawals still run. Connect again, and send the
  price and the `open`.
- To load many nights, send the SETs without waiting for each reply. Those that have arrived are saved
  together, which keeps other requests waiting for about half a second at a time. Two years of daily
  prices for 100 rooms and ten partners then take about ten seconds, in any order. A SET that's sent
  alone writes its whole room again for every partner.
- Updates count in the order that they arrive, so a SET that you send again is a new update. It goes to
  the partners again, even if its nights already had that value.
- **A closure that you lift before a partner has collected it is never sent.** If you close nights,
  change their price and reopen them, such a partner goes on selling at the old price until it takes
  the new one.
- Past nights count toward the quotas until you FORGET them, which works even after `ERR full`.
  Partners aren't told, and never get those that they had yet to collect.

### Saying who sells what

Give a new partner its list before you hand over its token. GRANT its hotels first and then WITHDRAW
`*`, so that a partner who is already selling them never loses them.
- **A WITHDRAW runs even behind a refused GRANT.** So wait for each GRANT's `OK` before you withdraw
  `*`, or a mistyped GRANT will close a hotel that the partner was meant to keep.
- When a partner stops selling a hotel, its backlog for those rooms is replaced by `closed` for every
  night that then has a value. **Those closures can name rooms that it was never sent,** with their
  dates. A partner that has never been sent any range gets no closures, except in
  [older data](#older-data).
- When it starts selling a hotel, that backlog is replaced by all the latest values. A night that a
  withdrawal closed, and that you've set neither `open` nor `closed`, is reopened for that partner once
  it has any price that's set. **A GRANT reopens such a night even if it has no price,** so set `closed`
  on the nights that mustn't go on sale.
- A partner who is removed and comes back begins with the values of the hotels that it sells, and the
  closures of those that were withdrawn.

### If you're a partner

Fetch a batch, apply it, answer each range, and then fetch again.
- A batch's ranges can be applied in any order. It's safe to repeat an answer, on any connection.
- A FETCH gives up the last batch. Whatever wasn't answered goes back in line, and comes again with
  the latest values and new numbers. So after a crash or a lost reply, just fetch.
- Don't apply a range once you've fetched a newer batch. If you do, confirm it anyway: you get
  `OK late`, and the whole room is sent again. Your numbers are your own and only rise, so you can
  also skip a range whose number is lower than one that you've applied. Don't confirm one that you skip.
- You can answer a range of your latest batch even if the team has forgotten its nights since. A late
  answer gets `ERR missing` if the whole room has been forgotten, and there's then nothing to send
  again.
- If you lose a hotel, you get its closures and nothing more. A late CONFIRM queues them again, and a
  late answer for any other room that you don't sell gets `ERR missing`.
- If you always reject a range, ask for a long delay. It comes back as urgent as it was, so with a short
  delay it can fill each of your batches and keep the others from you.
- An empty batch doesn't mean an empty backlog, since rejected ranges may still be waiting.
- Use SHOW to check your system, and not to update it. It may list values that you have yet to fetch,
  and it leaves out the closures and reopenings that come from losing or regaining a hotel.

## Running it for real

### Tokens and partners

TEAM_TOKENS and PARTNER_TOKENS are each a list of `name:token` pairs, with commas between them. Make
real tokens from 16 random bytes. If a token has a colon in it, as it will after a wrong separator, the
server exits with status 2 and changes nothing. There's no TLS, so put a tunnel or a proxy in front of
the server on a network that you don't trust.

The partners are those in PARTNER_TOKENS when the server starts. A new one begins with all the latest
values in its backlog. One that's left out loses its backlog, but keeps its list of hotels.

### Quotas

A SET gets `ERR full` if the latest values would take over 50,000 rooms, 5,000 ranges in one room or
1,000,000 in all. A REJECT gets it if the partner's backlog has over 10,000 ranges in that room, or
2,000,000 in all. That range is then sent again like any that wasn't answered.

### Memory and time

Allow 400 MB of memory for each million ranges, plus 100 MB for the server and 2 MB for each partner.
STET_MEMORY sets its limit, as in `STET_MEMORY=4000M`.
- Count the ranges of the latest values (a million at most), of every partner's backlog (two million at
  its quota), and of the closures that withdrawals have made, which are kept until they're forgotten.
- In each of those, count a room as five more ranges, and one more for every ten characters in its name
  and its partner's. Count each hotel that's named for a partner in the same way.

So 50,000 rooms with names of 12 characters and 20 ranges each count as 1.3 million. That's 620 MB, and
522 MB more for each partner with a short name that has yet to collect them.

Most of that is for FORGET, which may write every range again, and for a partner's first FETCH after
many changes. With too little memory, a request changes nothing, and gets `ERR down` or a reset.

A FORGET, a GRANT or a WITHDRAW is one change, and other changes wait for it. A FORGET takes up to about
three seconds for each million ranges, counted as above. A GRANT or a WITHDRAW that covers a million
ranges usually takes one to three seconds. It can take about five if they're crowded into a few rooms.

### Restoring a backup

After a restore from a backup, partners may have values and numbers that the server no longer has. The
server can't tell, so it doesn't correct those values, and it uses those numbers again. Tell the
partners, since one that skips low numbers would skip new ranges, and send the lost updates again.

### Older data

This build opens the data of every earlier one, but an earlier one may not open this one's.

The first release numbered all partners' ranges from one counter, and didn't record who was sent what.
If it sent any range, every partner in that data gets a withdrawal's closures, even one that you add
today. The first builds that had WITHDRAW left some of those closures out. They're queued once, at the
next start with that partner, and also cover any nights that were set after the withdrawal.

Ranges that were stored before the server joined more than two at a time may stay in pieces.

## What's proved, and what's tested

The server's main promises are proved, which means that the compiler has checked them for every order of
requests, and not just for examples. A partner whose backlog is empty has the latest values of the
hotels that it sells. A retry never carries an old value, and a night is never reopened ahead of its
price. Closures and the nearest stays go first, and only the team can change rates. Those promises
assume that a partner confirms only what it has applied, and doesn't apply a range after a newer one.

The rest is only tested. That includes surviving a crash or a failing disk, reading and writing the
protocol's text, most of what keeps partners from learning about each other, older data, and the
figures for time and memory. This section goes on to say exactly where the line is.

### Proved

**Delivery** is proved of the server's own state and commands (src/delivery.stet), starting from no
data. It covers any order of requests from anyone, and partners who come and go. A night that the team
has forgotten counts as one that was never set, sent or closed.
- Once a partner's backlog for a room is empty, it has the latest value for every night that's set, if
  it sells the hotel. If it doesn't, every night that it was sent is closed. If it has got the hotel
  back, a night that a withdrawal closed is open, unless the team has closed it.
- Every range that's sent, including a retry, has the latest value for each of its nights, or is one of
  those closures or reopenings. If a partner doesn't sell a hotel, it's sent nothing of it but closures.
- A night that has a price is reopened only when the partner already has the latest one, even if it
  has just got the hotel back. A night that has no price doesn't wait for one.

That assumes a partner who confirms only what it has applied. If it applies an old range on top of a
newer one, the first and third of these may fail until it confirms the old range.

**Each batch** is proved to be
- within the limits on the number of ranges and their span.
- in order of each range's first night, with closures first and past nights last.
- complete: a night that could be sent, in any room, is left out only if the batch is full of ranges
  that are at least as urgent. That holds even if the clock has been set back.
- joined in pairs: no two ranges could be sent as one, within the limit on days and with past nights
  apart. Joining three or more is proved to lose and add no night, but that it happens is only tested.

**Each request** is proved to do just this.
- A SET is written into the latest values and the backlog of every partner that sells its hotel, and
  changes nothing of any other partner's. Unless it can't be saved, the team's SET is refused only if
  the result would be over a quota, or as a reopening that's held. A refused SET changes nothing, even
  among others that are saved together.
- Once a SET has been refused, no `open` or GRANT is run on that connection, and nothing else causes
  such a hold. Telling whether a refused line was a SET is only tested.
- A GRANT or a WITHDRAW changes one line of one list, and replaces that partner's backlog for just the
  rooms that it starts or stops selling, as described above. Unless it's held or can't be saved, the
  team's is refused exactly when the partner is missing or the hotel would be one too many.
- A FORGET drops just the nights before its date, from the latest values, every partner's backlog and
  what withdrawals have closed. The other nights keep their values, statuses, numbers and retry times.
  A room with nothing left is removed, and the count of ranges changes by just as much as the rooms'
  own do. Unless it can't be saved, the team's FORGET is refused exactly when it would cover a night
  that isn't past.
- A partner who is new or comes back has the latest values and reopenings of the hotels that it sells
  in its backlog, and the closures of the others.
- A FETCH marks just the nights that it lists, under the partner's own next numbers, and loses no
  others. After it, every night that's still set aside as rejected is due again within a day.
- A CONFIRM clears just the nights that still have its number, and a REJECT sets just those aside. A
  late CONFIRM queues the whole room again, and a late REJECT changes nothing.
- An answer to a range of the latest batch is accepted, unless it's a REJECT that's over its quota. A
  late answer is accepted if the room still has rates, or for a hotel that the partner doesn't sell, if
  it still has a withdrawal's closures. Any other answer gets `ERR missing`.
- The counts that STATUS is written from are all 0 exactly when the backlog is empty.
- A SHOW lists just the nights of its span that have a value, earliest first, with the latest accepted
  value of each kind and nothing that's forgotten. Once it has been read as a SHOW, it's never refused
  or held, and doesn't change the saved data.

**Access** is proved too.
- A request runs as the caller that its connection signed in as, whose token was found among those of
  its own role. Reading the tokens at startup is only tested.
- Only the team changes or forgets rates, or changes or lists who sells what. A partner's request
  changes only that partner's own data.
- A partner's STATUS looks up the counts under no name but its own. That those counts never take in
  another partner's ranges is only tested.
- A partner's SHOW lists nothing of a hotel that it doesn't sell.
- The reply to a CONFIRM or a REJECT doesn't depend on other partners, or on the rates of a hotel that
  the partner doesn't sell (src/privacy.stet). One part is only tested: that the total behind REJECT's
  quota adds up just the partner's own backlog. The store keeps that total, so that a REJECT needn't
  read up to 50,000 rows, and a proof can't relate it to those rows.

### Where the proofs stop

They run from a request that has been parsed to a reply that has yet to be
written out. They don't say that a request finishes: one that runs out of memory fails, even if it's
a FETCH or a FORGET. They take the store's word for its tables and indexes, and for discarding a
refused change. Two checks run on every FETCH: that each range is still waiting as it's marked, and
that no room was picked twice. That they never stop a good FETCH is only tested.

### Only tested

Tests check each of these, and no proof does.
- That a partner's FETCH and STATUS replies don't depend on any other partner. src/commands.tests
  gives one the same requests alone and among rivals. How long a reply takes isn't compared, and
  partners share the server's time, memory and connections.
- That those replies don't depend on what the team sets in a hotel that the partner doesn't sell.
  src/commands.tests gives it the same requests with and without such updates.
- That changes survive a crash or a failing disk, that connections hand the proved code just what was
  asked for, and that startup adds and removes the right partners. src/main.tests and src/talk.tests
  run the whole server through races and faults.
- Reading and writing the protocol, the cap of 1,000 ranges, STATUS's exact counts, HOTELS's lines,
  and SHOW's lines and its limit of 1,000 nights.
- That a SHOW lists a value once its SET has got `OK`, and not before it has been saved.
- Which values share a field, which hotel a room is in, which weekday a date is, and when a retry falls
  due, since the claims use the code's own definitions of those. src/state.tests has a night-by-night
  model that doesn't.
- That SETs which arrive together get the replies and the effect that they would one by one, and what
  loading daily prices costs (test/daily.stet).
- Delivery in the first release's data, and the closures that were left out of a withdrawal there.
- The order of ranges that tie, that no two ranges in a backlog could be joined, and that a run of
  waiting nights is one range.
- That the work on a backlog grows in step with its size, and the limit on a partner's connections.
- That forgotten nights no longer count toward a partner's quota on its whole backlog.
- That the server works at its quotas and in the memory given above, by the scripts in test/ and slow/.
- That the example above runs as shown (test/readme.sh).

## The code

| In src/ | Has |
|-|-|
| nights, rates, hotels | Ranges of nights, the values that they can be given, and each room's hotel |
| backlog, joining | One room's unconfirmed changes for one partner, and how neighbors are joined |
| batch, picking, schedule | Which ranges go next, and which rooms to look in |
| lookup | A room's values night by night, for SHOW |
| state | The saved tables and the quotas |
| partners, setting, fetching, answering, forgetting, selling | What startup and each request do to those tables |
| shared_counter | What the first release's data needs |
| protocol, commands, access, refusal | Requests, who may make them, and their replies |
| talk, main | Connections and startup |
| delivery, privacy, proofs/ | Proofs, which aren't built into the server |
| helpers.tests, scenes.tests | What the tests share |

NOTES.md has the rules that must always hold. To check a change, run `stet prove --thorough` and then
`stet test --thorough --scripts`. The scripts in slow/ take minutes, so those commands leave them out.
