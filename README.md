# Hotel rate update outbox

A TCP server between a tour operator's contracting team and its sales partners. The team sets
prices, minimum stays and closures over ranges of nights. The server keeps a backlog on disk for each
partner, cuts overwritten nights out of it and joins neighbors with equal values. Each partner
collects batches at its own pace, with closures and the nearest stays first.

## Running it

    stet build
    TEAM_TOKENS=ann:ann-0123456789abcdef PARTNER_TOKENS=sun:sun-0123456789abcdef \
      tmp/main --listen 127.0.0.1:7000 --data data

Each variable is a list of `name:token` pairs, with commas between them. Make real tokens from 16
random bytes. The partners are those in PARTNER_TOKENS when the server starts: a new one begins with
all the latest values in its backlog, and one that's left out loses its backlog. There's no TLS, so
put a tunnel or a proxy in front of it on a network that you don't trust.

The team prices March, raises its weekends, and closes two nights in August. `>` is what's sent.

    > AUTH team ann-0123456789abcdef
    OK
    > SET alpina/double 2030-03-01 2030-03-31 MTWTFSS price 9000
    OK
    > SET alpina/double 2030-03-01 2030-03-31 ----FS- price 12000
    OK
    > SET alpina/double 2030-03-01 2030-03-31 MTWTFSS open
    OK
    > SET alpina/single 2030-08-05 2030-08-06 MTWTFSS closed
    OK

On its own connection, the partner gets the closure first. It rejects the weekend price, so only the
other nights are reopened.

    > AUTH partner sun-0123456789abcdef
    OK
    > FETCH 10
    OK 3
    1 alpina/single 2030-08-05 2030-08-06 MT----- closed
    2 alpina/double 2030-03-01 2030-03-30 ----FS- price 12000
    3 alpina/double 2030-03-03 2030-03-31 MTWT--S price 9000
    > CONFIRM 1 alpina/single
    OK
    > REJECT 2 alpina/double
    OK
    > CONFIRM 3 alpina/double
    OK
    > FETCH 10
    OK 1
    4 alpina/double 2030-03-03 2030-03-31 MTWT--S open
    > STATUS
    OK 1
    sun 1 1 1

## The protocol

A request is one line of words. The reply is `OK`, `ERR word`, or `OK n` followed by n lines. A change
is on disk before it gets its reply.

| Who | Request | What it does |
|-|-|-|
| anyone | `AUTH team token` or `AUTH partner token` | Signs in. It has to be the first line. |
| team | `SET room first last weekdays value` | Queues a change for every partner. |
| partner | `FETCH ranges [days]` | Lists a batch of at most that many ranges, each spanning at most that many days. A line is a number and then SET's arguments. |
| partner | `CONFIRM number room` | Says that the range has been applied. |
| partner | `REJECT number room [seconds]` | Asks for its nights again after that long: 60 by default, and 86,400 at most. |
| both | `STATUS` | Lists `partner waiting sent rejected`, as counts of ranges. A partner sees only itself, and `0 0 0` is an empty backlog. |

- `room` is one word of up to 128 ASCII characters that names a hotel's room type.
- `first` and `last` are nights, as YYYY-MM-DD, and both are included.
- `weekdays` is `MTWTFSS`, with a dash for each day that's left out.
- `value` is `price n` in the currency's smallest unit, `minstay n` in nights, `closed` or `open`.

src/refusal.stet explains most of the `ERR` words, and such a request changes nothing. There's also
`ERR long` for a line over 1,024 bytes, `ERR busy` for too many connections, and `ERR down` if a change
couldn't be saved. The connection is closed after those three, `ERR unknown` or a failed sign-in.
After `ERR down` or no reply, the change may or may not have been saved.

**If you're on the team,** send a price and wait for its `OK` before you reopen its nights. Updates
count in the order that they arrive, so a SET that you send again is a new update.

**If you're a partner,** fetch, apply, answer each range, and then fetch again.
- A batch's ranges can be applied in any order. It's safe to repeat an answer, on any connection.
- A FETCH gives up the last batch. Whatever wasn't answered goes back in line, and comes again with
  the latest values and new numbers. So after a crash or a lost reply, just fetch.
- Don't apply a range once you've fetched a newer batch. If you do, confirm it anyway: you get
  `OK late`, and the whole room is sent again. Your numbers are your own and only rise, so you can
  also skip a range whose number is lower than one that you've applied.
- An empty batch doesn't mean an empty backlog, since rejected ranges may still be waiting.

## What's proved, and what's tested

Proved for a room's backlog, over any order of updates, sends, answers and retries, and for a partner
who confirms only what it has applied (src/delivery.stet). If a partner applies an old range on top of
a newer one, the first and third hold again from when it confirms that range.
- Once the backlog is empty, the partner has the latest value for every night.
- Every range that's sent, including a retry, has the latest value for each of its nights.
- A reopening is sent only when the partner already has the latest price of each of its nights.

That proof calls the real backlog code in the way that the server does. That the server does call it
that way is only tested. The last two rest on a check of each range just before it's sent, which runs
on every call. The check is proved to let no wrong range through, and tested to let the right ones.

Also proved:
- Cutting and joining ranges never adds or loses a night.
- An accepted update is written into every partner's backlog for that room.
- A fetch, a confirmation or a rejection changes no other partner's backlog, and none of the team's values.
- The ranges picked for a batch are within the limits on their number and span.

Only tested: the order of a batch, that every neighbor is joined and every ready night is sent, retry
delays, telling a late answer from a timely one, reading and writing the protocol, sign-in and
permissions, the quotas, and that changes survive a crash or a failing disk. src/state.tests compares
the server's state with a night-by-night model, and src/main.tests runs the whole server through
races and faults. test/run.stet and slow/largest.stet run the built program at its quotas.

## The code

| In src/ | Has |
|-|-|
| nights, rates | Ranges of nights, and the values that they can be given |
| backlog | One room's unconfirmed changes for one partner |
| batch, schedule | Which ranges go next, and which rooms to look in |
| state | The saved tables and the quotas |
| protocol, commands, access, refusal | Requests, who may make them, and their replies |
| talk, main | Connections and startup |
