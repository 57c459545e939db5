# Radio Message Relay Board

An HTTP service where amateur radio operators claim messages to carry one hop onward. Net managers
enter weekly schedules and cancel meetings. Operators list the nets they attend and on which days, when
they'll be away, and the towns they deliver to. The board finds each message's earliest route and offers
its next hop to whoever holds it. The receiver confirms with the word count they copied, a missed net
means a new route, and the sender sees the chain of custody. Net control gets each meeting's traffic
list. NOTES.md has the smaller rules.

The board is for a group that trusts its members. Anyone who can reach it may sign up, and nobody
checks that a call sign is theirs. Any operator may attend any net, list its traffic, fill its meetings
with claims, and join again after being taken off its roster.

## Running it

    stet build
    tmp/main

It listens on `HOST` (127.0.0.1) and `PORT` (8080), and keeps its data in the folder `DATA` (data).
In another shell, this relays a message through a net that's on the air now:

```sh
api() { curl -s "127.0.0.1:8080$3" -X "$2" -H "Authorization: Bearer $1" ${4:+--json "$4"}; echo; }
field() { sed -n "s/.*\"$1\":\"\([^\"]*\)\".*/\1/p"; }
join() { curl -s 127.0.0.1:8080/join --json "{\"call_sign\":\"$1\",\"password\":\"a long password\"}"; }

ann=$(join W1ANN | field token)
bob=$(join W1BOB | field token)
slot=$(LC_ALL=C date -u '+{"day":"%A","time":"%H:%M","minutes":30}' | tr A-Z a-z)
net=$(api $ann POST /nets '{"name":"Valley","frequency":"3.975 MHz","quota":10,"schedule":['"$slot"']}' | field id)
api $ann PUT /me/nets/$net
api $bob PUT /me/nets/$net
api $bob PUT /me/towns '{"towns":["Salem"]}'

id=$(api $ann POST /messages '{"town":"Salem","addressee":"Gran","text":"HOME SUNDAY X LOVE"}' | field id)
starts=$(api $ann GET /offers | field starts)
api $ann POST /messages/$id/claim '{"net":"'$net'","starts":"'$starts'","to":"W1BOB"}'
api $bob POST /messages/$id/confirm '{"word_count":4}'
api $bob POST /messages/$id/deliver
api $ann GET /messages/$id
```

## Routes

| Route | What it does |
|-|-|
| `POST /join`, `/login`, `/logout` | The first two take `call_sign` and `password`, and return the `token` that other routes need |
| `GET /me` | Your nets, the `days` that you gave for each, your time `away`, and your towns |
| `PUT /me/towns` | Replaces the `towns` that you deliver to |
| `PUT`, `DELETE /me/nets/:id` | Attends or leaves a net. With a body such as `{"days":["tuesday","friday"]}`, you only attend the meetings that start on those days. Without one, you attend them all |
| `PUT /me/away` | Replaces your list, `away`, of up to 20 periods. You miss every meeting that starts at or after a period's `from` and before its `until`. Both are whole minutes, at most 366 days ahead |
| `POST /nets`, `PUT /nets/:id` | Enters or edits a net that you manage. Times are in UTC |
| `POST /nets/:id/cancel`, `/restore` | The manager calls off the meeting with this `starts`, up to 366 days ahead, or puts it back |
| `GET /nets`, `/nets/:id`, `/nets/:id/operators` | Schedules, the `cancelled` meetings that haven't ended, and rosters |
| `DELETE /nets/:id/operators/:call_sign` | The manager takes someone off the roster |
| `GET /nets/:id/traffic?starts=` | For the manager and the roster, the messages that are claimed for the meeting with that start, such as `2027-03-01T18:00:00Z`, or were passed at it, oldest first. Each has its `id`, `sender`, `town` and `word_count`, and the `from`, `to` and `passed_at` of its standing claim there, or else of its last handover there. `word_count` is null unless you've held the message |
| `POST`, `GET /messages` | Sends a message, which you then hold, or lists those you've sent |
| `GET /messages/:id` | Its text, `route`, `custody` and `missed_hops`, for anyone who has held it. The present claim, each handover and each miss have their `wrong_counts` |
| `GET /offers` | The messages you hold, each with an `action`: `claim_hop`, `deliver`, `wait_for_route` or `out_of_hops`. A claimed one has `pass`, or `no_route_onward` if its receiver has no way to the town |
| `POST`, `DELETE /messages/:id/claim` | Claims the `offered_hop` by its `net`, `starts` and `to`, or gives it back. `to` may be anyone else who will be at that meeting, and is just as soon |
| `GET /incoming` | The messages that others have claimed to pass to you |
| `POST /messages/:id/confirm` | The receiver gives the `word_count` that they copied, and takes custody. A wrong one gets 409 `word_count_mismatch` with `tries_left`, and the third ends the claim |
| `POST /messages/:id/deliver` | The holder says that it has reached its addressee |
| `GET /healthz` | Whether the server is up |

A list returns `items` and `next`, and takes `?limit=` (up to 100) and `?from=`, which is the last
page's `next`. A page of large items may be shorter than its limit, so go on until `next` is null.
A refusal has a code in `error`, such as `word_count_mismatch` or `not_on_offer`.
A request's body may have up to 64 KiB (65,536 bytes), counting any JSON escapes. A larger one gets 413.

Going away ends all the claims that it rules out in one change, so an operator may have at most 10,000
claims waiting, to and from them together. A claim counts as one more for each 10 hops that its message
has tried. While an operator has that many, no hop to or from them is offered or can be claimed.

Two names are the same town if they differ only in case, or in the white space around and between
their words. In a town's name, i, I, İ and ı are one letter, and ’ is the same as '. Other spellings
are different towns, such as "Coeur dAlene" and "Coeur d'Alene", or "Montreal" and "Montréal". Names
are shown as they were typed.

## What's proved

The proofs trust the store to keep the data, and to say who is making a change. They cover what a reply
says, but not how it's written as JSON, how long it takes, or that one is given at all.

**For every request and job.** The server also checks these rules on every write, apart from the word
count and the limit of three tries:

- **Custody.** A message has one holder until it's delivered, and none after. It only passes to the
  receiver of its claimed hop, at their own request, during that meeting, and with the word count
  that was stored when it was sent. Only a holder who covers its town can deliver it.
- **History.** Nothing alters a message's text, or takes anything from its chain of custody. A claim
  that ends with no handover is recorded as a miss, with its times and wrong counts, just if its meeting
  is over or it has had a wrong count.
- **Wrong counts.** Their total, over a message's claim, handovers and misses, only changes when its
  receiver adds one.
- **Tries.** A claim that stands has at most two wrong counts. Only its receiver adds to them, and
  nothing takes one away. Only the holder can make a new claim, which starts with none.
- **Making a claim.** Only the holder claims a hop, at a scheduled meeting that hasn't ended or been
  cancelled, and that both operators will be at. That means that each is on its roster, and that it
  starts on one of their days and not while they're away.
- **Keeping a claim.** Unless the holder releases it, a claim only ends if the message is passed, its
  tries are used up, the meeting has ended or been cancelled, its start has left the schedule, one of
  the two won't be at it, or other messages take up the meeting's whole quota. So it outlasts a change of
  length, unless the new end has come. The proof can't tell a release from most of the holder's other
  requests, such as sending a message. That those leave the claim alone is only tested.
- **Quotas.** A claim takes a place, which is given back when the claim ends, unless the message was
  passed at that meeting. No place is given beyond the quota.
- **Nets.** Only its manager can edit a net, cancel or restore its meetings, or take someone else off
  its roster. Nobody can remove a net.
- **Days and time away.** Nobody can set another operator's.

**Of searches.** Every search for a route is made through the queue in which operators take turns.
That the queue is fair is only tested.

**Of the whole board.** These are true of a new board, and every change keeps them true. The server
doesn't check them, so data that an older build saved is taken on trust.

- A meeting's places are exactly those of the messages that are claimed for it or were passed at it.
- However nets, rosters, days and time away are edited, each waiting claim is for a meeting that's on
  the schedule, isn't cancelled and is within its quota, between two operators who will be at it.

**Of replies:**

- **Routes.** The route that a message is shown with leads to someone who delivers to the town. Each
  hop is at a scheduled meeting that isn't cancelled and that both operators will be at, which has
  room and ends after the message gets there. Its net and both operators are under their limits on
  waiting claims. No such route arrives sooner, and if there is one, one is shown. The exception is a
  message that has tried its 1,000 hops. It has a route of no hops if its holder delivers to the town,
  and otherwise none.
- **Routes of claimed messages.** The claimed hop comes first, even if it filled its meeting, and the
  rest is the earliest route from its receiver. If there's none from there, no route is shown.
- **Offers.** Each offer is for a message that the caller holds. If it isn't claimed, the offer has the
  route's first hop, or the first of these reasons why not: the caller can deliver it, it has tried its
  1,000 hops, or there's no route. If it's claimed, the offer says `pass` if its receiver has a route
  onward, and otherwise `no_route_onward`. The proof of that takes for granted that time away,
  cancellations and full meetings can't rule out a weekly meeting for ever.
- **Accepting a claim.** A claim is only accepted if it names the offered meeting, and another
  operator at it from whom the message would arrive as soon as by any route. That's judged just before
  the claim is saved, so a sooner route may appear in between. The search allows every such receiver,
  and the offered hop passes the checks on a claim if the board and the minute haven't changed.
- **Confirming.** A confirmation is refused unless it's from the receiver, during the meeting. Each
  count of theirs either passes the message, or uses a try and adds one to its wrong counts.
- **The chain of custody** that's shown has the sender, each handover in order, and any delivery. The
  wrong counts that are shown are the stored ones.
- **Traffic lists.** Just the net's manager and those on its roster are given one. Each item is for a
  message that's claimed for that meeting or was passed at it. It shows the claim there, unless that
  has been missed, and otherwise the last handover there. That none is left out or repeated is only
  tested. The compiler checks that asking saves nothing.
- **Privacy.** A message's addressee and text are only shown by `GET /messages/:id`, and its word count
  only by that and traffic lists. Both show them only to someone who has held it. Anyone else gets the
  same answer whatever its words are, when they ask for it, claim, release, confirm or deliver it, or see
  it in a list. The exception is its receiver, who learns from each try whether that count was right.
  That claiming, releasing, confirming and delivering are answered for the operator who asked is only
  tested.

## What's only tested

- Counting words, matching towns' names, reading schedules, meetings' starts, days and time away from
  requests, and showing them again.
- Counting a net's or an operator's waiting claims toward their limits.
- Which meetings can be cancelled, which cancellations a net shows, and that they outlast its edits.
- That nobody else is shown an operator's dates away.
- That a wrong count is saved before its 409 is sent, and that a repeat under the same key uses no try.
- That older builds' data opens, and that its claims stand, by test/old_data.py.
- Which messages the lists include, in what order, and that they leave none out and repeat none.
- That the claims which a lower quota ends are the newest messages'.
- That a job saves each miss, and that valid requests are accepted from end to end. The server is
  compared with two plain models, one of them on boards whose nets, rosters, days, time away and
  towns change.
- That no other reply depends on a message's words. One scene is played with two sets of words, and
  those who haven't held them try every route in both. How long a reply takes isn't compared.
- That all of a net's claims can be ended in one change, however long their messages' histories are.
- That all of an operator's can be too. Going away with 10,000 claims took 0.8 s. Data from before that
  limit may have 150,000, which were tried once by hand: they took 13 s and 1.2 GB more memory, while
  other writes waited.
- Races, crashes and disk faults, in simulation.
- Size, by test/load.py and slow/largest.sh. Finding a route took up to 0.1 s with 1,000 operators on
  30 nets each. At the limits, with 10,000 operators and 500,000 nets, it took 1 to 3 s, and the
  server used up to 950 MB. While another operator flooded it with searches, that became up to 4 s.
  A claim for a receiver who isn't the one on offer takes two searches, and so twice as long.
  A page of a full meeting's traffic took 1 ms. Tried once by hand, one of 100 messages that had each
  made 800 hops took 5 ms.
- Size with absences, by test/absences.py and slow/absences.sh. With 1,000 operators on 30 nets each,
  all using days and 20 periods away, a route took up to 0.1 s. On boards that were arranged so that
  half of them can't meet the rest for a year, or ever, it took up to 0.2 s.
- Size with full meetings and rotas of time away, by test/stalls.py and slow/stalls.sh. With 1,000 full
  meetings on each of 30 nets, or 70 relays taking shifts, a route took 0.1 s among 1,000 operators, and
  1 s among 10,000. With 4,000 full meetings on each, it took 0.2 s among 1,000. The slowest board that
  was tried by hand has two halves who take alternate meetings for a year: 0.4 s, and 5 s among 10,000.
  src/stalls.tests limits a search's steps on drawn boards of these kinds.
