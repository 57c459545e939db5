# Radio Message Relay Board

Radio amateurs practice passing written messages from one to another over the air, until each message
reaches someone who can deliver it in its town. This board is an HTTP service that organizes that work.
It finds each message's earliest route, tells whoever has the message where to pass it next, and shows
the sender who has had it.

The board is for a group that trusts its members. Anyone who can reach it may sign up, and nobody
checks that a call sign is theirs. Any operator may start or attend a net, list its traffic, fill its
meetings with claims, and join again after being taken off its roster.

## How a message travels

A **net** is a gathering on the air that's held at set times each week, and each of those occasions is a
**meeting**. The operator who enters a net is its **manager**, and those who attend it are its **roster**.
Operators also tell the board which towns they deliver to, and when they'll be away. All schedules are in
UTC, and don't follow daylight saving time.

A message has one **holder**, who at first is its sender. A **hop** takes it from its holder to a
**receiver**, at a meeting that they're both at. Its **route** is the series of hops that gets it soonest
to someone who delivers to its town.

1. The board **offers** the holder the route's first hop.
2. The holder **claims** that hop, which takes a **place** at the meeting. A net's **quota** says how many
   places each of its meetings has, and routes go around a meeting that's full.
3. At the meeting, the holder reads the message out, and the receiver **confirms** it by giving the
   number of words that they copied. They have three tries. The right count is a **handover**, which
   makes them the holder and adds them to the message's **chain of custody**.
4. If the meeting ends first, or all three counts are wrong, the hop is a **miss**. The holder keeps the
   message, and the board finds its route again.
5. When the holder is someone who delivers to the town, they **deliver** the message.

NOTES.md has the finer rules, and the limits.

## Relaying your first message

Build the server and start it:

    stet build
    tmp/main

It listens on `HOST` (127.0.0.1) and `PORT` (8080), and keeps its data in the folder `DATA` (data).
Then run this in another shell. It needs curl 7.82 or later, and a new board, since it signs up W1ANN
and W1BOB.

```sh
api() { curl -s "127.0.0.1:8080$3" -X "$2" -H "Authorization: Bearer $1" --json "$4"; echo; }
field() { sed -n "s/.*\"$1\":\"\([^\"]*\)\".*/\1/p"; }
join() { curl -s 127.0.0.1:8080/join --json "{\"call_sign\":\"$1\",\"password\":\"a long password\"}"; }

# Ann and Bob sign up.
ann=$(join W1ANN | field token)
bob=$(join W1BOB | field token)

# She enters a net that's on the air now. They both attend it, and he delivers to Salem.
slot=$(LC_ALL=C date -u '+{"day":"%A","time":"%H:%M","minutes":30}' | tr A-Z a-z)
net=$(api $ann POST /nets '{"name":"Valley","frequency":"3.975 MHz","quota":10,"schedule":['"$slot"']}' | field id)
api $ann PUT /me/nets/$net
api $bob PUT /me/nets/$net
api $bob PUT /me/towns '{"towns":["Salem"]}'

# She sends a message to Salem, and claims the hop that she's offered.
id=$(api $ann POST /messages '{"town":"Salem","addressee":"Gran","text":"HOME SUNDAY X LOVE"}' | field id)
starts=$(api $ann GET /offers | field starts)
api $ann POST /messages/$id/claim '{"net":"'$net'","starts":"'$starts'","to":"W1BOB"}'

# He confirms its four words, and delivers it. She reads its chain of custody.
api $bob POST /messages/$id/confirm '{"word_count":4}'
api $bob POST /messages/$id/deliver
api $ann GET /messages/$id
```

The last reply has `"status":"delivered"`. Its `custody` shows that W1ANN sent the message, and that W1BOB
received it and delivered it.

## The API

Requests and replies are JSON, and times are written as `2027-03-01T18:00:00Z`. A refusal has a code in
`error`, such as `not_on_offer`. A request's body may have up to 64 KiB (65,536 bytes), counting any JSON
escapes, and a larger one gets 413. `GET /healthz` says whether the server is up.

A list returns `items` and `next`. It takes `?limit=`, which may be up to 100, and `?from=`, which is the
last page's `next`. A page of large items may be shorter than its limit, so go on until `next` is null.

If you might send a write again, as when its reply is lost, give it an `idempotency-key` header with a
value that you haven't used before. For a day, a repeat with that key gets the first reply and changes
nothing. **Without the header, a wrong word count that's sent again uses another try.** Another count needs
another key, or it gets 409 `key_reused`.

### Accounts

| Request | What it does |
|-|-|
| `POST /join` | Signs up with a `call_sign` and a `password`, and returns a `token`. |
| `POST /login` | Takes the same fields, and returns a new `token`. |
| `POST /logout` | Ends this token's session, and no other. |

Every request but the first two, and `/healthz`, needs the header `Authorization: Bearer TOKEN`. A session
lasts for 30 days from when it began, however much it's used.

A call sign is 3 to 16 letters and digits, in either case, and can't be changed or removed. A password
needs at least 8 characters, may have up to 4,096 bytes, and can't be a well-known one such as "password".
A lost password can't be reset.

### Your nets, time away and towns

| Request | What it does |
|-|-|
| `GET /me` | Shows your `nets`, `days`, time `away` and `towns`. |
| `PUT /me/nets/:id` | Puts you on a net's roster. |
| `DELETE /me/nets/:id` | Takes you off it. |
| `PUT /me/away` | Replaces your list of periods `away`. |
| `PUT /me/towns` | Replaces the list of `towns` that you deliver to. |

You attend all of a net's meetings, unless you give a body such as `{"days":["tuesday","friday"]}`. Then
you only attend those that start on one of your days. A period away has a `from` and an `until`, which are
whole minutes. You miss every meeting that starts at or after the first, and before the second.

Two names are the same town if they differ only in case, or in the white space around and between
their words. In a town's name, i, I, İ and ı are one letter, and ’ is the same as '. Other spellings
are different towns, such as "Coeur dAlene" and "Coeur d'Alene", or "Montreal" and "Montréal". Names
are shown as they were typed.

### Nets

| Request | What it does |
|-|-|
| `POST /nets` | Enters a net, which you then manage. |
| `PUT /nets/:id` | Replaces your net's `name`, `frequency`, `quota` and `schedule`. |
| `POST /nets/:id/cancel` | Calls off your net's meeting that has this `starts`. |
| `POST /nets/:id/restore` | Puts that meeting back. |
| `DELETE /nets/:id/operators/:call_sign` | Takes someone off your net's roster. |
| `GET /nets` | Lists all of the nets. |
| `GET /nets/:id` | Shows a net, with its `cancelled` meetings that haven't ended. |
| `GET /nets/:id/operators` | Lists a net's roster. |
| `GET /nets/:id/traffic?starts=` | Lists the traffic of the meeting that has this start. |

A meeting's **traffic** is the messages that are claimed for it or were passed at it, oldest first. The
manager and the roster may list it, so that whoever runs the meeting can call on each holder in turn. An
item has the message's `id`, `sender`, `town` and `word_count`. It also has the `from`, `to` and `passed_at`
of the message's standing claim there, or else of its last handover there. The `word_count` is null unless
you've held the message, even if you're the manager.

### Messages

| Request | What it does |
|-|-|
| `POST /messages` | Sends a `text` to an `addressee` in a `town`. |
| `GET /messages` | Lists the messages that you've sent. |
| `GET /messages/:id` | Shows a message to anyone who has held it. |
| `GET /offers` | Lists the messages that you hold, each with an `action`. |
| `POST /messages/:id/claim` | Claims the offered hop by its `net`, `starts` and `to`. |
| `DELETE /messages/:id/claim` | Releases your claim. |
| `GET /incoming` | Lists the messages that others have claimed to pass to you. |
| `POST /messages/:id/confirm` | Gives the `word_count` that you copied. |
| `POST /messages/:id/deliver` | Says that the message has reached its addressee. |

A message is shown with its text, `route`, `custody` and `missed_hops`. Its present claim, each handover
and each miss have their `wrong_counts`.

A claim's `to` may also be anyone else who will be at the offered meeting, if the message would arrive just
as soon through them. The receiver may confirm from the meeting's start until its end. A wrong count gets
409 `word_count_mismatch`, with the number of `tries_left`.

| An offer's `action` | What it means |
|-|-|
| `claim_hop` | You can claim the `offered_hop`. |
| `pass` | You have a claim, so pass the message at its meeting. |
| `no_route_onward` | You have a claim, but its receiver has no way to the town. |
| `deliver` | You deliver to the town yourself. |
| `wait_for_route` | There's no way to the town at present. |
| `out_of_hops` | The message has tried 1,000 hops, and can't try another. |

## What's proved

`stet prove` shows that the statements in this section are true for every input, given what follows.

### What the proofs take for granted

- They trust the store to keep the data, and to say who is making a change.
- They cover what a reply says, but not how it's written as JSON, how long it takes, or that one is given
  at all.
- They trust that data which an older build saved fits the two statements about the whole board.
- The proof of `pass` and `no_route_onward` assumes that time away, cancellations and full meetings can't
  rule out a weekly meeting for ever.

### Every change

No request or background job can break these rules. The server also checks them on every write, apart
from the word count and the limit of three tries.

- **Custody.** A message has one holder until it's delivered, and none after. It only passes to the
  receiver of its claimed hop, at their own request, during that meeting, and with the word count
  that was stored when it was sent. Only a holder who delivers to its town can deliver it.
- **History.** Nothing alters a message's text, or takes anything from its chain of custody. A claim
  that ends with no handover is recorded as a miss if its meeting is over or it has had a wrong count, and
  not otherwise. The miss has the claim's times and wrong counts.
- **Wrong counts.** A message's total of wrong counts only changes when its receiver adds one. A claim
  that stands has at most two, and nothing takes one away. A new claim starts with none.
- **Making a claim.** Only the holder claims a hop, at a scheduled meeting that hasn't ended or been
  cancelled, and that both operators will be at. That means that each is on its roster, and that it
  starts on one of their days and not while they're away.
- **Keeping a claim.** Unless the holder releases it, a claim only ends if the message is passed, its
  tries are used up, the meeting has ended or been cancelled, its start has left the schedule, one of
  the two won't be at it, or other messages take up the meeting's whole quota. So it outlasts a change of
  length, unless the new end has come. The proof can't tell a release from most of the holder's other
  requests.
- **Quotas.** A claim takes a place, which is given back when the claim ends, unless the message was
  passed at that meeting. No place is given beyond the quota.
- **Nets.** Only its manager can edit a net, cancel or restore its meetings, or take someone else off
  its roster. Nobody can remove a net.
- **Operators.** Nobody can set another operator's days or time away.

### The whole board

These two statements are true of a new board, and every change keeps them true. The server doesn't check
them as it runs.

- A meeting's places are exactly those of the messages that are claimed for it or were passed at it.
- However nets, rosters, days and time away are edited, each waiting claim is for a meeting that's on
  the schedule, isn't cancelled and is within its quota, between two operators who will be at it.

### Replies

- **Routes.** The route that a message is shown with leads to someone who delivers to the town. Each
  hop is at a scheduled meeting that isn't cancelled and that both operators will be at, which has a
  free place and ends after the message gets there. Its net and both operators are under their limits on
  waiting claims. No such route arrives sooner, and if there is one, one is shown. The exception is a
  message that has tried its 1,000 hops. It has a route of no hops if its holder delivers to the town,
  and otherwise its `route` is null.
- **Routes of claimed messages.** The claimed hop comes first, even if it filled its meeting, and the
  rest is the earliest route from its receiver. If there's none from there, no route is shown.
- **Searches.** Every search for a route goes through the queue in which operators take turns.
- **Offers.** Each offer is for a message that the caller holds. If it isn't claimed, the offer has the
  route's first hop, or the first of these reasons why not: the caller can deliver it, it has tried its
  1,000 hops, or there's no route. If it's claimed, the offer says `pass` if its receiver has a route
  onward, and otherwise `no_route_onward`.
- **Accepting a claim.** A claim is only accepted if it names the offered meeting, and another
  operator at it from whom the message would arrive as soon as by any route. That's judged by the board as
  it was when the claim's search began, so a sooner route may appear before the claim is saved. The search
  allows every such receiver, and the offered hop passes the checks on a claim if the board and the minute
  haven't changed.
- **Confirming.** A confirmation is refused unless it's from the receiver, during the meeting. Each
  count of theirs either passes the message, or uses a try and adds one to its wrong counts.
- **The chain of custody.** The chain that's shown has the sender, each handover in order, and any
  delivery. The wrong counts that are shown are the stored ones.
- **Traffic lists.** Just the net's manager and those on its roster are given one. Each item is for a
  message that's claimed for that meeting or was passed at it. It shows the claim there, unless that
  has been missed, and otherwise the last handover there. The compiler checks that asking saves nothing.
- **Privacy.** A message's addressee and text are only shown by `GET /messages/:id`, and its word count
  only by that and traffic lists. Both show them only to someone who has held it. Anyone else gets the
  same answer whatever its words are, when they ask for it, claim, release, confirm or deliver it, or see
  it in a list. The exception is its receiver, who learns from each try whether that count was right.

## What's only tested

`stet test --scripts` checks these statements on chosen and generated examples.

- **Valid requests succeed,** and a background job saves each miss. The server is compared with two plain
  models, one of them on boards whose nets, rosters, days, time away and towns change.
- **Input is read correctly,** and shown again as it was meant. That covers counting words, matching towns'
  names, and reading schedules, meetings' starts, days and time away.
- **Accounts work as described above,** and claiming, releasing, confirming and delivering are answered
  for the operator who asked.
- **Lists are complete.** They have the right messages in the right order, and repeat none. That goes for
  traffic lists too.
- **The right claims end.** A lower quota ends those of the newest messages, and a holder's other
  requests, such as sending a message, leave their claims alone.
- **Cancellations are kept.** The right meetings can be cancelled, a net shows them, and they outlast
  its edits.
- **A wrong count is saved before its 409 is sent,** and a repeat under the same key uses no try.
- **Nothing else leaks.** Nobody else is shown an operator's list of dates away, and no other reply depends
  on a message's words. How long a reply takes isn't compared.
- **The limits on claims work.** Waiting claims are counted correctly, and all of a net's or an operator's
  can be ended in one change. A net's can be, however long their messages' histories are.
- **Searches are fair and don't stall,** even on crowded boards, or while one operator floods the queue.
- **Data survives** races, crashes and disk faults, which are simulated. Data from older builds opens, and
  its claims stand.

## How fast it is

Three scripts fill a server and time it, and each takes up to ten minutes. These times are from a machine
with four cores. On each board, nearly every operator attends 30 nets.

| Script | Board | Time to find a route |
|-|-|-|
| slow/absences.sh | 1,000 operators, all with days and time away | about 0.1 s |
| slow/stalls.sh | 10,000 operators, with full meetings or shifts | about 1 s |
| slow/largest.sh | 10,000 operators and 500,000 nets | about 1 s |

To run one, build the server, and start the script in an empty folder:

    top=$PWD
    (cd "$(mktemp -d)" && PROGRAM="$top/tmp/main" PORT=8081 "$top/slow/absences.sh")
