# Reviews

## 7 January 2027, at cb10106

One bug was found. No answer was wrong, and no data was lost.

### Bug: with many full meetings, a one-hop route takes 11 s, or is never given

**Input.** All of this is within the board's limits, and was sent to the built server.

1. Enter 30 nets with a quota of 1. Each meets every day at 00:00, 06:00, 12:00 and 18:00, for 30 minutes.
2. Give each net a sender and a receiver who attend only that net, from Monday to Friday. The receiver
   lists a town of their own. The sender sends 1,000 messages to it, and claims each one's offered hop
   in turn. That fills the net's next 1,000 weekday meetings. To fill 4,000, use four senders.
3. Put 1,000 operators, these included, on all 30 nets. W0AA and W1AA give no days, and the rest give
   Monday to Friday. W1AA delivers to Salem.
4. W0AA sends a message to Salem, asks for `GET /messages/:id` and `GET /offers`, and claims the next
   weekend meeting to W1AA.

**Right answer.** One hop to W1AA at the next weekend meeting, which is empty, and the claim is accepted.
It should take under a second. The ticket in 994d158 asks for that with 1,000 operators on 30 nets each,
and README.md's slowest time at that size is 0.6 s.

**What it did.** For comparison, W2AA is a weekday operator who also sent a message to Salem.

| Operators | Full meetings on each net | W0AA's message, or offers | W0AA's claim | W2AA's offers |
|-|-|-|-|-|
| 1,000 | 300 | 3.2 s | 3.3 s | 0.03 s |
| 1,000 | 1,000 | 11 s | 11 s | 0.05 s |
| 1,000 | 4,000 | 504 after 30 s | 503 after 30 s | 0.15 s |
| 10,000 | 1,000 | 504 after 30 s | 503 after 30 s | 0.4 s |

On the last two boards, W0AA can't read their own message, see an offer or claim a hop. Others suffer too.
While W0AA had four requests open, W2AA waited 23 s on the second board, and got 429 `busy` on the last two.
With 1,000 operators, and each net's 1,000 meetings cancelled instead of full, W0AA's route took 0.45 s.

### For the owner to decide

README.md or NOTES.md allows each of these, but it could hurt a user. Each was tried.

1. **Should net control see how long a message is?** The manager's traffic list had a null `word_count`
   for a message between two other operators. The ticket wants the length, so that a net can finish on
   time. This is the open question in NOTES.md.
2. **May others work out just when I'm away?** NOTES.md says "roughly", but on a daily net it's exact
   to the day. W1BOB, Salem's only deliverer, was away from 16 February until 2 March. W1EVE joined his
   net, sent a message to Salem, and read its route as she lengthened her own time away a day at a
   time. That gave her all 14 days and no others, and nothing told him.
3. **Should joining a net open its traffic lists?** W1EVE got 403 `not_on_net`, joined with one request,
   and was shown the sender, town and hop of a message that was claimed before she joined.
4. **Should claims for distant meetings close tonight's?** Five operators claimed 1,000 hops each at
   meetings 300 days ahead. A sixth was told `wait_for_route`, though the net was on the air with no
   traffic, and the town's deliverer was at it.
5. **Should a sender be able to withdraw a message?** One to "Slaem", for Salem, waits for ever and counts
   toward their 1,000. They can clear it by listing that town and delivering it, but its chain then says
   that it reached its addressee.
6. **Should the same wrong count, sent again, use another try?** Sent three times with no
   `idempotency-key` header, it ended the claim as a miss. README.md doesn't name that header, so a
   client that retries a lost reply is unlikely to send it.
7. **Should a message that has tried its 1,000 hops still show a route?** Its sender was shown one, arriving
   within the hour, while its offer said `out_of_hops` and the claim got `too_many_hops`.

### What else was tried, on the built server

- Eight callers at once sent, claimed, confirmed and delivered for five minutes, while they changed nets,
  days, time away and cancellations. The server was killed ten times between rounds. The traffic lists,
  and about 100,000 routes' arrival times, matched a separate model. Every acknowledged handover was kept.
- Strangers on each route that takes a message's id, repeated and reused idempotency keys, 16
  confirmations at once, and each list with other lists' cursors.
- Times in the years 0 and 9999, offsets, leap seconds, odd counts and bodies, the longest text, odd
  white space, and towns in several scripts and cases.
- A kill just as 999 claims were missed, followed by a longer meeting. Each had exactly one miss.
- A second server on the same data was refused, and a linked data folder worked. A journal that was cut in
  half or emptied was refused. One that had lost its last 20 bytes opened with a warning, and had its last message.
- 10,000 operators on 30 nets each, with days and 20 periods away but no claims. A route took 0.4 to 2.8 s.

## 7 January 2027, second review, at 58705c4

One bug was found. No data was lost. The code is as it was at the review above, so its bug and questions
are still open, and weren't tried again.

### Bug: with a rota of time away, a one-hop route takes 3 to 6 s, or isn't given

Unlike the bug above, this needs no claims and no full meetings.

**Input.** The board is arranged, but all of it is within the limits, and was sent to the built server.

1. Enter 30 nets with a quota of 10. Each meets every day at 00:00, 06:00, 12:00 and 18:00, for 30 minutes.
   Put 1,000 operators on all of them.
2. W0AA and 70 relays, W1AA among them, give Tuesday to Sunday as their days. The rest give just Sunday,
   and one week away. W1AA delivers to Salem.
3. Take the next day that's from Tuesday to Saturday. W0AA is away for the next 365 days, except that day.
4. So are the relays, except that they also take six-hour shifts in turn, which cover every later Tuesday
   to Saturday. Each has at most 18 shifts, and so at most 20 periods away.
5. W0AA sends a message to Salem, asks for `GET /messages/:id` and `GET /offers`, and claims the hop.

**Right answer.** One hop to W1AA, at 00:00 on that day, and the claim is accepted. The ticket in 994d158
says, "With 1,000 operators on 30 nets each, all using days and time away, a route should still come
within a second." README.md's slowest time on an arranged board of that size is 0.6 s.

**What it did.** Each board was run twice. When a route came, it was right.

| Operators | W0AA's message | W0AA's offers | W0AA's claim | With those 71 never away |
|-|-|-|-|-|
| 1,000 | 2.7 s, and 6.1 s | 2.7 s, and 4.2 s | 2.8 s, and 3.5 s | under 0.1 s |
| 10,000 | 504 after 30 s | 29 s, and 504 after 30 s | 503 after 30 s | 0.9 s |

Others suffer too. A Sunday operator's offers took 0.05 s on the first board, but 2.5 s while W0AA had four
requests open. On the second they took 0.8 s, but got 429 `busy` while W0AA had four open.

A smaller rota also goes over. With 1,000 operators, and just 20 relays who gave all seven days and took a
whole day each in turn from Monday to Saturday, the route took 1.9 s.

### For the owner to decide

README.md or NOTES.md allows each of these, but it could hurt a user. Each was tried.

1. **Should a receiver be able to wipe their own wrong counts?** One gave two wrong counts, went away for
   that meeting and came straight back. That ended the claim with no record, and the holder claimed the
   same offer again. Trying 1, 2, 3 and so on, he had a message of 9 words on its fifth claim. Its chain
   showed `wrong_counts` 0 and no missed hops, which is the clean, guessed handover that the ticket in
   545d3d7 complained of. That ticket also says that such a claim leaves no record.
2. **Should a message's own place shut it out of a meeting?** With a quota of 1, a message was passed on the
   air, and its receiver then stopped delivering to the town. A third operator at that meeting started
   to, but the hop on offer was next week's, though it needed no new place. With a quota of 2 and another
   message in the other place, that second hop was claimed and got three wrong counts. Claiming it again
   got 409 `not_on_offer`. Rule 4 of NOTES.md asks for this. But NOTES.md also says that a message takes
   one place even if it's passed twice, and that the holder may claim again, even at that meeting.
3. **Should an offer say `pass` when the receiver has no way onward?** After a claim, its receiver stopped
   delivering to the town. The offer still said `pass`, though `GET /messages/:id` had no route. He
   confirmed, and later left the net. The message had no route even once another operator on that net
   delivered to the town, and its sender couldn't take it back.
4. **Should unused accounts keep their places?** The 10,001st sign-up got 507, with just "full" as its
   message. Anyone may sign up, and no account can be removed, so a board that's been filled stays closed.

### What else was tried, on the built server

- README.md's example. Call signs in either case and with look-alike letters, 12 sign-ups of one call
  sign at once, idempotency keys on signing up and logging in, and logging out.
- Missing, null, repeated and misspelt fields, and empty, chunked and form-encoded bodies. None wiped a
  schedule, towns, days or time away. Odd clock times, very long ids, and NUL, line breaks and lone
  surrogates in text.
- The log had no message's text or addressee, and no password or token.
- A route of 2,999 hops took 0.02 s. The list of 100 nets with 1,464 cancellations each was paged in full.
  With 10,000 claims on two of them, editing, cancelling, restoring and leaving each took up to 0.3 s.
- With `STET_MEMORY=64M`, the board was filled until it gave 507. Confirming, releasing and delivering still
  worked, and every acknowledged message was there after a restart.
- Writes that failed at a limit on file size, and SIGTERM while eight callers sent. After a restart, just
  the acknowledged messages were there.

Setting the clock back or forward wasn't tried.
