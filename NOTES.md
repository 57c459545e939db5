# Notes

## Open questions about the spec
None.

## What must always hold
1. My message has exactly one holder until it's delivered, and none after that.
2. It only changes hands when the receiver of the claimed hop confirms the original's word count.
3. No route uses a meeting that ends before my message can reach it.
4. No hop is offered or claimed at a meeting that already has its full quota.
5. No route through meetings that both operators of each hop will be at would get my message to its
   town sooner than the one that's offered.
6. The chain of custody shows everyone who has held my message, and is never rewritten.
7. Nobody can read my message here, or see its word count, until they've held it.
8. A meeting only counts as full because of messages that are claimed for it or were passed at it.
9. My claim stands for as long as its hop can be made, and no longer, unless I release it or its
   receiver uses up their tries.
10. I can claim any hop that I'm offered, unless the board has changed since.
11. Nobody else's claims can stop me from editing a net that I manage, cancelling one of its
    meetings, leaving a net, changing my days or going away.
12. Only I and the net's manager can take me off its roster.
13. No receiver gets more than three tries at my message's word count without its holder claiming
    again.
14. Whichever receiver I name, a claim is only accepted if no route would get my message to its town
    sooner.
15. My claim survives a change to its meeting's length, so long as that meeting hasn't ended.
16. No route, offer or standing claim uses a cancelled meeting, or one that either operator has said
    they won't be at.
17. Nobody else is shown the dates when I'm away, or can change them or my days.
18. A meeting's traffic list has exactly the messages that are claimed for it or were passed at it,
    each once.
19. Asking for a traffic list changes nothing.
20. Every wrong count that's given for my message stays on its record, once: in the present claim, a
    handover or a missed hop.
21. An offer only says `pass` when the message has a route to its town.

## Other rules
- A message reaches its receiver at the meeting's end, since it may be passed at any time until then.
  The next meeting has to end after that, though it may have begun. So a net at 18:00-19:00 doesn't
  connect to one at 18:30-19:00. Once a hop is confirmed, the route is found again from the real time.
- A quota is for each meeting, and a message takes a place when its hop is claimed. Later hops aren't
  reserved, so they change if their meetings fill up first.
- Schedules are in UTC. The manager of a net that follows daylight saving time moves it twice a year.
- A silent holder keeps the message, which goes on counting toward its sender's 1,000. A lost password
  can't be reset.
- Sign-up and rosters are open. Any operator may attend any net, or enter one and be its manager.
- A call sign is 3 to 16 letters and digits, in either case. It can't be changed or removed.
- A word is whatever lies between white space, in the text alone. The addressee isn't counted.
- An operator who lists one town in several spellings keeps the last. A list that was saved when
  those were different towns keeps them all, until it's replaced.
- A message with no route is accepted, and waits for one. It can't be edited or withdrawn.
- Among equally early routes, the one that's offered isn't always the one with the fewest hops.
- A holder may claim the offered meeting for any other operator who will be at it, and through whom
  the message would arrive just as soon, counting from the meeting's end. They can't claim another
  meeting. A claim is judged by the board as it was when its search began.
- A claimed hop stands even if a sooner route appears. Its holder can release it and claim that one.
- `no_route_onward` is only a warning. The claim stands, and may be released or confirmed.
- A receiver confirms from the meeting's start until its end, with no grace period.
- Each wrong count uses one of a claim's three tries. A confirmation that's refused for another reason
  uses none, nor does a repeat under the same idempotency key. Another count needs another key.
- The third wrong count ends the claim as a missed hop, which is shown with its meeting's times. The
  holder may claim again, even at that meeting, with three fresh tries.
- A claim that has had a wrong count, and ends without a handover, is a missed hop however it ends. The
  miss has the claim's wrong counts, and the times that it had before the change that ended it. It
  counts toward the message's 1,000 hops. A claim with none that ends before its meeting is over leaves
  no record. Handovers and misses from before wrong counts were kept show 0.
- A claimed hop that isn't confirmed by its meeting's end is recorded as missed. An offer that was
  never claimed just moves on. The next route may have the same receiver, unless they leave the net
  or its manager takes them off the roster, which they may join again.
- A holder has to release a claim before delivering the message themselves.
- A message takes one place at a meeting, even if it's passed there twice.
- A claim ends if its meeting's start is moved or either operator leaves the net. A meeting whose start
  is moved counts as a new one, with all of its places free.
- Whether an operator will be at a meeting goes by its start alone, in UTC: that has to be on one of
  their days for the net, and in none of their periods away. A period has its `from`, but not its
  `until`.
- An operator's days may include one on which the net doesn't meet. They're forgotten when the
  operator leaves the net or is taken off its roster. `"days": null` means every day.
- An operator who's away keeps their messages, and may send, deliver, and claim later meetings. Their
  periods may overlap, repeat or lie in the past, and are kept until they replace the list.
- A route passes over the meetings that an operator will miss, so others may be able to tell from it
  roughly when they're away.
- A meeting can be cancelled or restored until it ends. It stays cancelled through edits that keep its
  start, even one that puts it back on the air after it had ended. If its start leaves the schedule,
  the cancellation is forgotten.
- New days, time away or a cancellation end the claims whose hops they rule out at once, and give back
  their places. Undoing the change doesn't bring them back. Other claims stand, even if a later hop of
  their route is lost. Handovers stand, and a claim whose meeting was already over is still a miss.
- If only a meeting's length changes, its claims take the new end, and keep their places and wrong
  counts. If the new end has come, they end as if they were released. A claim whose meeting was already
  over is still a miss, and handovers and misses keep the times that they had.
- Lowering a quota ends the newest messages' claims until each meeting fits. Handovers stand. A
  claim to pass a message there again frees no place, so it only ends if they alone are over the quota.
- A net's meetings can't overlap, and last from a minute to a day. A net can't be removed, and an
  empty schedule closes it. Its manager doesn't attend it unless they say so.
- A past hop is shown with its net's present name and frequency.
- Nets, their cancelled meetings and their rosters are shown to everyone who's signed in.
- Whoever is on a net's roster now may list any of its meetings' traffic, even from before they joined,
  and whatever their days and time away are. They see each item's id, sender, town and hop, whether
  or not they've had a part in that message.
- A traffic item's `word_count` is null for anyone who hasn't held its message, the manager included.
- A traffic list's `starts` is read first, so its 400 comes before a 404 or a 403. It may have any
  offset from UTC. One that isn't on the minute gives an empty list.
- There are at most 10,000 operators. Each may manage 50 nets, attend 30, deliver to 100 towns, have
  32 requests under way, and send 50,000 messages, of which 1,000 may be undelivered.
- Four routes are looked for at once, and operators take turns. A request that has waited 25 s for
  its turn gets 429 `busy`.
- A net has up to 28 meetings a week, a quota of 1 to 1,000, and up to 5,000 claims waiting. While
  it has that many, routes go around it. A claim counts as one more for each 10 hops that its message
  has tried.
- An operator has up to 10,000 claims waiting, to and from them together, counted in the same way.
  While they have that many, routes go around them, and the messages that they hold wait for a route.
  Claims that were saved before this limit stand, however many there are.
- A message has up to 2,000 bytes of text and 500 of addressee, and may try 1,000 hops. After that it
  can only be delivered by its holder. Unless they deliver to its town, its `route` is null and its offer
  says `out_of_hops`. A message with any hops left is shown its route, however long that is.
- An operator may list 20 periods away. A period's end, and a cancelled meeting's start, may be up to
  366 days ahead.
- Names of nets and towns, and frequencies, have up to 100 characters.
