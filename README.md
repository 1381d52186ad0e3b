# Everybody Change Rooms

A dodging game in an infinite hotel, drawn in HTML and SVG. The hotel is full, so the manager
announces a rule such as "double your number", and every guest sails across the courtyard at once.
You're the porter. Slide your cart through the gaps, and wheel newcomers to the rooms that the rule
leaves empty.

    stet run --watch    # serves it at http://127.0.0.1:8080
    stet test           # runs the tests, some of them in Chromium
    stet prove          # proves the claims
    stet release        # writes the site to site/dist

It's written in Stet, whose pages are experimental. It has only been tried in Chromium.

## An open question

Should the desk refuse a ["Do not disturb" sign](#do-not-disturb) on a room that another guest is
sent to? It does now, since nothing says what becomes of that guest. They could go on to the room
that the sleeper would have had, but then their path wouldn't follow the announced rule.

## How to play

- **Steer** with the mouse, the arrow keys or W, A, S and D, or by dragging any finger. The
  pointer does nothing while one of those keys is held. P pauses, M mutes, and ? opens the help.
  Leaving the tab pauses too.
- **Hold either Shift key to creep.** A tap of a tenth of a second then moves the cart 3 units in
  place of 42, which is fine enough to park it wherever a newcomer waits. The cart is 26 wide. Shift
  can go down or up while a direction is held, and does nothing by itself or to the pointer. Let it
  go to use P or M.
- **Fetch the newcomer** in the green hat. The ring round the cart is green where nobody will cross.
- **Stop on the doormat of a vacant room** once the bags are out, and then go back for more. Vacant
  rooms are marked only for the first two announcements.
- **The score** is the number of newcomers housed. Your best is kept in the browser.
- **The hotel has five stars,** and the night ends with the last. A bump, a wrong door and an
  announcement at which you house nobody each cost one. Housing three at one announcement wins one
  back.

After each move a coach party, which doesn't score, takes any rooms that are left, so the hotel is
full again. The first twelve announcements are always the same. After those the manager improvises,
with two and then three rules at once.

### Wishes

From a night's announcement 4 on, a newcomer names a friend by the room that the friend has before
the move: "By my friend from room 7, please." A vacant room grants the wish if it's *by* the friend's
new room: next door on the same wall, or directly facing. So 19, 22 and 23 are by 21.

- **The friend** is picked at random when the newcomer appears, among the guests who move to one of
  the announcement's 30 rooms, even from off the screen. One of those 30 rooms has to be by their new
  room, vacant, without a newcomer, and have its mat within a room's width of a safe place. If nobody
  qualifies, the newcomer has no wish. One who's still aboard at the next announcement wishes afresh.
- **Granting a wish earns a tip.** Every fifth tip wins back a star, unless there are five already or
  the night is over, and it isn't saved for later. One knock can win both that star and the one for
  housing three. Tips never add to the score or the best. The report marks the rooms that earned one.
- **From announcement 13 on, newcomers insist:** "Only by my friend from room 7." At any other vacant
  room they stay aboard and say so, once for each door. That costs no star, and the room stays free.
  Until then they take any vacancy, without a tip.
- **The wish is written under the hotel** until the newcomer is housed or the doors close. At a
  night's announcement 4 alone, the friend's path and the mats that would grant it are picked out.
  When a wish is missed, the page says where the friend went, and which rooms would have done. If the
  doors closed on it, that takes the wish's place. But once someone has been housed at an
  announcement, it does so only for a newcomer who's aboard as the doors close. Otherwise the wish
  just goes, and fetching its newcomer afterward doesn't bring it back.

### The desk

**Be the manager** lets you make up a rule of up to three steps, watch it, ask what happens to any
room up to 10^15, and rehearse it as a game that sets no record. If your rule leaves newcomers
nowhere safe to wait, the desk warns you. You can still rehearse it: each newcomer climbs straight
onto the cart, and the countdown starts at once. Tick "Newcomers insist on friends", and they wish
and insist from the first round. Without that, a rehearsal has no wishes and shows no tips.

A reload keeps the best score and the choice of sound, but not the desk's rule, sign or checkbox, or
a night in progress.

### Do not disturb

Type a room from 1 to 60 into the desk's "Do not disturb" field, and a sign hangs on its door. Its
guest sleeps through the whole announcement, with no path and no bags, and everyone else follows the
steps. So when everyone doubles and the sign is on 7, room 7 isn't vacant, and 14 is.

- **The field** takes digits alone, whichever rooms are being watched. Spaces around them and zeros
  in front don't matter. An empty field means no sign.
- **The sign can't hang on a room that another guest is sent to,** such as 8 when everyone doubles.
  The guest from 4 would have to share it, or else disobey the rule, and SPEC.md allows neither. Only
  where a guest ends up counts, and not the numbers that they pass between steps.
- **When the desk can't use the field,** for either reason, it says why and disables "Rehearse it".
  The picture, the vacancies, the warning and the answers are then those of the steps alone.
- **A rehearsal keeps the sign** in every round, and says "Room 7: do not disturb" with the rule, in
  the report too. A knock there is a wrong door, and its guest is never named as a friend. Nights
  have no sign.

## The rules that it keeps

| Rule | Proved | Only tested |
|-|-|-|
| No announcement sends two guests to the same room. | For any list of steps, with a sign or without, and room numbers of any size. | That the manager's words describe the arithmetic. |
| A room is vacant exactly when no room maps to it, including rooms off the screen. | A room is called vacant exactly when no guest, however far away, is sent to it. A room that's taken is empty just while its guest is on the way. A vacant one has a newcomer exactly when one was housed there, and otherwise nobody until the coach party comes. | That the page shows these answers. |
| Every guest's path follows the rule. | The list of journeys has every guest who leaves, enters or passes the round's rooms, once each, with the rule's destination. They all set off when the preview ends, and from then on each is either in the courtyard or in their new room, never both. Nobody else travels. | That each journey is drawn through the right two doorways, with its arrow on the right mat, which is tried for every length up to 2,000 rooms. That its guest and bags keep to that curve. Paths are read back on all four stretches, and after the view has glided forward and back. |
| Every path is previewed before the move. | The list doesn't change during a round, and nobody travels or bumps the cart in its preview, which is at least four seconds. A round starts from 0, and only once the last is over. Its clock never runs ahead of the time played, and the page plays at most a tenth of a second at once. | That the time played is the browser's. The lobby and the desk, which have no porter, show just the last 2.5 seconds of a preview, and a hidden tab doesn't skip them. |
| The guest behind the sign never leaves their room. | They're in it at every moment. It isn't vacant, no journey begins or ends there, and no bag leaves it. Every other guest goes where the steps say. A rehearsal has the same rule and sign in every round, and a night has no sign. | That the page draws the sign and says its words, and that it reaches the rehearsal and "Rehearse again". |
| The desk hangs the sign that was typed, or objects. | The sign is on a room exactly when the field has its number, from 1 to 60, and the steps send no other guest there. Anything else but a blank gets an objection, and a guest whom that names is sent there. | That the desk shows the objection, and disables "Rehearse it". |
| A newcomer is delivered to a vacant room. | A door answers only a porter who has a newcomer aboard, on that room's mat, while the doors are open. A full knock at a door that hasn't answered yet houses the newcomer if the room is vacant, unless they insist on another. If it isn't vacant, it names the guest who's coming. No newcomer shares a room. | Finding which mat is under the cart, and the exact times at which the doors open and close. |
| A wish can always be granted. | A newcomer has a wish exactly when the announcement calls for wishes and a guest qualifies, and names such a guest. It doesn't change until they're housed or the next announcement comes. Until the doors close, one of the 30 rooms is by the friend's new room, vacant, without a newcomer, willing to answer, and within a room's width of a place that was found clear. | That the pick is even, and how that distance is measured. That the dash can be made in time, which is tried for the first newcomer of an announcement; a later one may appear too late. That the page shows the wish and explains a miss. |
| After a housing, only a newcomer who's aboard explains their wish. | A wish that the doors close on is due an explanation exactly when nobody has been housed at that announcement, or its newcomer is aboard at that moment. That doesn't change until the next announcement. | That the page shows just those explanations, and their words. |
| A tip comes exactly with a room by the friend. | A tip is reported exactly when a newcomer is housed by the room that the rule sends their friend to. The tips start at 0, and rise by one for each. | The tips on the page and in the report. |
| One who insists is housed nowhere else. | Nights have wishes from announcement 4 and insisting from 13, and a rehearsal has both or neither. One who insists is never housed without a tip. They decline any other vacant room, once in an announcement, and stay aboard. That costs no star, and isn't held against the room for the next newcomer. | That the checkbox reaches the rehearsal. |
| A newcomer waits where nobody will cross. | A newcomer waits only at a place that was found clear of this round's paths, and boards when the cart comes near. Newcomers keep coming until as many have been housed as the round's rooms have vacancies. | That a place that's found clear is never crossed, and that the search finds such places. |
| The desk warns of a rehearsal with nowhere to wait. | A warning is called for exactly when one of the rooms is vacant, and a rehearsal of the rule that's shown would begin with its newcomer aboard. That's also exactly when each of its rounds has found no place to wait. | That the desk shows the warning, and as above, the search for those places. |
| The score is the number of guests housed. | It starts at 0, and rises by one for each newcomer who is checked in. | The score on the page, and the saved best. |
| The night ends with the last star. | The stars start at five, and change by one for each bump, wrong door, empty-handed round and won-back star that the game reports, stopping at none. After that, nothing changes. | When an empty-handed round or a won-back star is reported, including the one for every fifth tip, how near a guest has to come to bump, and how long the cart is then spared. |

The proofs stop at the values that the views are given, and are about calls that return. The code
counts in 64 bits, and would panic before it gave a wrong room. Tests ask about room 10^15 under
three steps, which is as far as the page lets you go.

**That an announcement can be won isn't proved.** Each improvised one is checked as it's made: it
needs three vacancies, and a safe place within a room's width of a vacant mat. The doors stay open
for 1.2 seconds after the last bag is in, however fast the guests go, and tests show that's enough
for the dash. The pace stops rising at the 31st. A rehearsal gets no such check, and may be
unwinnable even without a warning.

**Simulated porters heed the wishes.** One who steers by pointer, and just waits and dashes, grants
the first newcomer's wish untouched at random announcements of random nights, and all through three
nights of 36. Another, who dodges and goes back for more, gets through the first twenty of one night
untouched, with 43 housed and 37 tips. None of them needs any time for the arithmetic.

**On the keys,** a simulated porter who waits and dashes in the same way, with taps of 100 ms, plays
the first 36 announcements of twelve nights. The first newcomer has a wish at 394 of the 432.
Creeping, it houses someone at all 432, grants all 394, and is bumped at none. Without Shift it
grants them all too, but is bumped at 173. (With the wishes left out, it waits in other places, and
is bumped at none and at 231.) It judges the cart's slide better than a person would. Creeping, it
also parks with its ring green at random waiting places of random rules.

The cart's motion, creeping, the green ring, the controls and the layout are only tested. So are the
notes of the waltz, and nobody has listened to the sound. Bumps are looked for every 10 ms, so a
slight graze can be missed, as can a whole bag late in a rehearsal of the very fastest rules.

## The code

It's all in site/src.

| Files | Job |
|-|-|
| step, rule, stretch, register, occupancy | The arithmetic, and most of the proofs |
| yard, arc, timetable, traffic, lanes, cart, frame, vector | Where everything is, and when |
| round, wish, game, program | A round, its wishes, a night, and what's announced |
| wording, commentary, enquiries, sign, music | What's said and played, and the desk's answers |
| session, stopwatch, controls, commands, records, sound | The page's state and its input |
| app, views/ | What's drawn |

The page uses Stet's look, icons, dialogs, tooltips and shortcuts. It leaves out toasts, which would
cover the doors in the middle of a move; extra/data_table, since the night's report is a short list
in a fixed order; and extra/sortable, since a rule has at most three steps to pick from menus.
