# Everybody Change Rooms

A dodging game in an infinite hotel, drawn in HTML and SVG. The hotel is full, so the manager
announces a rule such as "double your number", and every guest sails across the courtyard at once.
You're the porter. Slide your cart through the gaps, and wheel newcomers to the rooms that the rule
leaves empty.

    stet run --watch    # serves it at http://127.0.0.1:8080
    stet test           # runs the tests, some of them in Chromium
    stet prove          # proves the claims
    stet release        # writes the site to site/dist

It's written in Stet, whose pages are experimental. It has only been tried in Chromium.

## How to play

- **Steer** with the mouse, the arrow keys or W, A, S and D, or by dragging any finger. The
  pointer does nothing while one of those keys is held. P pauses, M mutes, and ? opens the help.
  Leaving the tab pauses too.
- **Dragging a finger beyond a wall,** or beyond either end of the courtyard, counts for nothing.
  The cart slides along the wall, and leaves it as soon as the finger turns back.
- **Hold either Shift key to creep.** A tap of a tenth of a second then moves the cart 3 units in
  place of 42, which is fine enough to park it wherever a newcomer waits. The cart is 26 wide. Shift
  can go down or up while a direction is held, and does nothing by itself or to the pointer.
- **P and M** are the keys that type those letters, with Shift or without. Where the key in P's or
  M's usual place types a letter of a non-Latin alphabet, such as з or ь, it works too. Neither acts
  with Ctrl, Alt or Meta, on a key's repeats, or in the desk's fields.
- **Fetch the newcomer** in the green hat. The ring round the cart is green where nobody will cross.
- **Stop on the doormat of a vacant room** once the bags are out, and then go back for more. Vacant
  rooms are marked only for the first two announcements.
- **The score** is the number of newcomers housed. Your best is kept in the browser.
- **The hotel has five stars,** and the night ends with the last. A bump, a wrong door and an
  announcement at which you house nobody each cost one. Housing three at one announcement wins one
  back.

After each move a coach party, which doesn't score, takes any rooms that are left, so the hotel is
full again. The first twelve announcements are always the same. After those the manager improvises,
with two and then three rules at once.

In a night or a rehearsal, the hotel is at least 220 pixels long in any window of 320 by 200 or more.
Where the words then don't fit, the page scrolls. Steering never scrolls it, and scrolling doesn't
steer, so a cart that the mouse has parked stays there until the mouse moves.

### Wishes

From a night's announcement 4 on, a newcomer names a friend by the room that the friend has before
the move: "By my friend from room 7, please." A vacant room grants the wish if it's *by* the friend's
new room: next door on the same wall, or directly facing. So 19, 22 and 23 are by 21.

- **The friend** is picked at random when the newcomer appears, among the guests who move to one of
  the announcement's 30 rooms, even from off the screen. One of those 30 rooms has to be by their new
  room, vacant, without a newcomer, and have its mat within a room's width of a safe place. If nobody
  qualifies, the newcomer has no wish. One who appears too late to be housed still wishes, and one
  who's still aboard at the next announcement wishes afresh.
- **Granting a wish earns a tip.** Every fifth tip wins back a star, unless there are five already or
  the night is over, and it isn't saved for later. One knock can win both that star and the one for
  housing three. Tips never add to the score or the best. The report marks the rooms that earned one.
- **From announcement 13 on, newcomers insist:** "Only by my friend from room 7." At any other vacant
  room they stay aboard and say so, once for each door. That costs no star, and the room stays free.
  Until then they take any vacancy, without a tip.
- **The wish is written under the hotel** until the newcomer is housed or the doors close. At a
  night's announcement 4 alone, the friend's path and the mats that would grant it are picked out.
  When a wish is missed, the page says where the friend went, and which rooms would have done. If the
  doors closed on it, that takes the wish's place. But once someone has been housed at an
  announcement, it does so only for a newcomer who's aboard as the doors close. Otherwise the wish
  just goes, and fetching its newcomer afterward doesn't bring it back.

### The desk

**Be the manager** lets you make up a rule of up to three steps, watch it, ask what happens to any
room up to 10^15, and rehearse it as a game that sets no record. Tick "Newcomers insist on
friends", and they wish and insist from the first round. Without that, a rehearsal has no wishes and
shows no tips.

When one of the 30 rooms is vacant, the desk may warn of what the
[search for waiting places](#the-rules-that-it-keeps) found. Neither warning stops a rehearsal.

- **"No waiting place was found, so newcomers climb straight aboard."** The countdown then starts at
  once, and the rehearsal's advice says the same.
- **"Newcomers wait far from any vacancy. You may have to dodge."** It found some places, but none
  within a room's width of the middle of a vacant mat.

**"Ask about a room"** takes one whole number. A single comma or a single space may come inside it
only where that divides the digits into threes, counting from the right. So "1,000" and "1 000" are
answered, and "1,5", "3, 4" and "1234,567" aren't. Spaces around the number don't matter, and nor do
zeros or a plus sign in front.

A reload keeps the best score and the choice of sound, but not the desk's rule, sign or checkbox, or
a night in progress.

### Do not disturb

Type a room from 1 to 60 into the desk's "Do not disturb" field, and a sign hangs on its door. Its
guest sleeps through the whole announcement, with no path and no bags, and everyone else follows the
steps. So when everyone doubles and the sign is on 7, room 7 isn't vacant, and 14 is.

- **The field** takes digits alone, whichever rooms are being watched. Spaces around them and zeros
  in front don't matter. An empty field means no sign.
- **The sign can't hang on a room that another guest is sent to,** such as 8 when everyone doubles.
  The guest from 4 would have to share it, or else disobey the rule, and SPEC.md allows neither. Only
  where a guest ends up counts, and not the numbers that they pass between steps.
- **When the desk can't use the field,** for either reason, it says why and disables "Rehearse it".
  The picture, the vacancies, the warning and the answers are then those of the steps alone.
- **A rehearsal keeps the sign** in every round, and says "Room 7: do not disturb" with the rule, in
  the report too. A knock there is a wrong door, and its guest is never named as a friend. Nights
  have no sign.

## The rules that it keeps

The proofs cover the game's rules, and stop short of the page. For every rule below, it's only
tested that the page draws and says what the game has worked out, and that what you choose at the
desk reaches the rehearsal.

Several rules speak of *safe places*, where newcomers wait. The game searches for them among each
announcement's paths. It's only tested that nobody crosses a place that it finds.

**The search has a limit.** It tries only the points of a grid, 10 units apart along the courtyard
and 40 across, and wants 3 to spare all round the cart. It takes no point on a mat, and looks no
nearer than 24 to a wall or 40 to an end, though the cart's middle can come within 13. So there may
be a tight spot to park with the ring green where it found none, as there is just left of room 34's
mat under Double then Double, on rooms 31 to 60.

| Rule | Proved | Also only tested |
|-|-|-|
| No announcement sends two guests to the same room. | It holds for any steps, with a sign or without, and for room numbers of any size. | That the manager's words describe the arithmetic. |
| A room is vacant exactly when no room maps to it, including rooms off the screen. | It holds however far away a guest starts. After the move, a vacant room has the newcomer who was housed there, or else nobody until the coach party comes. Any other room is empty only while its guest is on the way. | |
| Every guest's path follows the rule. | Each guest who leaves, enters or passes the 30 rooms has one path, to the room that the rule gives. They all set off when the preview ends, and are then either in the courtyard or in their new room, never both. Nobody travels without a path. | That the curve goes through the right two doorways, with its arrow on the right mat, for journeys of up to 2,000 rooms. That the guest and the bags keep to it. |
| Every path is previewed before the move. | The paths don't change during an announcement. Its preview lasts at least four seconds, in which nobody travels or bumps the cart. A stalled frame can't skip it, since no frame plays more than a tenth of a second. | That the game keeps the browser's time. That a hidden tab doesn't skip the previews in the lobby and at the desk, which last just 2.5 seconds. |
| The guest behind the sign never leaves their room. | They're in it at every moment. It isn't vacant, no path begins or ends there, and no bag leaves it. Every other guest goes where the steps say. A rehearsal has the same rule and sign in every round, and a night has no sign. | |
| The desk hangs the sign that was typed, or objects. | A room has the sign exactly when the field has its number, from 1 to 60, and the steps send no other guest there. Anything else gets an objection, unless the field is blank. If the objection names a guest, they really are sent there. | That an objection disables "Rehearse it". |
| A newcomer is delivered to a vacant room. | A door answers only while the doors are open, and the cart is on its mat with a newcomer aboard. Stop there long enough, and a room that's still vacant takes the newcomer, unless they insist on another. A wrong door names the guest who's sent there. No newcomer shares a room. | Which mat the cart is on, the exact times at which the doors open and close, and that a wrong door answers just once in an announcement. |
| A wish can always be granted. | When it's time for wishes, a newcomer has one exactly when some guest [qualifies as a friend](#wishes), and names such a guest. The wish stays the same until they're housed or the next announcement comes. Until the doors close, one of the 30 rooms would grant it, and is near a safe place. | That the friend is picked evenly, and that "near" is a room's width. That there's time to get there, which is tested only for an announcement's first newcomer. A later one may appear too late. |
| After a housing, only a newcomer who's aboard explains their wish. | When the doors close on a wish, it's explained exactly when its newcomer is aboard, or nobody was housed at that announcement. Fetching them afterward changes nothing. | |
| A tip comes exactly with a room by the friend. | You get a tip exactly when you house a newcomer by the room that the rule sends their friend to. The tips start at 0, and rise by one each time. | |
| One who insists is housed nowhere else. | Nights have wishes from announcement 4 and insisting from 13, and a rehearsal has both or neither. One who insists is housed only by their friend. They decline any other vacant room, just once in an announcement, and stay aboard. The next newcomer can still have that room. | That declining costs no star. |
| A newcomer waits where nobody will cross. | A newcomer waits only at a safe place, and boards when the cart comes near. Newcomers keep coming until every vacancy in the 30 rooms is filled. | |
| The desk's warning is true of every round of the rehearsal. | It warns exactly when one of the 30 rooms is vacant, and no safe place is within a room's width of a vacant mat. It says that none was found if there's no safe place at all, and then no newcomer ever waits. Otherwise it says that they wait far away, and none ever waits that near a vacant mat. That holds in every round, with wishes or without. | |
| The score is the number of guests housed. | It starts at 0, and rises by one for each newcomer who's housed. | The saved best. |
| The night ends with the last star. | The stars start at five, and change by one for each loss or win that the game reports. Once they're gone, nothing more happens. | What costs or wins a star: that a bump, a wrong door and housing nobody each cost one, and that housing three or a fifth tip wins one back. How near a guest has to come to bump, and how long the cart is then spared. |

The proofs don't rule out that the page stops with an error. The code counts in 64 bits, and would
stop before it gave a wrong room. Tests ask about room 10^15 under three steps, which is as far as
the page lets you go.

**That an announcement can be won isn't proved.** Each improvised one is checked as it's made: it
needs three vacancies, and a safe place within a room's width of a vacant mat. The doors stay open
for 1.2 seconds after the last bag is in, however fast the guests go, and tests show that's enough
for the dash. The pace stops rising at the 31st. A rehearsal isn't held to that check, and
may be unwinnable even without a warning.

**Simulated porters heed the wishes.** One who steers by pointer, and just waits and dashes, grants
the first newcomer's wish untouched at random announcements of random nights, and all through three
nights of 36. Another, who dodges and goes back for more, gets through the first twenty of one night
untouched, with 43 housed and 37 tips. None of them needs any time for the arithmetic.

**On the keys,** a simulated porter who waits and dashes in the same way, with taps of 100 ms, plays
the first 36 announcements of twelve nights. The first newcomer has a wish at 394 of the 432.
Creeping, it houses someone at all 432, grants all 394, and is bumped at none. Without Shift it
grants them all too, but is bumped at 173. (With the wishes left out, it waits in other places, and
is bumped at none and at 231.) It judges the cart's slide better than a person would. Creeping, it
also parks with its ring green at random waiting places of random rules.

The cart's motion, creeping, the green ring, the controls and the layout are only tested. So is how
"Ask about a room" reads a number, with every mix of up to nine digits, commas and spaces. So are the
notes of the waltz, and nobody has listened to the sound. Bumps are looked for every 10 ms, so a
slight graze can be missed, as can a whole bag late in a rehearsal of the very fastest rules.

## The code

It's all in site/src.

| Files | Job |
|-|-|
| step, rule, stretch, register, occupancy | The arithmetic, and most of the proofs |
| yard, arc, timetable, traffic, lanes, cart, frame, vector | Where everything is, and when |
| round, wish, game, program | A round, its wishes, a night, and what's announced |
| wording, commentary, enquiries, sign, music | What's said and played, and the desk's answers |
| session, stopwatch, controls, commands, records, sound | The page's state and its input |
| app, views/ | What's drawn |

The page uses Stet's look, icons, dialogs, tooltips and shortcuts. It leaves out toasts, which would
cover the doors in the middle of a move; extra/data_table, since the night's report is a short list
in a fixed order; and extra/sortable, since a rule has at most three steps to pick from menus.
