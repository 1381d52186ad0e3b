# Everybody Change Rooms

This is a dodging game about the arithmetic of an infinite hotel. The hotel is full, so the manager
makes space by announcing a rule, such as "Double your number", and every guest sails across the
courtyard at once. You're the porter. You work out which rooms the rule leaves vacant, and wheel
newcomers to them through the gaps in the crowd.

It's a web page of HTML and SVG, written in Stet, whose pages are experimental. It has only been
tried in Chromium.

## Start it

    stet run --watch    # serves the game at http://127.0.0.1:8080
    stet test           # runs the tests, some of them in Chromium
    stet prove          # proves the claims
    stet release        # writes the site to site/dist

## Play a night

Open the page, and choose **Start the night shift**. Each announcement then goes like this.

1. **Read the rule.** You see 30 rooms, and a preview draws every guest's path before anyone moves.
2. **Fetch the newcomer** in the green hat. Steer with the mouse, with the arrow keys or W, A, S and
   D, or by dragging any finger.
3. **Keep out of the way.** The ring round your cart is green where nobody will cross.
4. **Stop on the doormat of a vacant room** once the bags are out, and go back for another newcomer
   until the doors close. The vacant rooms' mats are green for the first two announcements. After
   that, you have to work them out.

Your score is the number of newcomers housed. The hotel starts with five stars, and the night ends
with the last. You lose one for a bump, one for a wrong door, and one for an announcement at which
you house nobody. Housing three at one announcement wins one back. Later in the night, newcomers
also have [wishes](#wishes).

P pauses, M mutes, and ? opens the help.

## An example

You can also make up a rule of your own, at the manager's desk.

1. Run `stet run --watch`, and open http://127.0.0.1:8080.
2. Choose **Be the manager**, and leave the rooms at "Rooms 1 to 30".
3. Choose **Double** in the first step's menu, and **Move up** in the second's. It moves up by 3.

Under the hotel, the page then says:

    Vacant from 1 to 30: 1, 2, 3, 4, 6, 8, 10, 12, 14, 16, 18, 20, 22, 24, 26, 28, 30

Type 13 into "Ask about a room", and it answers:

    Room 13 gets the guest from 5. Its own guest goes to 29.

Choose **Rehearse it** to play that rule as a game.

## What's proved, and what's only tested

Stet's compiler proves the game's three promises, for any rule and for room numbers of any size.

- No announcement sends two guests to the same room.
- A room is vacant exactly when no guest is sent to it, however far off the screen they start.
- Every guest's path goes to the room that the rule gives, and is previewed before the move.

It also proves who is housed where, when a wish earns a tip, that the score counts the newcomers
housed, that the guest behind a "Do not disturb" sign stays put, and that the desk's warnings are
true of the rehearsal. In [the rules](#the-rules) below, each one that's proved has a ✓.

The rest is only tested. These are the main gaps.

- **The page.** The proofs stop short of it. Tests check that it draws and says what the game has
  worked out, that the manager's words describe the arithmetic, and that what you choose at the desk
  reaches the rehearsal. The controls and the layout are only tested too.
- **The geometry.** That covers the cart's motion, which mat it's on, how near a guest has to come
  to bump it, and that nobody crosses a green ring or a waiting place.
- **What costs or wins a star.**
- **That an announcement can be won.** [Simulated porters](#the-simulated-porters) try that.
- **That the page never stops with an error.** The code counts in 64 bits, and would stop before it
  gave a wrong room. Tests ask about the largest room that the desk takes, under three steps.

The notes of the waltz are tested, but nobody has listened to the sound.

## The rules

This is the only record of them, and it goes on from [Play a night](#play-a-night).

### The move

- ✓ Each guest who leaves, enters or passes the 30 rooms has one path, and nobody travels without
  one. The paths don't change during an announcement.
- ✓ A preview lasts at least four seconds, in which nobody travels or bumps the cart. A stalled
  frame can't skip it, since no frame plays more than a tenth of a second.
- ✓ The guests all set off when the preview ends. Each is then either in the courtyard or in their
  new room, and never both.
- ✓ A vacant room then has the newcomer who's housed there, or else nobody until the doors close,
  when a coach party takes it and the hotel is full again. Any other room is empty only while its
  guest is on the way.
- The game keeps the browser's time. The previews in the lobby and at the desk last just 2.5
  seconds, and a hidden tab doesn't skip them.
- A path's curve goes through the right two doorways, with its arrow on the right mat, and the guest
  and the bags keep to it. That's tested for journeys of up to 2,000 rooms.
- The cart is spared for two seconds after a bump. Bumps are looked for every 10 ms, so a slight
  graze can be missed, as can a whole bag late in a rehearsal of the very fastest rules.

### The announcements

- A night's first twelve announcements are always the same. After those the manager improvises, with
  two steps at once, and with three from the 17th. The pace stops rising at the 31st.
- Each improvised announcement is checked as it's made. It needs three vacancies, and a
  [waiting place](#waiting-places) near a vacant mat.
- The doors stay open for 1.2 seconds after the last bag is in, however fast the guests go. That's
  enough for the dash from a waiting place to a mat that's near it.

### Newcomers and doors

- ✓ A newcomer waits only at a waiting place, and boards when the cart comes close. Newcomers keep
  coming until every vacancy in the 30 rooms is filled.
- ✓ A door answers only while the doors are open, and the cart is on its mat with a newcomer aboard.
  If you stop there long enough, a room that's still vacant takes the newcomer, unless they
  [insist](#wishes) on another. No newcomer shares a room.
- ✓ A wrong door names the guest who's sent there.
- A wrong door answers just once in an announcement.
- ✓ The score starts at 0, and rises by one for each newcomer who's housed. The coach party doesn't
  count.
- ✓ The stars change by one for each loss or win that the game reports. Once they're gone, nothing
  more happens.

### Waiting places

A waiting place is a spot that nobody will cross, which the game searches for among each
announcement's paths. It's *near* a mat if it's within a room's width of the mat's middle.

The search has a limit. It tries only the points of a grid, 10 units apart along the courtyard and
40 across, and wants 3 to spare all round the cart, which is 26 wide. It takes no point on a mat. It
looks no closer than 24 to a wall or 40 to an end, though the cart's middle can come within 13. So
there may be a tight spot to park with the ring green where it found none. There's one just left of
room 34's mat under Double then Double, on rooms 31 to 60.

### Wishes

A newcomer with a wish names a friend by the room that the friend has before the move: "By my friend
from room 7, please." A vacant room grants the wish if it's *by* the friend's new room, which means
next door on the same wall, or directly facing. So 19, 22 and 23 are by 21.

- ✓ A night has wishes from announcement 4. From then on, a newcomer has a wish exactly when some
  guest qualifies as a friend, and names such a guest.
- ✓ A guest qualifies if they move to one of the 30 rooms, even from off the screen, and one of the
  30 is by their new room, vacant, without a newcomer, and near a waiting place. So until the doors
  close, some room would grant the wish. (That "near" is a room's width here is only tested.)
- The friend is picked evenly at random when the newcomer appears. There's time to grant the wish of
  an announcement's first newcomer. A later one may appear too late to be housed, and still wishes.
- ✓ A wish stays the same until its newcomer is housed, or the next announcement comes.
- A newcomer who's still aboard at the next announcement wishes afresh.
- ✓ You get a tip exactly when you grant a wish. The tips start at 0, and rise by one each time.
- Every fifth tip wins back a star, unless there are five already or the night is over, and that
  star isn't saved for later. One knock can win both it and the one for housing three. Tips never add
  to the score or the best. The report marks the rooms that earned one.
- ✓ At first a newcomer takes any vacancy, but from announcement 13 one with a wish insists: "Only by
  my friend from room 7." They decline any other vacant room, just once for each door in an
  announcement, and stay aboard. The next newcomer can still have that room.
- A newcomer who declines a room says so, and it costs no star.
- The wish is written under the hotel until its newcomer is housed or the doors close. At a night's
  announcement 4 alone, the friend's path and the mats that would grant it are picked out.
- A missed wish is explained: the page says where the friend went, and which rooms would have done.
  If the doors closed on the wish, that takes its place under the hotel.
- ✓ A wish that the doors close on is explained exactly when its newcomer is aboard, or nobody was
  housed at that announcement. Otherwise it just goes, and fetching them afterward changes nothing.

### The desk

The desk lets you make up a rule of up to three steps, watch it, ask about it and rehearse it.

- **A rehearsal** sets no record. It isn't checked as an improvised announcement is, so it may be
  unwinnable even without a warning.
- ✓ A rehearsal has the same rule and sign in every round. With "Newcomers insist on friends"
  ticked, they wish and insist from the first round, and otherwise they do neither.
- A rehearsal without wishes shows no tips.
- **"Ask about a room"** takes one whole number from 1 to 10^15. A single comma or a single space may
  come inside it only where that divides the digits into threes, counting from the right. So "1,000"
  and "1 000" are answered, and "1,5", "3, 4" and "1234,567" aren't. Spaces around the number don't
  matter, and nor do zeros or a plus sign in front. That's tested with every mix of up to nine
  digits, commas and spaces.
- ✓ **The desk warns** exactly when one of the 30 rooms is vacant, and no waiting place is near a
  vacant mat. Its warning holds in every round of the rehearsal, with wishes or without.
- ✓ If the search found no place at all, the warning is "No waiting place was found, so newcomers
  climb straight aboard.", and no newcomer ever waits.
- ✓ Otherwise it's "Newcomers wait far from any vacancy. You may have to dodge.", and no newcomer
  ever waits near a vacant mat.
- Neither warning stops a rehearsal. After the first, the countdown starts at once, and the
  rehearsal's advice repeats the warning.

### Do not disturb

Type a room into the desk's "Do not disturb" field, and a sign hangs on its door. When everyone
doubles and the sign is on 7, room 7 isn't vacant, and 14 is.

- ✓ The guest behind the sign is in their room at every moment. It isn't vacant, no path begins or
  ends there, and no bag leaves it. Every other guest follows the steps. A night has no sign.
- ✓ The field takes a room from 1 to 60 in digits alone, whichever rooms are being watched. Spaces
  around them and zeros in front don't matter. A blank field means no sign.
- ✓ The sign can't hang on a room that another guest is sent to, such as 8 when everyone doubles.
  The guest from 4 would have to share it, or else disobey the rule, and SPEC.md allows neither. Only
  where a guest ends up counts, and not the numbers that they pass between steps.
- ✓ The desk objects to a field that it can't use, for either reason. If it names a guest, they
  really are sent to that room.
- An objection says why, and disables "Rehearse it". The picture, the vacancies, the warning and the
  answers are then those of the steps alone.
- A rehearsal says "Room 7: do not disturb" with the rule, in the report too. A knock there is a
  wrong door, and its guest is never named as a friend.

### The controls and the page

- The pointer does nothing while a steering key is held.
- Hold either Shift key to creep. A tap of a tenth of a second then moves the cart 3 units in place
  of 42, which is fine enough to park it at any waiting place. Shift can go down or up while a
  direction is held, and does nothing by itself or to the pointer.
- Dragging a finger beyond a wall, or beyond either end of the courtyard, counts for nothing. The
  cart slides along the wall, and leaves it as soon as the finger turns back.
- P and M are the keys that type those letters, with Shift or without. Where the key in P's or M's
  usual place types a letter of a non-Latin alphabet, such as з or ь, it works too. Neither acts with
  Ctrl, Alt or Meta, on a key's repeats, or in the desk's fields.
- Leaving the tab pauses the game.
- In a night or a rehearsal, the hotel is at least 220 pixels long in any window of 320 by 200 or
  more. Where the words then don't fit, the page scrolls. Steering never scrolls it, and scrolling
  doesn't steer, so a cart that the mouse has parked stays there until the mouse moves.
- The browser keeps your best score and your choice of sound. A reload loses the desk's rule, sign
  and checkbox, and any night in progress.

## The code

It's all in site/src, where each file's tests are beside it.

| Files | Their job |
|-|-|
| step, rule, stretch, register, occupancy | They do the arithmetic, and hold its proofs. |
| yard, arc, timetable, traffic, lanes, cart, vector | They say where everything is, and when. |
| announcement, program | They say what's announced in a night or a rehearsal. |
| round, newcomer, wish, knock, glide | They play one announcement. |
| round_rules | It spells out what's proved of a round, by subject. |
| game | It plays round after round, and keeps the score and the stars. |
| enquiries, warnings, sign | They give the desk's answers, warnings and objections. |
| wording, commentary, music | They choose what's said and played. |
| session, stopwatch, controls, commands, records, sound | They hold the page's state, and take its input. |
| app, picture, views/ | They draw the page. |
| helpers/ | They let page tests draft a rule, play, read the page and check its layout. |
| porter, patient_porter, key_porter | They're the tests' simulated porters. |

The page uses Stet's look, icons, dialogs, tooltips and shortcuts. It leaves out toasts, which would
cover the doors in the middle of a move; extra/data_table, since the night's report is a short list
in a fixed order; and extra/sortable, since a rule has at most three steps to pick from menus.

### The simulated porters

These heed the wishes, and need no time for the arithmetic.

- **The patient porter** steers by pointer, and just waits and dashes. It grants the first
  newcomer's wish untouched at random announcements of random nights, and all through three nights
  of 36.
- **The dodging porter** goes back for more. It gets through the first twenty announcements of one
  night untouched, with 43 housed and 37 tips.
- **The porter on the keys** waits and dashes too, with taps of 100 ms, and judges the cart's slide
  better than a person would. Creeping, it parks with its ring green at random waiting places of
  random rules. It also plays the first 36 announcements of twelve nights, houses someone at all 432,
  and grants the first newcomer's wish at all 394 that have one. It's bumped at none when it creeps,
  and at 173 without Shift. With the wishes left out it waits in other places, and those figures are
  none and 231.
