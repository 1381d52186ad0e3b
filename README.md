# Everybody Change Rooms

A dodging game in an infinite hotel, drawn in HTML and SVG. The hotel is full, so the manager
announces a rule such as "double your number", and every guest sails across the courtyard at once.
You're the porter. Slide your cart through the gaps, and wheel newcomers to the rooms that the rule
leaves empty.

    stet run --watch    # serves it at http://127.0.0.1:8080
    stet test           # runs the tests, some of them in Chromium
    stet prove          # proves the claims
    stet release        # writes the site to site/dist

It's written in Stet, whose pages are experimental. It has only been tried in Chromium.

## How to play

- **Steer** with the mouse, the arrow keys or W, A, S and D, or by dragging a finger. P pauses,
  M mutes, and ? opens the help. Leaving the tab pauses too.
- **Fetch the newcomer** in the green hat. The ring round the cart is green where nobody will cross.
- **Stop on the doormat of a vacant room** once the bags are out, and then go back for more. Vacant
  rooms are marked only for the first two announcements.
- **The score** is the number of newcomers housed. Your best is kept in the browser.
- **The hotel has five stars,** and the night ends with the last. A bump, a wrong door and an
  announcement at which you house nobody each cost one. Housing three at one announcement wins one
  back.

After each move a coach party, which doesn't score, takes any rooms that are left, so the hotel is
full again. The first twelve announcements are always the same. After those the manager improvises,
with two and then three rules at once.

**Be the manager** lets you make up a rule of up to three steps, watch it, ask what happens to any
room up to 10^15, and rehearse it as a game that sets no record. If your rule leaves newcomers
nowhere safe to wait, each one climbs straight onto the cart, and the countdown starts at once.

## The rules that it keeps

| Rule | Proved | Only tested |
|-|-|-|
| No announcement sends two guests to the same room. | For any list of steps, and room numbers of any size. | That the manager's words describe the arithmetic. |
| A room is vacant exactly when no room maps to it, including rooms off the screen. | A room is called vacant exactly when no guest, however far away, is sent to it. Checking in succeeds exactly when the room is vacant and has no newcomer yet. | That the mat under the cart is the room that's asked for, and that the page shows the answer. |
| Every guest's path follows the rule, and is previewed before the move. | The list of journeys has every guest who leaves, enters or passes the rooms in sight, each with the rule's destination. It doesn't change during a round. Nobody travels in a round's first four seconds, or on a journey that isn't listed. | That each listed journey is drawn, from the right door to the right door, and that its guest does set off and keeps to that curve. |
| The score is the number of guests housed. | It starts at 0, and rises by one for each newcomer who is checked in. | The score on the page, and the saved best. |

The proofs are about calls that return. The code counts in 64 bits, and would panic before it gave
a wrong room. Tests ask about room 10^15 under three steps, which is as far as the page lets you go.

These are only tested: the cart's motion, collisions, the stars, the green ring, the controls and the
layout. A simulated porter gets through the first twenty announcements of one night untouched,
housing someone at each. Improvised announcements are checked, as they're made, for vacancies and
safe places, but nothing shows that each can be won. The notes of the waltz are tested, and nobody
has listened to the sound.

## The code

It's all in site/src.

| Files | Job |
|-|-|
| step, rule, stretch, register, occupancy | The arithmetic, and most of the proofs |
| yard, arc, timetable, traffic, lanes, cart, frame, vector | Where everything is, and when |
| round, game, program | A round, a night, and what's announced |
| wording, commentary, enquiries, music | What's said and played |
| session, controls, commands, records, sound | The page's state and its input |
| app, views/ | What's drawn |

The page uses Stet's look, icons, dialogs, tooltips and shortcuts. It leaves out toasts, which would
cover the doors in the middle of a move; extra/data_table, since the night's report is a short list
in a fixed order; and extra/sortable, since a rule has at most three steps to pick from menus.
