# Reviews

The owner has since settled all six of the questions below, and README.md has today's rules.

## 2027-01-09, at 9aa3a33

**No bug found.**

### What was tried

- **The desk, in Chromium,** against a separate model: 80 rules of three steps, each with a room in
  "Do not disturb", spread over the four stretches. The objections, the vacancies, who has a path,
  and 320 answers about rooms up to 10^15 all agreed. Both fields also got odd text, such as wide
  digits, other kinds of space, a plus sign and very long numbers.
- **Nights, without the page:** a porter who waits and dashes played 40 nights of 40 announcements.
  It housed someone at each, granted every first wish, and lost no star.
- **Rehearsals, without the page:** that porter granted the first wish untouched under 400 random
  rules, half of them with a sign, at the slowest pace and the fastest.
- **The page, in Chromium:** double clicks, the help opened just as the last star went, the screen
  turned and the tab hidden during a move, a reload after a housing, storage that's full, and Triple
  three times on rooms 31 to 60. Pictures were looked at on a desktop's screen and two phones'.

Other browsers, a real touch screen and the sound weren't tried.

### For the owner to decide

README.md names each of these gaps, so none is counted as a bug.

1. **"Nowhere safe to wait" often isn't so.** Choose Double, then Double, on rooms 31 to 60, and the
   desk warns. Rehearse it, and park against the wall just left of room 34's mat. The ring is green,
   and nobody bumps the cart. Of 90 rules of one or two steps, on each of the four stretches, 52
   drew the warning. In 43 of those there's a spot off the mats with as much room as a newcomer
   needs, against a wall. The warning is right that newcomers climb straight aboard, but it can put
   a player off a rule, and those rehearsals have no wishes. Should such spots count?
2. **A much harder rehearsal can get no warning.** With Move up 3, then Double, on rooms 31 to 60,
   the newcomers' nearest waiting place is four and a half rooms from a vacant mat. A porter who
   waits there until the courtyard is empty houses nobody, and loses a star. That happened in 12 of
   the 254 rehearsals that had no warning. A porter who dodges housed someone in all 12, and was
   bumped in 8. Should the desk warn of these too?
3. **A wish can come too late to grant.** In the night with seed 1, wait until the last bag is in,
   and then house the first newcomer. At each of announcements 4 to 20, the next one appears with a
   wish and 0.7 seconds left, half of which a knock would take. It costs no star. Should a newcomer
   who can't be housed in time wish at all?

## 2027-01-09, at 521f004

**No bug found.** The review above played its nights without the page, so this one played the built
page, in Chromium.

### What was tried

- **Four nights of 36 announcements,** each on a different size of screen, with a simulated clock. A
  porter played from what was drawn, and made mistakes on purpose. A separate model took each rule
  from the manager's words. It agreed with 5,406 paths and their arrows, the waiting places, wishes,
  tips, stars and beds, and every line of the reports. Each night's score was saved as the best.
- **24 rehearsals** of the released site, checked in the same way for up to three rounds. Each had
  two steps, a sign, and "Newcomers insist on friends" ticked. None set a record.
- **Changing an earlier entry at the desk:** 500 random edits, such as removing a middle step, with
  trips to a rehearsal or the lobby among them. The menus, the sign's field, the green mats and
  "Rehearse it" always matched the model.
- **The keys** after pauses, dialogs and restarts, P behind the help, M in the desk's fields, and
  taps at 10 to 250 frames a second. **An emulated finger** was dragged, held still, canceled, and
  left down as the screen turned.
- **The browser:** storage that's blocked or holds junk, no audio, high contrast, text at twice the
  size, and leaving a night and coming back by the Back button. No notes are started while the game
  is muted or paused. Twenty simulated minutes in the lobby and 45 restarts left no elements or
  listeners piling up.

Other browsers and a real touch screen still weren't tried, and nobody has listened to the sound.

### For the owner to decide

Nothing in SPEC.md or the tickets rules these out, so none is counted as a bug. The three questions
above are still open too.

1. **In a very small window, the words crowd out the hotel.** Start a night in a window of 427 by
   267, which is what 1280 by 800 comes to at 300% zoom. The hotel is 115 by 57 pixels. At 320 by
   200, or 400%, it isn't drawn at all, and the countdown still runs. At 200% it's fine. Should the
   hotel have a least size, as it does at the desk?
2. **A finger that has pushed the cart into a wall has to come all the way back.** At 390 by 800,
   drag about 80 pixels further once the cart has met the wall, and then 50 back. The cart doesn't
   move, and nothing shows why. Lifting the finger cures it. Every mat is against a wall, so this can
   delay a dodge. Should the cart leave as soon as the finger turns back?
3. **P and M do nothing with a Russian keyboard layout,** where those keys type з and ь. The buttons
   can be used instead. Should they go by the key's place, as W, A, S and D do?
