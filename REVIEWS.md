# Reviews

## 2027-01-09, at 9aa3a33

**No bug found.**

### What was tried

- **The desk, in Chromium,** against a separate model: 80 rules of three steps, each with a room in
  "Do not disturb", spread over the four stretches. The objections, the vacancies, who has a path,
  and 320 answers about rooms up to 10^15 all agreed. Both fields also got odd text, such as wide
  digits, other kinds of space, a plus sign and very long numbers.
- **Nights, without the page:** a porter who waits and dashes played 40 nights of 40 announcements.
  It housed someone at each, granted every first wish, and lost no star.
- **Rehearsals, without the page:** that porter granted the first wish untouched under 400 random
  rules, half of them with a sign, at the slowest pace and the fastest.
- **The page, in Chromium:** double clicks, the help opened just as the last star went, the screen
  turned and the tab hidden during a move, a reload after a housing, storage that's full, and Triple
  three times on rooms 31 to 60. Pictures were looked at on a desktop's screen and two phones'.

Other browsers, a real touch screen and the sound weren't tried.

### For the owner to decide

README.md names each of these gaps, so none is counted as a bug.

1. **"Nowhere safe to wait" often isn't so.** Choose Double, then Double, on rooms 31 to 60, and the
   desk warns. Rehearse it, and park against the wall just left of room 34's mat. The ring is green,
   and nobody bumps the cart. Of 90 rules of one or two steps, on each of the four stretches, 52
   drew the warning. In 43 of those there's a spot off the mats with as much room as a newcomer
   needs, against a wall. The warning is right that newcomers climb straight aboard, but it can put
   a player off a rule, and those rehearsals have no wishes. Should such spots count?
2. **A much harder rehearsal can get no warning.** With Move up 3, then Double, on rooms 31 to 60,
   the newcomers' nearest waiting place is four and a half rooms from a vacant mat. A porter who
   waits there until the courtyard is empty houses nobody, and loses a star. That happened in 12 of
   the 254 rehearsals that had no warning. A porter who dodges housed someone in all 12, and was
   bumped in 8. Should the desk warn of these too?
3. **A wish can come too late to grant.** In the night with seed 1, wait until the last bag is in,
   and then house the first newcomer. At each of announcements 4 to 20, the next one appears with a
   wish and 0.7 seconds left, half of which a knock would take. It costs no star. Should a newcomer
   who can't be housed in time wish at all?
