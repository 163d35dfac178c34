# Reviews

## 2027-01-08, at 5550e89, after the ticks

### Bugs, worst first

**1. Once the page is scrolled, a row that's being moved is drawn far from the finger, or off the screen.** On a phone the timeline is below the courtyard, so this spoils nearly every move.
- Input: on a 390 × 844 touch screen, open `?case=1` and scroll to the bottom. Rest a finger on Old Moss's handle, and drag him down one row.
- Right: the row stays under the finger, as it did before the ticks (checked at 04a3b61). The game's third step is "Drag the timeline into order".
- Seen: the row jumps 376 px up, which is how far the page is scrolled, and floats over the courtyard. Under the finger is an empty box, with no name, notes or tick.
- At 360 × 740, in `?hard=7`, Mrs. Pott goes 150 px above the top of the screen, so she can't be seen at all. At 844 × 390, Old Moss goes 948 px above it.
- It's the same when a row is lifted by a tap or by the keys, and in a laptop's window that has been scrolled (55 px out at 1280 × 600, in `?hard=7`). The drop does land in the right place.

**2. While a row is being carried, the line below the timeline can be false, or the wrong color.** This one is small, and comes right at the drop.
- Input: in `?case=1`, sweep D4, B1, E1 and F6, and arrange the true order. Carry Brandt down to sixth, and hold him there.
- Right: the line objects, or else waits for the drop as the red notes do. The order on the screen goes against the clues at D4.
- Seen: the line changes to "This order fits every clue you’ve found. Is it the only one that does?", under a count of "1 of 7 in place".
- The other way round, start with Hay above Brandt and the rest right, and carry Brandt to the top. "Every row is in its place." shows in the red of an objection.

### For the owner to decide

README.md names each of these gaps, and each was tried.

- **A row that's right but not proved has no tick,** though the ticket asks for one. Case 1 in its true order, with nothing swept, says "0 of 7 in place". This is the question at the top of README.md.
- **Damage to one case's number can cost another case its stars.** Close case 2, close case 1 with three stars, and change `[2,` to `[1,` in the save. Case 1's own entry is sound, but it now shows ☆☆☆ and stays closed, and case 2 starts afresh. The message speaks of only "one case".
- **One missing character loses every case.** That's so if the save's last `}` is cut off, or a quote is missing from one entry. The player is told and the text is kept, but the page has no way to bring any of it back.
- **Damage that leaves a sound save is silent.** With `[1,` changed to `[9,`, case 1's three stars go. With its `accused` field gone, it reopens. Neither brings a message or keeps the old text.

### Tried, with nothing else found

All of this ran in Chromium, on the built site, with emulated touch. No real phone or screen reader was tried.

- The proved rules: in 120 random cases of both series, the ticks, the count, whether the order is objected to, the stars and the rivals all matched a separate search of every order.
- Giving nothing away: in 40,000 nights, with the real shoe outlines, the order of painting makes no visible difference on the covered walk.
- Doing things twice: double clicks and double taps on a patch, the dialogs' buttons and "Next case", at six sizes. None cost an extra sweep or closed a case by mistake.
- With a row lifted: Tab, Back from a hard case, opening the lineup, and a second tab that moves a row or closes the case.
- Full storage, which the page reports, a damaged save that's then put back, a save of 3,000 cases (under a second to open), odd addresses, and 600 random steps.
- The signs on walls that are full of doors. The page fits 360 px. At 320 px, which nothing promises, it's 6 px too wide.
