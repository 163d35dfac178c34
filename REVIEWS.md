# Reviews

The four bugs below have been fixed, and so have the forced colors. The owner has decided that the other points stay as they are.

## 2027-01-08, at 5550e89, after the ticks

### Bugs, worst first

**1. Once the page is scrolled, a row that's being moved is drawn far from the finger, or off the screen.** On a phone the timeline is below the courtyard, so this spoils nearly every move.
- Input: on a 390 × 844 touch screen, open `?case=1` and scroll to the bottom. Rest a finger on Old Moss's handle, and drag him down one row.
- Right: the row stays under the finger, as it did before the ticks (checked at 04a3b61). The game's third step is "Drag the timeline into order".
- Seen: the row jumps 376 px up, which is how far the page is scrolled, and floats over the courtyard. Under the finger is an empty box, with no name, notes or tick.
- At 360 × 740, in `?hard=7`, Mrs. Pott goes 150 px above the top of the screen, so she can't be seen at all. At 844 × 390, Old Moss goes 948 px above it.
- It's the same when a row is lifted by a tap or by the keys, and in a laptop's window that has been scrolled (55 px out at 1280 × 600, in `?hard=7`). The drop does land in the right place.

**2. While a row is being carried, the line below the timeline can be false, or the wrong color.** This one is small, and comes right at the drop.
- Input: in `?case=1`, sweep D4, B1, E1 and F6, and arrange the true order. Carry Brandt down to sixth, and hold him there.
- Right: the line objects, or else waits for the drop as the red notes do. The order on the screen goes against the clues at D4.
- Seen: the line changes to "This order fits every clue you’ve found. Is it the only one that does?", under a count of "1 of 7 in place".
- The other way round, start with Hay above Brandt and the rest right, and carry Brandt to the top. "Every row is in its place." shows in the red of an objection.

### For the owner to decide

README.md names each of these gaps, and each was tried.

- **A row that's right but not proved has no tick,** though the ticket asks for one. Case 1 in its true order, with nothing swept, says "0 of 7 in place". This is the question at the top of README.md.
- **Damage to one case's number can cost another case its stars.** Close case 2, close case 1 with three stars, and change `[2,` to `[1,` in the save. Case 1's own entry is sound, but it now shows ☆☆☆ and stays closed, and case 2 starts afresh. The message speaks of only "one case".
- **One missing character loses every case.** That's so if the save's last `}` is cut off, or a quote is missing from one entry. The player is told and the text is kept, but the page has no way to bring any of it back.
- **Damage that leaves a sound save is silent.** With `[1,` changed to `[9,`, case 1's three stars go. With its `accused` field gone, it reopens. Neither brings a message or keeps the old text.

### Tried, with nothing else found

All of this ran in Chromium, on the built site, with emulated touch. No real phone or screen reader was tried.

- The proved rules: in 120 random cases of both series, the ticks, the count, whether the order is objected to, the stars and the rivals all matched a separate search of every order.
- Giving nothing away: in 40,000 nights, with the real shoe outlines, the order of painting makes no visible difference on the covered walk.
- Doing things twice: double clicks and double taps on a patch, the dialogs' buttons and "Next case", at six sizes. None cost an extra sweep or closed a case by mistake.
- With a row lifted: Tab, Back from a hard case, opening the lineup, and a second tab that moves a row or closes the case.
- Full storage, which the page reports, a damaged save that's then put back, a save of 3,000 cases (under a second to open), odd addresses, and 600 random steps.
- The signs on walls that are full of doors. The page fits 360 px. At 320 px, which nothing promises, it's 6 px too wide.

## 2027-01-08, at 1608864, a second look

This looked where the review above didn't. The code is the same, so its two bugs are still open, and the numbers go on from them.

### Bugs, worst first

**3. If the browser's graphics restart, the courtyard goes blank, and then shows prints in the wrong patches.** A browser drops a canvas's picture when its graphics process ends, and tells the page once it can draw again.
- Input: at 1280 × 800, open `?case=1`, and sweep D4 and B1. End Chromium's GPU process, as DevTools' `Browser.crashGpuProcess` does. The canvas gets `contextlost`, and then `contextrestored`. Now sweep E1.
- Right: the courtyard comes back as it was. The player chooses each sweep by where the prints are, and "clearing leaves never disturbs the evidence".
- Seen: the mud, leaves, buildings and prints vanish and stay gone, and the glass is empty. Only the labels are left. The next sweep is spent as usual, and brings back the prints alone, too large and out of place. D4's overlap is drawn at the corner of E5 and F6, B1's in C2 and E1's in G2. The broom stays smeared across them. Nothing is said.
- At 390 × 844, with three device pixels to one, the prints come back in the right places, but with no ground and none of the unswept leaves.
- No work is lost, and a reload or another case puts it right. It happens with the canvas's acceleration on or off. The restart was forced, so how often a player would meet it isn't known.

**4. If the browser is killed, the last moves and the verdict can be lost, and the player isn't told.**
- Input: in a new profile, open `?case=1`. Over about 70 seconds, sweep D4, B1, E1 and F6, arrange the true order in six moves, and name Lady Vane, for "A flawless case". Wait 25 seconds, kill the browser with SIGKILL, and open the case again.
- Right: the case is closed, with three stars, or else a message says that work was lost. README.md says that "no work is lost without the player being told", and this isn't one of that rule's three limits.
- Seen, in both of two runs: the case is open again, with 8 sweeps left, no stars and the last move or two undone. There's no message. It can be played again, though its answer has been shown.
- Nothing was lost by a kill after 90 seconds, or by a proper quit after 2.

### For the owner to decide

- **Going back to a version from before hard cases loses all the work on them.** README.md names this gap. Close hard case 7, and then load the build of c407d7b at the same address. It says that the save was damaged, and sets the text aside. With today's build back, hard case 7 starts afresh, and the page can't restore it. An old tab that was merely left open does no such harm: it says that it can't save.
- **Just above 896 px wide, the doors' lettering is as small as the signs that the ticket complained of.** It's 7.4 px on a large phone held sideways (915 × 412 or 932 × 430), 7.8 px in a window 960 px wide, and 6.8 px at 897. Upright at 390 px, it's 11.3.
- **With forced colors, as in Windows' high contrast, a red note looks like any other.** The line below still gives one objection. On the dark theme, the handles of all rows but the shower's can hardly be seen.
- **The "latest case" is the last one opened, and not the last one played.** With case 5 open, look at case 9 in another tab and close that. Go on sweeping case 5, and an address with no case still opens case 9.

### Tried, with nothing else found

All of this ran in Chromium, on the released site, with emulated touch. No real phone or screen reader was tried.

- The picture and the words: 400 plays of cases from both series, numbered up to 999999, each with 12 sweeps and a name, against the nights that a native build deals. The glass's words in 4,800 patches, the print painted on top in 4,162 overlaps, the answer, each line of the report's chain and the count of ringed patches were all right.
- Half of those were at 360 px, where no note left its row and nothing scrolled sideways. After 200 cases in one tab, the script's heap was 6 MB, and no case took 0.4 seconds to open.
- Stray sweeps: a double click on a case in the casebook or on "Dismiss", a click outside a dialog, a scroll or a pinch that starts on a patch, and a row dropped on the courtyard. None cost a sweep. Holding Enter names nobody.
- Storage that's blocked altogether, a frozen tab, a page that Back restores after another tab has played on, and saves such as an empty text, `null` or 100,000 brackets.
- Back to an ordinary case late in a hard case's replay, turning the phone during a sweep or a replay, dark mode, and the casebook's last page.
- Case 1726, which gives two stars for no work, as README.md says.
