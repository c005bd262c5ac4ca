# Reviews

Both bugs below have since been mended, and so have the findings on the first example, the page left
open overnight and the swipe. The rest are among README.md's limits.

## 9 January 2027, at 8c37eea

One bug, which loses data but needs a failed save and two tabs. No wrong figure was found. "The three
days" are those of the ticket on dry gauges, 1 to 3 June 2026.

### What was tried

The built page, in Chromium, with the mouse, the keys and an emulated touch screen. No real phone or
other browser was used.

- **The figures,** against a separate plot-by-plot calculation in exact arithmetic, on 172 days of 60
  records. The day, both totals, every gauge's row, the driest gauge and 63 tipping points agreed, and
  the shares came to 100.0%. The records had 1 to 24 gauges, gaps, traces, examples, ties, odd
  thresholds, leap days, both ends of the calendar, and a leap year of 2000 mm a day.
- **Input:** dates typed a key at a time, odd pastes, names and thresholds, a rename that's
  interrupted, Ctrl+Z in dialogs, and the slider.
- **Saved work:** files that are cut short, doubled or reformatted, a damaged save, full and blocked
  storage, two tabs, and undoing Start over and an opened file.
- **Size:** ten years of 24 gauges, and windows from 320 to 1536 pixels wide.

### Bug

**1. After a failed save, Undo erases what another tab has saved since, with no warning.**

- **Input.** Enter the three days, and open the page in two tabs, A and B. Fill the site's local
  storage, which the review did with other keys. In A, paste 1, 2 and 3 on 4 June. It says "This
  browser can't save". Free the space. In B, paste twelve readings of 25 on 5 June, which are saved.
  Press Undo in A.
- **The right answer.** 5 June keeps its readings. README.md says that changes can be undone only
  until "another tab changes the record", and without the failed save, A's Undo is indeed disabled.
- **What the page did.** A's Undo was still enabled, and pressing it erased 5 June from the saved
  record. A's warning went away, and neither tab said anything. After a reload, 5 June was blank in
  B, and the storage held no copy of it.
- It also happens while the storage is still full. If B corrects Dry Tank from 0 to 7 on 1 June, A's
  Undo puts the 0 back, and B's Undo is disabled.

### For the owner to decide

Each of these was seen. Most follow a rule or a limit in README.md, but could still hurt her.

1. **The first visit's example overrides the gauges that she has set up.** On a first visit, go to
   yesterday. Rename Dry Tank, switch Mandi off, set the normal to 4, and enter readings, with 0 at
   the renamed gauge. Press Today, remove the example's readings, and enter 9 everywhere. Mandi is on
   again, the old name is back, and the normal is 18, so the day is Deficient where her normal gives
   Large excess. The bulletin calls Mandi the driest. A kept day has its own gauges, but she never
   chose to keep this one.
2. **One reading can make a gauge the season's driest.** In the three days, give Dry Tank 0.1 on
   1 June. On 3 June, add a gauge and enter 0. The bulletin says "Driest this season: Gauge 13, No
   rain", and only "over 1 of 3 days" hints that it missed the wet days.
3. **Renaming a gauge drops its season, without a word.** On 4 June, rename Dry Tank. It goes last,
   with "No reading", and the bulletin names Teak Depot. A second space inside the name is enough,
   and then the table's name looks unchanged. Mending a spelling means mending it on every kept day.
4. **A gauge that's switched off as faulty can still be named the driest.** Switch Dry Tank off on
   3 June. The bulletin names it for its earlier zeros, and further down says "switched off".
5. **A page that's left open overnight stays on yesterday.** The morning's paste then replaces
   yesterday's readings without asking. Only the date shows it.
6. **A paste can go astray with no flag.** Two lone ditto marks are read as one quoted cell, so the
   column `12`, `"`, `"`, `8`, `9` puts 8 and 9 one gauge too high. And if a column's blank last cell
   has no line break after it, that gauge keeps its old reading. Only the count in the message shows
   either.
7. **Undo reaches back 1000 steps,** which README.md doesn't say. That's about 83 days of twelve typed
   readings in one sitting. A day that was cleared before them couldn't be brought back, and nor can
   it after a reload.
8. **Smaller things.**
   - 31 June is refused with "Choose a date from 2000 to 2099", which isn't what's wrong with it.
   - At 320 pixels, a long season's table cuts off its Category column, and scrolls sideways. It
     fits at 360.
   - With long Hindi names, ten years of 24 gauges took 7 seconds to open, against 1 with English
     ones.

## 9 January 2027, a second look, at 08219ed

One bug, which needs the same failed save and two tabs as the one above, but no Undo. That one is
still open, as the code hasn't changed. No wrong figure or drawing was found.

### What was tried

The released page, in Chromium, where the first review didn't look. Touch was emulated, and no real
phone or other browser was used.

- **The drawings,** on 40 scattered sheets of up to 24 gauges. At 230,000 plots, exactly one patch was
  drawn, and it was a nearest reporting gauge's. The hatched land was right, the comparison's bars
  settled at their line, and the ruler's marker stood over its category.
- **Upgrades.** Sheets saved by builds of 416963b, 7596d34 and 600cc99 opened as README.md says. A
  file saved by cffc4cb came back whole, a second time too, and with a byte order mark.
- **8,000 random clicks, double clicks, keys and drags,** at three widths. The page never crashed. At
  233 stops it showed what a fresh tab did, and undoing and redoing everything gave the same records.
- **The browser:** Back, with and without its page cache, six languages, four time zones with India's
  on either side of midnight, an input method, Ctrl+Z on a Hindi layout, and dark mode.
- **Smaller parts:** the slider's ends, the list's pages as the season shrinks, a drag that's scrolled
  or zoomed, names such as `__proto__`, very long figures, and thresholds at their limits.

### Bug

**1. After a failed save, "Save to a file" leaves out what another tab has saved since.**

- **Input.** Enter the three days, and open the page in two tabs, A and B. Fill the site's local
  storage. In A, paste 1, 2 and 3 on 4 June. It says "This browser can't save. Keep your work in a
  file." Free the space. In B, paste twelve readings of 25 on 5 June, which are saved. In A, type 4 at
  Rail Yard on 4 June, go to 5 June, and save to a file.
- **The right answer.** The file has 5 June, since README.md says that it has "every kept day". At
  the least, A says that it lacks another tab's work.
- **What the page did.** The file had no 5 June. A showed that day as "No gauge has reported", and the
  season as Deficient, 42.1 mm, where B had Normal, 64.9 mm. A still said only that the browser can't
  save, though there was room. A tab on its own does save again once there's room.
- Following the page's advice then loses the day. After a reload, opening that file asks "Your 5 kept
  days will go, and the file's 5 days will come in", which gives no hint, and agreeing erases 5 June.

### For the owner to decide

Each of these was seen.

1. **On a phone, a swipe to scroll can move a gauge and change the category.** At 390 by 800, the map
   is at the foot of the first screen, and she has to scroll past it to the readings. Enter 30 at the
   town gauges and a trace at the others, which is Deficient, 11.9 mm. Swipe up 200 pixels, starting on
   Dry Tank's pin. The page doesn't scroll, the gauge goes 25 km to the northern border, and the day is
   Normal, 14.4 mm. The move is saved with no message, and the following days inherit it. After a
   reload it can't be undone, and she can only drag the gauge back by eye. Of 63 swipes spread over
   that part of the screen, 4 moved a gauge. A pinch with one finger on a pin also moves it, and doesn't
   zoom. Dragging is meant to work, so the question is whether a touch should have to select or hold a
   pin first.
2. **Typing readings with Tab between them drops every second one.** Tab goes to the gauge's switch,
   which ignores digits. On a blank day, 10, 20, 30 and 40 left 10 at Collectorate and 30 at Old Fort,
   with nothing flagged. Enter works, but neither the page's hint nor README.md mentions it.
3. **Two gauges that she adds can share a season, by a name that the page chose.** In the three days,
   add a gauge on 1 June and enter 0. Add one on 3 June, move it, and enter 10. Both are "Gauge 13", so
   its row is Large deficient over 2 days, though its only reading was exactly normal.
4. **Smaller things.**
   - If the site's data is cleared while the page is open, the open page drops its record too, with
     no message and no chance to save a file.
   - A name stops at 20 characters as it's entered, and Hindi's vowel signs and joiners each count.
     "श्री कृष्णा नगर जलाशय केंद्र" was kept as "श्री कृष्णा नगर जलाश", with no message.
