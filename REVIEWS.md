# Reviews

## 2027-01-08, of a4cf841

I drove the built page in Chromium, with the phone's clock under my control. I found two bugs.

Unless a case says otherwise, the samples are cleared, and Acme is checked in at door 9 at 09:00 on Mar 1, 2027, on Working, due at 09:00, with 30 free minutes and then $60 an hour.

### Bug 1: A save that's tried again erases a later release and correction

**Input.**

1. At 10:00, with the device's storage full, tap On us. The page says "Your latest changes aren't saved yet. Keep this page open, and free some space."
2. Leave that window in the background, where the phone freezes it, and free some space.
3. At 10:05, open the page in a second window. Move Acme's arrival to 08:30, and release it. After a reload, the log has Acme, marked "Corrected", with a fee of $35.00.
4. At 12:00, go back to the first window, and press nothing.

In Chromium, `Storage.overrideQuotaForOrigin` fills the storage, up to 30 seconds later, and `Page.setWebLifecycleState` freezes the window.

**Right answer.** Acme stays released, with its entry and its $35.00, or at the least she's told that the two windows disagree. README.md says that "nothing short of deleting the truck removes or alters its entry", and that the log keeps every released truck. Its limit on two windows is for saves within about 10 ms. Here one person used one window at a time, and did as the warning asked.

**What it did.** Within seconds the warning went, and Acme was back at door 9 in both windows, with "$150.00 waiting fee so far" and still running. Its arrival was 9:00 AM again, it had no Corrections list, and the log was empty, even after a reload. Nothing said so.

### Bug 2: A time that's typed in the repeated hour, when daylight saving ends, is an hour early

**Input.** The phone is in America/New_York on Nov 7, 2027, when 1:00 to 2:00 AM comes twice, first as EDT and then as EST. In the first two cases, Acme is checked in and due at midnight.

| Input | Right answer | What it did |
|-|-|-|
| Release at 1:40 EST, with a stay of 2h 40m and $130.00. Move the release back five minutes, to 1:35. | 2h 35m and $125.00 | 1h 35m and $65.00, listed as "Release moved from 1:40 AM to 1:35 AM. Fee $130.00 to $65.00." Retyping 1:40 gives 1h 40m and $70.00, so the true time can't be put back. |
| Tap On driver at 1:30 EST. At 1:40 EST, start that tap five minutes sooner, by giving the driver a span from 1:25 until now. | The driver has 15m, and the fee goes from $120.00 to $115.00. | The driver has 1h 15m and the fee is $55.00, listed as "1:25 AM to 1:40 AM given to Waiting on driver". |
| Check a truck in at 1:25 EST, and type 1:45 as its appointment. | It's 20m early, and owes $15.00 at 2:30. | It's taken to be late, and owes $35.00 at 2:30. |

**Why.** README.md says that when daylight saving ends "the lengths are right", and that a correction changes only the seconds that it names. A five-minute correction takes 65 minutes, and there's no way to type any time in the second of the two hours. The forms do show the resulting fee or lateness beforehand, but not that a time could mean two things.

### For the owner to decide

README.md allows each of these, so none counts as a bug.

- **Put back can raise a fee with no entry.** Tap On driver at 09:50 and release at 10:00, for $20.00. Move the release to 09:49, put the truck back, and release it. The driver's ten minutes are now Working and the fee is $30.00, while the only entry says "Fee $20.00 to $19.00".
- **An Edit of the carrier or the door isn't listed.** I moved a released truck to another carrier, and to a door where a second truck had spent the same hour. Its timeline shows neither change.
- **A driver's total can go down at the door.** Tap On us at 09:10:25. Working reads 10m, then 11m at 09:10:35, and 10m again at 09:10:55.
- **A clock that's set back loses time without a warning.** Tap On us at 10:00. At 10:50 the fee is $80.00. Set the clock back an hour and release, and it's $30.00.
- **No time zone is kept or shown.** A truck that arrived at 9:00 AM in UTC reads 3:00 AM once the phone is in Chicago, so its timeline no longer matches the driver's copy.
- **Clear samples deletes a sample that was edited into a real truck,** without asking. Its Edit form does warn of this.

### What held

- 40 random stays, with taps, Undo, reloads, moves and spans, matched a model of my own that counts each second. I compared the refusals, the tallies, the fee, the count of entries, and the rounded totals on the screen and in the CSV.
- Double taps on Release, Put back, Redo, Delete it, Clear samples and Start the clock changed no other door, at several sizes of phone.
- A frozen window with nothing unsaved kept another window's correction. A damaged record was reported, and the page opened with its server stopped.
- Odd fees, years and names, a name that looks like a formula, three other locales, the hour that's skipped in spring, and searches by day gave no wrong figure or truck. A day has to be typed as the log writes it, so "March 2" and "3/2" find nothing.
- With 15,000 released trucks, the page opened in under a second, and the CSV took about four.

## 2027-01-08, of d7907e6

A second look at the same code, where the review above didn't go. I drove the built page in Chromium, mostly at a phone's size, and used touch events wherever the place of a press mattered. I found one small bug. The two above are still open, and I didn't try them again.

The cases start as those above do, with Acme at door 9.

### Bug 3: A press at another door ends Redo before its ten seconds

**Input.** Bolt is checked in too, at door 3.

1. At 09:10, tap On driver for Acme, and On us for Bolt.
2. At 10:20, press Acme's Undo by mistake. The notice says "Door 9: 1h 10m back to “Working”", and offers Redo.
3. A second later, release Bolt and close its timeline. Or press Bolt's Undo instead.

**Right answer.** Acme's Redo is still offered, and brings back the driver's 1h 10m, with no fee. README.md says that "Redo is offered for ten seconds", and refuses it only if that stay has changed or been corrected. Nothing has happened at door 9.

**What it did.** Less than three seconds after the Undo, Acme's Redo was gone, and Acme stood at $50.00 with no time on the driver. After Bolt's Undo, the one Redo on the screen was Bolt's. Without step 3, Redo worked. The minutes can still be given back by a span, if she remembers when they began.

### For the owner to decide

README.md allows each of these, or doesn't speak of it, so none counts as a bug.

- **A mistyped move erases stretches for good.** Tap On driver at 09:20 and Working at 10:50, and release at 11:00, with no fee. Move the release to 09:10 by mistake, and then back to 11:00. The stay is now 2h of Working, and the fee is $90.00. Both moves are listed, but neither the form nor an entry says what was cut off, so nothing shows that the driver ever had 1h 30m.
- **A timeline that the driver has seen can be rewritten with no entry.** Tap On driver at 09:20 and release at 11:00, with no fee. Press Put back, Undo and Release. The fee is $90.00, with no Corrections list and no "Corrected" in the log.
- **A span's entry doesn't keep the old reason.** Changing "No crew" to "Paperwork" is listed as "given to Waiting on warehouse (Paperwork). Was Waiting on warehouse 10m."
- **Put back can appear where Save was.** On a 390 × 844 screen, release at 10:00 and move the release to 09:50. Tap the lower part of Save twice, 0.6 seconds apart. Acme is back at its door at $30.00, while its entry says "Fee $30.00 to $20.00". A quicker second tap is ignored, unless the thumb has moved by some 30 pixels.
- **Undo's notice can cover that same Undo button.** On a 375 × 667 screen, that happens at the third strip. So the second of the two Undos that a side and a reason take lands on the notice, and either dismisses it or presses Redo.
- **A search for a day can miss a truck, or find another month's.** A truck that stayed from 11:30 PM on Mar 1 to 6:00 AM on Mar 2 isn't found by "Mar 2". And "Mar 2, 2027" finds a Walmart truck of Apr 2, since its name has "mar" in it.
- **The CSV puts an apostrophe before some trailers,** such as `'00123` and `'3-4`, though not `53119`. That stops a spreadsheet from misreading them, but they no longer match a carrier's own list.

### What held

- About 700 random steps at three doors, with reasons, Put back, Edits, moves, spans and new shifts, matched a model of my own that counts each second. I compared the score and each reason's time on the Shift screen at every step, as well as the refusals, whether Put back was offered, and the fee and "Free time ran out" after each correction.
- Killing the browser 1.5 seconds after a tap lost neither the tap nor a new shift. A page that was brought back by the Back button showed another window's release.
- A tap was saved after the page's database connection had been closed. In one window, a release, a move and a check-in that had all failed to save were saved once they could be.
- The page opened at once from a server that hung or answered 503. After one visit, the log and the CSV worked offline.
- Typing a time key by key, a half-typed time, a phone keyboard's unfinished word and Escape inside a sheet all did the right thing. So did swiping through a long timeline, printing it over two pages, and a ten-day stay on a screen 320 pixels wide.
- The log sorts by fee, door and time as numbers. A search from its third page starts again at the first, and a day was found in ten locales.
- With 15,000 trucks of 3,000 carriers, and the processor slowed four times, a tap took 0.1 seconds. The slowest step was the first letter of a carrier's name, at 1.6 seconds.

I tried no other browser, and no real phone.
