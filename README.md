# Dock Delay Scorekeeper

Whose fault was the wait? This page for a phone gives each loading door a three-sided chess clock, which charges the time to useful work, the warehouse or the driver. It keeps the record for the argument over waiting fees that comes weeks later.

It's written in Stet, and has no server. Stet's pages are experimental, and this one has only been tried in Chromium.

    stet run --watch       # serves the page, and prints its address
    stet test              # runs the tests
    stet test --scripts    # also runs the scripts in test/, which need Python 3
    stet prove             # proves the claims
    stet release           # writes the site to site/dist

## One truck, from check-in to its fee

This takes three minutes.

1. Run `stet run --watch`, and open the address that it prints. The first visit has sample trucks, so press **Clear samples**.
2. Press **Check in**. Type Acme as the carrier, 1 as the free minutes and 60 as the dollars an hour, and press **Start the clock**. Acme gets a strip at door 1, where Working has the clock and the free minute counts down.
3. When Working reads 0:00:30, tap **On driver**, and then the reason **Not in cab**. The free time stops, and says "free, paused".
4. When On driver reads 0:01:00, tap **On us**, and then **No forklift**. The rest of the free time runs out, and the strip shows the fee in its place.
5. When the fee reads $1.00, press **Release**. The timeline for the driver says "$1.00 waiting fee" and "At the door: 3m". One of those minutes was his and one was free, so its sum ends with "Fee for 1 whole minute".

## The rest of the page

- **Undo** takes back a door's last press of a side or a reason, and offers **Redo**.
- A carrier's name opens its timeline, where you can **Copy** that, or **Edit** or **Delete** the truck. **Put back** takes back a release.
- On a timeline, **Move arrival**, **Move release** and **Give a span** correct a late tap.
- **Shift** splits the score by reason, and starts a new shift.
- **Log** finds any released truck's timeline, and downloads the real ones as CSV.

The clocks run on while the page is closed, and after one visit it opens without a network. Everything is kept in that browser alone. Each check-in asks it not to erase the log when it's short of space, but it may say no, so download the log now and then.

This file and the code use these words in the same way.

- A *stay* is a truck's time from check-in to release, and a *stretch* is a part of it with one side and reason.
- The *tallies* are the three sides' exact times, and the *totals* are those in whole minutes, for the driver's paperwork.
- An *Edit* changes a truck's carrier, door, trailer or *terms*, which are its appointment, free minutes and hourly fee.
- A *correction* is a move of the arrival or the release, or a span that's given to a side.
- An *entry* is an item of the Corrections list, which is below a timeline's sum.

## What's proved, and what's only tested

It's proved, for every stay and truck, how the tallies, totals, fees and score are worked out, what a press, an Edit or a correction changes, and who may have a door. The rules below say just which of them are proved.

A proof covers how an answer is worked out, and these steps on either side of it are only tested:

- Reading what's typed, and having each button call its own rule with the right truck, shift and time.
- Passing the answer on to the screen, the copied text, the CSV and the Corrections list.
- Saving. So no proof shows that a change outlasts a reload, a failed save or a second window.

What's proved of a button says only what it may ask to have saved, and rests on Stet's experimental model of a page. It isn't proved that the page never panics.

## What must always hold

1. The three tallies add up to the truck's whole stay. This is proved.
2. A correction or Put back changes only the seconds that it names, of that truck alone. This is proved of a correction. Of Put back, it's proved that no other truck changes and no earlier second changes side.
3. Every correction, Put back and Edit of the terms gets an entry, which nothing short of deleting the truck removes or alters. It's proved that each adds one, and that no Edit, correction, Put back, Undo or Redo alters an earlier one.
4. Once a truck has been released, no second of that stay changes side or is cut off without an entry. This is proved for any run of taps, reasons, Undos, releases and Put backs, even after a correction, whatever the phone's clock says. For Redo it's only tested.
5. A move never puts two real trucks at one door in a second that they didn't already share. This is proved, but only tested for a move that's saved late.
6. No total is a minute or more from its true time. This is proved.
7. Rounding changes no fee, no free time and nothing that's saved. This is only tested.
8. The screen, the copied text and the CSV's timeline give a truck the same totals and time at the door. This is only tested.
9. A press at one door never takes away another door's Redo. This is only tested.
10. A change that failed to save never erases what was saved after it. This is only tested.

## The other rules

### Taps, reasons and Undo

These are proved:

- Each second is charged to the side that was tapped last, unless a correction gives it to another. A tap moves no time that has passed, and a reason changes no tally.
- A reason covers the whole of the running tap, and tapping it again removes it. Another reason within a minute replaces it, and a later one starts a new stretch. So taking a wrong reason off and tapping another relabels the running tap, however old that is.
- A press that's undone leaves no trace in the stay. Undoing a side hands all of its time to the side before, and changes no other tally. Undoing a reason changes no tally, free time or fee. Those two hold unless the phone's clock has been set back to before the press.
- After Put back, or a correction that changes the stay, Undo has nothing to take back.
- A tap, a reason and a release change no other truck's stay. Undo and Redo change only their own truck's stay, so they keep an Edit.
- A check-in, a tap, a reason, a release and a correction are dated by reading the phone's clock afresh, so never by the time from before it slept.

These are only tested:

- A truck starts on Working unless another side is picked, and only a span can change that first side.
- Undo takes back the presses that changed anything, one at a time, as far as the check-in or the latest correction or Put back. An Edit doesn't stop it. So a side and then a reason take two Undos, unless the tap came with a sample or was saved before reasons could be undone. After a reason is undone, the notice names the one that now stands, or says that there's none.
- Redo brings the press back. Each door offers its own for ten seconds, until another Undo there replaces it or that truck is released. It's refused if the stay has changed, been corrected or been put back since.
- A reason relabels a span that's still running, or the tap that Put back set running again. That makes no entry, since no side, tally or fee changes. Giving a span with a reason doesn't start the minute in which another replaces it.

### Free time and fees

These are proved:

- Only working and waiting on us use free time, second for second, from the appointment on. So a late truck keeps its whole allowance, and no fee builds up before the appointment or while the driver has the clock. Waiting before the appointment still counts in the tallies and the score.
- Time is kept to the second, and a fee is for the whole minutes over, rounded down to the cent. So it's never for more than the time over, and falls short by less than a minute and a cent.
- Passing time changes none of a released truck's tallies, nor its fee.

These are only tested:

- A truck gets 120 free minutes and then $75 an hour, unless it's given other terms. Picking a carrier from the suggestions brings back its last ones.
- The sum that a driver is shown leads to his fee. Whenever he's over, it ends with a line such as "Fee for 16 whole minutes: $20.00".

### The timeline and its totals

These are proved:

- A timeline has a line for every stretch, in order of time, and the stretches add up to the stay. A truck has a time at which its free time ran out just if it's over.
- The totals add up to "At the door", which is the stay to the nearest minute, with half a minute rounding up.
- No other totals that add up are closer to the true times, whether by the sum of their errors or by the worst one. One that's already whole is left as it is, and each is its own nearest minute whenever those add up. In a tie, Working gets the spare minute first, then the warehouse, and the driver last.

To get there, each tally is rounded down, and the missing minutes go one each to the sides with the most seconds left over. So 10m 25s, 10m 20s and 10m 15s make 31m, and are shown as 11m, 10m and 10m. At a door, a spare minute can pass between sides, so a total can change by a minute while its side doesn't have the clock.

It's only tested which milestones a timeline has, at which second free time ran out, and that the page's other lengths of time keep their seconds, apart from the score.

### Doors, Edits and Put back

These are proved:

- A check-in or an Edit is refused a door just if another truck is at it now, but a released truck may be edited to any door. An Edit doesn't look at who had the door earlier, so it can make two stays overlap.
- A truck is added only if its door was found free, or the dock was found empty. No check-in, Edit or Put back that's allowed leaves it sharing a door with one that's still there.
- An Edit saves each detail that was changed in its form, and keeps the latest value of every other, so it doesn't take back another window's Edit. It loses no tap, and never makes a real truck a sample.
- Put back is allowed just if the release is at most 15 minutes old and no truck has been at the door since. The time between goes to the side that had the clock, and none of it is a second that another truck spent there.
- Put back checks that again when it's pressed, against all the saved trucks and a fresh reading of the clock. If it's refused, a notice is shown and the timeline stays open.
- No real truck is deleted without a yes in a dialog.

Each check-in and Edit checks its door against all the saved trucks just before it's saved, and panics if it's taken. It's proved that this check comes first.

These are only tested:

- The form refuses a taken door before it gets that far, and an Edit's form remembers what it opened with.
- A truck can be edited at any time, which reworks its fee.
- A form that's closed drops what was typed. Escape, a swipe and a tap outside close it too, but just its Close button is tested.

### Corrections

These are proved:

- A move sets just the end that it names. Moving it outward lengthens the first or last stretch, and moving it inward cuts off whatever falls outside. Moving back doesn't restore that, but a span can.
- A span's seconds get its side and reason, and the stay keeps its length. At a door, Until may be "now", and then that side and reason keep the clock.
- A correction is refused in these cases, and in no others:
  - A time is in the future, or the arrival wouldn't be before the release.
  - A span is empty, runs backward or reaches outside the stay.
  - It moves a release that has been taken back, or runs until "now" for a truck that has gone.
  - The stay would gain a second that another real truck spent at that door, and the truck that's named is such a one. A sample is in nobody's way, but can't be moved over a real truck's time.
- That's judged at the save, by all the saved trucks and a fresh reading of the clock. A correction leaves the truck's carrier, door, trailer and terms alone.

These are only tested:

- Every figure, and Put back, goes by the corrected stay. Neighbours that a span leaves with the same side and reason become one stretch.
- A span is given one of its side's reasons or none, and picking a stretch fills in its form.
- Before Save, a form shows the whole stay and fee that would result, and what would be cut off, or else which refusal applies. A refusal keeps what was typed, and gives a stay's times to the second.
- A time is typed to the minute, and one that isn't retyped keeps its seconds.
- When the clocks go back, a typed time can mean two moments. It's taken as the one nearer to the minute that its field was filled in with, and the earlier in a tie. A correction takes the earlier if the later is still in the future, but an appointment may be in the future.

### Entries

These are proved:

- The list is oldest first. An entry holds when it was made, the fee just before and after, and any note. Put back's holds the release, and an Edit's holds the old and new terms. An Edit that doesn't change the terms adds none.
- A move's entry holds every second that it cuts off, with its side and reason, and no other.

These are only tested:

- An entry says what changed, as in "Release at 11:00 AM taken back." After "Cut off:", a move's entry and its form give each lost stretch or part of one, oldest first, with its times, side and any reason.
- Its times have their date if they're on another day than the arrival, as that now stands, and their seconds if both are in one minute.
- A save that changes nothing gets no entry, and doesn't stop Undo.
- The list is in the copied text and the CSV too. The CSV's last column counts the entries, and the log marks a truck that has any "Corrected".

### The score, the log and the samples

These are proved:

- While any real truck is saved, at a door or released, only the real ones count toward the score. With none, the samples do.
- The score is the sum of those trucks' tallies since the shift began, so a truck that's there for two shifts is split between them. Each side's reasons add up to its score.
- Starting a new shift takes a yes in a dialog, and a reading of the phone's clock. It isn't proved that the reading comes after the yes, or that nothing else moves the shift's start.
- The trucks that are picked for the CSV include every real one that's released, and no sample.
- Once there's a real truck, taking the samples away changes neither the trucks that count nor those that are picked.

These are only tested:

- The first shift starts with the first truck that counts, and a shift lasts until someone starts the next. The score shows whole minutes, and the Shift screen gives each reason its own time.
- The log keeps every released truck, from every shift, and the CSV has a row for each real one. Download CSV can't be pressed while there's none.
- A search for a day finds no other day's trucks, unless their carrier or trailer has what was typed.
- A sample, and no real truck, is marked "Sample" on its strip, in the log, on its timeline and in the copied text, even after an Edit.
- Clear samples removes all of those and no others, as their Edit form says. Once there's a real truck, that changes nothing that the score, the Shift screen or the CSV shows.

### Saving

A saved truck is checked each time that it's read, and is refused if it has no arrival or its times run backward. The rest is only tested:

- The page asks the browser to keep the log, and opens without a network, which is tested in a simulated browser.
- Trucks and entries that earlier versions saved open unchanged, and the entries keep their words.
- The bottom bar warns for as long as a saved truck can't be read, or a change can't be saved. A failed read isn't taken for an empty dock. No notice covers the bar or its warnings, or moves a strip.
- A failed save is tried again every five seconds, and at each change. While a record that would be overwritten can't be read, no truck is saved, and the warning stays.
- If another window has saved or deleted a truck since, that stands, and all of this window's unsaved changes to it are dropped, with any entries that they made. A notice names the truck until it's dismissed. Unsaved changes to other trucks are still saved.
- That's judged by what the record holds. So a tap that the other window has undone doesn't count, and there's no notice if both windows made the very same change.
- An unsaved move is judged again as it's saved. If it would now take a second of another real truck's, that truck's time stands, and the moved truck's unsaved changes are dropped in the same way.
- If another window has started a shift since, that stands too, with no notice.

## Limits

- The page trusts the phone's clock. If that's set back, a stay waits at its last tap, or at a release that was taken back, until the clock catches up, and a release meanwhile loses up to the whole of the running tap. Undoing that tap, or a reason that started a new line, lets the stay fall back toward the clock's time.
- When daylight saving ends, the lengths are right, but 1:10 AM can follow 1:50 AM with no zone named.
- A time that's typed in that repeated hour isn't always the one that was meant, since there's no way to ask for the farther of its two moments. With the first 1:40 AM in the field, 1:05 means the second 1:05 once that has passed, and 1:35 always means the first. So check the stay, fee or lateness that the form shows. A move or an Edit can reach the other in steps of under half an hour, and each is listed. For a span, pick a stretch that's near the time first.
- One person uses one window at a time. If two windows save within about 10 ms, the later change to a truck wins, which can lose a correction together with its entry, and two trucks can share a door. The same goes for a window that falls asleep in the instant between checking a late save and writing it.
- Judging an unsaved move again means listing the whole log. With 15,000 trucks, that holds up a late save by about ten seconds on a desktop.
- One window can't see another's unsaved trucks. So a late check-in, Edit or Put back can leave two trucks at one door, and so can dropping the release that made room for one.
- A truck that's checked in while the one at its door can't be read shares that door. Nor can a move be refused for a truck that can't be read.
- Another door's Redo can cover the top of a timeline for up to ten seconds.
- A Put back from before those were listed has no entry, and doesn't stop Undo.
- An older version of this page can't read a truck that's been put back, and may drop a truck's entries, or what they say was cut off, if it saves that truck. So don't roll back, and reload any window that's still open from before.
- A record that's been altered by hand to a date over 18,000 years away isn't refused, and breaks the log or its download. The page can't write such a date.

## The code

| In site/src | Files |
|-|-|
| The rules, with no vars or views | sides, stay, tally, free_time, timeline, truck, corrections, correcting, late_saves, shift |
| For proofs alone | meaning, and the folder promises/ |
| The state | dock, saved_trucks, retrying, clock, samples |
| The wording | typed_time, words, report, spreadsheet |
| The views | app, scoreboard, doors, strip, sheets, slip, truck_form, correction_form, side_picker, shift_review, logbook, sample_mark, warnings |

A claim about one function is at its top, and those that compare several calls are in promises/, by subject. The claims about buttons are mostly in dock.stet and app.stet.

A file's tests are beside it, and share the steps in helpers.tests. dock.tests and correcting.tests play random sessions against slow models that write down each second. Those models and the spec functions may look like copies of the code, but keep them apart, or one slip would change both. The scripts in test/ open the built site in Chromium, to refuse its reads and put a window to sleep, which a page test can't do.

The page uses Stet's look, icons, dialogs, toasts, tabs, combobox and data table. It leaves out extra/undo, which keeps whole copies of a document in memory. A stay is its own history, since each tap keeps the reasons that it has had, so Undo still works after a reload. The stretches in the span form are buttons to pick from, and the entries are sentences, so neither is a data table.
