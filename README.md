# Dock Delay Scorekeeper

Whose fault was the wait? This page for a phone gives each loading door a three-sided chess clock, which charges the time to useful work, the warehouse or the driver. It keeps the record for the argument over waiting fees that comes weeks later.

It's written in Stet, and has no server. Stet's pages are experimental, and this one has only been tried in Chromium.

    stet run --watch    # serves the page, and prints its address
    stet test           # runs the tests
    stet prove          # proves the claims
    stet release        # writes the site to site/dist

## Using it

The first visit has sample trucks to play with. Each is marked "Sample" on its strip, in the log, on its timeline and in the copied text, even after an edit. **Clear samples** removes just those, as their Edit form says.

1. **Check in** a truck as it backs up, with its appointment, its free time and its hourly fee. Picking a carrier from the suggestions brings back its last terms.
2. Tap **Working**, **On us** or **On driver** to give that side the passing time. A second tap, on the row below, adds a reason. The strip shows the free time left, and then the fee.
3. **Undo** takes back that door's last press of a side or a reason, and offers **Redo** for ten seconds. Another Undo at that door replaces the offer, and releasing that truck ends it. Several doors may offer it at once.
4. **Release** stops the clock, and shows a timeline for the driver with the sum that leads to the fee. Tap a carrier's name to see it sooner, to copy it, or to edit or delete the truck.
5. On a timeline, **Move arrival**, **Move release** and **Give a span** correct a late tap. Each correction is listed below the sum.

This must always hold: a press at one door never takes away another door's Redo.

**Shift** splits the score by reason, and starts a new shift. **Log** finds any released truck's timeline, and downloads the real ones as CSV.

The clocks run on while the page is closed, and after one visit it opens without a network. Everything is kept in that browser alone. Each check-in asks it not to erase the log when it's short of space, but it may say no, so download the log now and then.

## When a save fails

The bottom bar warns for as long as a saved truck can't be read, or a change can't be saved. Saving is tried again every five seconds, and at each change. No notice covers the bar or its warnings, or moves a strip.

- If another window has saved or deleted a truck since, that stands, and all of this window's unsaved changes to that truck are dropped, with any entries that they made. A notice names the truck, and stays until it's dismissed. Unsaved changes to other trucks are still saved.
- That's judged by what the record holds. So a tap that the other window has undone doesn't count, and there's no notice if both windows made the very same change.
- An unsaved move is judged again as it's saved. If it would now take a second of another real truck's, that truck's time stands, and the moved truck's unsaved changes are dropped in the same way.
- If another window has started a shift since, that stands too, with no notice.
- While a record that would be overwritten can't be read, no truck is saved, and the warning stays.

This must always hold:

- A change that failed to save never erases what was saved after it.

## The driver's totals

A timeline's three big totals are in whole minutes, for the driver's paperwork. The line above them, such as "At the door: 1h 30m", is the stay to the nearest minute, and half a minute rounds up. The copied text and the CSV's timeline have the same four figures. Everything else that had seconds keeps them.

- The three totals add up to "At the door", as the tallies always add up to the stay, and are as close to their true times as that allows. Each is rounded down, and the minutes that are still missing go one each to the sides with the most seconds left over.
- So each is its own nearest minute whenever those add up. Otherwise one is rounded the other way: 10m 25s, 10m 20s and 10m 15s make 31m, and are shown as 11m, 10m and 10m.
- In a tie, Working gets the minute first, then the warehouse, and the driver last.
- At a door, a spare minute can pass from one side to another as the clock runs. So a side's total can change by a minute while it doesn't have the clock.

These must always hold:

- No total on a timeline is a minute or more from its true time.
- Rounding changes no fee, no free time and nothing that's saved.
- The screen, the copied text and the CSV's timeline give a truck the same totals.

## Corrections

- Moving the arrival or the release outward lengthens the first or last stretch. Moving it inward cuts off whatever falls outside. The form before Save, and then the entry, say "Cut off:" and give each lost stretch or part of one, oldest first, with its times, side and any reason. Moving back doesn't restore them, but a span can. Older entries keep their words.
- A span of the stay can be given to a side, with one of its reasons or none. Picking a stretch fills in the form. At a door, Until may be "now", and then that side and reason keep the clock. Neighbours that are left with the same side and reason become one line.
- A time is typed to the minute. One that isn't retyped keeps its seconds. The form shows the whole stay and the fee that would result, or why it would be refused. A refusal gives a stay's times to the second, and so does an entry whose two times are in one minute.
- When the clocks go back, a typed time can mean two moments. It's taken as the one nearer to the minute that its field was filled in with, and the earlier in a tie. A move or a span takes the earlier if the later is still in the future. An appointment is read in the same way, and may be in the future.
- A correction is refused if a time is in the future, if the arrival wouldn't be before the release, if a span is empty, runs backward or reaches outside the stay, or if the stay would gain a second that another real truck spent at that door. That's judged at the save, by the records as they are then. So it's also refused if it needs a release that has been taken back, or runs until "now" for a truck that has gone. A sample is in nobody's way, but can't be moved over a real truck's time.
- A press of a reason covers the whole running tap, even where that's a corrected span. So it relabels a span that's still running, or the tap that Put back set running again, with no entry, since no side, tally or fee changes.
- Put back is a correction too, listed as in "Release at 11:00 AM taken back."
- Every figure, and Put back, goes by the corrected stay. Undo stops at the latest move, span or Put back, and Redo is refused after one.
- Each one is listed, oldest first, with when it was made, what changed, the fee just before and after, and any note. So is an Edit that changes the appointment, the free minutes or the hourly fee. A save that changes nothing isn't listed, and doesn't stop Undo. An Edit doesn't stop it either.
- An entry's times have their date if they're on another day than the arrival, as that now stands.
- The list is in the copied text and the CSV too. The CSV's last column counts its entries, and the log marks the truck "Corrected".

These must always hold:

- Every correction is listed, and nothing short of deleting the truck removes or alters its entry.
- Once a truck has been released, no second of that stay changes side or is cut off without an entry.
- A correction changes only the seconds that it names, of that truck alone, and the three tallies still add up to the whole stay.
- Moving an arrival or a release never puts two real trucks at one door in a second that they didn't already share.

## The rules

### Proved for every stay and truck

A *stay* is a truck's time at its door, and a *stretch* is a part of it with one side and reason. The *tallies* are the three sides' exact times. A truck's *terms* are its appointment, its free minutes and its hourly fee.

The proofs cover how each answer is worked out, and the claims start in site/src/promises.stet and once_released.stet. These steps on either side are only tested:

- Reading what's typed, including which moment a typed time means.
- Passing the right truck, shift and time to a rule, and passing its answer on, such as the fee, to the screen, the copied text, the CSV and the Corrections list.
- Saving. So the proofs don't show that a change outlasts a reload, a failed save or a second window.

Nor do they show that the page never panics.

**Tallies and totals**

- The three tallies add up to the truck's whole stay, and so do its stretches.
- Each second is charged to the side that was tapped last, unless a correction gives it to another. A tap moves no time that has passed, and a reason changes no tally.
- The driver's totals are whole minutes that add up to the stay's nearest minute, with half a minute rounding up. None is a minute or more from its true time, and one that's already whole is left as it is.
- No other totals that add up are closer to the true times, whether by the sum of their errors or by the worst one. Each is its own nearest minute whenever those add up. In a tie, Working gets the spare minute first, and the driver last.
- A timeline has a line for every stretch, and its lines are in order of time.

**Free time and fees**

- Only working and waiting on us use free time, second for second, from the appointment on. So no fee builds up before the appointment, or while the driver has the clock.
- A fee is for the whole minutes over, rounded down to the cent. So it's never for more than the time over, and falls short of it by less than a minute and a cent.
- A truck has a time at which its free time ran out if it's over, and otherwise has none.
- Passing time changes none of a released truck's tallies, nor its fee.

**Reasons and Undo**

- A press of a reason adds it, removes it, corrects it or starts a new line, as "Where the brief is silent" says.
- A press of a side or a reason that's undone leaves no trace in the stay.
- Undoing a side hands all of its time to the side before it, and changes no other tally. Undoing a reason changes no tally, free time or fee. Both hold unless the phone's clock has been set back to before that press.

**Edits and corrections**

- An Edit changes only the details that were typed. It loses no tap, and never makes a real truck a sample.
- An Edit that changes the terms adds one entry to the Corrections list, with the old and new terms and fees. Any other Edit adds none.
- A move or a span is refused in the cases that are given under Corrections, and in no others. If a refusal names another truck, that truck was in the way. Which of the other refusals is given is only tested.
- A move never puts two real trucks at one door in a second that they didn't already share.
- A move sets just the end that it names. The seconds that are left keep their sides and reasons, and any that are gained join the first or last stretch.
- A move's entry holds every second that it cuts off, with its side and reason, and no other. Their order and wording are only tested.
- A span's seconds get its side and reason. Every other second keeps its own, and the stay keeps its length.
- A move or a span that changes a stay adds one entry, with its time, its note and the fees just before and after. It leaves the truck's details alone. Undo then has nothing to take back, even after Put back.
- Put back adds one entry, with its time, the release and the fees just before and after. Undo then has nothing to take back.
- No Edit, move, span or Put back alters an earlier entry.
- Once a truck has been released, no run of taps, reasons, Undos, releases and Put backs cuts off a second of that stay or changes its side, whatever the phone's clock says. That's still so after a move or a span. That Redo can't either is only tested.

**Doors**

- A check-in or an Edit is refused a door if another truck is at it now, and not otherwise. But a released truck may be edited to any door. An Edit doesn't look at who had the door earlier, so it can make two stays overlap.
- A release can be taken back if it's at most 15 minutes old and no truck has been at the door since, and not otherwise. So Put back charges no second that another truck spent there.
- No check-in, Edit or Put back that's allowed leaves the truck sharing a door with one that's still there.

**The score and the CSV**

- While any real truck is saved, at a door or released, only the real ones count toward the score. With none, the samples do.
- The score is the sum of those trucks' tallies since the shift began, and each side's reasons add up to its score.
- The trucks that are picked for the CSV include every real one that's released, and no sample.
- Once there's a real truck, taking the samples away changes neither the trucks that count nor those that are picked.

### Proved of the page's buttons

These say what a press may ask to have saved. That the save then does what was asked, and that each button passes its own truck, are only tested. The claims are mostly in dock.stet and app.stet, and rest on Stet's experimental model of a page.

- Undo and Redo change only their own truck's stay. So they leave other doors alone, and keep an Edit and every entry of the Corrections list. That the Undo button makes just the change that's proved above is only tested.
- A tap, a reason and a release change no other truck's stay.
- An Edit form saves each detail that was changed in it, and keeps the latest value of every other, so it doesn't take back another tab's edit. That the form remembers what it opened with is only tested.
- A move or a span is saved only if it has just been allowed, by all the saved trucks and a fresh reading of the clock. Saving one changes no other truck.
- A check-in, a tap, a reason, a release and a correction are dated by reading the phone's clock afresh, so never by the time from before it slept.
- Put back first checks its rule again, against all the saved trucks and a fresh reading of the clock. If it's refused, a notice is shown and the timeline stays open. It changes no other truck.
- A truck is added only if its door was found free, or the dock was found empty. That a failed read isn't taken for an empty dock is only tested.
- No real truck is deleted without a yes in a dialog.
- Starting a new shift takes a yes in a dialog, and a reading of the phone's clock. It isn't proved that the reading comes after the yes, or that nothing else moves the shift's start.

### Checked at run time

- Each check-in and Edit checks its door against all the saved trucks just before it's saved, and panics if it's taken. It's proved that this check comes first, and tested that the form refuses such a door before it gets that far.
- A saved truck is refused as it's read if it has no arrival, or its times run backward.

### Only tested

- The log keeps every released truck, from every shift, and its CSV has a row for each real one. Download CSV can't be pressed while there's none.
- Once there's a real truck, Clear samples changes nothing that the score, the Shift screen or the CSV shows.
- Samples are marked, and real trucks aren't.
- A search for a day finds no other day's trucks, unless their carrier or trailer has what was typed.
- The warnings about reading and saving, saving again, and asking the browser to keep the log.
- A late save leaves another window's work alone, and names the truck whose changes it drops. saved_trucks.tests tries failed taps, Undos, releases, Edits, deletions and new shifts against later ones of each kind.
- A move that's saved late takes no second of another real truck's.
- Notices keep clear of the bottom bar, on two sizes of phone and a desktop.
- The usual terms, and the terms that a carrier's suggestion brings back.
- Each door's Redo is offered for ten seconds, whatever is pressed at another. It brings the press back, and is refused if the stay has changed since.
- Redo is refused after a move, a span or Put back.
- What an entry for a move or a span says was changed, and that a save which changes nothing isn't listed. Neighbours that are alike become one line. correcting.tests plays these against a model that writes down each second.
- Which moment a typed time means, in every field, as the clocks go back in three zones.
- The correction forms: what they fill in, the seconds that they keep, the figures that they show beforehand, and that a refusal keeps the entries.
- Trucks and entries that earlier versions saved open unchanged.
- Clear samples removes all the samples.
- The screen, the copied text and the CSV's timeline show the same rounded totals and time at the door, while the fee, the free time, the saved truck and the other figures keep to the true seconds.
- A reason relabels a corrected span that's still running, with no entry.
- The sum that a driver is shown leads to his fee.
- The exact second at which free time ran out, which milestones a timeline has, and which reason gets which minutes.
- Everything that the page draws, copies and downloads, which button calls which rule, saving, and using two tabs. dock.tests plays two tabs against a model that counts each second.
- Opening without a network, in the simulated browser.

## Where the brief is silent

- Time is kept to the second. The score and a timeline's totals show whole minutes, and a fee is for whole minutes over, rounded down to the cent. Whenever a truck is over, its sum ends with a line such as "Fee for 16 whole minutes: $20.00".
- A truck gets 120 free minutes and then $75 an hour, unless it's given other terms. A late truck keeps its whole allowance.
- Waiting on the driver pauses the fee too, once free time has gone.
- Waiting before the appointment uses no free time, but still counts in the tallies and the score.
- A stay runs from check-in to release. A truck's details can be edited at any time, which reworks its fee.
- A reason covers the whole of the running tap. Tapping the reason again removes it. Another reason within a minute corrects it, and a later one starts a new line of the timeline. Giving a span with a reason doesn't start that minute.
- Taking a reason off and tapping another relabels the whole running tap, however old it is. So a wrong reason can be mended late.
- Undo takes back the last press that changed anything at that door, one at a time, as far as the check-in or the latest move, span or Put back. So a side and then a reason take two Undos. After a reason is undone, the notice names the one that now stands, or says that there's none.
- A tap that a sample came with, or that was saved before reasons could be undone, is undone together with its reason.
- A truck starts on Working unless she picks another side, and only giving a span can change that first side.
- A form that's closed, by Escape, a swipe or a tap outside it, drops its entries.
- A release can be taken back for 15 minutes, if the door has stayed free. The time between goes to the side that had the clock.
- The first shift starts with the first truck that counts toward the score. A shift lasts until someone starts the next. A truck that's there for both is split between their scores.

## Limits

- The page trusts the phone's clock. If that's set back, a stay waits at its last tap, or at a release that was taken back, until the clock catches up, and a release meanwhile loses up to the whole of the running tap. Undoing that tap, or a reason that started a new line, lets the stay fall back toward the clock's time.
- When daylight saving ends, the lengths are right, but 1:10 AM can follow 1:50 AM with no zone named.
- A time that's typed in that repeated hour isn't always the one that was meant, since there's no way to ask for the farther of its two moments. With the first 1:40 AM in the field, 1:05 means the second 1:05 once that has passed, and 1:35 always means the first. So check the stay, fee or lateness that the form shows. A move or an Edit can reach the other in steps of under half an hour, and each is listed. For a span, pick a stretch that's near the time first.
- One person uses one window at a time. If two windows save within about 10 ms, the later change to a truck wins, which can lose a correction together with its entry, and two trucks can share a door. The same goes for a window that falls asleep in the instant between checking a late save and writing it.
- Judging an unsaved move again means listing the whole log. With 15,000 trucks, that holds up a late save by about ten seconds on a desktop.
- One window can't see another's unsaved trucks. So a late check-in, Edit or Put back can leave two trucks at one door, and so can dropping the release that made room for one.
- A truck that's checked in while the one at its door can't be read shares that door. Nor can a move be refused for a truck that can't be read.
- Another door's Redo can cover the top of a timeline for up to ten seconds.
- A Put back from before those were listed has no entry, and doesn't stop Undo.
- An older version of this page can't read a truck that's been put back, and may drop a truck's entries, or what they say was cut off, if it saves that truck. So don't roll back, and reload any window that's still open from before.
- A record that's been altered by hand to a date over 18,000 years away isn't refused, and breaks the log or its download. The page can't write such a date.

## The code

| In site/src | Files |
|-|-|
| The rules, with no vars or views | sides, stay, tally, free_time, timeline, truck, corrections, correcting, late_moves, shift |
| For proofs alone | meaning, promises, once_released |
| The state | dock, saved_trucks, clock, samples |
| The wording | typed_time, words, report, spreadsheet |
| The views | app, scoreboard, doors, strip, sheets, slip, truck_form, correction_form, shift_review, logbook, sample_mark, warnings |

test/device_faults.py opens the built site in Chromium, to refuse its reads and put it to sleep, which a page test can't do. test/sleeping_window.py freezes one window while another is used. `stet test --scripts` runs them, and they need Python 3.

The page uses Stet's look, icons, dialogs, toasts, tabs, combobox and data table. It leaves out extra/undo, which keeps whole copies of a document in memory. A stay is its own history, since each tap keeps the reasons that it has had, so Undo still works after a reload. The stretches in the span form are buttons to pick from, and the corrections are sentences, so neither is a data table.
