# Standby Battery Drain Trace

A night of a test phone's current draw, lined up with its wake-ups. Each task is charged for its
share, and for the radio that it left running. It's a page with no server, written in Stet, whose
pages are experimental.

    stet run --watch    # serves it at http://127.0.0.1:8080
    stet test
    stet prove

## Using it

It opens on a generated night, and the menu has two more. **Paste logs** takes your own, as text or
files. They aren't sent anywhere, and a reload forgets them.

    time_s,current_mA        task,start,end,radio
    0,4                      mail-sync,20,23,yes
    20,204                   wifi-scan,90,94,no
    23,44

- Scroll or pinch to zoom, down to 5 ms. Drag to select, or click a wake-up to open it.
- The bill ranks the selection's tasks by charge, with the standby hours gained without each.
- Tick several tasks to remove them together. Two apps on one alarm save almost nothing apart.
- If a task has to stay, keep 1 of its runs in N, stop its runs after T s, or release the whole
  phone's radio after T s. These fixes combine with each other and with ticks, in one estimate.
- **Detection** overrules what was found, lines up a task log that's on another clock, and tells
  the modem's paging from the real wake-ups.

A reading holds until the next, and the last one marks the end. Headings may name other units, and
times may be times of day. Without a radio column, any task may leave a tail. A log may cover a week
and reach 10 A. One that's all negative is read as drain, and one with both signs is refused.

Three or more rows with one time are one reading: their mean, to the nearest µA, with a half going
away from zero. Each row is still checked by itself. Of just two, the last counts, since some logs
write both corners of a step.

A column whose heading isn't recognized is taken by its position, and a unit that isn't recognized
is taken to be seconds or mA. A column is never read as one thing when its heading names another, so
`cpu_time` isn't a run's start. A log is refused if its positions would do that, or would read one
column as two things, or if a row has more cells than there are headings.

- A heading that names volts or watts, and not current, is never read as the current, whatever its
  channel is called. So the A in `Ch A Voltage (V)` isn't amperes.
- A current log with three or more headings is refused if none names the current or its unit, and
  the page asks for the columns' names.
- In a log with no other headings, the last `#` line before the rows is its headings if it has one
  for each column, and names both the time and the current. In a task log it has to name the task
  and the start. The `#` may itself head a column of row numbers. Any other `#` line is a comment.
- If no heading names the radio, a fourth column whose heading isn't recognized is the radio's,
  provided that it holds only what a radio column may, and isn't all blank. Otherwise it's ignored.
  A radio column may hold yes, y, true, 1 or radio, and no, n, false, 0 or a blank.

## The rules

**Sleeping drain, task shares, any paging and the unexplained remainder add up exactly to the
measured charge.** Charge is counted in whole picocoulombs. Sleeping drain is all of it between
wake-ups, and the sleeping level during them.

- Proved, for any selection: the parts add up to each reading's current times its time in the
  selection, and sleeping drain is just what's said above. Each task that was charged has one line,
  with its own share, and the costliest is first. The rounded figures add up to the rounded total,
  and each is less than 0.01 from its own charge.
- Only tested: the choice of unit and its size, and the order of tasks that tie.

**Overlapping tasks split the cost of time they share.** Every task that's working pays equally. So
does one whose tail is running, unless the radio is back at work. If nobody else pays for a moment
in a wake-up's first or last second, and some work or tail falls in that second, all of the
wake-up's tasks do.

- Proved, for any selection: just those tasks pay for each moment, as work, tail or waking. Each
  owes an equal part of the charge above the sleeping level in each stretch that it pays for, and
  nothing else. The few picocoulombs of a stretch that won't divide are unexplained.
- Proved too: a task with no run in the selection's wake-ups pays nothing. Two tasks pay exactly the
  same if their runs have the same times and the same use of the radio. Their rounded figures may
  differ by 0.01.

**Removing a task is never credited with saving a wake-up that another task also needed.** In each
wake-up that one of its runs belongs to, a task needs that run's work, its tail, and the first and
last second. It needs nothing of any other wake-up, even one that its tail would reach.

A run belongs to each wake-up that it overlaps. One that used the radio also belongs to the next, if
that begins at most a second after its end, since the meter may have missed its last work. It's then
treated as any other run of that wake-up, with a tail from its logged end. The wake-up's start and
end don't move, and the charge before it is still sleeping drain.

- Proved: each wake-up has just the runs that belong to it, as they're shifted.
- Proved, for any selection and any tasks: the saving is the charge above the sleeping level in just
  those moments of the selection that some task pays for and no remaining task needs, each taken
  once. So it never includes sleeping drain, and the savings of two tasks, or two separate groups,
  never add up to more than removing both saves.
- Proved: the wake-ups that count as avoided are just those that touch the selection and have every
  moment saved, so none has a remaining task's run. The count of those still shared is exact too.
- Proved too: while a radio task remains, the first wake-up to begin within a second of its run's
  end is never counted as avoided.
- Only tested: turning the measured charge, with and without that saving, into hours of standby.
- Only tested: that these rules are cautious. On generated nights with all their work logged, the
  credit is checked against what the model phone really saves.

**A shifted task log in times of day gives just what it would if each time were written that much
later.** So its runs are put on their days after the shift, and the rule above holds in whatever
time zone they were logged. Shifts that are a day apart do the same. A log in plain numbers, or a
generated night's, is moved by just the shift.

"Line up the log" goes by such times as they're shifted too. Of the shifts that fit equally, it
takes the nearest to the one in use, and gives it as at most twelve hours either way. But it goes
back to a shift of 0 if that fits better than any that it found.

- Proved: each run that was read is moved by just the shift, and in times of day by whole days too.
  There, a run overlaps the current log if it would on any day, and the day that it was put on
  before the shift makes no difference.
- Only tested: that a log which is written later is read as those same runs, and lined up alike.

**No fix is credited with a moment that a remaining run needs, or with avoiding a wake-up that one
belongs to.** A tick is a fix too. It leaves its task no runs, whatever else is set for it, and
unticking brings those settings back. The other three are these:

- **Keep 1 run in N** leaves a task's 1st run, and every Nth after that. All its logged runs are
  counted in order of start, with ties in the log's order, whatever is selected and whether or not
  they woke the phone. The page shows how many remain, and the mean time between starts before and
  after, where there are two or more.
- **Stop runs after T s** ends a longer run T after its start. It belongs to wake-ups as if it had
  been logged so, and its tail begins at its new end.
- **Release the radio after T s** leaves each remaining radio run the shorter of T and its
  wake-up's tail.

N is a whole number from 1 to 1,000,000. T is to the millisecond, up to a week, and may be 0 only
for the radio. Blank means no fix. Anything else is refused, and the last good value stays in use.
A comma in T is a decimal mark, and one that could be between thousands, as in 1,500, is refused.

In each wake-up that it belongs to, a remaining run needs its work, its tail, and the first and last
second. The saving is the charge above the sleeping level in those moments of the selection that
some task pays for and no remaining run needs. A shared wake-up is still needed if it loses a run
and keeps another, even of the same task. A stopped run is lost only to the wake-ups that it no
longer belongs to.

- Proved, for any selection and any fixes: the runs that remain, their ends and tails, and the
  saving are just as said above, and no moment is saved twice. The avoided wake-ups are just those
  that touch the selection and have every moment saved, so no remaining run belongs to one. The
  count of those still needed is exact too.
- Proved too: ticks alone save just what removing their tasks does, by the rule above.
- Only tested: reading what's typed, the count of runs that remain and the time between them.

The chart marks what would be saved. The lanes mark the runs that are dropped and the rest of each
that's stopped, and still show the tails as measured. Every fix in force is listed, even if its task
has no row in the selection. Fixes last through changes of selection and Detection, until "Put them
back" or another night. They never change the bill, "Gain without", the summary, the wake-ups and
their tails, or the CSV. All of that is only tested.

**Adding a fix never lowers the saving.** Thinning and stopping a task's runs never saves more than
ticking it would, with the other fixes the same.

- Proved: both, for any selection. Changing a fix isn't adding one, and 1 run in 3 can save less
  than 1 in 2, since other runs remain.

**The sleeping level that's found is never higher than the current alone would give.** It's the
middle of the lowest cluster of readings, or the lower side of a step, as below. If the log has a
minute or more, in all, with no logged task working, the lowest cluster of that time is found too,
going by the task log as it's shifted. That one is used if it's lower, with its own threshold.

Readings of exactly zero are left out in finding the level and its noise, unless they fill half or
more of the time that's looked at. The whole log and its time free of tasks are judged separately.
Zeros still count toward the minute free of tasks, and are billed as measured, at nothing.

If a log of ten minutes or more has under a minute free of tasks, the logs can't settle the level.
The page keeps the one from the whole log, and says that it may be too high. It then doesn't say
that the phone drew only its sleeping current. All of that lasts until a level is typed.

A typed level gets the threshold that it would have had if it had been found, unless a threshold is
typed too. That's above the level by the level itself, by 0.5 mA or by six times the noise of sleep,
whichever is most. So with no noise, 4 mA gets 8 mA. If what was found is over about twice the typed
level, the noise is taken only from the readings near the typed one, and zeros are judged by the
whole log.

- Proved: no task log raises the level that's found, and a typed level or threshold is the one
  that's used. A threshold that isn't typed is at least twice the level and at least 0.5 mA above
  it, up to a limit of 10 A.
- Proved too: the level is found to be 0 only if zeros fill half or more of the log, or of a minute
  or more of readings that were picked as free of tasks.
- Only tested: picking those readings, and when the level is in doubt. So is finding the right
  level, noise and threshold. No proof rules out a threshold so high that it hides every wake-up.

**A step in the sleeping current isn't noise.** If the phone sleeps at one current for a twentieth
of the log on end, and otherwise draws half as much again or more, that current is the level. The
step doesn't raise the threshold, whether the level is found or typed. Wake-ups and their edges
don't end such a sleep, and don't count toward it. Zeros that are left out aren't part of the sleep
or of the log's length. A night with one sleeping current goes by its lowest cluster, as above.

- Only tested: all of that, on drawn nights with a step and without, and with noise and without.

**Every reading above the threshold is in a wake-up.** A wake-up begins and ends with such a
reading, and goes on through dips of up to half a second, or the length that's typed.

- Proved: all of that, for the threshold and the length of dip in use. The count of runs in no
  wake-up is exact too.
- Only tested: that the length is half a second unless it's typed.

**A wake-up that lasts no longer than "Paging up to, ms" is a paging pulse, unless a logged run
belongs to it.** That goes by its whole length, dips included, whatever is selected. The field takes
a whole number from 1 to 1,000, and blank means that there's no paging. Anything else is refused,
and the last good value stays in use. Reset, or another night, clears it. While it's set:

- Pulses are left out of the summary's count and time awake, the list of wake-ups, their lane, and
  the steps to the next and previous one. The chart still draws their current, in paging's color. A
  click opens a pulse only if no real wake-up is in reach.
- The bill has a "Paging" line, even at zero, which says how many pulses touch the selection. What
  they drew in it above the sleeping level moves there, out of "Unexplained". The CSV has that
  figure too.
- The summary's finding goes by what's still unexplained. Where it would say that the phone drew
  only its sleeping current, and paging cost something, it gives paging's share instead.

For every other rule here a pulse is still a wake-up, as it is in lining up the log and in the
warning about clocks. A short wake-up may be that of a run whose clock is off.

- Proved, for any selection: just those wake-ups are pulses, their count is exact, and the real
  wake-ups are all the others that touch it. Paging is just what the pulses drew in it above the
  sleeping level.
- Only tested: reading and clearing the field, and all that the page shows of it, including the
  list, the steps, the time awake, the finding and the CSV.

**The paging field never changes the measured charge, the sleeping drain or "Standby at this
rate".** Nor does it change a task's share or any saving. Paging and "Unexplained" are rounded as
one figure and then divided, so no other figure moves by even 0.01. With the field blank, nothing is
paging and there's no line or row for it.

- Proved, for any selection: the exact measured charge, sleeping drain and task shares are the same
  whatever the field says, and a blank field bills nothing as paging.
- Only tested: that the rounded figures, the standby hours and the savings stay the same too.

**A rise that stays under the threshold is sleeping drain, and no task pays for it.** If a
selection's sleeping drain exceeds the sleeping level times its length by over a tenth of its
measured charge, the summary gives that excess as a share of the charge, beside whatever else it
reports. It says that this counts as sleep unless the threshold is lowered under Detection. On a
phone that remark takes room only when there is one, and a drag opens or closes the room as it ends.

- Proved: all that's drawn between wake-ups is billed as sleeping drain.
- Only tested: the summary's remark.

**No task is charged or credited for a tail longer than both 20 s and twice the usual one.** The
tail that a wake-up shows runs from its last radio work to its end. None shows if that's over a
minute, or if other work hides the end. The usual tail is the median of those that show, or 10 s if
none does, unless it's typed.

A wake-up has the tail that it shows if that's longer than the usual one, and is at most twice the
usual one or at most 20 s. Otherwise it has the usual tail. What follows is paid by whoever is
working, or is unexplained.

- Proved: each wake-up has just that tail. Apart from a wake-up's first and last second, a task is
  charged or credited only while it's working, or for at most 20 s or twice the usual tail after
  that, whichever is longer.
- Only tested: finding the usual tail. If that comes out too long, so can the limit.

**Where the proofs stop.** They begin once the logs have been read, and end with the figures that
the page is given to show. So a log that's misread gives a bill that adds up and is still wrong.
REVIEWS.md has the known cases. These are only tested:

- Reading the logs, including which columns and units are used, and which day a reading or a run's
  end is on.
- Lining up the task log. It's proved never to make the fit worse by the page's own score, but it
  can miss the right shift.
- All that the page draws and does, including which selection and tasks it asks for figures about,
  and which task it names as sharing another's time awake.

The proofs say nothing about a calculation that stops with an error, such as a number that's too
large. That's checked as the page runs, and it's tested with 10 A for most of a week.

## Where the brief left it open

- In a shared wake-up, a task is still credited with the moments that it alone needed. It gets
  nothing for work done during another's tail, so gains are on the low side if all work is logged.
- Standby assumes that the phone repeats the selection until it's flat.
- A run that belongs to no wake-up pays nothing and needs nothing. The page says how many there are.
  If that's over a quarter of them, it warns that the clocks may differ, unless the night has no
  wake-up at all.

## Limits

- Runs that remain after a fix are assumed to cost what they did. Work that's put off isn't counted,
  nor is waking or reconnecting again in a gap that a fix opens.
- A stopped run needs nothing of a wake-up that it no longer belongs to, even if its new tail would
  reach that far. It's the same for a run that was logged so.
- On a night with no time free of tasks, a wakelock can't be told from a phone that sleeps badly.
  Its drain may count as sleep until you type the level. A log under ten minutes gets no notice.
- A smaller or briefer step in the sleeping current may be taken for noise, and so may one of barely
  half on a noisy meter. The level and the threshold can then be too high, and hide tasks, until you
  type them both.
- A step to about twice the level lands on the threshold. On a noisy meter its peaks are then
  wake-ups, until you type a threshold that's clear of it.
- A phone that sticks awake in the log's first fiftieth, with nothing logged, is said to have only
  slept. That's nearly ten minutes of eight hours, and there's no notice.
- If half or more of the log is zeros, or of its time free of tasks where that's a minute or more,
  a dropout can't be told from a phone that sleeps at nothing. The level is then 0, and gains may be
  far too high, until you type the level.
- A dropout lowers a selection's sleeping drain, so a long one can hide a light drain's remark.
- On a meter slower than one reading a second, a short radio run may end over a second before the
  current is seen to rise. It then pays nothing, and its tail is unexplained, or is charged and
  credited to another task that ran in it. The page may blame the clocks.
- On a slow meter, "Line up the log" may move a correct log a little, which changes a task's part in
  tail.
- Unlogged work within an allowed tail is charged and credited to the radio task. If half or more of
  the tails that show are stretched like that, so is the usual one, until you type it.
- A radio that really sticks on for longer than is allowed gets only the usual tail. The rest is
  unexplained, or is paid by whoever is working, unless you type a usual tail that allows it.
- Runs from before or after the current log count as having no wake-up, so a much longer task log
  gets the warning about clocks. So may a light drain's runs, on a night that has other wake-ups.
- Length alone can't show that a pulse was the modem's. A bug that wakes the phone as briefly, and
  logs nothing, counts as paging too.
- Paging that's within a dip of a wake-up, or of the next pulse, is part of a longer wake-up. A
  pulse during a logged run, or the first within a second of a radio run's end, is a real wake-up
  that the task pays for. So a lock that's logged for hours is charged for the paging in them.
- Some headings can only be guessed at, and the page doesn't say which columns it read:
  - Of two columns, the second is the current even if it's `vbat`. So is the second of any number,
    with no headings or under a `#` line that doesn't name both the time and the current.
  - If nothing names the time, it's the first column, even if that numbers the rows. If nothing
    names a run's start, it's the first heading with "time" in it, apart from cpu, busy, wait or
    total time.
  - Of several currents, the first is billed. `Power (mA)` is taken for a current, and `Power (A)`
    for a channel's power.
  - A fourth column of 0 and 1 is taken for the radio's, even if it's `ok` or `priority`.
  - A comment that happens to name the columns is taken for headings, and a title with no `#` that
    has a unit in it, as `Sampled every 100 ms` does, sets the unit of time.
- A task that pays nothing has no row, so it can't be given a fix, even if it needs a wake-up.
- In times of day, readings have to be under twelve hours apart. A longer run has to be inside the
  log as it's written, before any shift, or be given by its duration. Otherwise it's refused.
- A run in times of day is put on one day only, even if it would meet the log on two.

## The code

In site/src, `rules/` has the analysis and its claims, with helper lemmas in `rules/proofs/`.
`sources/` generates and reads nights, `chart/` makes the drawings, and `views/` has the markup. The
page's state is in `session`, `navigation`, `figures` and `plan`.

It uses Stet's look, data tables, gestures, dialogs, menus, toasts, tooltips, shortcuts, uploads and
icons. Four parts that might have fitted were left. extra/zoomable magnifies a finished picture both
ways, and this chart is redrawn along one. A range slider can't pick out a millisecond of eight
hours. extra/panes fills a fixed box, and this page scrolls and stacks on a phone. The task to fix
is chosen by a plain select, since a combobox would bring up a phone's keyboard for a short list.
