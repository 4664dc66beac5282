# Standby Battery Drain Trace

This page helps a firmware engineer find out why a test phone loses charge while it lies on a desk.
It lines up a night's current with the task log, and charges each task for its share and for the
radio that it left running. It then estimates the standby hours that removing or fixing a task would
gain. It has no server, and is written in Stet, whose pages are experimental.

## Billing a night

Run `stet run --watch`, and open http://127.0.0.1:8080. The page opens on one of three generated
nights. **Paste logs** takes your own, as text or files. They aren't sent anywhere, and a reload
forgets them. To try it, paste this as the measured current:

```
time_s,current_mA
0,4
20,204
23,44
33,4
90,94
94,4
120,4
```

Paste this as the task activity, and press **Analyze**:

```
task,start,end,radio
mail-sync,20,23,yes
wifi-scan,90,94,no
```

This phone sleeps at 4 mA and wakes twice. After mail-sync's work its radio stays on for 10 s, which
is called a tail. A battery of 4000 mAh would last 261 h, and this is the bill:

| Payer          | In tail | Gain without |    µAh |
|----------------|--------:|-------------:|-------:|
| mail-sync      |     40% |       +311 h | 277.78 |
| wifi-scan      |       – |      +63.5 h | 100.00 |
| Sleeping drain |         |              | 133.33 |
| Unexplained    |         |              |   0.00 |
| Measured       |         |              | 511.11 |

- Scroll or pinch to zoom, down to 5 ms. Drag to bill a selection, or click a wake-up to open it.
- Tick several tasks to remove them together. Two apps on one alarm save almost nothing apart.
- If a task has to stay, try fewer runs, a timeout or a shorter radio timer.
- Use **Detection** to overrule what was found, line up the clocks or pick out the modem's paging.

## What is proved, and what is only tested

`stet prove` proves the brief's three rules for any selection. The bill adds up exactly, overlapping
tasks split their shared time, and no wake-up that a remaining task needed counts as avoided. It
also proves which runs and tail each wake-up has, what each fix saves, and what's paging.

The proofs begin once the logs have been read, and end with the figures that the page is given. So a
misread log gives a bill that adds up and is still wrong. These are only tested, by `stet test`:

- reading the logs, including their columns, their units, and the day of a reading or a run's end;
- finding the right sleeping level, threshold, usual tail and shift;
- turning charge into hours of standby;
- all that the page draws and does, including which selection and tasks it asks about.

The proofs don't rule out an error, such as a number that's too large. That's checked as the page
runs, and tested with 10 A for most of a week.

## The rules

Under each subject, whatever isn't called proved is only tested.

### The brief's three

**Sleeping drain, task shares, any paging and the unexplained remainder add up exactly to the
measured charge.** That's each reading's current times its time in the selection, in whole
picocoulombs. Sleeping drain is all of it between wake-ups, and the sleeping level during them. Each
task that was charged has one line, costliest first. The rounded figures add up to the rounded
total, and each is less than 0.01 from its own charge.

- Proved: all of that, but not the choice of unit and its size, or the order of tasks that tie.

**Overlapping tasks split the cost of time they share.** Every task that's working pays an equal
part of the charge above the sleeping level. So does one whose tail is running, unless the radio is
back at work. If nobody else pays for a moment in a wake-up's first or last second, and some work or
tail falls in that second, all of the wake-up's tasks do. Nobody pays anything else, and the few
picocoulombs of a stretch that won't divide are unexplained.

- Proved: all of that. A task with no run in the selection's wake-ups pays nothing. Two tasks pay
  exactly the same if their runs have the same times and use of the radio, though their rounded
  figures may differ by 0.01.

**Removing a task is never credited with saving a wake-up that another task also needed,** and nor
is any other fix. In each wake-up that it belongs to, a remaining run needs its work, its tail, and
the first and last second. It needs nothing of any other wake-up, even within its tail. The saving
is the charge above the sleeping level in just those moments of the selection that some task pays
for and no remaining run needs, each taken once.

A wake-up that touches the selection is avoided if its every moment is saved, so never if a
remaining run belongs to it. It's still needed if it loses a run and keeps another, even of the same
task. A task gets no credit for work during another's tail, so gains are on the low side if all work
is logged. Standby assumes that the phone repeats the selection until it's flat.

- Proved, for any fixes: the saving, and both counts of wake-ups. The savings of two tasks, or two
  separate groups, never add up to more than removing both saves. The first wake-up to begin within
  a second of a remaining radio run's end is never counted as avoided.
- That gains are on the low side is tested against what a model phone really saves.

### Fixes

Fixes combine in one estimate.

- **A tick** leaves its task no runs, whatever else is set for it. Unticking brings that back.
- **Keep 1 run in N** leaves a task's 1st run, and every Nth after that. All its logged runs are
  counted in order of start, with ties in the log's order, whatever is selected and whether or not
  they woke the phone. The page shows how many remain, and the mean time between starts before and
  after, where there are two or more.
- **Stop runs after T s** ends a longer run T after its start. It belongs to wake-ups as if it had
  been logged so, and is lost only to the others. Its tail begins at its new end.
- **Release the radio after T s** leaves each remaining radio run the shorter of T and its
  wake-up's tail.

N is a whole number from 1 to 1,000,000. T is to the millisecond, up to a week, and may be 0 only
for the radio. It may have a decimal comma, unless that could be between thousands, as in 1,500.
Blank means no fix. Anything else is refused, and the last good value stays in use.

**Adding a fix never lowers the saving,** and thinning and stopping a task's runs never saves more
than ticking it would. Changing a fix isn't adding one, so 1 run in 3 can save less than 1 in 2.

The chart marks what would be saved. The lanes mark the runs that are dropped and the rest of each
that's stopped, and show the tails as measured. Every fix in force is listed, even if its task has
no row in the selection. Fixes last through changes of selection and Detection, until "Put them
back" or another night. They never change the bill, "Gain without", the summary, the wake-ups and
their tails, or the CSV.

- Proved: which runs remain, their ends and tails, and both comparisons of savings, with the other
  fixes the same. Ticks alone save just the charge that "Gain without" goes by.

### Wake-ups and their runs

**Every reading above the threshold is in a wake-up.** A wake-up begins and ends with such a
reading, and goes on through dips of up to half a second, or the length that's typed.

**A run belongs to each wake-up that it overlaps.** One that used the radio also belongs to the
next, if that begins at most a second after its end, since the meter may have missed its last work.
Its tail runs from its logged end. The wake-up doesn't move, and the charge before it is still
sleeping drain.

Runs in no wake-up pay nothing and need nothing, and the page counts them. If they're over a
quarter, it warns that the clocks may differ, unless there's no wake-up.

- Proved: the wake-ups, for the threshold and length of dip in use. Each has just the runs that
  belong to it, as they're shifted, and the count of runs in none is exact.

### Tails

**No task is charged or credited for a tail longer than both 20 s and twice the usual one.** The
tail that a wake-up shows runs from its last radio work to its end. None shows if that's over a
minute, or if other work hides the end. The usual tail is the median of those that show, or 10 s if
none does, unless it's typed. A wake-up has the tail that it shows if that's longer than the usual
one and within the limit, and otherwise has the usual one. What follows is paid by whoever is
working, or is unexplained.

- Proved: each wake-up has just that tail, and the limit holds outside its first and last second. If
  the usual tail comes out too long, so can the limit.

### The sleeping level and the threshold

**The level that's found is never higher than the current alone would give.** It's the middle of the
lowest cluster of readings, unless there's a step. If the shifted task log leaves a minute or more,
in all, free of tasks, the lowest cluster of that time is found too. That one is used if it's lower,
with its own threshold.

**A step in the sleeping current isn't noise.** If the phone sleeps at one current for a twentieth
of the log on end, and otherwise draws half as much again or more, that current is the level. The
step never raises the threshold, even of a typed level. Wake-ups and their edges don't end such a
sleep, and don't count toward it.

**Readings of exactly zero are dropouts,** unless they fill half or more of the time that's looked
at. The whole log and its free time are judged separately. Dropouts are left out in finding the
level and its noise, and out of a step's sleep and twentieth. They still count toward the free
minute, and are billed as measured, at nothing.

**The threshold is above the level** by the level itself, by 0.5 mA or by six times the noise of
sleep, whichever is most, unless it's typed. So with no noise, 4 mA gets 8 mA, whether it was found
or typed. If what was found is over about twice a typed level, the noise is taken only from the
readings near the typed one, and zeros are judged by the whole log.

If a log of ten minutes or more has under a minute free, the page keeps the whole log's level. Until
one is typed, it says that this may be too high, and never that the phone drew only its sleeping
current.

**A rise that stays under the threshold is sleeping drain, and no task pays for it.** If a
selection's sleeping drain exceeds the level times its length by over a tenth of its measured
charge, the summary gives that light drain's share, beside whatever else it reports. It says that
this counts as sleep unless the threshold is lowered. A phone makes room for that remark only when
there is one, and never during a drag.

- Proved: no task log raises the level, and a typed level or threshold is the one that's used. Any
  other threshold is at least twice the level and at least 0.5 mA above it, up to 10 A. The level is
  found to be 0 only if zeros fill half or more of the log, or of a minute or more of readings that
  were picked as free. No proof rules out a threshold so high that it hides every wake-up.

### Paging

**A wake-up that lasts no longer than "Paging up to, ms" is a paging pulse, unless a logged run
belongs to it.** That goes by its whole length, dips included, whatever is selected. The field takes
a whole number from 1 to 1,000. Anything else is refused, and the last good value stays in use.
Blank means no paging, and no line or row for it. Reset, or another night, clears it.

Pulses are left out of the summary's count and time awake, the list of wake-ups, their lane, and the
steps to the next and previous one. The chart draws them in paging's color, and a click opens one
only if no real wake-up is in reach. For every other rule a pulse is still a wake-up, including
those about clocks.

The bill and the CSV have a "Paging" line, even at zero. What the pulses drew in the selection above
the sleeping level moves there from "Unexplained", and the bill says how many touch it. The
summary's finding goes by what's still unexplained. Where it would say that the phone drew only its
sleeping current, and paging cost something, it gives paging's share instead.

**The field never changes the measured charge, the sleeping drain, a task's share, any saving or
"Standby at this rate".** Paging and "Unexplained" are rounded as one figure and then divided, so no
other figure moves by even 0.01.

- Proved: which wake-ups are pulses and which are real, the count of pulses, and paging's charge,
  which is nothing if the field is blank. The field never changes the exact measured charge,
  sleeping drain or task shares.

### Clocks

**A shifted task log in times of day gives just what it would if each time were written that much
later.** Its runs are put on their days after the shift, so any time zone works, and shifts that are
a day apart do the same. A log in plain numbers, or a generated night's, moves by just the shift.

"Line up the log" goes by times of day as they're shifted too. Of the shifts that fit them equally,
it takes the nearest to the one in use, and gives it as at most twelve hours either way. But it goes
back to 0 if that fits better than any that it found.

- Proved: each run that was read is moved by just the shift, and in times of day by whole days too.
  There, it overlaps the current log if it would on any day, and its day before the shift makes no
  difference. Lining up never makes the fit worse, by the page's own score.

### Reading the logs

A reading holds until the next, and the last one marks the end. Headings may name units, which are
otherwise seconds and mA, and times may be times of day. A log may cover a week and reach 10 A. One
that's all negative is read as drain, and one with both signs is refused.

Three or more rows with one time are one reading: their mean, to the nearest µA, with a half going
away from zero. Each row is still checked by itself. Of just two, which may be a step's corners, the
last counts.

**A column is never read as one thing when its heading names another.** So `cpu_time` isn't a run's
start, and volts or watts aren't the current, even in `Ch A Voltage (V)`. A column whose heading
isn't recognized is taken by its position, and a unit that isn't recognized is ignored. A log is
refused if its positions would break that rule or read one column as two things, or if a row has
more cells than there are headings. A current log with three or more headings has to name the
current or its unit, or the page asks for the columns' names.

A line that begins with `#` is a comment. But in a log with no other headings, the last one before
the rows is its headings if it has one for each column, and names the time and the current, or the
task and the start. The `#` may itself head a column of row numbers.

A radio column may hold yes, y, true, 1 or radio, and no, n, false, 0 or a blank. If no heading
names it, a fourth column whose heading isn't recognized is the radio's if it holds only those and
isn't all blank, and is otherwise ignored. Without a radio column, any task may leave a tail.

## Limits

### Shares and fixes

- A task that's logged all night shares every wake-up, even if it draws nothing, and takes every
  other task's gain to nothing.
- A task that pays nothing has no row, so it can't be given a fix, even if it needs a wake-up.
- Runs that remain after a fix are assumed to cost what they did. Work that's put off isn't counted,
  nor is waking or reconnecting again in a gap that a fix opens.
- A stopped run needs nothing of a wake-up that it no longer belongs to, even within its new tail.

### Tails

- Unlogged work within an allowed tail is charged and credited to the radio task. If half or more of
  the tails that show are stretched like that, so is the usual one, until you type it.
- A tail that's cut off by the end of the log counts as one that shows. If few others do, the usual
  tail is too short, and other tasks' gains too high, until you type it.
- A radio that really sticks on past the limit gets only the usual tail, unless you type a longer
  one.
- On a meter slower than one reading a second, a short radio run may end over a second before the
  current is seen to rise. Its tail is then unexplained, or is charged and credited to another task
  that ran in it. The page may blame the clocks.

### The sleeping level and the threshold

- With no time free of tasks, a wakelock's drain may count as sleep until you type the level. A log
  under ten minutes gets no notice.
- A phone that sticks awake in the log's first fiftieth, with nothing logged or with the log on
  another clock, is said to have only slept. There's no notice, and lining up finds nothing.
- A smaller or briefer step than the rule's may be taken for noise, as may one of barely half on a
  noisy meter. That can hide tasks until you type both level and threshold.
- A step to about twice the level lands on the threshold. On a noisy meter its peaks are then
  wake-ups, until you type a threshold that's clear of it.
- A dropout that fills half of the log, or of a free time of a minute or more, makes the level 0.
  Gains may be far too high until you type the level.
- A dropout lowers a selection's sleeping drain, so a long one can hide a light drain's remark.

### Paging

- A bug that wakes the phone as briefly as the modem does, and logs nothing, counts as paging too.
- Paging that's within a dip of a wake-up, or of the next pulse, is part of a longer wake-up. A lock
  that's logged for hours is charged for the paging in them.

### Clocks

- "Line up the log" can miss the right shift. If one task repeats very regularly, it may settle
  some repeats away, lose the rarer tasks, and then say that no other shift fits better.
- On a slow meter, it may move a correct log a little, which changes a task's part in tail.
- Runs from before or after the current log count as having no wake-up, so a much longer task log
  gets the warning about clocks. So may a light drain's runs, on a night that has other wake-ups.
- In times of day, readings have to be under twelve hours apart. A longer run has to be inside the
  log as it's written, before any shift, or be given by its duration. Otherwise it's refused.
- A run in times of day is put on one day only, even if it would meet the log on two. A `date`
  column is ignored, so the runs of several days all land on the one night, with no warning.

### Reading the logs

- Some headings can only be guessed at, and the page doesn't say which columns it read:
  - Of two columns, the second is the current even if it's `vbat`. So is the second of any number,
    with no headings or under a `#` line that doesn't name both the time and the current.
  - If nothing names the time, it's the first column, even if that numbers the rows. If nothing
    names a run's start, it's the first heading with "time" in it, apart from cpu, busy, wait or
    total time.
  - Of several currents, the first is billed. `Power (mA)` is taken for a current, and `Power (A)`
    for a channel's power.
  - A fourth column of 0 and 1 is taken for the radio's, even if it's `ok` or `priority`.
  - A comment that happens to name the columns is taken for headings, and a title with no `#` that
    has a unit in it, as `Sampled every 100 ms` does, sets the unit of time.
- A long gap between readings gets no warning. If the clocks go forward, one reading is billed for
  the whole hour.
- After a file is refused, "Analyze" goes on with what the field held before, which may be another
  night's. Of two files that are dropped on one field, the second is ignored without a word.

### Size

- A week of paging with 10,000 runs of over 30 s freezes the page for about two minutes, on opening
  and on each change under Detection.
- Eight hours at 1,000 readings a second runs the tab out of memory, and three hours take about a
  minute to open. Pasting a long log is far slower than choosing its file.

## The code

All of it is in site/src. The page's state is in `session`, `navigation`, `figures` and `plan`.

- `sources/` generates and reads nights. `heading` says what a heading names, `columns` picks the
  columns, and `logs` reads them.
- `rules/` has the analysis and its claims, with helper lemmas in `rules/proofs/`. `night` builds a
  night from `sleep_level`, `detect`, `belonging`, `tail` and `wake`. `paging` picks out its pulses,
  and `bill` shares out its charge. `removal` and `trial` work out savings, and `saving` says which
  to call.
- `chart/` makes the drawings, and `views/` has the markup.
- `page_tests/` has the tests that open the page, by subject, apart from `app.tests`. Other tests
  lie beside their modules, and `rules/model.tests` is the slow model.

It uses Stet's look, data tables, gestures, dialogs, menus, toasts, tooltips, shortcuts, uploads and
icons. Four parts that might have fitted were left. extra/zoomable magnifies a finished picture both
ways, and this chart is redrawn along one. A range slider can't pick out a millisecond of eight
hours. extra/panes fills a fixed box, and this page scrolls and stacks on a phone. A combobox would
bring up a phone's keyboard for the short list of tasks to fix.
