# Reviews

Bugs 1, 2, 3, 5, 8 and 10 have been fixed, apart from a task's row that begins with `#`, which is a
comment. Bugs 4, 6, 7, 9, 11 and 12 stand. The owner has answered all the questions: the rules in
README.md stand.

## 2027-01-09, of b49f3ad

I read the code and its claims, and tried the page in Chromium, with logs of my own:

- 120 random nights, each with a selection, a paging limit and a radio timer, against a separate
  model written from README.md. The CSV's charges and gains, the count of wake-ups and the saving
  all agreed.
- Odd headings, titles, task names and line endings; a run logged twice; all zeros; a log of 10 ms;
  task logs on another clock; bad and extreme values in the fields; and a phone's screen.
- A week of paging, a night with 1,500 tasks, and a wakelock with 2,000 tasks in it.

I found no proved rule broken. The wrong answers below come from reading the logs and lining them
up. In the inputs, a slash is a new line, and the battery is 4000 mAh.

### Bugs, worst first

**1. A task log in another time zone loses its early runs, even with the right shift.** The meter is
on Tokyo time, and the phone logs in UTC.

    23:00:00,4 / 23:30:00,44 / 02:00:00,144 / 02:00:10,44 / 03:00:00,144 / 03:00:10,44 /
    04:00:00,4 / 05:00:00,144 / 05:00:10,4 / 07:00:00,4

    lock,14:30:00,19:00:00,no / mail,17:00:00,17:00:10,no / mail,18:00:00,18:00:10,no /
    mail,20:00:00,20:00:10,no

Set "Shift task log by, s" to 32400.

- Right: what the same runs give when they're written nine hours later, since Detection "lines up a
  task log that's on another clock". That's "lock used 85% of the night's charge", with 180.16 mAh
  and +814 h, and mail with 0.78 mAh and +0.27 h.
- Seen: lock has no row, and "84% of the night's charge is unexplained". Mail gets 1.16 mAh and
  +0.83 h, so it's credited with time that lock needed. The warning about clocks goes away, and the
  only hint is "3 of 4" under Detection. "Line them up" chooses 23400, and also loses lock.

**2. Voltage is billed as current.** The task is `mail,20,23,yes`.

    time_s,vbat,ibat / 0,3.85,4 / 20,3.80,204 / 23,3.83,44 / 33,3.85,4 / 120,3.85,4

- Right: 411.11 µAh measured, 277.78 for mail and 324 h of standby, or else a refusal. README.md
  says that a log is refused if it would read "voltage or power as current".
- Seen: "The phone drew only its sleeping current", at 3.85 mA and 1,040 h, with no warning. With
  the headings `Time (s),Ch A Voltage (V),Ch A I (mA)` it says the same, at 3.85 A. Logs headed
  `Time,Volts` and `Time,Watts` are accepted as mA too.

**3. Headings that begin with `#` are thrown away, so the wrong columns or units are read.** The
task is `mail,20,23,yes`. The first log numbers its rows, and the second is headed as NumPy does it.

    #,time_s,current_mA / 1,0,4 / 2,20,204 / 3,23,44 / 4,33,4 / 5,120,4

    # time_s,current_A / 0,0.004 / 20,0.204 / 23,0.044 / 33,0.004 / 120,0.004

- Right: 411.11 µAh in 2 min, with 277.78 for mail, or else a refusal. The headings name the columns
  and units. The page gives just that with `n` for `#` in the first, and without `# ` in the second.
- Seen: the first is 21.11 µAh in 4 s, and "The phone drew only its sleeping current". The second is
  411.11 nAh, with no wake-up and 324,324 h of standby. Neither gets a warning.
- A task's row such as `#sync,20,23,yes` vanishes too, and mail beside it gets the whole charge and
  gain. Neither README.md nor the dialog says that `#` begins a comment.

**4. "Line up the log" settles on a wrong shift, and then says that none fits better.** The phone
sleeps at 4 mA from 0 to 28,800 s. `beat` draws 40 mA for 0.2 s at 5 s and every 30 s after, 960
times. `mail` draws 304 mA for 10 s at 9,015 s and 18,075 s. The task log has all 962 runs in order,
with no radio, and each 100 s late. Press "Line up the log" twice.

- Right: a shift of -100, which puts all 962 runs at the start of a wake-up. If that's typed, mail
  has 1.67 mAh and +44.2 h, and nothing is unexplained.
- Seen: a shift of -10, with 957 of 962, and the warning about clocks goes away. Mail has no row,
  and its 1.67 mAh is unexplained. The second press says "No other shift fits the task log better."

**5. A radio column under another heading is ignored.** The current is
`0,4 / 20,204 / 23,44 / 33,4 / 120,4`, and the tasks are `task,start,end,cellular / scan,20,23,no`.

- Right: scan has 166.67 µAh and +221 h, with no tail, as it does with no headings or with `radio`.
  README.md says that "a column whose heading isn't recognized is taken by its position".
- Seen: scan has 277.78 µAh and +676 h, with 40% in the tail of a radio that it didn't use.

**6. A word in a title sets the unit of time.** Put `Sampled every 100 ms` on a line above bug 5's
current, with the task `mail,20,23,yes`.

- Right: 411.11 µAh in 2 min, as under the title `Night 3`, or else a refusal. No heading names a
  unit, so the times are seconds.
- Seen: 411.11 nAh in 120 ms. Under `Standby test 2 min` it's 24.67 mAh in 2 h, and mail's share
  falls from 68% to 41%.

**7. A week with many runs of over 30 s freezes the page for minutes.** The current is a week at
4 mA, with 40 mA for 30 ms in every 1.28 s. There are 10,000 runs of 31 s, one a minute, by 30 tasks
in turn, with no radio.

- Right: about 15 s to open, which is what it takes if the runs last 30 s. A log may cover a week.
- Seen: 111 s to open, and as long again to set "Paging up to, ms". These are a page test's times.

### For the owner to decide

README.md names most of these as limits. I tried each, and each could mislead someone.

1. **Should a logged lock be credited with the modem's paging?** This is README.md's open question,
   and the ticket went by length alone. Take an hour at 4 mA, with 40 mA for 30 ms in every 1.28 s,
   and `lock,600,3000,no`, which adds no current at all. With paging at 50, "lock used 12%", and
   ticking it gains 109 h and "avoids 1,875 wake-ups". Those pulses would go on without it.
2. **Should a task log in times of day be allowed to cover several days?** Its runs all land on the
   one day, even if a `date` column tells them apart. On a night from 23:00 to 07:00, the rows
   `2027-01-07,old,23:30:00,23:30:10,no` and `2027-01-08,backup,23:30:00,23:30:10,no` split that
   wake-up, and backup's gain falls to 0. There's no warning, though the limits say that a much
   longer task log gets one.
3. **Should one stretched tail count as the usual one?** With
   `0,4 / 20,204 / 21,44 / 31,104 / 75,4 / 600,4` and `mail,20,21,yes`, mail has a tail of 54 s and
   gains 676 h, though 44 s of that is other work. The limit of 20 s doesn't help, and nothing warns.
4. **Should a run need its tail in a wake-up that it doesn't belong to?** With
   `0,4 / 10,204 / 11,4 / 13,44 / 21,4 / 120,4`, `push,10,11,yes / scan,13,21,no` and a usual tail of
   10 s, removing scan gains 226 h and avoids a wake-up that's wholly inside push's tail. A slow
   meter does the same, and so does a run that a fix has stopped.
5. **Should a short log get the notice about its level?** Nine minutes at 44 mA, with
   `lock,0,540,no`, give "The phone drew only its sleeping current."
6. **Should a dropout that's long, or not quite zero, get a warning?** With
   `0,0.001 / 20,4 / 400,204 / 403,44 / 413,4 / 600,4`, the level is 1 µA and 68% is unexplained.
   With zeros until 310 s in its place, the level is 0, and `mail,400,403,yes` gains 1,055 h.
7. **Should the page say which column and unit it read?** Of `current_min_mA`, `current_avg_mA` and
   `current_max_mA` it bills the first, which gave 978 h for a true 324 h. Android's `current_now`,
   in µA, is read as mA if it stays under 10,000.

## 2027-01-09, of e779799

The code is the same as in the review above, so its bugs and questions stand. I looked where it
didn't, and drove the built page in Chromium:

- Finding the sleeping level, the threshold and the usual tail, on nights where the right one is
  known.
- 150 random nights with ticks, thinning, timeouts, a radio timer, a shift and a selection, against
  a separate model written from README.md. The saving and both counts of wake-ups all agreed.
- 1,400 random steps with keys, mouse, wheel and touch, among changes of Detection and of night.
  Nothing panicked, and the bill always added up. Sorting, dialogs and a reload were fine too.
- Files that were cut short, in other encodings, or dropped two at a time; 10,000 tasks; and logs of
  up to 1,000 readings a second.

I found no proved rule broken. As above, a slash is a new line, and the battery is 4000 mAh.

### Bugs, worst first

**8. If the sleeping current steps up for most of the night, the step and the tasks are hidden.**
The phone sleeps at 4 mA for three hours, and then at 8 mA. The task is `scan,3600,5400,no`.

    0,4 / 3600,30 / 5400,4 / 10800,8 / 28800,8

- Right: a level of 4 mA, since it's "the middle of the lowest cluster of readings", and a threshold
  of 8 mA, since there's no noise. Then scan has 13.00 mAh and +123 h, and 31% of the charge is
  above the sleeping level. The page finds that level and that charge if the step is at 18000.
- Seen: "The phone drew only its sleeping current", with a level of 8 mA, a threshold of 32 mA, no
  wake-up, no row for scan and no warning. Even at a level of 8 mA, the threshold should be 16 mA.
- Typing a level of 4 gives a threshold of 28 mA. README.md says that "with no noise, 4 mA gets
  8 mA".
- It's the same with 3% of noise and 48 runs at 28 mA. With more steps it's worse:
  `0,4 / 1800,8 / 4200,16 / 9000,32 / 28800,32` is all called sleep, at 32 mA, with a threshold of
  176 mA.

**9. A phone that sticks awake in the first nine minutes, with nothing logged, is said to have only
slept.** The current is `0,4 / 540,44 / 28800,44`, and there are no tasks.

- Right: a level of 4 mA, and "91% of the night's charge is unexplained", which is what the page
  says with 600 in place of 540. Nine unbroken minutes at 4 mA are the lowest cluster. README.md's
  limit is for a night with no time free of tasks, and all of this one is free.
- Seen: "The phone drew only its sleeping current", at 44 mA, with 0.00 unexplained and no notice.
- It's the same if the lock is logged on another clock, as `lock,100540,128800,no`. There's no
  warning about clocks, and "Line up the log" says that no other shift fits better.

**10. An extra column of the task log is read as the runs' start.** The current is
`0,4 / 20,204 / 23,4 / 60,104 / 62,4 / 120,4`.

    task,started,ended,radio,cpu_time / mail,20,23,no,0.4 / scan,60,62,no,0.2

- Right: mail first, with 166.67 µAh and +331 h, and scan with 55.56, or else a refusal. The start
  and end are in their usual places, and the page gives just that with `cpu` for `cpu_time`.
- Seen: scan is first, with 138.89 µAh, and mail has 83.33 and +0 h. The summary says that scan
  "shares its time awake with mail", though they ran 37 s apart. There's no warning.

**11. A night at 1,000 readings a second crashes the tab.** The file has eight hours of rows such as
`20.0010,203.512`, which is 28,800,001 readings and 480 MB, and there are 120 runs.

- Right: a bill, or a refusal that says how many readings are allowed. SPEC.md has a night that's
  zoomed to milliseconds, and README.md's only limits on a log's size are a week and 10 A.
- Seen: the dialog takes the file. About 30 s after "Analyze", the tab runs out of memory and dies.
- Three hours of it open in 56 s, and setting "Paging up to, ms" then freezes the page for 38 s.
  Pasting a night at 100 readings a second freezes it for 90 s, though such a file loads in 1 s.

**12. A tail that's cut off by the end of the log is taken for the usual one.** The meter stops 2 s
into a tail of 10 s.

    0,4 / 20,204 / 21,64 / 31,24 / 40,4 / 597,204 / 598,44 / 600,44

    mail,20,21,yes / scan,21,40,no / mail,597,598,yes

- Right: no tail's end shows, so the usual one is 10 s. With that typed, mail is first, and scan
  gains 30 h. The page also finds 10 s if the log stops at 596, or goes on to the tail's end.
- Seen: the usual tail is 2 s, and scan is first and gains 139 h. It's credited with 8 s of mail's
  tail, though all work is logged. This needs a log in which few other tails show.

### For the owner to decide

8. **Should a task that's logged all night, and draws nothing, pay for every wake-up?** With
   `0,4 / 20,204 / 23,44 / 33,4 / 120,4` and `mail,20,23,yes`, mail gains 676 h. Add
   `steps,0,120,no`, and each pays half and gains 0 h, though the phone slept through most of that
   run. It follows the rules, but one such row takes every other task's gain to nothing.
9. **Should a long gap between readings get a warning?** A reading holds until the next, even on a
   meter that otherwise reads each second. So if the clocks go forward, the 2 s of
   `mail,01:59:59,03:00:01,no` are billed 200.11 mAh, with the current
   `01:59:57,4 / 01:59:58,4 / 01:59:59,204 / 03:00:00,204 / 03:00:01,4 / 03:10:00,4`.
10. **Should "Analyze" go on after a file was refused or left out?** After "That file isn't UTF-8
    text", it bills the previous night's current against the new task log, and the message goes
    away. If two files are dropped on one field, the second is ignored without a word, so half of a
    task log can be lost.
