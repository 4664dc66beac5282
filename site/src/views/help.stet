// How the charge is shared out, and the keys.
import widgets/dialog
import widgets/shortcuts
import ../commands

pub view HelpDialog(on.close) {
  <dialog.Dialog class="help" aria-label="How it works" on.close={on.close()}>
    <div class="help-columns">
      <section>
        // Otherwise the focus would go to Close, and scroll the text past its start.
        <h2 tabindex="-1" autofocus>"How the charge is shared out"</h2>
        <p>
          <b>"Sleeping drain"</b>
          " is all that's drawn between wake-ups, and the sleeping level during them. Tasks pay "
          "only for what's above it. A rise that stays under the threshold is sleeping drain too. If "
          "a selection's sleeping drain is above the level by over a tenth of its charge, the "
          "summary says so. It counts as sleep unless you lower the threshold under Detection."
        </p>
        <p>
          <b>"The sleeping level"</b>
          " is found from the whole log, and also from the time when no task was working, if that "
          "comes to a minute or more. The lower is used. If a log of ten minutes or more has "
          "less such time, the level may be too high, and the page says so. A level that you type "
          "gets the threshold that it would have had if it had been found, unless you type that too."
        </p>
        <p>
          <b>"A step in the sleeping current"</b>
          " isn't noise. If the phone sleeps at one current for a twentieth of the log on end, and "
          "otherwise draws half as much again or more, that current is the level. After a smaller "
          "or briefer step, the level and the threshold may be too high until you type them."
        </p>
        <p>
          <b>"Readings of zero"</b>
          " are left out in finding the level and its noise, unless they fill half or more of the "
          "time. The whole log and its time free of tasks are judged separately. Zeros still count "
          "toward the free minute, and are billed as measured, at nothing."
        </p>
        <p>
          <b>"Rows with one time"</b>
          " are one reading. Three or more give their mean, to the nearest µA, with a half going "
          "away from zero. Of just two, the last counts, since some logs write both corners of a step."
        </p>
        <p>
          <b>"Tasks that overlap"</b>
          " split the time they share equally. A task that used the radio also pays for its tail, "
          "until the radio goes off or back to work."
        </p>
        <p>
          <b>"A tail"</b>
          " runs from the last radio work to the end of the wake-up, if that's at most twice the "
          "usual tail or at most 20 s. If it's longer, or over a minute, or shorter than usual, the "
          "wake-up has the usual tail. What follows is paid by whoever is working, or is unexplained."
        </p>
        <p>
          <b>"A short radio run"</b>
          " can fall between two readings. If it ended at most a second before the next wake-up "
          "begins, it's treated as any other run of that wake-up, with a tail from its logged end. "
          "Any other run outside a wake-up pays nothing and needs nothing. If there are many, the "
          "page warns that the clocks may differ, unless the night has no wake-up at all."
        </p>
        <p>
          <b>"Unexplained"</b>
          " charge is drawn while the phone is awake with no work or tail to account for it. Up to "
          "a second at each end of a wake-up goes to its tasks, as waking and settling."
        </p>
        <p>
          <b>"Paging"</b>
          " is the modem listening for pages. Under Detection, give \"Paging up to\" a whole number "
          "from 1 to 1,000 ms. A wake-up whose whole length is no more than that is then a pulse, "
          "unless a logged run belongs to it. Pulses aren't counted, listed or stepped to as "
          "wake-ups. What they draw above the sleeping level moves from Unexplained to its own "
          "line, and nothing else in the bill changes. Length alone can't show that a pulse was "
          "the modem's, so a bug that's as brief and logs nothing counts as paging too."
        </p>
        <p>
          <b>"Gain without"</b>
          " is a cautious estimate of the standby added by removing a task. It counts only moments that no other "
          "task needed, and every task in a wake-up needs its first and last second. So a task "
          "that rides along with another can use a lot, and gain nothing."
        </p>
        <h2>"How fixes are estimated"</h2>
        <p>
          <b>"Keep 1 run in N"</b>
          " leaves a task's 1st run, and every Nth after that. All its logged runs are counted in "
          "order of start, with ties in the log's order, whatever is selected and whether or not "
          "they woke the phone."
        </p>
        <p>
          <b>"Stop runs after T s"</b>
          " ends a longer run T after its start. It belongs to wake-ups as if it had been logged "
          "so, and its tail begins at its new end."
        </p>
        <p>
          <b>"Release the radio after T s"</b>
          " is for the whole phone. Each remaining radio run needs the shorter of T and its "
          "wake-up's tail."
        </p>
        <p>
          <b>"Fixes combine"</b>
          " with each other and with ticks. A ticked task has no runs, whatever else is set for it. "
          "N is a whole number from 1 to 1,000,000. T is to the millisecond, up to a week, and may "
          "be 0 only for the radio. Blank means no fix. Fixes last until you put them back or open "
          "another night, and never change the bill, the summary or the wake-ups."
        </p>
        <p>
          <b>"The saving"</b>
          " is the charge above the sleeping level in the moments that some task pays for and no "
          "remaining run needs. In each wake-up that it belongs to, a run needs its work, its tail, "
          "and the first and last second. A wake-up that loses a run and keeps another is still "
          "needed, even if both are the same task's."
        </p>
        <p>
          <b>"Remaining runs"</b>
          " are assumed to cost what they did. Work that's put off isn't counted, nor is waking or "
          "reconnecting again in a gap that a fix opens."
        </p>
      </section>
      <section>
        <h2>"Keys"</h2>
        <shortcuts.Sheet commands={commands.keyed}/>
        <p class="muted">"Hold Shift while you drag, to pan."</p>
      </section>
    </div>
    <footer><button on.click={on.close()}>"Close"</button></footer>
  </dialog.Dialog>
}
