# What Was Known Then

A drill on look-ahead bias for junior analysts. It invents company reports and statistics that come
out late and get revised, and asks which value a backtest could really have used at a given moment.

- **Drill.** Pick a value from the vendor's records, or say that nothing was out. The verdict traces
  a wrong value to its release, and you can then drag the moment along the timeline to see what was
  known at any time. The keys 1 to 9 pick a row, 0 picks nothing, and N moves on.
- **Your habits** shows what the drill has recognized, and reopens any of your last 100 cases.
- **Why it matters** backtests one worthless idea four ways, to show what each kind of peek "earns".

Progress is saved in the browser, and there's no server. The page is written in Stet, whose pages
are experimental. It has only been tried in Chromium.

    stet run --watch    # serves it at http://127.0.0.1:8080
    stet prove          # proves the claims
    stet test           # runs the tests, some of them in Chromium
    stet release        # writes the site to site/dist

## Where the spec was silent

- "Before" is strict. A release stamped 16:00 is too late for a decision at 16:00.
- The drill looks for a fourth habit, too much caution. Without cases in which a same-day release or
  the final revision is right, avoiding both would pass.
- A peek at a release from the decision's own day counts as "after the close", whichever version it
  is. A peek at a revision on any later day counts as "final revision".

## The rules

1. The right answer is the latest version released for the requested period before the decision, or
   nothing if there was none.
2. Every version on a timeline has a different value, so a wrong pick identifies its source.
3. Each habit has a gap, in which it gives the wrong answer, and every decision is inside a gap.

   | Habit | Its gap |
   |-|-|
   | Period's end | between a period's end and its first release |
   | Final revision | between a release and its revision |
   | After the close | from the close, or just before it, to a release that evening |
   | Too much caution | the week after a release |

4. The next decision goes in the gap of the habit with the most open slips. After a right answer
   there, one case from another gap is mixed in, so that repeating an answer doesn't work.
5. Two open slips make a blind spot. Three right in a row in a gap clear its habit, and clearing all
   four gets you signed off. A value from the wrong period ends a run, but counts against no habit.
6. A case takes one answer, and can't be skipped.

Each period has three versions. After 4 right answers the records cover three periods in place of
two. After 8 they're shuffled, and may be stamped on another clock than the exchange's, which is
open from 09:30 to 16:00.

## What's proved

These hold for every input, whenever the call returns.

- The answer follows rule 1, and nothing that's released at or after the decision can change it.
- A pick is marked right exactly when it's that answer. A value from the future or from another
  period never is.
- No two versions on a timeline have the same value, and each value leads back to its own version.
- A wrong pick from the requested period is called a peek exactly when it wasn't out yet.
- A decision that's placed in a gap is inside it. An analyst who follows a habit, as
  `Habit.reads` models it, is always wrong in that habit's gap, and that habit is the one named.
- A slip adds one to its habit's open slips, and only a run of three in its gap removes them.
- The next decision is in the gap with the most open slips, unless that gap has just been passed.
- A second answer to a case, or an answer to one that has gone, changes nothing. Nor does asking for
  the next case before answering.
- The honest backtest never trades on a version that isn't out.

## What's only tested

- That inventing a case always finishes without a panic, on a trading day, and that values which
  differ also look different when they're written out.
- Which habit is named for a peek outside that habit's own gap. Simulated analysts with each habit
  play the drill, and have to be recognized and then cleared.
- Ties between habits, the choice of a mixed-in gap, ranks and the sign-off.
- The vendor's clock, the calendar and all of the wording.
- The backtests' profits, and that the idea has no edge, which is an average over 40 histories.
- All that the page draws and saves. Page tests read back the records, verdicts, counts and the
  positions in the drawings, and try the keys, a reload, two tabs, damaged storage and a small phone.

## The code

site/src/rules has the rules, with no vars or views. Begin with timeline.stet, habits.stet and
drill.stet. site/src/views draws them, and site/src/session.stet saves the drill.

The page uses Stet's look, data tables, tabs, dialogs, shortcuts and icons. It leaves out three parts
that might seem to fit. extra/zoomable would have to zoom in thousands of times to show five minutes
in a year, so the decision's day has its own close-up. widgets/range_slider has two thumbs, and a
moment needs one. widgets/tooltips isn't needed, since every mark on a timeline has its label.
