# What Was Known Then

A drill on look-ahead bias for junior analysts. It invents company reports and statistics that come
out late and get revised, and asks which value a backtest could really have used at a given moment.

- **Drill.** Pick a value from the vendor's records, or say that nothing was out. The verdict traces
  a wrong value to its release, and you can then drag the moment along the timeline to see what was
  known at any time. The keys 1 to 9 pick a row, 0 picks nothing, and N moves on.
- **Your habits** shows what the drill has recognized and what a sign-off still needs, and reopens
  any of your last 100 cases and 20 audits, with their records.
- **Why it matters** backtests one worthless idea four ways, to show what each kind of peek "earns".
- **Audit** gives a senior a colleague's table of inputs, to mend its bad rows and name the bug behind
  them. On a phone, each row has a button that brings up the records.

Progress is saved in the browser, and the page has no server of its own. It does need a plain file
host, and doesn't open from the disk. It's written in Stet, whose pages are experimental, and has only
been tried in Chromium.

    stet run --watch       # serves it at http://127.0.0.1:8080
    stet prove             # proves the claims
    stet test              # runs the tests, some of them in Chromium
    stet test --scripts    # also runs those in test/, which need Python 3 and Chromium
    stet release           # writes the site to site/dist

## What the owner has decided

- A pick that two habits explain counts as one slip, and those cases are dealt. Above the trainee's
  rank, the release after the close may be the first or the final one, and picking it counts as
  "after the close".
- A value from the wrong period ends a run and costs a sign-off, since any wrong value spoils a
  backtest. It isn't a fifth habit.
- A sign-off needs a case in which the vendor's clock is behind, and matters (rule 7). Saved progress
  keeps its marks and its sign-off, even if a clock that's ahead passed that check.
- When several rows of an audit name one habit, the last of them places its slip.
- A right answer in the drill is still followed by a mixed-in case (rule 4), whatever an audit finds
  in between.
- An audit's vendor never keeps the exchange's clock.
- On a saved timeline, two revenues that round to the same million, such as $395.7m and $395.8m, keep
  their tenths. The rest of that timeline is in whole millions.
- A second tap that comes half a second or more after Next case is an ordinary tap, and may answer the
  new case.
- A damaged save starts a new drill, and the page offers no repair.
- "No server" allows a plain file host.

## Where the spec was silent

- "Before" is strict. A release stamped 16:00 is too late for a decision at 16:00.
- The drill looks for a fourth habit, too much caution. Without cases in which a same-day release or
  the final revision is right, avoiding both would pass.
- A peek at a release from the decision's own day counts as "after the close", whichever version it
  is. A peek at a revision on any later day counts as "final revision".
- A sign-off can be lost. Any wrong answer ends a run, even a value from the wrong period, and it
  takes three more in a row to clear that gap again.
- When several checks are left, the next one is chosen at random. When several are missed and no
  slip is open, Your habits leads with them all.
- A verdict names the checks that its pick misses, even in a case that was saved before there were
  checks. Such a case marks none, so that progress opens with all four untested, and no sign-off.
- Every audit's decisions would catch all eight faulty methods, so that any could be a sound
  colleague's. Each has a release in a decision's own minute, and a fair one from the evening.
- The first audit is dealt when Audit is first opened. A result stays there until the next is asked
  for. If another tab has just changed a choice, Hand in shows that choice and hands in nothing.
- A case that was dealt before an audit stays as it is, so rule 4 goes by the counts at its dealing.
- A saved case that was dealt for Vendor's clock, on a clock that's ahead, stays too. A right answer
  there doesn't pass the check, which then gets another case.

## The rules

1. The right answer is the latest version released for the requested period before the decision, or
   nothing if there was none.
2. Every version on a timeline has a different value, and is written differently, so a wrong pick
   identifies its source.
3. Each habit has a gap, in which it gives the wrong answer, and every decision is inside a gap.

   | Habit | Its gap |
   |-|-|
   | Period's end | between a period's end and its first release |
   | Final revision | between a release and its revision |
   | After the close | from the close, or five minutes before it, to a release that evening |
   | Too much caution | the week after a release |

4. The next decision goes in the gap of the habit with the most open slips. After a right answer
   there, one case from another gap is mixed in, so that repeating an answer doesn't work. While a
   habit has just one open slip, no other habit gives the same wrong pick in its cases.
5. Two open slips make a blind spot. Three right in a row in a gap clear its habit. A value from the
   wrong period ends a run, but counts against no habit.
6. A case takes one answer, and can't be skipped.
7. A sign-off needs all four gaps cleared and all four checks passed. A case tests a check when its
   shortcut gives a wrong answer there, but a clock that's ahead never tests Vendor's clock. A case
   may test several, at any rank.

   | Check | Its shortcut | A case tests it when |
   |-|-|-|
   | Vendor's clock | taking the printed times as the exchange's | that clock is behind, and a release that wasn't out is printed before the decision |
   | Same minute | using a release from the decision's own minute | there is one |
   | Evening release | passing over a release from 16:00 or later on the decision's day | one was out before the decision |
   | Right period | taking the newest record that was out, of any period | another period has one out that's strictly newer than the answer, or the answer is nothing and another has one out |

   The first three are about the requested period's releases.
8. A check begins untested. A right answer passes every check that its case tests, and a shortcut's
   own wrong pick misses its check, on either clock, even if it had been passed. Any value from
   another period misses Right period, in any case. Other answers leave a check as it was, and
   starting over erases it.
9. Checks aren't habits, and open slips and uncleared gaps decide the next case first. Once the gaps
   are cleared, each new case tests a check that isn't passed, while there is one. It's inside a gap
   and counts toward it, and why it was dealt is only said after the answer.

A sign-off can miss a mistake that's only made in some cases, such as a shortcut that's taken now and
then. It doesn't show that an analyst's backtests are sound.

Each period has three versions. After 4 right answers the records cover three periods in place of
two. After 8 they're shuffled, and may be stamped on another clock than the exchange's, which is
open from 09:30 to 16:00.

Revenue is written in whole millions: the nearest, with a half going up. New timelines are invented in
whole millions. Older ones were saved in tenths, and a value there keeps its tenth only if another on
its timeline rounds to the same million. The other figures keep all their digits. A value is written
the same way wherever its case or audit shows it.

## The rules of an audit

10. Audits open at the senior's rank. One has a senior's vendor records and a colleague's table of
    six rows in time order. The decisions differ and cover two periods or more. Each is inside a gap,
    all four gaps appear, and in no row do two habits give the same wrong value.
11. The colleague followed one of nine methods throughout, drawn at random: the sound one (rule 1), a
    habit or a shortcut. Exactly one of the nine gives all six values in the table.
12. The analyst keeps each value, or replaces it with any record's or with nothing, and names the
    method. Nothing begins chosen, and choices can be changed until the audit is handed in. That
    takes all seven, and until then nothing tells which rows are wrong, or how many. A line beside
    Hand in warns that a wrong value counts against the analyst, and can cost a sign-off.
13. An audit is handed in once, and can't be skipped. It passes if all six values follow rule 1 and
    the method is right, so never while it holds a value that wasn't the one known at its decision.
14. Each value that's handed in is judged as that pick would be in the drill. A habit that's named
    gets one slip for the whole audit, and its run ends. These are the latest slips, in row order.
    Checks are missed as rule 8 says. Rows count toward no gap, so another period's value only
    misses Right period.
15. An audit can cost a sign-off, but never clears a gap, passes a check or raises a rank. Right rows
    and the method that's named change no habit, check or count of cases. The drill's current case
    stays, and the next is dealt by the new counts.
16. An analyst is an auditor while they're signed off and their last three audits all passed. Every
    audit is counted, the last 20 can be reopened, and starting over erases them.

## The rules of the screen

17. What a verdict says of an analyst's progress is true whenever it's read. So the reason for a
    case speaks of the past, and counts the slips that were open when it was dealt.
18. After an answer, the verdict's headline and stamp are wholly in sight, on any screen. So is Next
    case, whenever the whole verdict fits, and it has the focus. The page is never wider than the
    screen, even during an animation.
19. Every timeline marks a wrong pick with a cross. With forced colors, as in high contrast, the
    value that's known is filled, and so are a run's earned dots.

## What's proved

These hold for every input, as long as the code finishes without a panic. Three things that they rest
on are only tested:

- What the page shows and saves. That includes the dates that it prints, and the sentences that give
  the answer and trace a wrong value.
- The models of the habits and shortcuts. Below, to follow a habit, a shortcut or a method is to pick
  what the program's model of it picks.
- A few one-line lookups that the claims share with the code, such as a version's value and its
  release time.

**A case**

- The answer follows rule 1, and nothing that's released at or after the decision can change it.
- No two versions on a timeline have the same value, or are written out the same. Each value leads
  back to its own version.
- Revenue that isn't negative is written to the nearest million, with a half going up, or with its
  tenth exactly when another value on its timeline rounds to the same million. In a case or an audit
  that's newly invented, every revenue is a whole number of millions, so none needs its tenth.
- The records list every version once, and any of them can be picked. The keys 1 to 9 each stand for
  the value in their own row.
- Every decision that's dealt is inside the gap that it counts toward. After the close, that's from
  15:55 to 16:00, on the day of a release at 16:00 or later.
- A case has the rank that 4 or 8 right answers have earned, and that rank's number of periods. Only
  a senior's vendor has another clock, which shifts each stamp by its offset.

**A verdict**

- A pick is marked right exactly when it's the answer. A value from the future or from another
  period never is.
- A pick from the requested period is called a peek exactly when it wasn't out yet, whatever the
  vendor's clock. It's "after the close" if it came out on the decision's day. Otherwise it's
  "period's end" for a first release, and "final revision" for the rest.
- An analyst who follows a habit is always wrong in that habit's gap, and that habit is the one
  named. In a trainee's case, a habit's wrong pick is never put down to another, whatever the gap.
- The headline says "from after the close" exactly when the pick is a peek, for the requested
  period, at a release from after 16:00 on the decision's day.

**Progress**

- An answer counts toward its own case's gap, and a slip against the habit that its verdict names.
  Only a third right answer in a row in a habit's own gap removes its slips. Blind spots follow
  rule 5.
- The next decision is in the gap with the most open slips, with a tie going to the latest slip.
  Straight after a right answer in that gap, the case counts toward another. An analyst with no open
  slips is sent to a gap that isn't cleared, while there is one.
- If a habit has exactly one open slip when a case is dealt, following a different habit in that case
  never gives it the second, which would make a blind spot. With no open slips, or with two or more,
  a habit can be blamed for another's pick.
- A second answer to a case, or an answer to one that has gone, changes nothing. Nor does asking for
  the next case before answering. The last 100 answers are kept, in order, and an answered case has
  its own answer.
- The page only saves by answering, moving on or starting over, and by dealing an audit, choosing in
  it or handing it in. It only starts over after a yes in a dialog. This rests on Stet's experimental
  model of a page. What each of the six saves is only tested.

**Checks and the sign-off**

- From a new drill, an analyst who takes the same shortcut in every case is never signed off,
  whichever of the four it is.
- Nor is one who takes the printed times as the exchange's whenever the vendor's clock is behind,
  whatever they pick in other cases and in audits. Nothing is proved of other mistakes that are only
  made in some cases.
- From a new drill, an analyst who answers every case rightly, and hands in no audit, is signed off
  within 16 cases.
- A check is only passed by a right answer in a case that tests it. Which cases test it, and the
  sign-off, follow rule 7.
- An answer marks the checks as rule 8 says. A verdict lists just the checks that its pick misses.
- Once a senior's gaps are cleared, each new case tests a check that isn't passed, while there is
  one. Whoever clears the gaps is a senior, unless their save was edited. Such a case is found by
  drawing ordinary ones until one tests the check, so that rule is checked on every call.

**An audit**

- Exactly one of the nine methods gives all six values in a colleague's table. In an audit that's
  dealt, each faulty method would give a wrong value, and the rows follow rule 10. An audit is found
  by drawing until one fits, so these are checked on every call.
- An audit passes exactly when the six values that are marked follow rule 1 and the method is right.
  So none of them is from the future or another period, or passes over a release that was out. That
  the value marked in each row is the one that the analyst kept or put in is only tested.
- An audit never clears a gap or brings one nearer, passes a check, raises a rank or brings a
  sign-off. With six right values it changes no habit or check, whichever method is named.
- Handing one in counts slips and misses checks as rule 14 says, and leaves the drill's case and its
  counts of answers alone. Its slips are later than any before them, and the drill's next is later
  still.
- None is dealt before 8 right answers, or while one is open. A new one has nothing chosen, and a
  choice leaves the other six alone. Handing in changes nothing until all seven are made, or if the
  audit is no longer the open one. The drill's answers never change an audit.
- Each audit that's handed in is counted once, and the last 20 are kept in order. An analyst is an
  auditor exactly while they're signed off and the last three passed.

**The backtest**

- Each day, the honest backtest trades on the last quarter that has ended, using the latest version
  that was out before the close. Rewriting the figures that weren't out doesn't change that day's
  gain. The proof takes the market as given, and doesn't cover the profits of the three that peek.

## What's checked as the page runs

Saved progress is checked as it's read. If it fails, the page says so and starts a new drill, and
the next save keeps the old text under the key "drill.unread". Values have to differ, releases have
to be in order, a pick has to be on its timeline, the past cases have to be numbered up to the count
of answers, and each decision has to catch its habit. That last check is wider than rule 3, since it
allows any time up to 16:00 on the day of an evening release. The counts of slips and of right
answers aren't checked against the past cases.

A saved audit has to have a table that only its own method gives, decisions that catch their habits,
and choices from its own records. The audits that are kept have to be numbered up to their count, but
the count of passes isn't checked against them. So a change to how a habit or a shortcut is modeled
could make a save with audits unreadable.

## What's only tested

- That inventing a case always finishes without a panic, on a trading day. That includes the draws
  for a check, of which the rarest, Same minute, takes 36 on average.
- That inventing an audit always finishes, and that each method comes about as often as the next.
- That each shortcut's model, and each method's, picks what an analyst would from the printed records.
- That a save from before the checks opens intact, and takes at most four more right answers. One from
  before the audits opens intact too, with its sign-off, and so do one with revenue in tenths and one
  whose Vendor's clock was passed on a clock that's ahead.
- That every screen writes a value the same way, and how the figures other than revenue are written.
- That the instructive cases come up among the ordinary ones: a release in the decision's own
  minute, which only seniors meet, a fair release from the same day, and a vendor's clock that
  matters. So is the variety of the cases, and that a senior's records are shuffled.
- That a new analyst with each habit is recognized within six cases, and then cleared. Which gap is
  mixed in is only tested too. After a sign-off the gaps come at random, so a habit that comes back
  can take longer to find.
- That the reason which a verdict gives for its case is true, at first and when it's reopened.
- The calendar, and the rest of the wording.
- The peeking backtests' profits, and that the idea has no edge, which is an average over 40
  histories.
- All that the page draws and saves. In site/src/reader.tests, an analyst who has only the screen
  works out 40 invented cases, and tries every pick. They also pass two audits of each method. Other
  page tests read back the counts, the history, an audit's result and the positions in the drawings.
  They try the keys, a reload, tabs that race, storage that's damaged or full, and a small phone.
- That a verdict comes into sight, on six sizes of screen. test/phone.py measures the page during its
  animations, and taps Next case once. That's Chromium's emulation, and no real phone has been tried.
- That the dots and the timelines can be read with forced colors. test/high_contrast.py compares how
  their marks are styled.

## The code

site/src/rules has the rules, with no vars or views. Begin with timeline.stet, habits.stet,
checks.stet and drill.stet, and see sign_off.stet for the claims about whole drills. For audits, read
audit.stet, report.stet and audits.stet. site/src/views draws them, and site/src/session.stet saves
the drill, which holds the audits too.

The page uses Stet's look, data tables, tabs, dialogs, shortcuts and icons. It leaves out four parts
that might seem to fit. extra/zoomable would have to zoom in thousands of times to show five minutes
in a year, so the decision's day has its own close-up. widgets/range_slider has two thumbs, and a
moment needs one. widgets/tooltips isn't needed, since every mark on a timeline has its label.
widgets/menus has a select for options that need markup, and an audit's are plain values.
