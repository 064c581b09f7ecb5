# What Was Known Then

This is a drill for junior analysts who test trading ideas on history. Such a backtest is worthless
if it peeks at a figure that came out later, and that's easy to do by accident. The page invents
company reports and statistics that are published late and then revised, and asks which value was
really known at a given moment. It recognizes the mistake that you keep making, and gives you more
cases like it until you stop.

## Start it

With Stet installed, run this in the project's folder, and open http://127.0.0.1:8080.

    stet run --watch

The page has no server of its own, and saves your progress in the browser. To publish it, run
`stet release` and put site/dist on any plain file host, since it doesn't open from the disk. Stet's
pages are experimental, and this one has only been tried in Chromium.

## Do the drill

Each case names a period and the moment of a decision, and lists a data vendor's records. You pick
the value that was known at that moment, or say that nothing had been published yet.

Case 1 is the same for everyone. It asks what was known of Harrowgate Outfitters' earnings per share
for Q1 2020, at 16:00 on Thu 11 Jun 2020. These are the first three of its six records.

| Period | Version | Released | Value |
|-|-|-|-|
| Q1 2020 | First release | 4 May 2020 16:05 | $1.85 |
| Q1 2020 | Revision | 11 Jun 2020 16:30 | $1.84 |
| Q1 2020 | Final revision | 22 Jul 2020 16:05 | $1.87 |

1. Click $1.84, which has the decision's date. The verdict is stamped "Look-ahead", and says:

   > You used a release from after the close.
   >
   > $1.84 is the revision for Q1 2020. It came out on Thu 11 Jun 2020 at 16:30, 30 minutes after
   > your decision.
   >
   > The answer is $1.85, the first release. It came out 38 days before your decision.

2. Drag the timeline's lower handle to 18:00. The line below it now reads "Thu 11 Jun 2020 at 18:00:
   Q1 2020 stands at $1.84."
3. Click Next case. The drill has noted your mistake, so the new decision is again too early for a
   release on its own day.

You can also play by keyboard. The keys 1 to 9 pick a row, 0 picks nothing, and N moves on. If you
answer every case rightly, you're done within 16 cases, and the page says that you're signed off.

The page has three more screens.

- **Your habits** shows what the drill has recognized and what you have left to do. It reopens any
  of your last 100 cases and 20 audits with their records, and lets you start over.
- **Why it matters** backtests one worthless idea four ways, to show what each kind of peek "earns".
- **Audit** gives you a colleague's table of inputs, so that you can mend its bad rows and name the
  mistake behind them. On a phone, each row has a button that brings up the records.

## The rules

### Cases

1. A case has a *timeline* of a few periods, and each period has three versions: a first release, a
   revision and a final revision. The right answer is the latest version released for the requested
   period before the decision, or nothing if there was none. "Before" is strict, so a release at
   16:00 is too late for a decision at 16:00. The exchange is open from 09:30 to 16:00.
2. Every version on a timeline has a different value, and is written differently, so a wrong pick
   identifies its source. A value is written the same way wherever its case or audit shows it.
3. Revenue is invented in whole millions, and written to the nearest million, with a half going up.
   Older timelines were saved in tenths. There, values that round to the same million, such as
   $395.7m and $395.8m, keep their tenths, and the rest don't. Other figures keep all their digits.
4. A case takes one answer, and can't be skipped.
5. Right answers raise your *rank*. A trainee's records cover two periods. After 4 right answers
   you're an analyst, and they cover three. After 8 you're a senior, and they're shuffled, and may
   be stamped on a vendor's clock that's ahead of the exchange's or behind it.

### Habits

6. A *habit* is a wrong way to read a timeline, and its *gap* is the stretch of time in which it
   gives the wrong answer. Every decision is inside a gap. A *slip* is a wrong pick that's put down
   to a habit, in whichever gap it was made.

   | Habit | Its gap | Its slip is to pick |
   |-|-|-|
   | Period's end | between a period's end and its first release | a first release from a later day |
   | Final revision | between a release and its revision | either revision from a later day |
   | After the close | from the close, or five minutes before it, to a release that evening | any version from the decision's own day that wasn't out yet |
   | Too much caution | the week after a release | an older version, or nothing, when a newer one was out |

   The fourth habit is there because otherwise you could pass by never picking a same-day release or
   a final revision. Every slip is about the requested period, so a value from the wrong period
   counts against no habit.
7. A *run* is a series of right answers in a row in one gap, and a run of three *clears* that gap
   and its habit. Any wrong answer in the gap ends the run, even a value from the wrong period, and
   so does a slip of that habit anywhere. It then takes three more to clear the gap again. A slip is
   *open* until its habit is cleared, and two open slips make a *blind spot*.
8. The next decision goes in the gap of the habit with the most open slips, and a tie goes to the
   latest slip. After a right answer there, one case from another gap is mixed in, whatever an audit
   finds in between, so that repeating an answer doesn't work. With no open slips, the decision goes
   in a gap that isn't cleared, while there is one.
9. Above the trainee's rank, a release after the close may be the first or the final one, so two
   habits can explain one pick. That's still one slip, After the close. But while a habit has just
   one open slip, no other habit gives the same wrong pick in its cases.

### Checks and the sign-off

10. A *shortcut* is a mistake that gives the right answer in most cases, so each has a *check*. A
    case *tests* a check when its shortcut goes wrong there, except that a clock that's ahead never
    tests Vendor's clock. A case may test several checks, at any rank.

    | Check | Its shortcut | A case tests it when |
    |-|-|-|
    | Vendor's clock | taking the printed times as the exchange's | that clock is behind, and a release that wasn't out is printed before the decision |
    | Same minute | using a release from the decision's own minute | there is one |
    | Evening release | passing over a release from 16:00 or later on the decision's day | one was out before the decision |
    | Right period | taking the newest record that was out, of any period | another period has one out that's strictly newer than the answer, or the answer is nothing and another has one out |

    The first three are about the requested period's releases.
11. A check begins untested. A right answer *passes* every check that its case tests. A shortcut's
    own wrong pick *misses* its check, on either clock, even if it had been passed. Any value from
    another period misses Right period, in any case. Other answers leave a check as it was. A
    verdict names the checks that its pick misses, and while no slip is open, Your habits leads with
    all that are missed.
12. Checks aren't habits, so open slips and uncleared gaps decide the next case first. Once the gaps
    are cleared, each new case tests a check that isn't passed, chosen at random, while there is
    one. Such a case is inside a gap and counts toward it, and why it was dealt is only said after
    the answer.
13. You're *signed off* while all four gaps are cleared and all four checks are passed. So any wrong
    answer costs the sign-off, since any wrong value spoils a backtest.

A sign-off can miss a mistake that's only made in some cases, such as a shortcut that's taken now
and then. It doesn't show that an analyst's backtests are sound.

### Audits

14. Audits open at the senior's rank. An audit has a senior's records, on a clock that's never the
    exchange's, and a colleague's table of six rows in time order. The decisions differ and cover
    two periods or more. Each is inside a gap, all four gaps appear, and in no row do two habits
    give the same wrong value.
15. The colleague followed one of nine *methods* throughout, drawn at random: the sound one
    (rule 1), a habit or a shortcut. Exactly one of the nine gives all six values in the table. The
    decisions would catch all eight faulty methods, so that any audit could be a sound colleague's.
    Each audit has a release in a decision's own minute, and a fair one from the evening.
16. You make seven *choices*. You keep each value, or replace it with any record's or with nothing,
    and you name the method. Nothing begins chosen, and choices can be changed until the audit is
    handed in. That takes all seven, and until then nothing tells which rows are wrong, or how many.
    A line beside Hand in warns that a wrong value counts against you, and can cost a sign-off. If
    another tab has just changed a choice, Hand in shows that choice and hands in nothing.
17. The first audit is dealt when you first open Audit. An audit can't be skipped, and is handed in
    once, after which its result stays until you ask for the next. It passes if all six values
    follow rule 1 and the method is right.
18. Each value that's handed in is judged as that pick would be in the drill. A habit gets one slip
    for the whole audit, however many rows show it, and its run ends. These are the latest slips, in
    the order of each habit's last row. Checks are missed as rule 11 says. Rows count toward no gap,
    so another period's value only misses Right period.
19. An audit can cost a sign-off, but never clears a gap, passes a check or raises a rank. Right
    rows and the method that you name change no habit, check or count of cases. The drill's current
    case stays as it was dealt, and the next is dealt by the new counts.
20. You're an *auditor* while you're signed off and your last three audits all passed. Every audit
    is counted, and the last 20 can be reopened.

### The screen

21. What a verdict says of your progress is true whenever it's read. So the reason for a case speaks
    of the past, and counts the slips that were open when it was dealt.
22. After an answer, the verdict's headline and stamp are wholly in sight, on any screen. Next case
    has the focus, and is in sight too whenever the whole verdict fits. The page is never wider than
    the screen, even during an animation.
23. A second tap that comes half a second or more after Next case is an ordinary tap, and may answer
    the new case.
24. Every timeline marks a wrong pick with a cross. With forced colors, as in high contrast, the
    value that's known is filled, and so are a run's earned dots.

### Saved progress

25. Starting over asks first, and then erases your answers, rank, habits, checks and audits.
26. If a save is damaged, the page says so and starts a new drill. It offers no repair, but its next
    save keeps the old text under the key "drill.unread".
27. A save from before the checks opens with all four untested, and so with no sign-off. Its old
    verdicts name the checks that their picks miss, but don't mark them.
28. A clock that's ahead used to test Vendor's clock. A save keeps a pass and a sign-off that were
    earned that way. It also keeps an unanswered case that was dealt for that check on such a clock,
    but a right answer there doesn't pass the check, which then gets another case.

## What's proved

`stet prove` proves what follows for every input, as long as the code finishes without a panic. To
follow a habit, a shortcut or a method here means to pick what the program's model of it picks.
Those models are only tested, and so is what the page shows and saves. So are a few one-line lookups
that the claims share with the code, such as a version's value and its release time.

**Cases and verdicts**

- The answer follows rule 1, and nothing that's released at or after the decision can change it. A
  pick is marked right exactly when it's that answer.
- No two versions on a timeline have the same value or look the same. Revenue is invented as rule 3
  says, and is written that way whenever it isn't negative.
- The records list every version once, and any of them can be picked. The keys 1 to 9 each stand for
  the value in their own row.
- A case has the rank that you've earned and that rank's number of periods, and only a senior's
  vendor has another clock. Its decision is inside the gap that it counts toward.
- A pick from the requested period is called a peek exactly when it wasn't out yet, whatever the
  vendor's clock, and its habit is the one in rule 6. The headline says "from after the close"
  exactly when such a peek is at a release from after 16:00 that day.
- Whoever follows a habit is always wrong in its gap, and that habit is named. In a trainee's case,
  one habit's wrong pick is never put down to another.

**Progress**

- Runs, slips and blind spots are counted as rule 7 says, and the next gap is chosen as rule 8 says.
- If a habit has just one open slip when a case is dealt, following a different habit there never
  gives it the second. With none open, or with two or more, it can be blamed for another's pick.
- A second answer, an answer to a case that has gone, and moving on before answering all change
  nothing. The last 100 answers are kept in order, each with its own case.
- The page only saves when you answer, move on or start over, or when an audit is dealt, chosen in
  or handed in. It only starts over after a yes. This rests on Stet's experimental model of a page.

**Checks and the sign-off**

- Checks are tested, passed and missed as rules 10 and 11 say, a verdict lists just those that its
  pick misses, and the sign-off follows rule 13.
- From a new drill, an analyst who takes the same shortcut in every case is never signed off. Nor is
  one who trusts the printed times whenever the vendor's clock is behind, whatever else they do.
- From a new drill, an analyst who answers every case rightly, and hands in no audit, is signed off
  within 16 cases.
- Once a senior's gaps are cleared, each new case tests a check that isn't passed, while there is
  one. Cases are drawn until one does, so that rule is checked on every call. Whoever clears the
  gaps is a senior, unless their save was edited.

**Audits**

- Exactly one method gives a colleague's table. In an audit that's dealt, each faulty method would
  give a wrong value, and the six rows are as rule 14 says. Audits are drawn until one fits, so
  these are checked on every call.
- An audit passes exactly when the six values that are marked follow rule 1 and the method is right.
  That each of those is the value that you kept or put in is only tested.
- Handing one in counts slips and misses checks as rule 18 says, and leaves the drill's case and its
  counts of answers alone. It never brings a gap nearer to cleared, passes a check, raises a rank or
  brings a sign-off. Six right values change no habit or check.
- No audit is dealt before 8 right answers, or while one is open. A new one has nothing chosen, each
  choice leaves the other six alone, and the drill's answers never change it. Only the open audit
  can be handed in, and only with all seven choices.
- Each audit is counted once, the last 20 are kept in order, and who is an auditor follows rule 20.

**The backtest**

- Each day, the honest backtest trades on the last quarter that has ended, using the latest version
  that was out before the close. Rewriting the figures that weren't out doesn't change that day's
  gain. The proof takes the market as given, and doesn't cover the three backtests that peek.

## What's checked as a save is read

A save counts as damaged (rule 26) unless it passes these checks.

- In a case, the values differ, the releases are in order, the pick is on its timeline, and the
  decision catches its habit. That last check is wider than rule 6, since it allows any time up to
  16:00 on the day of an evening release.
- In an audit, only its own method gives the table, the decisions catch their habits, and the
  choices come from its own records. So a change to how a habit or a shortcut is modeled could make
  a save with audits unreadable.
- The past cases and audits are numbered up to their counts. The counts of slips, right answers and
  passes aren't checked against them.

## What's only tested

`stet test` runs the tests, some of them in Chromium. With `--scripts` it also runs those in test/,
which need Python 3 too.

- Inventing a case or an audit always finishes without a panic, with its decisions on trading days.
  That includes the draws for a check, of which the rarest, Same minute, takes 36 on average.
- The cases vary, a senior's records are shuffled, an audit's vendor keeps another clock, and each
  method comes about as often as the next. The instructive cases come up among the ordinary ones: a
  fair release from the same day, a vendor's clock that matters, and a release in the decision's own
  minute, which only seniors meet.
- The model of each habit, shortcut and method picks what an analyst would from the printed records.
- A new analyst with each habit is recognized within six cases, and then cleared. Which gap is mixed
  in is only tested too. After a sign-off the gaps come at random, so a habit that comes back can
  take longer to find.
- Four saves from earlier versions of the page open intact. The one from before the checks takes at
  most four more right answers to be signed off.
- The dates and the wording are right, apart from the few parts that are proved above. That includes
  the sentences that give the answer and trace a wrong value, and a verdict's reason for its case.
  Every screen writes a value the same way.
- The peeking backtests make the profits that are shown, and the idea has no edge on average over 40
  histories.
- The page draws and saves what it should. In site/src/reader.tests, an analyst who has only the
  screen works out 40 invented cases, tries every pick, and passes two audits of each method. Other
  tests read back the example above, the counts, the history, an audit's result and the drawings.
  They try the keys, a reload, tabs that race, storage that's damaged or full, and a small phone.
- A verdict comes into sight on six sizes of screen. test/phone.py measures the page during its
  animations, and taps Next case once. That's Chromium's emulation, and no real phone has been
  tried.
- The dots and the timelines can be read with forced colors. test/high_contrast.py compares how
  their marks are styled.

## The code

The page is written in Stet, in site/src, and most tests are beside the file that they test.

| Where | What's there |
|-|-|
| rules/ | The rules and their claims. Begin with timeline.stet, habits.stet, checks.stet and drill.stet, and see sign_off.stet for the claims about whole drills. For audits, read audit.stet, report.stet and audits.stet. |
| wording/ | The sentences that are worked out from a case, a verdict, an audit or your progress, with a file for each. The advice is here too, and so is how a pick or a list is written. |
| views/ | The screens, with their own headings, labels and instructions. |
| session.stet | The drill that's saved, which holds the audits too. |
| saving/ | The tests of racing tabs, damaged saves and old saves. |
| pages.tests, rules/samples.tests, rules/sample_drills.tests | The steps, the hand-made cases and the drills that tests share. |

The code uses the words above, and a few of its own. A `Question` is a case's timeline and decision,
and an `Attempt` is a case with its pick. A `Draft` is an audit that's being worked on, and a
`Report` is one that's been handed in. Spec functions and the tests' own models repeat the rules on
purpose, so don't merge them with the code that they check.

The page uses Stet's look, data tables, tabs, dialogs, key bindings and icons. It leaves out four
parts that might seem to fit. extra/zoomable would have to zoom in thousands of times to show five
minutes in a year, so the decision's day has its own close-up. widgets/range_slider has two thumbs,
and a moment needs one. widgets/tooltips isn't needed, since every mark on a timeline has its label.
widgets/menus has a select for options that need markup, and an audit's are plain values.
