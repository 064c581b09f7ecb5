# Reviews

## 9 January 2027, at 54b4bb9

One small bug was found, on phones. No wrong answer, wrong count or panic was found.

### Bug: on a phone, the first tap on Next case is lost after a look-ahead verdict

- **Input.** In Chromium, emulate a phone with touch at 390 × 844, with reduced motion off and nothing
  saved. In case 1, tap $1.84, which is stamped "Look-ahead". Wait two seconds, and tap the middle of
  Next case once.
- **The right answer.** Case 2 is dealt, as it is after a tap on $1.85. The page is meant for phones,
  and a look-ahead is the verdict that it's there to give.
- **What it did.** The page jumps 39 pixels under the finger, the tap misses, and case 1 stays. A
  second tap, in the button's new place, works. Until the first tap, the page is 408 pixels wide on
  the 390-pixel screen.
- **Where.** The same happens with $1.87, and at 360 × 740 and 412 × 915. At 390 × 664 and 320 × 568
  the page is too wide, but that tap lands. With reduced motion on, neither happens. No real phone was
  tried.

### For the owner to decide

- **Should a slow second tap be able to answer a case?** In one column, a value's button often
  appears just where Next case was. A second tap 0.4 seconds later is dropped, but one 0.7 seconds
  later answered the new case, in 2 of 5 tries at 390 × 844 and 4 of 5 at 960 × 900. An answer can't be
  taken back, and a wrong one costs a sign-off.
- **Should a damaged save cost all progress?** With a save of 600 cases cut short, the page says so
  and starts a new drill, as README.md describes. The old text is kept under "drill.unread", even after
  Start over, but nothing on the page shows or restores it.
- **README.md's open question on tenths is about most old revenue.** In saves written by four earlier
  builds, 41 of 49 revenue timelines have values that keep their tenths. No two picks that were
  looked at were written the same.

### What was tried

All of it was on the built page, in Chromium.

- A separate model of README.md's rules read the records from the screen, and played 600 cases and
  149 audits with right and wrong picks. It agreed on every verdict, slip, run, check, sign-off and
  auditor's standing, and on when the worst gap comes next. Each audit had exactly one method, and no
  new revenue had a tenth.
- The four old saves had 110 to 220 answers each, and one had 23 audits and an open one. Each opened
  with the same counts and findings in Your habits.
- Double presses of Next case, Start over, Erase, Hand in and Next audit, at six screen sizes. Held
  keys, Caps Lock, the number pad, and the ends of both sliders.
- Changing an audit's choices, reloading before Hand in, two tabs on one audit, and starting over in
  another tab. Storage that fills up and then has room again, and 60 histories in Why it matters.
- A save whose counts were edited by hand opens as "50 of 1 right". README.md names that gap, and no
  ordinary use reached it.

## 9 January 2027, second review, at 6123dad

Two small bugs were found, both in how a verdict is shown. No wrong answer, lost progress or panic was
found. The code is the same as in the review above, so its bug and its questions still stand.

### Bug: a verdict says that you have a slip to clear when you've just cleared it

- **Input.** With nothing saved, pick $1.87 in case 1, and answer cases 2 to 6 rightly.
- **The right answer.** Case 6 is the third right answer in a row in the Final revision gap, so that
  habit has no open slips (rule 5). The verdict shouldn't say that it has one.
- **What it did.** The verdict ends "since you have 1 slip of that kind to clear", while Gaps, on the
  same screen, says "Final revision: Cleared".
- **It can be too low as well.** Pick the requested period's final revision in cases 1 and 2. The
  second verdict says "you have 1 slip", when there are two, which is a blind spot. The saved counts
  were right.

### Bug: on a short phone, a wrong answer's headline is scrolled off the screen

- **Input.** In Chromium, emulate a phone with touch at 320 × 568, with nothing saved. Tap $1.84 in
  case 1.
- **The right answer.** The verdict comes into sight from its top, as it does at 390 × 844. Its
  headline and stamp are what tell the analyst which mistake they made.
- **What it did.** The page scrolls too far. The headline and the "Look-ahead" stamp are wholly above
  the screen, while the timeline takes up the bottom third. Scrolling back up shows them.
- **Where.** The same happens with $1.87 and $1.96. In a senior's cases, the headline was cut or gone
  after 14 of 17 wrong answers at 360 × 640, 2 of 17 at 390 × 664, and none of 16 at 390 × 844. No
  real phone was tried.

### For the owner to decide

- **Should a sign-off catch a mistake that's only made in some cases?** README.md says that nothing
  is proved of this. Each analyst below played 30 new drills of up to 60 cases, and was otherwise
  right. None of them ever changed their ways, and a sign-off tells them that their "backtests can be
  believed". The first matters most, since it's a look-ahead, and one case with a clock that's ahead
  passes the check.

  | The analyst | Signed off | With no wrong answer on the way |
  |-|-|-|
  | Corrects a vendor's clock that's ahead, but never one that's behind | 8 of 30 | 3 |
  | Never uses a final revision, even when it's out | 30 of 30 | 9 |
  | Takes the Same minute shortcut in half of the cases, at random | 30 of 30 | 14 |

- **Does "with no server" mean that the page should open from a file?** The released index.html,
  opened from the disk, only says "This page doesn't run from a file. Put it on a web server." It
  works from a plain file server, also in a subfolder. README.md doesn't say that it needs one.
- **Should the page work in high contrast?** With forced colors, a run of one right answer shows
  three empty dots, and the timeline marks the right value and the wrong pick alike. The verdict and
  the records can still be read.

### What was tried

The page was the one that `stet release` writes, in Chromium.

- Back and forward, a reload with a slider moved, and a tab that was frozen or left while another
  played on. Each came back on the current case.
- Storage that's blocked altogether. The page says that it can't save, and a sign-off and an audit
  still work.
- A tab from before the audits, left open while today's page handed one in. Its saves were refused,
  and the audit was kept. But loading that old build afresh, as after a rollback, and answering a case
  dropped all 22 audits from a save, with no warning.
- An audit's lists and methods by arrow keys and by typing, digits with Ctrl, Alt and Meta, and the
  records opened over a reopened audit, then closed in three ways.
- 40 cases at each of nine screen sizes, with phones on their sides and a tablet. No timeline's
  labels overlapped, and each new case began with its question and decision in sight.
- 1,500 histories in Why it matters. Every peek made at least $3,030 and beat the honest test, which
  averaged −$29.
- In a scratch test, 120,000 invented cases and 5,000 audits. None panicked, every decision was on a
  trading day, and no vendor's clock moved a case's release to another date.
