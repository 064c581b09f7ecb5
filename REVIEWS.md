# Reviews

## 9 January 2027, at 54b4bb9

One small bug was found, on phones. No wrong answer, wrong count or panic was found.

### Bug: on a phone, the first tap on Next case is lost after a look-ahead verdict

- **Input.** In Chromium, emulate a phone with touch at 390 × 844, with reduced motion off and nothing
  saved. In case 1, tap $1.84, which is stamped "Look-ahead". Wait two seconds, and tap the middle of
  Next case once.
- **The right answer.** Case 2 is dealt, as it is after a tap on $1.85. The page is meant for phones,
  and a look-ahead is the verdict that it's there to give.
- **What it did.** The page jumps 39 pixels under the finger, the tap misses, and case 1 stays. A
  second tap, in the button's new place, works. Until the first tap, the page is 408 pixels wide on
  the 390-pixel screen.
- **Where.** The same happens with $1.87, and at 360 × 740 and 412 × 915. At 390 × 664 and 320 × 568
  the page is too wide, but that tap lands. With reduced motion on, neither happens. No real phone was
  tried.

### For the owner to decide

- **Should a slow second tap be able to answer a case?** In one column, a value's button often
  appears just where Next case was. A second tap 0.4 seconds later is dropped, but one 0.7 seconds
  later answered the new case, in 2 of 5 tries at 390 × 844 and 4 of 5 at 960 × 900. An answer can't be
  taken back, and a wrong one costs a sign-off.
- **Should a damaged save cost all progress?** With a save of 600 cases cut short, the page says so
  and starts a new drill, as README.md describes. The old text is kept under "drill.unread", even after
  Start over, but nothing on the page shows or restores it.
- **README.md's open question on tenths is about most old revenue.** In saves written by four earlier
  builds, 41 of 49 revenue timelines have values that keep their tenths. No two picks that were
  looked at were written the same.

### What was tried

All of it was on the built page, in Chromium.

- A separate model of README.md's rules read the records from the screen, and played 600 cases and
  149 audits with right and wrong picks. It agreed on every verdict, slip, run, check, sign-off and
  auditor's standing, and on when the worst gap comes next. Each audit had exactly one method, and no
  new revenue had a tenth.
- The four old saves had 110 to 220 answers each, and one had 23 audits and an open one. Each opened
  with the same counts and findings in Your habits.
- Double presses of Next case, Start over, Erase, Hand in and Next audit, at six screen sizes. Held
  keys, Caps Lock, the number pad, and the ends of both sliders.
- Changing an audit's choices, reloading before Hand in, two tabs on one audit, and starting over in
  another tab. Storage that fills up and then has room again, and 60 histories in Why it matters.
- A save whose counts were edited by hand opens as "50 of 1 right". README.md names that gap, and no
  ordinary use reached it.
