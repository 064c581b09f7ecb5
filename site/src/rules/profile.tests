import ./methods { Method }
import ./samples { report_on }

fn after(answers: [(Habit, Verdict)]) -> Profile {
  var profile = Profile()
  for (gap, verdict) in answers { profile.record(gap, verdict) }
  profile
}

const peek: (Habit, Verdict) = (:after_close, :slip(:after_close))
const pass: (Habit, Verdict) = (:after_close, :right)

fn standing_after(answers: [(Habit, Verdict)]) -> Standing {
  after(answers).tally(:after_close).standing()
}

test "two slips make a blind spot, and three right in a row clear it" {
  expect standing_after([]) == :untested
  expect standing_after([pass]) == :on_track
  expect standing_after([peek]) == :slipped
  expect standing_after([peek, peek, pass, pass]) == :blind_spot
  expect standing_after([peek, peek, pass, pass, pass]) == :cleared
  expect standing_after([peek, pass, pass, (:after_close, :wrong_period), pass]) == :slipped
  expect standing_after([pass, pass, pass, peek]) == :slipped
}

test "a slip counts against its habit, and the question against its gap" {
  profile = after([pass, (:after_close, :slip(:final_revision))])
  expect profile.tally(:after_close) == Tally { seen: 2, passed: 1 }
  expect profile.tally(:final_revision) == Tally { slips: 1, open_slips: 1, last_slip: 1 }
  expect profile.next_gap(0) == (:final_revision, :aimed(1))
}

test "the habit that's shown most is aimed at, and a tie goes to the latest" {
  early: (Habit, Verdict) = (:period_end, :slip(:period_end))
  expect after([peek, peek, early]).next_gap(0) == (:after_close, :aimed(2))
  expect after([peek, early]).next_gap(0) == (:period_end, :aimed(1))
  expect after([early, peek]).next_gap(0) == (:after_close, :aimed(1))
  expect after([early, peek, peek, pass]).next_gap(0) == (:period_end, :aimed(1))
}

test "one other gap is mixed in after a right answer, and then the drill comes back" (roll: Size) {
  (gap, reason) = after([peek, pass]).next_gap(roll)
  expect gap != :after_close and reason == :mixed_in
  expect after([peek, pass, (gap, :right)]).next_gap(roll) == (:after_close, :aimed(1))
}

test "a faultless analyst sees each gap three times, and has then cleared them" (roll: Size) {
  var profile = Profile()
  for answered in 0..12 {
    expect not profile.has_cleared_gaps()
    (gap, reason) = profile.next_gap(roll)
    expect profile.tally(gap).seen == answered / 4 and reason == :survey
    profile.record(gap, :right)
  }

  expect profile.has_cleared_gaps() and profile.rank() == :senior
  expect not profile.is_signed_off()
}

test "gaps that are equally practiced come in no fixed order" {
  expect Set.of(List.filled_by(4, roll => Profile().next_gap(roll).0)) == Set.of(Habit.all)
}

// Four gaps cleared, and four checks passed.
fn signed_off() -> Profile {
  tallies = [Tally { seen: 3, passed: 3, run: 3 }; 4]
  Profile { tallies, marks: [Mark.passed; 4], answered: 12, right: 12 }
}

fn after_audits(reports: [Report]) -> Profile {
  var profile = signed_off()
  for report in reports { profile.record_audit(report) }
  profile
}

// Whatever isn't cleared or passed.
fn open_items(profile: Profile) -> List<Text> {
  profile.gaps_left().map(habit => "{habit.title}: {profile.tally(habit).open_slips}")
    + profile.checks_left().map(check => "{check.title} {profile.mark(check).name}")
}

test "right rows change nothing, whichever method is named" {
  report = report_on(:after_close, [(2, 142), (6, 161)], each(Method.all))
  expect after_audits([report]) == signed_off()
}

test "a peek that's kept is a slip, misses its check, and costs the sign-off" {
  profile = after_audits([report_on(:after_close, [(6, 161)], :after_close)])
  expect open_items(profile) == ["After the close: 1", "Same minute missed"]
  expect profile.tally(:after_close)
    == Tally { seen: 3, passed: 3, run: 0, slips: 1, open_slips: 1, last_slip: 2 }
  expect not profile.is_signed_off() and (profile.answered, profile.right) == (12, 12)
}

test "six rows with one habit are one slip, and a second such audit makes a blind spot" {
  kept = report_on(:final_revision, [], :sound)
  expect open_items(after_audits([kept])) == ["Final revision: 1"]
  expect after_audits([kept]).tally(:final_revision).standing() == :slipped
  expect after_audits([kept, kept]).tally(:final_revision).standing() == :blind_spot
}

test "another period's value in an audit only misses the right period" {
  profile = after_audits([report_on(:sound, [(3, 136)], :sound)])
  expect open_items(profile) == ["Right period missed"]
  expect profile.tallies == signed_off().tallies
}

test "one value in an audit can miss two checks" {
  expect open_items(after_audits([report_on(:sound, [(4, 155)], :sound)]))
    == ["Too much caution: 1", "Vendor's clock missed", "Evening release missed"]
}

test "an audit's row on a clock that's ahead misses that check by the shortcut, and never passes it" {
  // Row 5's release, $1.61, came out at 07:00, and is printed at 12:00.
  expect open_items(after_audits([report_on(:vendor_clock, [(4, 149)], :vendor_clock)]))
    == ["Too much caution: 1", "Vendor's clock missed"]

  var profile = Profile()
  profile.record_audit(report_on(:vendor_clock, [(4, 149), (5, 161)], :vendor_clock))
  expect profile == Profile()
}

test "an audit's slips are the latest, in the order of the last rows that name them" {
  var profile = after([pass, pass, peek])
  profile.record_audit(report_on(:sound, [(1, 136), (3, 155)], :sound))
  expect profile.worst_habit() == :period_end

  // The next slip is later still, though only one answer has been given since the first.
  profile.record(:overcaution, :slip(:overcaution))
  expect profile.worst_habit() == :overcaution

  expect after_audits([report_on(:sound, [(3, 155), (5, 158)], :sound)]).worst_habit()
    == :final_revision
  expect after_audits([report_on(:sound, [(1, 136), (3, 155), (5, 158)], :sound)]).worst_habit()
    == :final_revision
  (late_row, early_row) =
    (report_on(:sound, [(6, 166)], :sound), report_on(:sound, [(1, 136)], :sound))
  expect after_audits([late_row, early_row]).worst_habit() == :final_revision
}
