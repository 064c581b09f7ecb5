import ../rules/samples { only_the_last_quarter, revision_day }

test "what's left for a sign-off names each gap that isn't cleared and each check that isn't passed" {
  var profile = Profile()
  opening = "What's left for a sign-off:"
  expect what_is_left(profile)
    == "{opening} get 3 in a row right in all four gaps, and pass all four checks."

  for _ in 0..3 { profile.record(:final_revision, :right) }
  profile.mark_checks(revision_day((16, 0), (16, 0), vendor_offset: -3), 142)
  profile.mark_checks(only_the_last_quarter(), 136)
  expect what_is_left(profile)
    == "{opening} get 3 in a row right in the Period's end, After the close and Too much caution "
      + "gaps, and pass the Evening release and Right period checks."

  for _ in 0..3 {
    profile.record(:period_end, :right)
    profile.record(:overcaution, :right)
  }

  profile.mark_checks(revision_day((16, 30), (18, 0)), 131)
  profile.mark_checks(only_the_last_quarter(), none)
  expect what_is_left(profile) == "{opening} get 3 in a row right in the After the close gap."
}
