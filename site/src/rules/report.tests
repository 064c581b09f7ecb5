import ./samples { audit_of, report_on }

test "an audit passes with every value mended and the method named, and not otherwise" {
  expect report_on(:after_close, [(2, 142), (6, 161)], :after_close).is_passed()
  expect not report_on(:after_close, [(2, 142), (6, 161)], :same_minute).is_passed()
  expect not report_on(:after_close, [(6, 161)], :after_close).is_passed()
  expect report_on(:sound, [], :sound).is_passed()
  expect not report_on(:sound, [(1, none)], :sound).is_passed()
}

test "replacing a value with itself is the same as keeping it" {
  expect report_on(:sound, [(1, 142), (3, none)], :sound).is_passed()
}

test "a draft is finished only with all seven choices" {
  var draft = Draft { audit: audit_of(:sound) }
  expect draft.rows_left() == [0, 1, 2, 3, 4, 5] and draft.named is none

  draft.choices = [RowChoice.keep; 6]
  expect draft.rows_left().is_empty() and draft.finished() is none
  draft.named = :sound
  expect draft.finished() == report_on(:sound, [], :sound)

  left = each(0..6)
  draft.choices[left] = none
  expect draft.rows_left() == [left] and draft.finished() is none
}

test "a saved draft tells a row that's set to nothing from one that isn't chosen" {
  choices: [RowChoice?; 6] = [none, :keep, :replace(none), :replace(142), none, none]
  draft = Draft { audit: audit_of(:sound), choices }
  text = json.encode(draft)
  expect json.try_decode<Draft>(text) == draft
  expect json.try_decode<Draft>(text.replace(`"replace":142`, `"replace":7`)) is none
}
