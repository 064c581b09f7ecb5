import ./samples { audit_of, worksheet }

fn table_of(method: Method) -> Text {
  audit = audit_of(method)
  List.filled_by(6, index => audit.used(index).map(value => "{value}") else "-").join(" ")
}

test table_of {
  :sound           => "142 142 - 149 161 161"
  :period_end      => "142 142 155 149 161 161"
  :right_period    => "142 142 136 149 161 161"
  :final_revision  => "136 136 152 152 158 158"
  :same_minute     => "142 131 - 149 161 161"
  :after_close     => "142 131 - 149 161 166"
  :evening_release => "142 142 - 155 161 161"
  :vendor_clock    => "142 142 - 155 - 161"
  :overcaution     => "- 142 - 155 - 161"
}

test "a table that two methods give singles out neither" {
  behind = worksheet(vendor_offset: -3)
  expect behind.filled_by(:vendor_clock) == behind.filled_by(:after_close)
  expect Method.all.filter(method => not behind.singles_out(method))
    == [:after_close, :vendor_clock]
}

test "a saved audit that two methods explain can't be read" {
  text = json.encode(audit_of(:after_close))
  expect json.try_decode<Audit>(text) == audit_of(:after_close)
  expect json.try_decode<Audit>(text.replace(`"vendor_offset":5`, `"vendor_offset":-3`)) is none
}
