// The tests on drawn files are in drawn/.
import tasks
import ./samples { one_table, shop }

test "damaged input is mended or refused, and never crashes" (position: u16, new_byte: u8?) {
  var input = concat([
    "\u{feff}\{ // é\n",
    `"users": [{"id": 1, "nick": "\"é", "x": [{}]}, /* b */ {"team": 2.0e0, "_invalid": true},],`,
    "\r\n\"orders\": [\{ }]}",
  ])

  index = Int(position) % input.size
  if new_byte is some(byte) { input[index] = byte } else { input.truncate(index) }
  rules = shop()
  tasks.isolated(limits: tasks.Limits { cpu: :total(5s) }, () => {
    _ = mend(rules, input) catch _ {}
  })
}

test "a number with no limit in the schema fits, however large it is" {
  rules = one_table(`
    "id": {"type": "integer", "unique": true},
    "boss": {"references": "t.id"},
    "coins": {"type": "decimal", "places": 18}
    `)
  mended = mend(rules, `{"t": [{"id": 18446744073709551615, "coins": 25.5}]}`)
    else panic("the file has tables")
  expect mended.additions == ["t[0]: added boss = 18446744073709551615"]
  expect mended.flaws.is_empty()
}
