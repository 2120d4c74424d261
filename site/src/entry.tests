import ./sample { roof }

expect read("  ", roof) == :blank
expect read(" # Back Porch ", roof) == :heading("Back Porch")
expect read("New", roof) == :new_job
expect read(" Last  job ", roof) == :last_job
expect read("eave 2", roof) == :overhang(32)
expect read("eave 20", roof) fails Mistake.bad_overhang
expect read("b", roof) == :turn_to(1)
expect read("d", roof) fails Mistake.unknown("d")

test "a mark leads to the line that has its panel" {
  expect read("a15", roof) == :correct(Row { face: 0, line: 1, panel: 4 })
  expect read("A16", roof) == :correct(Row { face: 0, line: 2, panel: 0 })
  expect read("c14", roof) == :correct(Row { face: 2, line: 1, panel: 5 })
  expect read("c15", roof) fails Mistake.no_such_panel("C15")
  expect read("a0", roof) fails Mistake.no_such_panel("A0")
}

test "only a panel that's in doubt can be confirmed" {
  expect read("a16 ok", roof) == :ok(0, :doubt(:tooth(15, 2560)))
  expect read("a15 ok", roof) fails Mistake.not_queried("A15")
}
