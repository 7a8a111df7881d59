fn fields_of(line: Str) -> Fields {
  Fields(line.words().list(), ["on", "at", "every", "cost", "pinned", "merges"])
}

test "fields are read in any order" {
  fields = fields_of("pinned cost 5us on 3")
  expect fields.word("on") == "3"
  expect fields.optional_time("at") is none
  expect fields.span("cost") == 5000
  expect fields.flag("pinned") and not fields.flag("merges")
}

test "a field that's unknown, repeated, cut short, missing or zero" {
  expect fields_of("on 1 pined") fails Problem { message: "'pined' doesn't belong on this line" }
  expect fields_of("on 1 on 2") fails Problem { message: "'on' is given twice" }
  expect fields_of("on 1 cost") fails Problem { message: "'cost' isn't a flag, and has no value" }

  fields = fields_of("cost 0s")
  expect fields.span("every") fails Problem { message: "'every' is missing" }
  expect fields.span("cost") fails Problem { message: "'cost' can't be zero" }
}

fn members(word: Str) -> List<Int> {
  cores = parse_cores(word, 8)
  List.filled_by(10, core => core).filter(core => cores.has(core))
}

test "lists of cores" {
  expect members("all") == [0, 1, 2, 3, 4, 5, 6, 7]
  expect members("7,0-2,1,4-4") == [0, 1, 2, 4, 7]
  expect members("2-8") fails Problem { message: "expected a core from 0 to 7, not '8'" }
  expect members("3-1") fails Problem { message: "the range '3-1' runs backward" }
  expect members(each("1,", "-1", "1-", "1-2-3", "x", "99999999999999999999")) fails Problem { .. }
}
