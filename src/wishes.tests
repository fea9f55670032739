import ./catalog

fn weights(text: Str) -> Text {
  parse(text, catalog.names).map(wish => "{wish.ingredient}:{wish.weight}").join(" ")
}

test weights {
  "plenty of vetiver, some iris and a trace of smoke" => "vetiver:8 iris:4 smoke:1"
  "rose=7 oud=2"                                      => "rose:7 oud:2"
  " A little Pink-Pepper,musk,and tea=30 "            => "pink-pepper:2 musk:1 tea:30"
  "rose=1000000000000"                                => "rose:1000000000000"
}

test "no ingredient's name is taken for a word of the syntax" {
  expect parse(catalog.names.join(" "), catalog.names).map(wish => wish.ingredient) == catalog.names
}

test "a weight has to be a positive whole number" {
  digits = each("0", "-1", "+1", "1.5", "", "x", "2=3", "1000000000001", "99999999999999999999")
  expect weights("rose={digits}") fails Mistake.bad_weight("rose")
}

test "a list that could be misread is refused" {
  expect weights(each("", ", and a")) fails Mistake.empty
  expect weights(each("rose, some", "some, rose", "some plenty rose")) fails Mistake.amount_alone(
    "some"
  )
  expect weights("some rose=3") fails Mistake.two_weights("rose")
  expect weights("rose=2 iris Rose") fails Mistake.repeated("rose")
  expect weights("vetivert") fails Mistake.unknown("vetivert")
  expect weights("rose 7") fails Mistake.unknown("7")
  expect weights("rose=1,000") fails Mistake.unknown("000")
}
