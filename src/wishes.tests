import ./catalog

fn weights(text: Str) -> Text {
  parse(text, catalog.names).map(term => "{term.ingredient}:{term.weight}").join(" ")
}

test weights {
  "plenty of vetiver, some iris and a trace of smoke" => "vetiver:8 iris:4 smoke:1"
  "rose=7 oud=2"                                      => "rose:7 oud:2"
  " A little Pink-Pepper,musk,and tea=30 "            => "pink-pepper:2 musk:1 tea:30"
  "rose=1000000000000"                                => "rose:1000000000000"
}

test "no ingredient's name is taken for a word of the syntax" {
  expect parse(catalog.names.join(" "), catalog.names).map(term => term.ingredient) == catalog.names
}

test "a weight has to be a positive whole number" {
  digits = each("0", "-1", "+1", "1.5", "", "x", "2=3", "1000000000001", "99999999999999999999")
  expect weights("rose={digits}") fails Mistake.bad_weight("rose")
}

test "a list that could be misread is refused" {
  expect weights(each("", ", and a")) fails Mistake.empty
  expect weights(each("rose, some", "some, rose", "some plenty rose")) fails Mistake.amount_alone(
    "some"
  )
  expect weights("some rose=3") fails Mistake.two_weights("rose")
  expect weights("rose=2 iris Rose") fails Mistake.repeated("rose")
  expect weights("vetivert") fails Mistake.unknown("vetivert")
  expect weights("rose 7") fails Mistake.unknown("7")
  expect weights("rose=1,000") fails Mistake.unknown("000")
}

fn asked(text: Str) -> Text {
  parse(text, catalog.names)
    .map(term => {
      limits = term.range.map(range => "[{range.least},{range.most}]") else ""
      "{term.ingredient}:{term.weight}{limits}"
    })
    .join(" ")
}

test asked {
  "rose no musk"                                   => "rose:1 musk:0[0,0]"
  "must have saffron rose=8"                       => "rose:8 saffron:0[1,255]"
  "oud, At Least 20 of Tar,and AT MOST 0 of a fig" => "oud:1 tar:0[20,255] fig:0[0,0]"
  "oud at least 0 tar at most 255 fig"             => "oud:1 tar:0[0,255] fig:0[0,255]"
  "at most 7 iris, rose, some iris"                => "rose:1 iris:4[0,7]"
  "at least 9 tar no fig oud at most 9 tar no fig" => "oud:1 tar:0[9,9] fig:0[0,0]"
  "oud at most 5 oud at most 90 oud must have oud" => "oud:1[1,5]"
  "no musk, rose"                                  => "rose:1 musk:0[0,0]"
}

test "a condition has to be finished" {
  (opening, rest) = each(
    ("no", ""),
    ("no", ", musk"),
    ("no", "and musk"),
    ("no", "no musk"),
    ("no", "of"),
    ("must", ""),
    ("must", "iris"),
    ("must", "have"),
    ("must", "have at least 3 iris"),
    ("at", ""),
    ("at", "iris"),
    ("at", "least"),
    ("at", "most 5"),
    ("at", "least 1,000 iris"),
  )
  expect asked("rose {opening} {rest}") fails Mistake.unfinished_condition(opening)
}

test "a condition's number has to be a whole one from 0 to 255" {
  number = each("256", "-1", "+1", "1.5", "x", "", ",", "some", "99999999999999999999")
  expect asked("rose at {each("least", "most")} {number} iris") fails Mistake.bad_number
}

test "conditions that could be misread, or that nothing could meet, are refused" {
  expect asked("no musk, must have iris") fails Mistake.only_conditions
  expect asked("rose no muskk") fails Mistake.unknown("muskk")
  expect asked("rose must have some iris") fails Mistake.weighted_condition("some")
  expect asked("rose at most 9 a trace of iris") fails Mistake.weighted_condition("trace")
  expect asked("iris no rose=3") fails Mistake.weighted_condition("rose=3")
  expect asked("rose some no musk") fails Mistake.amount_alone("some")
  expect asked("rose must have rose rose") fails Mistake.repeated("rose")
  expect asked("rose at least 100 iris at most 99 iris") fails Mistake.impossible("iris")
  expect asked("rose no musk must have musk") fails Mistake.impossible("musk")
  expect asked(each("musk no musk", "at most 0 musk some musk")) fails Mistake.forbidden_wish(
    "musk"
  )
}

test "the error for two meanings shows how to write each, and both are accepted" {
  condition = each("no", "must have", "at least 20", "at most 10")
  expect (asked("rose, {condition} of musk and amber") catch mistake { "{mistake}" })
    == "amber follows a condition and \"and\", so it can be read two ways. Write "
      + "\"and {condition} amber\" for a condition, or \"and amber=1\" for a wish"
  expect asked("rose, {condition} musk and {condition} amber").contains("amber:0[")
  expect asked("rose, {condition} musk and amber=1").contains("amber:1 ")
}

test "an ingredient has two meanings even if it's named elsewhere, but an unknown word has none" {
  text = each("amber, no musk and amber", "no musk and amber, no amber", "no amber and amber")
  expect asked(text) fails Mistake.two_meanings("no", "amber")
  expect asked("rose, no musk and ambre") fails Mistake.unknown("ambre")
}

test "needing all the wishes is the same as writing `must have` for each" {
  wishes = "no musk, some iris, at most 9 tar, at least 5 rose, rose, at most 120 iris, oud"
  expect parse(wishes, catalog.names, needs_all: true)
    == parse("{wishes} must have iris must have rose must have oud", catalog.names)
  expect parse("no musk", catalog.names, needs_all: true) fails Mistake.only_conditions
}

// What can be written before and after an ingredient's name, and what it then asks for.
table Phrase | before: Str      | after: Str | meaning: Str {
  bare       | ""               | ""         | "1"
  weighted   | ""               | "=1"       | "1"
  trace      | "a trace of "    | ""         | "1"
  plenty     | "Plenty "        | ""         | "8"
  no         | "no "            | ""         | "0[0,0]"
  must_have  | "Must have a "   | ""         | "0[1,255]"
  at_least   | "at least 0 "    | ""         | "0[0,255]"
  at_most    | "at most 10 of " | ""         | "0[0,10]"
}

fn Phrase.is_condition(self) -> Bool { self is :no | :must_have | :at_least | :at_most }

table Filler  | written: Str {
  comma       | ","
  conjunction | " And "
  article     | " a "
  preposition | " of "
}

type Fillers = List<Filler> where it.size <= 4
type Brief = List<(Fillers, Phrase)> where it.size <= 6

test "a wish list is read as written, unless `and` joins a bare ingredient to a condition" (
  brief: Brief,
) {
  var text = "gunpowder", wished: List<Text> = ["gunpowder:1"], limited = List<Text>()
  var in_doubt = List<Text>(), previous = Phrase.bare
  for i, (fillers, phrase) in brief {
    name = catalog.names[i]
    for filler in fillers { text += filler.written }
    text += " {phrase.before}{name}{phrase.after}"
    if previous.is_condition() and fillers.has(:conjunction) and phrase is :bare {
      in_doubt.push(name)
    }

    edit meanings = if phrase.is_condition() { limited } else { wished }
    meanings.push("{name}:{phrase.meaning}")
    previous = phrase
  }

  reading = asked(text) catch mistake { "refused: {mistake}" }
  if in_doubt.first() is some(name) {
    expect reading.starts_with("refused: {name} ")
  } else {
    expect reading == (wished + limited).join(" ")
  }
}
