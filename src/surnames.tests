fn compare(first: Str, second: Str) -> Likeness { Surnames(first).likeness(Surnames(second)) }

test "case, accents, spaces and punctuation don't matter" {
  expect compare("O'Brien", each("OBRIEN", "o’brien", "O Brien")) == :same
  expect compare("Muñoz", "Munoz") == :same
}

test "a household matches by any of its surnames" {
  expect compare("Miller/Garcia", each("Miller", "Garcia", "Lee & Garcia")) == :same
  expect compare("Miller/", "Lee/") == :different
}

test "one slip of the pen leaves a name alike" {
  expect compare("Miller", each("Millar", "Miler", "Millers", "Mliler", "Mille", "Hiller"))
    == :alike
  expect compare("Miller", each("Molnar", "Mill", "Relim")) == :different
  expect compare("Hall", "Hill") == :different
}

test "a name is alike a longer one that has it as a word" {
  expect compare("Smith", each("Smith-Jones", "Smith Jr.")) == :alike
  expect compare("Van Dyke", "Van Horn") == :different
}

expect compare(each("", "?", " / "), each("", "?", "Miller")) == :unknown

test "the order of two names doesn't matter" (first: Text, second: Text) {
  expect compare(first, second) == compare(second, first)
}
