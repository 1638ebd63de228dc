import random

fn compare(first: Str, second: Str) -> Likeness { Surnames(first).likeness(Surnames(second)) }

test "case, accents, spaces and punctuation don't matter" {
  expect compare("O'Brien", each("OBRIEN", "o’brien", "O Brien")) == :same
  expect compare("Muñoz", "Munoz") == :same
}

test "a household matches by any of its surnames" {
  expect compare("Miller/Garcia", each("Miller", "Garcia", "Lee/Garcia")) == :same
  expect compare("Miller/", "Lee/") == :different
}

test "what's beside an & may be a surname, so sharing it makes two names alike" {
  expect compare("Lee & Garcia", each("Garcia", "Miller/Garcia", "Garcia & Ng")) == :alike
}

expect compare("O'Brien/Miller J", each("O'Brien", "Lee/O'Brien", "Miller J")) == :alike
expect compare("O'Brien/Miller", each("O'Brien", "Lee/O'Brien", "Miller")) == :same

test "two families aren't the same for being written in the same style" {
  style = each(
    "_ & Sons",
    "_ & Co.",
    "Mr & Mrs _",
    "John & Mary _",
    "J&M _",
    "J/M _",
    "c/o _",
    "_ c/o Hill",
    "w/ _",
    "_ d/b/a Hill Farm",
    "_ & Sons/_ Farms",
    "_ Jr",
    "Van _",
  )
  miller = style.replace("_", "Miller")
  expect compare(miller, style.replace("_", each("Baker", "Ng", "De La Cruz"))) != :same
  expect compare(miller, miller.upper_ascii()) == :same
  expect compare(miller, "Miller").is_match
}

test "a slash after one digit, or one letter from A to Z, doesn't set two people apart" {
  expect compare(each("2/Lee", "J/Lee", "É/Lee", "Lee/2/Ng"), "Lee") == :alike
  expect compare(each("Ж/Lee", "12/Lee", "Lee/2"), "Lee") == :same
}

test "a full-width slash sets people apart, but a word for nobody beside it is a name" {
  expect compare("Lee\u{ff0f}Ng", "Ng") == :same
  expect compare("Lee\u{ff0f}Unknown", "Ng\u{ff0f}Unknown") == :same
}

test "one slip of the pen leaves a name alike" {
  expect compare("Miller", each("Millar", "Miler", "Millers", "Mliler", "Mille", "Hiller"))
    == :alike
  expect compare("Miller", each("Molnar", "Mill", "Relim")) == :different
  expect compare("Hall", "Hill") == :different
}

test "long names are the same only if all their letters are" {
  expect compare("Christopherson", "Christophersen") == :alike
  expect compare("Christopherson", "Kristopherson") == :different
}

test "a name is alike a longer one that has it as a word" {
  expect compare("Smith", each("Smith-Jones", "Smith Jr.")) == :alike
  expect compare("Van Dyke", "Van Horn") == :different
}

test "a surname is recognized in a longer name, whatever sets it off" {
  surname = each("Ng", "Miller", "Van Dyke", "De La Cruz", "O'Brien", "St. John", "Smith-Jones")
  mark = each(" ", "-", "–", ",", ", ", ".", ";", "+", " (", " & ", "/")
  ahead = each("", "Mary{mark}", "Mary Ann{mark}")
  behind = each("", "{mark}Jr", "{mark}Garcia Lopez")
  expect compare(surname, "{ahead}{surname}{behind}").is_match
  expect compare("{ahead}{surname}{behind}", surname.replace(" ", "")).is_match
}

// Ways to write one person, with _ for the surname and ~ for the first name.
const people: [Str] = [
  "~ _",
  "~ Q. _",
  "J._",
  "É _",
  "~ _ Jr",
  "~ _ SR.",
  "~ _ II",
  "~ _ III",
  "~ _, IV",
  "~ _ iv Q",
  "~ _'s",
  "_, ~",
  "_ Jr,~ Q, Esq",
  "Dr ~ _, retired",
  "Ann & ~ _",
]

fn person(style: Str, first_name: Str, surname: Str) -> Text {
  style.replace("~", first_name).replace("_", surname)
}

test "two people of one family are alike, however each is written" {
  (surname, respelled) = each(("Ng", "NG"), ("Van Dyke", "Van Dyke"), ("Muñoz", "Munos"))
  other_household = each("", "Ito, Ken/")
  for first_style in people {
    for second_style in people {
      first = person(first_style, "John", surname)
      second = person(second_style, "Amos", respelled)
      expect compare(first, other_household + second).is_match
      if first_style.contains("~") { expect compare(first, second) == :alike }
    }
  }
}

test "people of two families aren't alike for a first name, an initial or a Jr" {
  (surname, other) = each(("Lee", "Ng"), ("Miller", "Molnar"))
  for first_style in people {
    for second_style in people {
      // What's beside an & may be a surname.
      if first_style.contains("&") and second_style.contains("&") { continue }
      expect compare(person(first_style, "John", surname), person(second_style, "John", other))
        == :different
    }
  }
}

// Family names slip by the same rule as any others, and a name needn't have one.
expect compare("John Hall", "Amos Hill") == :different
expect compare("J. Jr", each("Q. III", "Amos Ng")) == :different

expect compare("Van Dyke", each("Van Der Dyke", "Ivan Dyke Jr")) == :alike

expect compare("Van Dyke", each("Van Dykstra Jr", "Van Der Dyke Farm", "Ivan Dyke Farm"))
  == :different

// These are the limits that README.md gives.
expect compare("Miller John", "Amos Miller") == :different
expect compare("Miller Farm", "Baker Farm") == :alike

expect compare(each("", "?", " / "), each("", "?", "Miller")) == :unknown

test "a word for nobody is no evidence for or against any name" {
  word = each("Unknown", "N/A", "None", "Vacant", "Occupant", "Resident", "Current Resident")
  written = each(word, word.lower_ascii(), word.upper_ascii())
  expect compare(written, each(word, "{word}s", "Na", "Lee", "")) == :unknown
  expect Surnames(written).text == written
}

test "a name that only resembles or holds such a word is still a name" {
  name = each("Na", "NA", "N. A.", "Noné", "Nones", "Current", "Lee/Unknown", "Resident Lee")
  expect compare(name, name) == :same
}

test "the order of two names doesn't matter" (first: Text, second: Text) {
  expect compare(first, second) == compare(second, first)
}

// Every word of up to four letters that can be made from three.
fn short_words() -> List<List<Char>> {
  var words: List<List<Char>> = [[]]
  for index in 0..40 {
    for letter in "abc".chars { words.push(words[index] + [letter]) }
  }

  words
}

// Makes each slip by hand. Adding a letter to one word is dropping it from the other.
fn can_slip_to(word: [Char], target: [Char]) -> Bool {
  for at in 0..word.size {
    var dropped = copy word, swapped = copy word, changed = copy word
    _ = dropped.remove(at)
    if at > 0 { swapped.swap(at - 1, at) }
    changed[at] = target.get(at) else word[at]
    if dropped == target or swapped == target or changed == target { return true }
  }

  false
}

test "the slips are just those that can be made by hand" {
  words = short_words()
  for first in words {
    for second in words {
      expected = first != second and (can_slip_to(first, second) or can_slip_to(second, first))
      expect is_one_slip_apart(first, second) == expected
    }
  }
}

test "a slip counts once the longer name has five letters" {
  expect compare("Olsen", each("Olson", "Olsn", "Oslen")) == :alike
  expect compare("Reed", each("Reid", "Red")) == :different
}

// Several people, with a slash between each two. The surname goes with any one of them.
test "two families are never the same for the first names that they share" (seed: Int) {
  var rng = random.new(seed)
  others = ["John", "Mary", "Mary Ann", "Mr", "Mrs", "J.", "Unknown", "N/A"]
  styles = ["~ _", "_, ~", "_,~", "~ _ Jr", "~ Q. _"]
  [miller, baker] = ["Miller", "Baker"].map(surname => {
    var parts = rng.sample(others, rng.between(1, 3)).map(part => Text(part))
    parts.push(person(styles[rng.below(styles.size)], others[rng.below(3)], surname))
    rng.shuffle(edit parts)
    parts.join(if rng.chance(0.5) { "/" } else { " / " })
  }) else panic("there are two families")

  expect compare(miller, baker) != :same
  expect compare(miller, others[rng.below(others.size)]) != :same
  expect compare(miller, miller.upper_ascii()) == :same
}

// Every household of one, two or three of these, in any order.
fn households(parts: [Str]) -> List<List<Text>> {
  var found = List<List<Text>>()
  for first in parts {
    found.push([first])
    for second in parts {
      found.push([first, second])
      for third in parts { found.push([first, second, third]) }
    }
  }

  found
}

test "a household with a space or a comma in a part is the same only as one with just its parts" {
  all = households(["Lee", "Ng", "Van Dyke", "Ito,Ken"])
  slash = each("/", " / ")
  for first in all {
    for second in all {
      needs_all = [first, second].any(parts => {
        parts.size > 1 and (parts.has("Van Dyke") or parts.has("Ito,Ken"))
      })

      expected: Likeness = if not first.any(part => second.has(part)) {
        :different
      } else if needs_all and Set.of(first) != Set.of(second) {
        :alike
      } else {
        :same
      }

      expect compare(first.join(slash), second.join("/")) == expected
    }
  }
}

expect compare("Van Dyke/Ng", each("ng/VanDyke", "NG / Van-Dyke")) == :same

test "a part that's blank by itself changes nothing about a name" {
  blank =
    each("Unknown", "n/a", "NONE", "Vacant", "Occupant", "Resident", "Current Resident", "?", "")
  slash = each("/", " / ")
  names = ["Lee", "Baker", "Lee/Ng", "John Lee", "Al/Sue Lee", "c/o Lee", "Na", "Unknown", ""]
  for name in names {
    for other in names {
      expected = compare(name, other)
      expect compare("{name}{slash}{blank}", other) == expected
      expect compare("{blank}{slash}{name}", "{other}{slash}{blank}") == expected
    }
  }
}
