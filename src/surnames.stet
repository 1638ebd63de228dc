// The surnames on a box or a home, and how well two sets of them agree.
import text_search
import unicode

// A key is in lower case with only its letters and digits, so O'Brien and OBrien have the same one.
data Surname { key: Text, word_keys: List<Text>, family_key: Text? }

pub type Surnames {
  pub readonly text: Text,
  sure: SureKeys,           // these decide whether two names are the same
  possible: List<Surname>,  // these decide whether they're alike
}

// What another name has to share to be the same.
data SureKeys {
  keys: List<Text>,  // sorted, and with no repeats
  needs_all: Bool,   // sharing just one isn't enough, since it may be a first name
}

// These are matched as they're written, since N/A has the same key as the surname Na.
const words_for_nobody: [Str] = [
  "unknown", "n/a", "none", "vacant", "occupant", "resident", "current resident",
]

// Reads one surname, none, or a household's, as in "Miller/Garcia".
pub fn Surnames.new(text: Str) -> Surnames {
  parts = parts_of(text)
  Surnames { text, sure: sure_keys(parts), possible: possible_surnames(parts) }
}

// What's between a name's slashes, without case or accents. The blank parts go first, since they're
// known by how they're written, and folding turns a full-width slash into a plain one.
fn parts_of(text: Str) -> List<Text> {
  folded = text_search.fold(without_blank_parts(text))
  folded.split('/').map(part => Text(part.trim()))
}

// Leaves out whatever is between slashes and would be blank by itself.
fn without_blank_parts(text: Str) -> Text {
  var kept = List<Str>()
  for part in text.split('/') {
    // N/A has a slash of its own.
    if kept.last() is some(before) and is_blank("{before}/{part}") {
      _ = kept.pop()
    } else if not is_blank(part) {
      kept.push(part)
    }
  }

  kept.join("/")
}

fn is_blank(name: Str) -> Bool {
  words_for_nobody.has(name.trim().lower_ascii()) or words_of(name).is_empty()
}

// Only a slash surely stands between two people, since an & may be as in Miller & Sons. Even a
// slash doesn't if it's in an abbreviation, and then the whole name has one key.
fn sure_keys(parts: [Text]) -> SureKeys {
  var keys = parts.map(part => key_of(part)).filter(key => not key.is_empty())
  if parts[..parts.size - 1].any(part => ends_in_lone_ascii_character(part)) {
    return SureKeys { keys: [keys.join("")], needs_all: false }
  }

  keys.sort()
  keys.dedup()
  SureKeys { keys, needs_all: parts.size > 1 and parts.any(part => part.has(' ') or part.has(',')) }
}

// As the part before the slash does in c/o or 2/Lee. This differs from `is_lone_letter`, since a
// digit counts here, and a letter such as Ж doesn't.
fn ends_in_lone_ascii_character(part: Str) -> Bool { words_of(part).last()?.size == 1 }

// Whatever is beside a slash or an & may be a surname.
fn possible_surnames(parts: [Text]) -> List<Surname> {
  names = parts.flat_map(part => part.split('&').map(Surname.new))
  names.filter(name => not name.key.is_empty())
}

fn key_of(name: Str) -> Text { words_of(name).join("") }

fn Surname.new(name: Str) -> Surname {
  word_keys = words_of(name)
  Surname { key: word_keys.join(""), word_keys, family_key: family_name(name) }
}

fn words_of(name: Str) -> List<Text> {
  words = unicode.split_where(name, char => not (unicode.is_letter(char) or char.is_digit()))
  words.filter(word => not word.is_empty()).map(word => Text(word))
}

const generations: [Str] = ["jr", "sr", "ii", "iii", "iv"]

// The last word before any comma, leaving out initials and the likes of Jr.
fn family_name(name: Str) -> Text? {
  (before_comma, _) = name.cut(',')
  words_of(before_comma).last_where(word => not is_lone_letter(word) and not generations.has(word))
}

fn is_lone_letter(word: Str) -> Bool { word.char_list() is [char] and unicode.is_letter(char) }

pub fn Surnames.is_same_as(self, other: Surnames) -> Bool {
  if @sure.needs_all or other.sure.needs_all { return @sure.keys == other.sure.keys }
  @sure.keys.any(key => other.sure.keys.has(key))
}

// The cases run from the best evidence to the worst.
pub table Likeness | is_match: Bool {
  same             | true
  alike            | true
  unknown          | false
  different        | false
}

pub fn Surnames.likeness(self, other: Surnames) -> Likeness {
  claim (result == :same) == @is_same_as(other)

  if @is_same_as(other) { return :same }
  if @possible.is_empty() or other.possible.is_empty() { return :unknown }
  is_alike = @possible.any(mine => other.possible.any(theirs => are_alike(mine, theirs)))
  if is_alike { :alike } else { :different }
}

// Short names that are a letter apart, such as Hall and Hill, are usually different families.
const shortest_misspelled = 5

// Whether one name is part of the other or a slip away from it, or their family names are the same
// or a slip apart.
fn are_alike(first: Surname, second: Surname) -> Bool {
  if first.is_part_of(second) or second.is_part_of(first) { return true }
  if is_misspelling(first.key, second.key) { return true }

  first_family = first.family_key else return false
  second_family = second.family_key else return false
  first_family == second_family or is_misspelling(first_family, second_family)
}

fn is_misspelling(first: Str, second: Str) -> Bool {
  first_letters = first.char_list()
  second_letters = second.char_list()
  max(first_letters.size, second_letters.size) >= shortest_misspelled
    and is_one_slip_apart(first_letters, second_letters)
}

// Whether some words in a row spell this name, as in Smith-Jones for Smith, or Van Dyke Jr for Van
// Dyke.
fn Surname.is_part_of(self, longer: Surname) -> Bool {
  for start in 0..longer.word_keys.size {
    var rest: Str = @key
    for word in longer.word_keys[start..] {
      rest = rest.strip_prefix(word) else break
      if rest.is_empty() { return true }
    }
  }

  false
}

// A slip is a letter that's changed, added or dropped, or two neighbors that are swapped.
fn is_one_slip_apart(first: [Char], second: [Char]) -> Bool {
  var at = 0
  while at < first.size and at < second.size and first[at] == second[at] { at += 1 }

  a = first[at..]
  b = second[at..]
  if a.is_empty() or b.is_empty() { return a.size + b.size == 1 }

  is_swap = a.size >= 2 and b.size >= 2 and a[0] == b[1] and a[1] == b[0] and a[2..] == b[2..]
  is_swap or a[1..] == b[1..] or a[1..] == b or a == b[1..]
}
