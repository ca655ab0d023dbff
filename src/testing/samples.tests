// Builds counts and judgments for the tests.
import ../judgment { Count, CountId, Judgment }
import ../links { Link }
import ../term { Amount, Penalty, Period }
import ./slow_model { Imposed, Length }

pub fn imposed(name: Str, length: Period) -> Count {
  Count { name, sentence: :imposed(Penalty { term: :fixed(length) }) }
}

pub fn life(name: Str) -> Count { Count { name, sentence: :imposed(Penalty { term: :life }) } }

// Suspends all of the count's term but these years.
pub fn serving(count: Count, amount: Amount) -> Count {
  :imposed(penalty) = count.sentence else panic("{count.name} isn't imposed")
  Count {
    ..count,
    sentence: :imposed(Penalty { ..penalty, part_to_serve: Period { years: amount } }),
  }
}

pub fn years(name: Str, amount: Amount) -> Count { imposed(name, Period { years: amount }) }

pub fn months(name: Str, amount: Amount) -> Count { imposed(name, Period { months: amount }) }

pub fn days(name: Str, amount: Amount) -> Count { imposed(name, Period { days: amount }) }

pub fn not_imposed(name: Str) -> Count { Count { name, sentence: :not_imposed } }

pub fn four_counts() -> List<Count> { [years("A", 1), years("B", 2), years("C", 3), years("D", 4)] }

fn period_of(length: Length) -> Period {
  Period { years: length.years, months: length.months, days: length.days }
}

pub fn from_model(name: Str, sentence: Imposed?) -> Count {
  given = sentence else return not_imposed(name)
  penalty = Penalty {
    term: if given.length is some(length) { :fixed(period_of(length)) } else { :life },
    part_to_serve: given.to_serve.map(length => period_of(length)),
  }

  Count { name, sentence: :imposed(penalty) }
}

const spaces: List<Text> = [" ", "\u{a0}", "  ", "\u{202f}", " \u{200b}\u{2003}"]
const invisibles: List<Text> = ["", "", "", "\u{ad}", "\u{200b}", "\u{2060}", "\u{feff}"]

// Returns text that reads the same, as it might come when it's pasted from a document.
pub fn pasted(text: Str, choices: [u8]) -> Text {
  var result = ""
  for index, char in text.char_list() {
    choice = choices.get(index) else 0
    result.add(invisibles[choice % invisibles.size])
    if char == ' ' { result.add(spaces[choice % spaces.size]) } else { result.push_char(char) }
  }

  result
}

pub fn judgment_of(counts: [Count]) -> Judgment {
  var built = Judgment.new()
  for count in counts {
    _ = built.add(count) catch _ { panic("{count.name} was refused") }
  }

  built
}

pub fn id_of(within: Judgment, name: Str) -> CountId {
  within.order.first_where(id => within.count(id).name == name) else panic("there's no {name}")
}

pub fn names_of(within: Judgment, ids: [CountId]) -> List<Text> {
  ids.map(id => within.count(id).name)
}

// Reads "A after B" as a consecutive link, and "A with B" as a concurrent one.
pub fn link_of(within: Judgment, words: Str) -> Link {
  [count, word, other] = words.words().list() else panic("{words} isn't a link")
  Link {
    count: id_of(within, count),
    relation: if word == "with" { :concurrent } else { :consecutive },
    other: id_of(within, other),
  }
}

pub fn linked(counts: [Count], links: [Str]) -> Judgment {
  var built = judgment_of(counts)
  for words in links {
    built.link(link_of(built, words)) catch _ { panic("{words} was refused") }
  }

  built
}
