// Examples of the order in which counts are offered. picker_random.tests and picker_model.tests try
// the same rules on random names.
import ./testing/searches { offered }

// A whole name

test "a whole name finds its count, ahead of one that has the same words" {
  names: List<Text> = each(
    ["Theft of Smith from Jones", "Theft of Jones from Smith"],
    ["Count I Possession, Schedule II", "Count II Possession, Schedule II"],
  )
  for name in names {
    expect offered(names, name)[0] == name and offered(names, name.lower_ascii())[0] == name
  }
}

test "a whole name is compared as it is when a name is refused for being taken" {
  names: List<Text> = ["Theft at café", "Theft at cafe", "Arson on Hauptstraße"]
  expect offered(names, " THEFT AT CAFE\u{301} ")[0] == names[0]
  expect offered(names, " THEFT AT CAFE ")[0] == names[1]
  expect offered(names, "ARSON ON HAUPTSTRASSE") == [names[2]]
}

test "only a whole name comes ahead of the counts that have the number" {
  names: List<Text> = [
    "Count 1 Theft 2", "2 Arson", "Count 02 Fraud", "Count 2", "Count V Riot", "V",
  ]
  expect offered(names, "count 2") == ["Count 2", "2 Arson", "Count 02 Fraud", "Count 1 Theft 2"]
  expect offered(names, "v") == ["V", "Count V Riot"]
}

// A count's own number

test "a count's own number finds it, ahead of a statute that has that number" {
  names: List<Text> = ["Count 1 Theft (PC 487(d)(2))", "Count 2 Assault (PC 245(a)(1))"]
  expect offered(names, "2") == [names[1], names[0]]
  expect offered(names, "487") == [names[0]]
}

test "a Roman numeral finds its own count, ahead of one whose numeral only contains it" {
  names: List<Text> = [
    "Count I Kidnapping",
    "Count II Arson",
    "Count III Theft",
    "Count IV Fraud",
    "Count V Robbery",
    "Count VI Arson",
  ]
  (typed, index) = each(("count i", 0), ("II", 1), ("v", 4), ("count v", 4))
  expect offered(names, typed)[0] == names[index]
}

test "any label finds a count by its number, whichever label its name has" {
  label = each("Ct. ", "Count #", "Count No. ", "#")
  names: List<Text> = ["{label}1 Robbery 2nd degree", "{label}2 Assault 1st degree"]
  for typed in ["2", "ct 2", "Ct. 2", "count 2", "#2", "count no. 2 ass"] {
    expect offered(names, typed).first() == names[1]
  }
}

test "an invisible character doesn't hide a count's own number" {
  names: List<Text> = ["Count 1 Robbery 2nd degree", "\u{200b}Count 2 Robbery 2nd degree"]
  expect offered(names, each("count 2", "2 rob")) == [names[1], names[0]]
}

test "typing more of a name after its number keeps that count on top" {
  names: List<Text> = [
    "Count 1 Robbery 2nd degree",
    "Count 2 Robbery 2nd degree",
    "Count 3 Firearm",
  ]
  typed = each("count 2 robbery", "2 rob", "count 2 r")
  expect offered(names, typed) == [names[1], names[0]]
  expect offered(names, "2nd degree") == [names[0], names[1]]
}

test "a Roman numeral and a word find that count" {
  names: List<Text> = ["Count I Possession, Schedule II", "Count II Possession, Schedule II"]
  expect offered(names, "ii pos")[0] == names[1]
}

test "a number doesn't find its count if the words after it don't match" {
  names: List<Text> = ["Count 1 Fraud 18 USC 1343", "Count 18 Arson"]
  expect offered(names, "18") == [names[1], names[0]]
  expect offered(names, "18 usc") == [names[0]]
}

// Counts that share a number

test "of the counts that share a number, the best match for the words after it comes first" {
  names: List<Text> = ["Count 1 Robbery 2nd", "Count 2 Reckless motorboating", "02. Robbery"]
  expect offered(names, "count 2") == [names[1], names[2], names[0]]
  expect offered(names, each("count 2 rob", "2 rob")) == [names[2], names[1], names[0]]
  expect offered(names, "2: rob") == [names[2], names[1]]
}

test "words after a number are ranked as they are without it" {
  names: List<Text> = ["1 cafe", "1 CAFÉ ("]
  words = each("CAFÉ", "cafe")
  expect offered(names, "count 1 {words}") == offered(names, words)
}

test "what follows a shared number tells its counts apart, punctuation included" {
  names: List<Text> = [
    "Count 1.2 Theft 1st",
    "Count 1.1 Theft 1st",
    "Count 2(b) Assault",
    "Count 2(a) Assault",
  ]
  expect offered(names, "1.1")[0] == names[1] and offered(names, "count 2(a")[0] == names[3]
}

test "a letter after the number finds its count, though another has it in a statute" {
  names: List<Text> = [
    "Count 1 Firearm",
    "Count 2(a) Robbery, § 211(a)",
    "Count 2(b) Theft, § 484(a)",
  ]
  expect offered(names, each("2(a", "2(a)", "Count 2(a)")) == [names[1], names[2]]
}

test "two counts whose statutes have each other's letters are told apart" {
  names: List<Text> = [
    "Count 2(a) Possession, 21 USC 841(b)",
    "Count 2(b) Possession with intent, 21 USC 841(a)",
  ]
  expect offered(names, each("2(b)", "Count 2(b) Possession")) == [names[1], names[0]]
}

test "a search that begins with a docket number finds the name that begins the same" {
  names: List<Text> = ["2:26-cr-456 Count 1 Fraud", "2:26-cr-456 Count 2 Theft"]
  expect offered(names, "2:26-cr-456 Count 2")[0] == names[1]
}

// Other searches

test "other searches go by the letters and numbers anywhere in the names" {
  names: List<Text> = ["Count 10 Theft 2nd degree", "Count II Arson", "Count Civil", "Civil suit"]
  expect offered(names, "") == names and offered(names, "count").size == 3
  expect offered(names, "2") == [names[0]] and offered(names, "x") == []
  expect offered(names, "civil") == [names[3], names[2]]
  expect offered(names, "ii ars") == [names[1]] and offered(names, "count 10 arson") == []
}

test "a name that holds what's typed comes first, though the number isn't its own" {
  names: List<Text> = ["Robbery 2nd degree (Count 1)", "Robbery 2nd degree (Count 2)"]
  expect offered(names, each("count 2", "2")) == [names[1], names[0]]
}

test "whole words in a row are found whatever their case, accents and punctuation" {
  names: List<Text> = ["Arson: cafe", "Cafe arsonist", "Attempt on CAFÉ, arson"]
  expect offered(names, each("cafe arson", "Café  ARSON"))[0] == names[2]
}

test "a number after a section sign or a dash is a whole number" {
  mark = each("§", "§\u{a0}", "–")
  names: List<Text> = ["Robbery PC 2110", "Robbery PC {mark}211"]
  expect offered(names, "rob 211") == [names[1], names[0]]
}

// Case, accents and ligatures

test "an accent in a search doesn't favor a poor match that has it" {
  names: List<Text> = ["Assault of a man, unknown, in Cañon plaza", "Assault on Munoz"]
  expect offered(names, each("muno", "muño")) == [names[1], names[0]]
}

test "a name that was pasted with a ligature is found by its letters" {
  names: List<Text> = ["Filing a false report", "Possession of a ﬁrearm"]
  expect offered(names, "fire") == [names[1], names[0]]
}

test "a name matches whatever its case, where the capital is two letters" {
  names: List<Text> = [each("Arson on Hauptstraße", "ARSON ON HAUPTSTRASSE")]
  expect offered(names, each("straße", "STRASSE")) == names
}

// The limits that README.md gives

test "a count's own number ends at a full stop" {
  names: List<Text> = ["Count 1.10 Theft", "Count 1.1 Aggravated robbery"]
  expect offered(names, "1.1") == names
}

test "a straight apostrophe doesn't find a curly one" {
  names: List<Text> = ["Assault on O’Brien", "Assault on O'Brien"]
  expect offered(names, "o'brien") == [names[1]] and offered(names, "obrien").size == 2
}

test "a docket number that begins a name is its own number" {
  names: List<Text> = ["Count 1 Theft, 2:26-cr-456", "2:26-cr-456 Count 3 Fraud"]
  expect offered(names, "Count 2") == [names[1], names[0]]
}

test "a number that no count has may find another count" {
  names: List<Text> = ["Count 1 Robbery 2nd degree", "Count 3 Arson"]
  expect offered(names, "count 2") == [names[0]]
}
