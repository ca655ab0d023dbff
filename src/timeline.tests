import ./term { Amount, Period }
import ./testing/samples { imposed, judgment_of, life, linked, not_imposed, years }

fn controlling(case: Judgment) -> Total? { Timeline.of(case).controlling }

fn controlling_years(links: [Str]) -> i128? {
  case = linked([years("A", 1), years("B", 2), years("C", 4), years("D", 8)], links)
  controlling(case)?.years
}

test "there's no controlling term until a sentence is imposed" {
  expect controlling(judgment_of([])) is none
  expect controlling(judgment_of([not_imposed("A")])) is none
}

test "of counts that aren't linked, the longest controls" { expect controlling_years([]) == 8 }

test "consecutive terms are added, whichever was entered first" {
  expect controlling_years(["B after A", "C after B", "D after C"]) == 15
  expect controlling_years(["A after B", "B after C", "C after D"]) == 15
}

test "a count that follows one member of a group waits for the group's longest term" {
  expect controlling_years(["A with C", "C with D", "B after A"]) == 10
}

test "a whole group waits for what one of its members follows" {
  expect controlling_years(["A with D", "A after C"]) == 12
}

test "where chains part or meet, only the longest is counted" {
  expect controlling_years(["B after A", "C after A", "D after B", "D after C"]) == 13
  expect controlling_years(["B after A", "C after B"]) == 8
}

test "the longest possible terms add up without overflow" {
  most = Amount.max_value()
  length = Period { years: most, months: most, days: most }
  case = linked([imposed("A", length), imposed("B", length)], ["B after A"])
  expect controlling(case) == Total { years: 9_305_762_472, months: 6, days: 8_589_934_590 }
}

test "life is longer than any chain of years" {
  most = Amount.max_value()
  expect controlling(linked([years("A", most), years("B", most), life("C")], ["B after A"]))
    == Total { lives: 1 }
}

test "chains are compared by their life terms, and then by the rest" {
  counts = [life("A"), years("B", 99), life("C"), life("D"), years("E", 1)]
  expect controlling(linked(counts, ["B after A", "D after C"])) == Total { lives: 2 }
  expect controlling(linked(counts, ["E after A", "B after C"])) == Total { lives: 1, years: 99 }
  expect controlling(linked(counts, ["C with A", "E after C"])) == Total { lives: 1, years: 1 }
}
