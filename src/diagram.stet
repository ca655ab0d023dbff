// Lays the counts out as chains, with the controlling one first.
import ./judgment { CountId, Judgment }
import ./term { Days }
import ./timeline { Timeline }

// `added` is what the line adds to its chain, so a chain's lines add up to its length.
pub data Line { text: Text, term: Text = "", added: Days? = none, kind: LineKind }

pub type LineKind = controlling_heading | heading | counted | uncounted

pub fn Line.is_heading(self) -> Bool { @kind is :controlling_heading | :heading }

pub fn headline(times: Timeline) -> Text {
  days = times.controlling else return "No controlling term: no sentence is imposed."
  "Controlling term: {term.describe_total(days)}"
}

// Each count has one line. A chain that branches from an earlier one begins by saying where.
pub fn lines(case: Judgment, times: Timeline) -> List<Line> {
  groups = members_longest_first(case, times)
  var all = List<Line>(), chain_of = Map<Size, Size>()
  for index, last in chain_ends(times) {
    number = index + 1
    all.push(heading(number, times.stages[last].end))

    var stages = List<Size>(), next: Size? = last
    while next is some(stage) and not chain_of.has(stage) {
      stages.push(stage)
      chain_of[stage] = number
      next = times.stages[stage].previous
    }

    if next is some(fork) {
      all.push(fork_line(case.count(groups[fork][0]).name, chain_of[fork], times.stages[fork].end))
    }

    for stage in reverse stages { all += group_lines(case, times.stages[stage], groups[stage]) }
  }

  all + not_imposed_lines(case)
}

// Returns the stages that no chain goes on from, with the latest to end first.
fn chain_ends(times: Timeline) -> List<Size> {
  continued = Set.of(times.stages.filter_map(stage => stage.previous))
  var ends = List<Size>()
  for index in 0..times.stages.size {
    if not continued.has(index) { ends.push(index) }
  }

  ends.sorted_by(index => -times.stages[index].end)
}

// Returns each stage's members. Those with equal terms are in the order they were entered.
fn members_longest_first(case: Judgment, times: Timeline) -> List<List<CountId>> {
  var groups = List.filled(times.stages.size, List<CountId>())
  for id in case.order {
    if times.stage_of.get(id) is some(stage) { groups[stage].push(id) }
  }

  for edit group in groups { group.sort_by_int(id => -case.imposed_days(id)) }
  groups
}

fn heading(number: Size, days: Days) -> Line {
  length = term.describe_total(days)
  if number == 1 {
    return Line { text: "Chain 1 controls: {length}", kind: :controlling_heading }
  }

  Line { text: "Chain {number}: {length}", kind: :heading }
}

fn fork_line(name: Str, chain: Size, days: Days) -> Line {
  Line {
    text: "  ○ chain {chain} through {name}",
    term: term.total_in_words(days),
    added: days,
    kind: :counted,
  }
}

fn group_lines(case: Judgment, stage: timeline.Stage, members: [CountId]) -> List<Line> {
  longest = case.count(members[0])
  var group: List<Line> = [
    Line {
      text: if stage.previous is none { "  ● {longest.name}" } else { "  ● then {longest.name}" },
      term: longest.sentence.describe(),
      added: stage.days,
      kind: :counted,
    },
  ]
  for id in members[1..] {
    count = case.count(id)
    group.push(Line {
      text: "  │   with {count.name}",
      term: "({count.sentence.describe()})",
      kind: :uncounted,
    })
  }

  group
}

fn not_imposed_lines(case: Judgment) -> List<Line> {
  ids = case.order.filter(id => case.count(id).sentence is :not_imposed)
  if ids.is_empty() { return [] }
  [Line { text: "Not imposed", kind: :heading }]
    + ids.map(id => Line { text: "  - {case.count(id).name}", kind: :uncounted })
}
