// Lays the counts out as chains, with the controlling one first.
import ./judgment { CountId, Judgment }
import ./term { Total }
import ./timeline { Timeline }

// The terms on a chain's `counted` lines add up to its total.
pub data Line { text: Text, term: Text = "", kind: LineKind }

pub type LineKind = controlling_heading | heading | counted | uncounted

pub fn Line.is_heading(self) -> Bool { @kind is :controlling_heading | :heading }

pub fn headline(times: Timeline) -> Text {
  total = times.controlling else return "No controlling term: no sentence is imposed."
  "Controlling term: {total.describe_with_days()}"
}

// Each count has one line. A chain that branches from an earlier one begins by saying where.
pub fn lines(case: Judgment, times: Timeline) -> List<Line> {
  groups = members_longest_first(case, times)
  var all = List<Line>(), chain_of = Map<Size, Size>()
  for index, last in times.chain_ends {
    number = index + 1
    all.push(heading(number, times.stages[last].end))

    var stages = List<Size>(), next: Size? = last
    while next is some(stage) and not chain_of.has(stage) {
      stages.push(stage)
      chain_of[stage] = number
      next = times.stages[stage].previous
    }

    if next is some(fork) {
      all.push(fork_line(case, times.stages[fork], chain_of[fork]))
    }

    for stage in reverse stages { all += group_lines(case, times.stages[stage], groups[stage]) }
  }

  all + not_imposed_lines(case)
}

// Returns each stage's members. Those with equal terms are in the order they were entered.
fn members_longest_first(case: Judgment, times: Timeline) -> List<List<CountId>> {
  var groups = List.filled(times.stages.size, List<CountId>())
  for id in case.order {
    if times.stage_of.get(id) is some(stage) { groups[stage].push(id) }
  }

  for edit group in groups { group.sort_by_int(id => -case.imposed_term(id).twelfths()) }
  groups
}

fn heading(number: Size, total: Total) -> Line {
  length = total.describe_with_days()
  if number == 1 {
    return Line { text: "Chain 1 controls: {length}", kind: :controlling_heading }
  }

  Line { text: "Chain {number}: {length}", kind: :heading }
}

fn fork_line(case: Judgment, stage: timeline.Stage, chain: Size) -> Line {
  Line {
    text: "  ○ chain {chain} through {case.count(stage.lead).name}",
    term: stage.end.describe(),
    kind: :counted,
  }
}

fn group_lines(case: Judgment, stage: timeline.Stage, members: [CountId]) -> List<Line> {
  longest = case.count(stage.lead)
  var group: List<Line> = [
    Line {
      text: if stage.previous is none { "  ● {longest.name}" } else { "  ● then {longest.name}" },
      term: longest.sentence.describe(),
      kind: :counted,
    },
  ]
  for id in members.filter(member => member != stage.lead) {
    count = case.count(id)
    group.push(Line {
      text: "  │   with {count.name}",
      term: "({count.sentence.describe()})",
      kind: :uncounted,
    })
  }

  group
}

fn not_imposed_lines(case: Judgment) -> List<Line> {
  ids = case.order.filter(id => case.count(id).sentence is :not_imposed)
  if ids.is_empty() { return [] }
  [Line { text: "Not imposed", kind: :heading }]
    + ids.map(id => Line { text: "  - {case.count(id).name}", kind: :uncounted })
}
