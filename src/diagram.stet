// Draws the chains as lines of text, for the screen and the summary.
import ./chains { Block, Chain, Fork }
import ./judgment { Judgment }
import ./term { Total }
import ./timeline { Timeline }

// The terms on a chain's `counted` lines add up to its total.
pub data Line { text: Text, term: Text = "", kind: LineKind }

pub type LineKind = controlling_heading | heading | counted | uncounted

pub fn Line.is_heading(self) -> Bool { @kind is :controlling_heading | :heading }

pub fn headline(times: Timeline) -> Text {
  claim if times.controlling is some(total) {
    result == "Controlling term: " + total.words_and_days()
  } else {
    result == "No controlling term: no sentence is imposed."
  }

  total = times.controlling else return "No controlling term: no sentence is imposed."
  "Controlling term: {total.describe_with_days()}"
}

// Each count has one line. A chain that branches from an earlier one begins by saying where.
pub fn lines(case: Judgment, times: Timeline) -> List<Line> {
  proved require times.has_stages_of(case) and times.has_every_end()

  chains.of(case, times).flat_map(chain => chain_lines(case, chain)) + not_imposed_lines(case)
}

fn chain_lines(case: Judgment, chain: Chain) -> List<Line> {
  var all: List<Line> = [heading(chain.number, chain.total)]
  if chain.fork is some(fork) { all.push(fork_line(case, fork)) }
  for index, block in chain.blocks {
    all += block_lines(case, block, is_first: index == 0 and chain.fork is none)
  }

  all
}

fn heading(number: Size, total: Total) -> Line {
  length = total.describe_with_days()
  if number == 1 {
    return Line { text: "Chain 1 controls: {length}", kind: :controlling_heading }
  }

  Line { text: "Chain {number}: {length}", kind: :heading }
}

fn fork_line(case: Judgment, fork: Fork) -> Line {
  Line {
    text: "  ○ chain {fork.chain} through {case.count(fork.lead).name}",
    term: fork.total.describe(),
    kind: :counted,
  }
}

fn block_lines(case: Judgment, block: Block, is_first: Bool) -> List<Line> {
  lead = case.count(block.lead)
  text = if is_first { "  ● {lead.name}" } else { "  ● then {lead.name}" }
  [Line { text, term: lead.sentence.describe(), kind: :counted }] + block.others.map(id => {
    count = case.count(id)
    Line {
      text: "  │   with {count.name}",
      term: "({count.sentence.describe()})",
      kind: :uncounted,
    }
  })
}

fn not_imposed_lines(case: Judgment) -> List<Line> {
  ids = case.order.filter(id => case.count(id).sentence is :not_imposed)
  if ids.is_empty() { return [] }
  [Line { text: "Not imposed", kind: :heading }]
    + ids.map(id => Line { text: "  - {case.count(id).name}", kind: :uncounted })
}
