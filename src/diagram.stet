// Draws the chains as lines of text, for the screen and the summary.
must only panic explicitly

import ./chains { Block, Chain, Fork }
import ./judgment { CountId, Judgment }
import ./term { Total }
import ./timeline { Timeline }

part proofs/diagram

// The terms on a chain's `counted` lines add up to its total. Headings, and the line where a chain
// branches off, draw no count.
pub data Line { text: Text, term: Text = "", kind: LineKind, count: CountId? = none }

pub type LineKind = controlling_heading | heading | counted | uncounted

pub fn Line.is_heading(self) -> Bool { @kind is :controlling_heading | :heading }

pub fn headline(times: Timeline) -> Text {
  claim if times.controlling is some(total) {
    result == "Controlling term: " + total.describe_with_days_spec()
  } else {
    result == "No controlling term: no sentence is imposed."
  }

  total = times.controlling else return "No controlling term: no sentence is imposed."
  "Controlling term: {total.describe_with_days()}"
}

// True if the line has its count's own name and time to serve. One that isn't counted is in
// parentheses.
pub spec fn Line.shows_its_count(self, case: Judgment) -> Bool {
  id = @count else return true
  count = case.counts.get(id) else return false
  :imposed(penalty) = count.sentence else return @text == "  - " + count.name and @term == ""
  words = if penalty.part_to_serve is some(served) {
    term.in_words_spec(served.years, served.months, served.days)
  } else {
    penalty.term.describe_spec()
  }

  if @kind is :counted {
    (@text == "  ● " + count.name or @text == "  ● then " + count.name) and @term == words
  } else {
    @text == "  │   with " + count.name and @term == "(" + words + ")"
  }
}

pub spec fn has_each_count_once(case: Judgment, all: [Line]) -> Bool {
  (every line in all { line.shows_its_count(case) }) and every id: CountId {
    all.count(line => line.count == id) == Int(case.counts.has(id))
  }
}

// The counts that these lines draw, each with whether its term is counted.
pub spec fn marks(all: [Line]) -> [(CountId?, LineKind)] {
  all.map(line => (line.count, line.kind))
}

pub spec fn marks_for(block: Block) -> [(CountId?, LineKind)] {
  [(some(block.lead), LineKind.counted)] + block.others.map(id => (some(id), LineKind.uncounted))
}

// True if the lines begin by saying that a chain with this total controls, and as far as the next
// heading are a real chain of that length.
pub spec fn begins_with_chain_of(case: Judgment, all: [Line], total: Total) -> Bool {
  any chain: Chain {
    chain.is_real(case)
      and chain.fork is none
      and chain.total == total
      and any end in 1..=all.size {
        all[0].text == "Chain 1 controls: " + total.describe_with_days_spec()
          and marks(all[1..end]) == chain.blocks.flat_map(block => marks_for(block))
          and (end == all.size or all[end].is_heading())
      }
  }
}

// Each count has one line. A chain that branches from an earlier one begins by saying where.
pub fn lines(case: Judgment, times: Timeline) -> List<Line> {
  proved require times.has_stages_of(case) and times.has_every_end()
  claim has_each_count_once(case, result)
  claim if times.controlling is some(total) { begins_with_chain_of(case, result, total) }
  claim every index, line in result {
    (line.kind is :controlling_heading) == (index == 0 and times.controlling is not none)
  }

  all_chain_lines(case, chains.of(case, times)) + not_imposed_lines(case)
}

fn all_chain_lines(case: Judgment, drawn: [Chain]) -> List<Line> {
  proved require every index, chain in drawn { chain.number == index + 1 }
  proved require drawn.size == 0 or drawn[0].fork is none
  claim draws_chains(case, result, drawn)

  var all = List<Line>()
  for index, chain in drawn {
    more = chain_lines(case, chain)
    proof one_more_chain(case, all, drawn[..index], more, chain)
    all += more
  }

  all
}

fn chain_lines(case: Judgment, chain: Chain) -> List<Line> {
  claim draws_chain(case, result, chain)

  var all: List<Line> = [heading(chain.number, chain.total)]
  if chain.fork is some(fork) { all.push(fork_line(case, fork)) }
  all + body_lines(case, chain.blocks, is_branch: chain.fork is not none)
}

fn body_lines(case: Judgment, blocks: [Block], is_branch: Bool) -> List<Line> {
  claim draws_blocks(case, result, blocks)

  var all = List<Line>()
  for index, block in blocks {
    all += block_lines(case, block, is_first: index == 0 and not is_branch)
  }

  all
}

fn heading(number: Size, total: Total) -> Line {
  length = total.describe_with_days()
  if number == 1 {
    return Line { text: "Chain 1 controls: {length}", kind: :controlling_heading }
  }

  Line { text: "Chain {number}: {length}", kind: :heading }
}

fn fork_line(case: Judgment, fork: Fork) -> Line {
  Line {
    text: "  ○ chain {fork.chain} through {case.count(fork.lead).name}",
    term: fork.total.describe(),
    kind: :counted,
  }
}

fn block_lines(case: Judgment, block: Block, is_first: Bool) -> List<Line> {
  claim draws_block(case, result, block)

  [lead_line(case, block.lead, is_first)] + block.others.map(id => other_line(case, id))
}

fn lead_line(case: Judgment, id: CountId, is_first: Bool) -> Line {
  claim result.count == id and result.kind is :counted and result.shows_its_count(case)

  name = case.count(id).name
  text = if is_first { "  ● {name}" } else { "  ● then {name}" }
  Line { text, term: case.served_term(id).describe(), kind: :counted, count: id }
}

fn other_line(case: Judgment, id: CountId) -> Line {
  claim result.count == id and result.kind is :uncounted and result.shows_its_count(case)

  text = "  │   with {case.count(id).name}"
  Line { text, term: "({case.served_term(id).describe()})", kind: :uncounted, count: id }
}

fn not_imposed_lines(case: Judgment) -> List<Line> {
  claim draws_not_imposed(case, result)

  var all = List<Line>()
  for index, id in case.order {
    invariant every each: CountId {
      all.count(line => line.count == each)
        == Int(case.order[..index].has(each) and not judgment.is_imposed(case.counts, each))
    }

    count = case.count(id)
    if count.sentence is :imposed(_) { continue }
    if all.is_empty() { all.push(Line { text: "Not imposed", kind: :heading }) }
    all.push(Line { text: "  - {count.name}", kind: :uncounted, count: id })
  }

  all
}
