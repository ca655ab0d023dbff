// Compares the judgment and its controlling term with the slow model.
import ./diagram
import ./grouping
import ./judgment { CountId, Judgment }
import ./links { Link }
import ./timeline { Timeline }
import ./testing/docket { Docket, Entry }
import ./testing/samples
import ./testing/slow_model { DrawnSentence, Imposed, Length, Slot, Tally, Tie, is_same, slots }

type Step = enter(Slot, DrawnSentence) | remove(Slot) | link(List<Tie>) | unlink(Tie) | group(Slot)

// The docket and the real judgment, which take each step together.
data Both {
  docket: Docket = Docket {},
  case: Judgment = Judgment.new(),
  ids: Map<Slot, CountId> = Map(),
}

fn Both.link_for(self, tie: Tie) -> Link? {
  Link {
    count: try @ids.get(tie.count),
    relation: if tie.is_consecutive { :consecutive } else { :concurrent },
    other: try @ids.get(tie.other),
  }
}

fn Both.enter(edit self, slot: Slot, sentence: Imposed?) {
  count = samples.from_model("Count {slot}", sentence)
  if @ids.get(slot) is some(id) {
    if sentence is none and not @docket.ties_of(slot).is_empty() {
      expect @case.amend(id, count) fails :still_linked
      return
    }

    @case.amend(id, count)
  } else {
    @ids[slot] = @case.add(count)
  }

  @docket.enter(Entry { slot, name: count.name, sentence })
}

fn Both.link(edit self, tie: Tie) {
  link = @link_for(tie) else return
  if @docket.model().allows(tie) {
    @case.link(link)
    @docket.ties.push(tie)
  } else {
    expect @case.link(link) fails _
  }
}

fn Both.apply(edit self, step: Step) {
  match step {
    :enter(slot, drawn) => @enter(slot, drawn.as_allowed())
    :remove(slot) => {
      @case.remove(@ids.swap_remove(slot) else return)
      @docket.remove(slot)
    }
    :link(ties) => for tie in ties.first_items(6) { @link(tie) }
    :unlink(tie) => {
      @case.unlink(@link_for(tie) else return)
      @docket.ties.retain(each => not is_same(each, tie))
    }
    :group(slot) => {
      done = grouping.group(edit @case, @ids.get(slot) else return)
      ties = @docket.group_ties(slot)
      expect done.made == ties.filter_map(tie => @link_for(tie))
      @docket.ties += ties
    }
  }
}

// Adds up each chain from the terms that are drawn in it, and returns its heading and its total.
// A line where a chain branches off has to give what was added up as far as that count.
fn add_up_chains(lines: [diagram.Line]) -> List<(Text, Tally)> {
  var chains = List<(Text, Tally)>(), forks = Map<Text, Text>()
  for line in lines {
    if line.text.starts_with("Chain") { chains.push((line.text, Tally {})) }
    if line.kind is not :counted { continue }

    number = chains.size
    edit chain = chains[number - 1]
    chain.1.add(line.term)
    if line.text.strip_prefix("  ● ") is some(name) {
      forks["  ○ chain {number} through {name.trim_prefix("then ")}"] = chain.1.words()
    } else {
      expect line.term == forks[line.text]
    }
  }

  chains
}

// Each count is drawn once, each total is the sum of its lines, and the first is the longest.
fn check_chains(both: Both) {
  times = Timeline.of(both.case)
  lines = diagram.lines(both.case, times)
  for entry in both.docket.entries {
    expect lines.count(line => line.text.ends_with(entry.name) and not line.text.contains("○")) == 1
  }

  chains = add_up_chains(lines)
  for index, (heading, total) in chains {
    title = if index == 0 { "Chain 1 controls" } else { "Chain {index + 1}" }
    expect heading == "{title}: {total.words_and_days()}"
  }

  if both.docket.entries.any(entry => entry.sentence is not none) {
    expect lines[0].kind is :controlling_heading
    expect chains[0].1.span() == both.docket.model().controlling()
    expect diagram.headline(times) == "Controlling term: {chains[0].1.words_and_days()}"
  } else {
    expect times.controlling is none and chains.is_empty()
  }
}

test "any entries, links and removals agree with the model" (
  first: [Length; slots],
  steps: List<Step>,
) {
  var both = Both {}
  for slot, length in first { both.enter(slot, Imposed { length }) }
  for step in steps {
    both.apply(step)

    listed = both.case.link_list()
    expect listed.size == both.docket.ties.size
    expect both.docket.ties.all(tie => both.link_for(tie) is some(link) and listed.has(link))
    check_chains(both)
  }
}

test "chains that tie, or nearly do, agree with the model" (choices: [u8; slots], ties: List<Tie>) {
  var both = Both {}
  for slot, choice in choices { both.enter(slot, DrawnSentence.close(choice).as_allowed()) }
  for tie in ties {
    both.link(tie)
    check_chains(both)
  }
}

test "grouping with any count agrees with the model, and changes neither total's length" (
  drawn: [DrawnSentence; slots],
  ties: [Tie; 4],
) {
  var before = Both {}
  for slot, choice in drawn { before.enter(slot, choice.as_allowed()) }
  for tie in ties { before.link(tie) }
  for slot in 0..slots {
    var after = copy before
    after.apply(:group(slot))
    expect length_of(after.case) == length_of(before.case)
    expect length_of(after.case.in_full()) == length_of(before.case.in_full())
  }
}

fn length_of(case: Judgment) -> (i128, i128)? { Timeline.of(case).controlling?.rank() }
