// Puts suspended terms, links and the reasons for refusing a link into words.
import ./grouping { Obstacle }
import ./judgment { CountId, Judgment, LinkRefusal }
import ./links { Link, Relation }
import ./term { Term }

pub spec fn suspension_sentence_spec(case: Judgment, id: CountId) -> [u8] {
  count = case.counts.get(id) else return []
  :imposed(penalty) = count.sentence else return []
  served = if penalty.part_to_serve is some(length) { Term.fixed(length) } else { penalty.term }
  count.name
    + ": "
    + penalty.term.describe_spec()
    + " imposed; "
    + served.describe_spec()
    + " to serve"
}

pub fn suspension_sentence(case: Judgment, id: CountId) -> Text {
  claim result == suspension_sentence_spec(case, id)

  count = case.count(id)
  "{count.name}: {count.sentence.describe()} imposed; {case.served_term(id).describe()} to serve"
}

// The count that's served later is named first.
pub spec fn link_sentence_spec(case: Judgment, link: Link) -> [u8] {
  count = case.counts.get(link.count) else return []
  other = case.counts.get(link.other) else return []
  match link.relation {
    :concurrent => count.name + " is concurrent with " + other.name
    :consecutive => count.name + " is consecutive to " + other.name
  }
}

pub fn link_sentence(case: Judgment, link: Link) -> Text {
  claim result == link_sentence_spec(case, link)

  "{case.count(link.count).name} is {link.relation.phrase} {case.count(link.other).name}"
}

pub table short_reason(refusal: LinkRefusal) -> Str {
  :same_count     => "the same count"
  :not_imposed(_) => "not imposed"
  :already_linked => "already linked"
  :makes_cycle(_) => "makes a cycle"
}

pub fn left_out_reason(obstacle: Obstacle) -> Str {
  match obstacle {
    :refused(refusal) => short_reason(refusal)
    :adds_time => "lengthens the term"
  }
}

// `relation` is the kind of link that was refused.
pub fn full_reason(case: Judgment, relation: Relation, refusal: LinkRefusal) -> Text {
  match refusal {
    :same_count => "A count can't be linked to itself."
    :not_imposed(id) => "{case.count(id).name} has no imposed sentence."
    :already_linked => "That link has already been made."
    :makes_cycle(steps) => {
      name = case.count(steps[0].count).name
      route = steps.map(step => "{step.relation.phrase} {case.count(step.other).name}")
      reason = "{name} would run consecutive to itself. It would be {route.join(", which is ")}."
      match relation {
        :concurrent => "{reason} If a count runs alongside a whole chain, leave it with no links."
        :consecutive => reason
      }
    }
  }
}
