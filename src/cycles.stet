// Finds the links by which a count would run consecutive to itself.
must only panic explicitly

import ./judgment { CountId }
import ./links { Link, Links }

part proofs/cycles

// True if these are all links, and each begins at the count where the one before it ends.
pub spec fn is_route(all: Links, steps: [Link]) -> Bool {
  (every step in steps { all.has(step) })
    and every i in 1..steps.size { steps[i - 1].other == steps[i].count }
}

pub spec fn has_consecutive(steps: [Link]) -> Bool {
  any step in steps { step.relation is :consecutive }
}

// True if these links make a count run consecutive to itself. A ring of links that are all
// concurrent is just a group.
pub spec fn is_cycle(all: Links, steps: [Link]) -> Bool {
  is_route(all, steps) and has_consecutive(steps) and steps[0].count == steps[steps.size - 1].other
}

// True if these would be a cycle once `link` was made.
pub spec fn would_be_cycle(all: Links, link: Link, steps: [Link]) -> Bool {
  (every step in steps { all.has(step) or link.means(step) })
    and (every i in 1..steps.size { steps[i - 1].other == steps[i].count })
    and has_consecutive(steps)
    and steps[0].count == steps[steps.size - 1].other
}

pub spec fn has_no_cycle(all: Links) -> Bool {
  every steps: List<Link> { not is_cycle(all, steps) }
}

// A count that has a route to the search's goal, and whether that route has a consecutive link.
data Lead { count: CountId, is_later: Bool }

// Returns one of the shortest cycles that begin and end at `goal`, if there are any.
pub fn cycle_through(all: Links, goal: CountId) -> List<Link>? {
  claim if result is some(steps) { is_cycle(all, steps) and steps[0].count == goal }
  claim if result is none {
    every steps: List<Link> { not (is_cycle(all, steps) and steps[0].count == goal) }
  }

  routes = routes_to(all, goal)
  var at = Lead { count: goal, is_later: true }, steps = List<Link>()
  if not routes.has(at) {
    proof no_route_is_missed(all, goal, routes)
    return none
  }

  while routes[at] is some((step, next)) {
    invariant routes.has(at) and is_route(all, steps)
    invariant if steps.is_empty() {
      at == Lead { count: goal, is_later: true }
    } else {
      steps[0].count == goal and steps[steps.size - 1].other == at.count
    }

    invariant at.is_later or has_consecutive(steps)

    steps.push(step)
    at = next
  }

  steps
}

// For each lead, the first link of its route and the lead that follows. The goal needs neither.
type Routes = Map<Lead, (Link, Lead)?>

// Searches backwards from the goal, nearest first.
fn routes_to(all: Links, goal: CountId) -> Routes {
  claim are_sound(all, goal, result)
  claim result.has(Lead { count: goal, is_later: false })
  claim every lead: Lead {
    if result.has(lead) { is_explored(all, result, lead) }
  }

  start = Lead { count: goal, is_later: false }
  var routes: Routes = Map(), queue: List<Lead> = [start], done = 0
  routes[start] = none
  while done < queue.size {
    next = queue[done]
    steps = all.leading_to(next.count)
    for index, step in steps {
      invariant done < queue.size and queue[done] == next
      invariant routes.has(start) and are_sound(all, goal, routes)
      invariant every lead: Lead { routes.has(lead) == queue.has(lead) }
      invariant every i in 0..done { is_explored(all, routes, queue[i]) }
      invariant every i in 0..index { routes.has(lead_by(steps[i], next)) }

      lead = lead_by(step, next)
      if not routes.has(lead) {
        routes[lead] = (step, next)
        queue.push(lead)
      }
    }

    done += 1
  }

  routes
}

fn lead_by(step: Link, next: Lead) -> Lead {
  Lead { count: step.count, is_later: next.is_later or step.relation is :consecutive }
}
