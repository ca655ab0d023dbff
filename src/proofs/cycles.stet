// Why the search finds a cycle whenever there is one.
part of cycles

spec fn are_sound(all: Links, goal: CountId, routes: Routes) -> Bool {
  every lead, route in routes {
    if route is some((step, next)) {
      all.has(step)
        and step.other == next.count
        and routes.has(next)
        and lead == lead_by(step, next)
    } else {
      lead == Lead { count: goal, is_later: false }
    }
  }
}

spec fn is_explored(all: Links, routes: Routes, next: Lead) -> Bool {
  every step: Link {
    if all.has(step) and step.other == next.count { routes.has(lead_by(step, next)) }
  }
}

spec fn is_fully_explored(all: Links, goal: CountId, routes: Routes) -> Bool {
  routes.has(Lead { count: goal, is_later: false }) and every lead: Lead {
    if routes.has(lead) { is_explored(all, routes, lead) }
  }
}

proof fn route_is_found(all: Links, goal: CountId, routes: Routes, steps: [Link]) {
  require is_fully_explored(all, goal, routes)
  require is_route(all, steps) and steps.size > 0 and steps[steps.size - 1].other == goal
  claim routes.has(Lead { count: steps[0].count, is_later: has_consecutive(steps) })

  if steps.size > 1 { route_is_found(all, goal, routes, steps[1..]) }
}

proof fn no_route_is_missed(all: Links, goal: CountId, routes: Routes) {
  require is_fully_explored(all, goal, routes)
    and not routes.has(Lead { count: goal, is_later: true })
  claim every steps: List<Link> { not (is_cycle(all, steps) and steps[0].count == goal) }

  prove every steps: List<Link> {
    if is_cycle(all, steps) { steps[0].count != goal }
  } by {
    if steps[0].count == goal { route_is_found(all, goal, routes, steps) }
  }
}

// A cycle that a new link closes can be begun at that link's first count.
pub proof fn only_the_new_link_matters(before: Links, link: Link, after: Links) {
  require has_no_cycle(before)
  require every each: Link { after.has(each) == (before.has(each) or link.means(each)) }
  require every steps: List<Link> {
    not (is_cycle(after, steps) and steps[0].count == link.count)
  }

  claim has_no_cycle(after)

  prove every steps: List<Link> {
    if is_cycle(after, steps) { is_cycle(before, steps) }
  } by {
    prove every i in 0..steps.size { steps[i].count != link.count } by {
      cycle_may_begin_anywhere(after, steps, i)
    }
  }
}

proof fn cycle_may_begin_anywhere(all: Links, steps: List<Link>, at: Size) {
  require is_cycle(all, steps) and at < steps.size
  claim is_cycle(all, steps[at..] + steps[..at])
}
