// Why one pass over the counts makes each link that it can, and changes nothing else.
part of grouping

// A new link never undoes a cycle, so a link that was refused needn't be tried again.
proof fn refusals_last(before: Judgment, link: Link, after: Judgment) {
  require after.has_linked(before, link)
  claim every other: Link {
    if before.rules_out(other) { after.rules_out(other) }
  }
}

proof fn one_more_is_made(
  start: Judgment,
  before: Judgment,
  after: Judgment,
  so_far: Grouping,
  link: Link,
  done: Grouping,
) {
  require so_far.was_made(start, before)
  require after.has_linked(before, link) and not before.links.has(link)
  require link.relation is :concurrent and link.other == so_far.target
  require done.target == so_far.target and done.made == so_far.made + [link]
  claim done.was_made(start, after)

  turned = Link { ..link, count: link.other, other: link.count }
  prove not before.links.was_entered(link) and not before.links.was_entered(turned)
  prove not start.links.was_entered(link) and not start.links.was_entered(turned)
  prove not so_far.made.has(link)
}
