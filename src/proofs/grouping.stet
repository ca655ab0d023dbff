// Why one pass over the counts changes nothing but the links that it lists.
part of grouping

proof fn one_more_is_made(
  start: Judgment,
  before: Judgment,
  after: Judgment,
  so_far: Grouping,
  link: Link,
  done: Grouping,
) {
  require so_far.was_made(start, before)
  require after.has_linked(before, link) and not before.links.has(link)
  require link.relation is :concurrent and link.other == so_far.target
  require done.target == so_far.target and done.made == so_far.made + [link]
  claim done.was_made(start, after)

  turned = Link { ..link, count: link.other, other: link.count }
  prove not before.links.was_entered(link) and not before.links.was_entered(turned)
  prove not start.links.was_entered(link) and not start.links.was_entered(turned)
  prove not so_far.made.has(link)
}
