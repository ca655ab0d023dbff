// Why the list of links has each one once.
part of judgment

proof fn no_link_repeats(all: Links, ids: [CountId], links_of: fn(CountId) -> List<Link>) {
  require ids.all_distinct(id => id)
  require every id in ids { all.are_entered_for(id, links_of(id)) }
  claim ids.flat_map(links_of).all_distinct(link => link)
  claim every link: Link {
    ids.flat_map(links_of).has(link) == (all.was_entered(link) and ids.has(link.count))
  }

  if ids.size > 0 { no_link_repeats(all, ids[..ids.size - 1], links_of) }
}

proof fn is_counted_once(listed: [Link], link: Link) {
  require every i in 0..listed.size {
    every j in 0..i { not listed[i].means(listed[j]) }
  }

  claim listed.count(each => each.means(link)) == Int(any each in listed { each.means(link) })

  if listed.size > 0 { is_counted_once(listed[..listed.size - 1], link) }
}

proof fn lists_each_once(all: Links, listed: [Link]) {
  require listed.all_distinct(link => link)
  require every link: Link { listed.has(link) == all.was_entered(link) }
  claim every link: Link { listed.count(each => each.means(link)) == Int(all.has(link)) } by {
    is_counted_once(listed, link)
    prove if all.has(link) {
      listed.has(link) or listed.has(Link { ..link, count: link.other, other: link.count })
    }

    prove all.has(link) == any each in listed { each.means(link) }
  }
}
