// The links between counts, which can be followed from either end. A Judgment decides which links
// may be made.
must only panic explicitly

import idmap { ManyToMany }
import ./judgment { Count, CountId }

pub table Relation | phrase: Str {
  concurrent       | "concurrent with"
  consecutive      | "consecutive to"
}

// Reads as a sentence: `count` is concurrent with `other`, or is consecutive to it and so is served
// after it.
pub data Link { count: CountId, relation: Relation, other: CountId }

pub type Links {
  concurrent: ManyToMany<Count, Count, ()> = ManyToMany.new(),
  consecutive: ManyToMany<Count, Count, ()> = ManyToMany.new(),
}
  // A concurrent link is stored only the way round that it was entered.
  claim every count: CountId {
    every other: CountId {
      count == other or not (@concurrent.has(count, other) and @concurrent.has(other, count))
    }
  }

pub fn Links.new() -> Links { Links {} }

pub fn Link.touches(self, id: CountId) -> Bool { @count == id or @other == id }

// A concurrent link holds both ways round, however it was entered.
pub fn Link.means(self, link: Link) -> Bool {
  self == link
    or (@relation is :concurrent and link == Link { ..self, count: @other, other: @count })
}

pub fn Links.has(self, link: Link) -> Bool {
  match link.relation {
    :concurrent =>
      @concurrent.has(link.count, link.other) or @concurrent.has(link.other, link.count)
    :consecutive => @consecutive.has(link.count, link.other)
  }
}

// True if the link was made this way round.
pub spec fn Links.was_entered(self, link: Link) -> Bool {
  match link.relation {
    :concurrent => @concurrent.has(link.count, link.other)
    :consecutive => @consecutive.has(link.count, link.other)
  }
}

pub spec fn Links.are_entered_for(self, count: CountId, listed: [Link]) -> Bool {
  listed.all_distinct(link => link) and every link: Link {
    listed.has(link) == (@was_entered(link) and link.count == count)
  }
}

pub spec fn Links.touch(self, id: CountId) -> Bool {
  any link: Link { @has(link) and link.touches(id) }
}

// Returns the links that were entered with this count first.
pub fn Links.entered_for(self, count: CountId) -> List<Link> {
  claim @are_entered_for(count, result)

  @concurrent.rights_of(count).map(other => Link { count, relation: :concurrent, other })
    + @consecutive.rights_of(count).map(other => Link { count, relation: :consecutive, other })
}

pub fn Links.concurrent_with(self, id: CountId) -> List<CountId> {
  claim every other: CountId {
    result.has(other) == @has(Link { count: id, relation: :concurrent, other })
  }

  @concurrent.rights_of(id) + @concurrent.lefts_of(id)
}

// Returns the counts that this one is directly consecutive to.
pub fn Links.served_before(self, id: CountId) -> List<CountId> { @consecutive.rights_of(id) }

// Returns the counts that are directly consecutive to this one.
pub fn Links.served_after(self, id: CountId) -> List<CountId> { @consecutive.lefts_of(id) }

// Returns the links that have this count as their `other`, with concurrent ones turned to suit.
pub fn Links.leading_to(self, other: CountId) -> List<Link> {
  claim every link: Link { result.has(link) == (@has(link) and link.other == other) }

  @concurrent_with(other).map(count => Link { count, relation: :concurrent, other })
    + @served_after(other).map(count => Link { count, relation: :consecutive, other })
}

// Returns the count at the far end of each link that touches this one.
pub fn Links.neighbors(self, id: CountId) -> List<CountId> {
  claim result.is_empty() == not @touch(id)

  prove every other in @served_before(id) {
    @has(Link { count: id, relation: :consecutive, other })
  }

  prove every count in @served_after(id) { @has(Link { count, relation: :consecutive, other: id }) }
  @concurrent_with(id) + @served_before(id) + @served_after(id)
}

pub fn Links.add(edit self, link: Link) {
  claim every each: Link { @has(each) == ((old self).has(each) or link.means(each)) }

  claim every each: Link {
    @was_entered(each)
      == ((old self).was_entered(each) or (each == link and not (old self).has(link)))
  }

  if @has(link) { return }
  _ = match link.relation {
    :concurrent => @concurrent.add(link.count, link.other, ())
    :consecutive => @consecutive.add(link.count, link.other, ())
  }
}

pub fn Links.plus(self, link: Link) -> Links {
  claim every each: Link { result.has(each) == (@has(each) or link.means(each)) }

  var more = self
  more.add(link)
  more
}

pub fn Links.remove(edit self, link: Link) {
  claim every each: Link {
    @has(each) == ((old self).has(each) and not link.means(each))
  }

  match link.relation {
    :concurrent => {
      _ = @concurrent.remove(link.count, link.other)
      _ = @concurrent.remove(link.other, link.count)
    }
    :consecutive => _ = @consecutive.remove(link.count, link.other)
  }
}

pub fn Links.remove_touching(edit self, id: CountId) {
  claim every each: Link {
    @has(each) == ((old self).has(each) and not each.touches(id))
  }

  @concurrent.remove_left(id)
  @concurrent.remove_right(id)
  @consecutive.remove_left(id)
  @consecutive.remove_right(id)
}
