// A judgment's counts, the links between them and its credit. Only this module can change them, so
// its claims hold for every judgment.
must only panic explicitly

import idmap { Id, IdMap }
import unicode
import ./cycles
import ./links { Link, Links }
import ./term { Amount, Penalty, Term }
import ./words

part proofs/judgment

pub type Sentence = imposed(Penalty) | not_imposed
pub data Count { name: Text, sentence: Sentence }
pub type CountId = Id<Count>

// Why a count can't be entered.
pub type CountRefusal = blank_name | unprintable_name | name_taken | still_linked

// Why a link can't stand.
pub type LinkRefusal = same_count | not_imposed(CountId) | already_linked | makes_cycle(List<Link>)

pub type Judgment {
  pub readonly counts: IdMap<Count> = IdMap.new(),
  // The counts in the order they were entered, which an IdMap loses at a removal.
  pub readonly order: List<CountId> = [],
  pub readonly links: Links = Links.new(),
  // The days that have been served already, for the whole judgment.
  pub readonly credit: Amount = 0,
}
  claim every id: CountId { @counts.has(id) == @order.has(id) }
  claim @order.all_distinct(id => id)

  // No two counts have the same name, and none has one that could break a row of the summary.
  claim every id in @order { not is_taken(@counts, @counts.at(id).name, owner: id) }
  claim every id in @order { is_readable(@counts.at(id).name) }

  // Each name's key was worked out when the name was accepted. Without this, the claim that names
  // differ would only hold if `name_key` returns, and every proof about a judgment would assume so.
  claim every id in @order { words.name_key(@counts.at(id).name) returns _ }

  // Both ends of a link are counts that exist and have an imposed sentence.
  claim every link: Link {
    if @links.has(link) {
      is_imposed(@counts, link.count) and is_imposed(@counts, link.other)
    }
  }

  // No count runs consecutive to itself, directly or through others.
  claim cycles.has_no_cycle(@links)

pub spec fn is_imposed(counts: IdMap<Count>, id: CountId) -> Bool {
  counts.get(id) is some(count) and count.sentence is :imposed(_)
}

pub spec fn is_suspended(counts: IdMap<Count>, id: CountId) -> Bool {
  counts.get(id) is some(count)
    and count.sentence is :imposed(penalty)
    and penalty.part_to_serve is not none
}

// Names are compared without their case, their spacing or their invisible characters.
pub spec fn is_named(counts: IdMap<Count>, id: CountId, name: Str) -> Bool {
  counts.get(id) is some(count) and words.name_key(count.name) == words.name_key(name)
}

pub spec fn is_taken(counts: IdMap<Count>, name: Str, owner: CountId?) -> Bool {
  any id: CountId { id != owner and is_named(counts, id, name) }
}

pub spec fn is_readable(name: Str) -> Bool {
  (any char in name.chars {
    not char.is_space() and not unicode.is_default_ignorable(char)
  }) and every char in name.chars { not char.is_unsafe_to_print() }
}

// True if this name can be given to the count `owner`, or to a new one if that's none.
pub spec fn Judgment.allows_name(self, name: Str, owner: CountId?) -> Bool {
  is_readable(name) and not is_taken(@counts, name, owner)
}

// True if no count but this one has been added, changed or removed since `before`.
pub spec fn Judgment.keeps_other_counts(self, before: Judgment, id: CountId) -> Bool {
  every other: CountId {
    other == id or @counts.get(other) == before.counts.get(other)
  }
}

pub fn Judgment.new() -> Judgment { Judgment {} }

pub fn Sentence.describe(self) -> Text {
  match self {
    :imposed(penalty) => penalty.term.describe()
    :not_imposed => "not imposed"
  }
}

pub fn Sentence.abbreviate(self) -> Text {
  if self is :imposed(penalty) { penalty.abbreviate() } else { @describe() }
}

fn Sentence.in_full(self) -> Sentence {
  if self is :imposed(penalty) { :imposed(Penalty { term: penalty.term }) } else { self }
}

pub fn Judgment.count(self, id: CountId) -> read Count {
  @counts.get(id) else panic("an id is dropped when its count is removed")
}

pub fn Judgment.served_term(self, id: CountId) -> Term {
  :imposed(penalty) = @count(id).sentence else panic("only an imposed count's term is asked for")
  penalty.served()
}

pub fn Judgment.has_life_term(self) -> Bool {
  @order.any(id => @count(id).sentence is :imposed(penalty) and penalty.term is :life)
}

// Returns the counts that have a part to serve, in the order they were entered.
pub fn Judgment.suspended(self) -> List<CountId> {
  claim every id: CountId { result.has(id) == is_suspended(@counts, id) }
  claim result == @order.filter(id => is_suspended(@counts, id))

  @order.filter(
    id => @count(id).sentence is :imposed(penalty) and penalty.part_to_serve is not none
  )
}

// Returns the judgment as it would be if every term were served in full.
pub fn Judgment.in_full(self) -> Judgment {
  claim result.is_in_full(self)

  var counts = copy @counts
  for id in @order {
    edit count = counts.at(id)
    count.sentence = count.sentence.in_full()
  }

  Judgment { ..self, counts }
}

// True if this is `given` with no part to serve on any count, and nothing else changed.
pub spec fn Judgment.is_in_full(self, given: Judgment) -> Bool {
  @order == given.order and identical(@links, given.links) and every id: CountId {
    if given.counts.get(id) is some(count) and count.sentence is :imposed(penalty) {
      @counts.get(id) == Count { ..count, sentence: :imposed(Penalty { term: penalty.term }) }
    } else {
      @counts.get(id) == given.counts.get(id)
    }
  }
}

pub fn Judgment.add(edit self, count: Count) -> CountId {
  claim succeeds == (old self).allows_name(count.name, owner: none)
  claim if fails { identical(self, old self) }
  claim if succeeds {
    @has_added(old self, result) and @counts.get(result) == count
  }

  @check_name(count.name, owner: none)
  id = @counts.add(count)
  @order.push(id)
  id
}

// True if this count has been put at the end since `before`, and nothing else has changed.
pub spec fn Judgment.has_added(self, before: Judgment, id: CountId) -> Bool {
  not before.counts.has(id)
    and @order == before.order + [id]
    and @keeps_other_counts(before, id)
    and identical(@links, before.links)
    and @credit == before.credit
}

pub fn Judgment.amend(edit self, id: CountId, count: Count) {
  claim succeeds
    == ((old self).allows_name(count.name, owner: id)
      and (count.sentence is :imposed(_) or not (old @links).touch(id)))

  claim if fails { identical(self, old self) }
  claim if succeeds { @counts.get(id) == count }
  claim @has_amended(old self, id)

  @check_name(count.name, owner: id)
  if count.sentence is :not_imposed and not @links.neighbors(id).is_empty() {
    fail CountRefusal.still_linked
  }

  edit stored = @counts.get(id) else panic("only a count that exists is amended")
  stored = count
}

// True if nothing has changed since `before` but this count's name and sentence.
pub spec fn Judgment.has_amended(self, before: Judgment, id: CountId) -> Bool {
  @order == before.order
    and @keeps_other_counts(before, id)
    and identical(@links, before.links)
    and @credit == before.credit
}

pub fn Judgment.remove(edit self, id: CountId) {
  claim @has_removed(old self, id)

  @links.remove_touching(id)
  _ = @counts.remove(id)
  @order.retain(other => other != id)
}

// True if this count and its links have gone since `before`, and nothing else has changed.
pub spec fn Judgment.has_removed(self, before: Judgment, id: CountId) -> Bool {
  not @counts.has(id)
    and @order == before.order.filter(other => other != id)
    and @keeps_other_counts(before, id)
    and @credit == before.credit
    and every link: Link {
      @links.has(link) == (before.links.has(link) and not link.touches(id))
    }
}

// Returns why this link can't be made, or none if it can.
pub fn Judgment.refusal(self, link: Link) -> LinkRefusal? {
  claim (result is none) == @can_stand(link)
  claim result is none or @rules_out(link)
  claim if result is some(:makes_cycle(steps)) { cycles.is_cycle(@links.plus(link), steps) }

  if link.count == link.other { return :same_count }
  if @count(link.count).sentence is :not_imposed { return :not_imposed(link.count) }
  if @count(link.other).sentence is :not_imposed { return :not_imposed(link.other) }
  if @links.has(link) { return :already_linked }
  proposed = @links.plus(link)
  if cycles.cycle_through(proposed, link.count) is some(steps) { return :makes_cycle(steps) }
  proof cycles.only_the_new_link_matters(@links, link, proposed)
  none
}

pub spec fn Judgment.can_stand(self, link: Link) -> Bool {
  link.count != link.other
    and is_imposed(@counts, link.count)
    and is_imposed(@counts, link.other)
    and not @links.has(link)
    and cycles.has_no_cycle(@links.plus(link))
}

// The opposite of `can_stand`, for proofs about links that no code is trying. They can't assume
// that `plus` returns.
pub spec fn Judgment.rules_out(self, link: Link) -> Bool {
  link.count == link.other
    or not is_imposed(@counts, link.count)
    or not is_imposed(@counts, link.other)
    or @links.has(link)
    or any steps: List<Link> { cycles.would_be_cycle(@links, link, steps) }
}

pub fn Judgment.link(edit self, link: Link) {
  claim succeeds == (old self).can_stand(link)
  claim succeeds or @rules_out(link)
  claim if succeeds { @has_linked(old self, link) } else { identical(self, old self) }

  if @refusal(link) is some(reason) { fail reason }
  @links.add(link)
}

// True if this link has been made since `before`, this way round, and nothing else has changed.
pub spec fn Judgment.has_linked(self, before: Judgment, link: Link) -> Bool {
  identical(@counts, before.counts)
    and @order == before.order
    and @credit == before.credit
    and @links.was_entered(link)
    and (every each: Link {
      each == link or @links.was_entered(each) == before.links.was_entered(each)
    })
    and every each: Link {
      @links.has(each) == (before.links.has(each) or link.means(each))
    }
}

pub fn Judgment.unlink(edit self, link: Link) {
  claim @has_unlinked(old self, link)

  @links.remove(link)
}

// True if this link has gone since `before`, and nothing else has changed.
pub spec fn Judgment.has_unlinked(self, before: Judgment, link: Link) -> Bool {
  identical(@counts, before.counts)
    and @order == before.order
    and @credit == before.credit
    and every each: Link {
      @links.has(each) == (before.links.has(each) and not link.means(each))
    }
}

pub fn Judgment.set_credit(edit self, days: Amount) {
  claim @credit == days and @has_credited(old self)

  @credit = days
}

// True if nothing has changed since `before` but the credit.
pub spec fn Judgment.has_credited(self, before: Judgment) -> Bool {
  identical(@counts, before.counts) and @order == before.order and identical(@links, before.links)
}

// Returns each link once, as it was entered, in the order of the counts.
pub fn Judgment.link_list(self) -> List<Link> {
  claim every link: Link {
    result.count(listed => listed.means(link)) == Int(@links.has(link))
  }

  claim every link: Link { result.has(link) == @links.was_entered(link) }

  listed = @order.flat_map(id => @links.entered_for(id))
  proof no_link_repeats(@links, @order, id => @links.entered_for(id))
  proof lists_each_once(@links, listed)
  listed
}

// Counts are picked and printed by name, so a reader has to be able to tell any two names apart.
fn Judgment.check_name(self, name: Str, owner: CountId?) {
  claim succeeds == @allows_name(name, owner)

  if words.is_blank(name) { fail CountRefusal.blank_name }
  if name.chars.any(char => char.is_unsafe_to_print()) { fail CountRefusal.unprintable_name }
  key = words.name_key(name)
  if @order.any(id => id != owner and words.name_key(@count(id).name) == key) {
    fail CountRefusal.name_taken
  }
}
