// A judgment's counts. Only this module can change them, so its claims hold for every judgment.
must only panic explicitly

import idmap { Id, IdMap }
import unicode
import ./term { Term }

pub type Sentence = imposed(Term) | not_imposed
pub data Count { name: Text, sentence: Sentence }
pub type CountId = Id<Count>

// Why a count can't be entered.
pub type CountRefusal = blank_name | unprintable_name | name_taken

pub type Judgment {
  pub readonly counts: IdMap<Count> = IdMap.new(),
  // The counts in the order they were entered, which an IdMap loses at a removal.
  pub readonly order: List<CountId> = [],
}
  claim every id: CountId { @counts.has(id) == @order.has(id) }

pub fn Judgment.new() -> Judgment { Judgment {} }

pub fn Sentence.describe(self) -> Text {
  match self {
    :imposed(length) => length.describe()
    :not_imposed => "not imposed"
  }
}

pub fn Judgment.count(self, id: CountId) -> read Count {
  @counts.get(id) else panic("an id is dropped when its count is removed")
}

pub fn Judgment.add(edit self, count: Count) -> CountId {
  claim if fails { identical(self, old self) }
  claim if succeeds {
    @order == old @order + [result] and @counts.get(result) == count
  }

  @check_name(count.name, owner: none)
  id = @counts.add(count)
  @order.push(id)
  id
}

pub fn Judgment.amend(edit self, id: CountId, count: Count) {
  claim if fails { identical(self, old self) }
  claim if succeeds { @counts.get(id) == count }

  @check_name(count.name, owner: id)
  edit stored = @counts.get(id) else panic("only a count that exists is amended")
  stored = count
}

pub fn Judgment.remove(edit self, id: CountId) {
  claim @order == (old @order).filter(other => other != id)

  _ = @counts.remove(id)
  @order.retain(other => other != id)
}

// Counts are picked and printed by name, so a reader has to be able to tell any two names apart.
fn Judgment.check_name(self, name: Str, owner: CountId?) {
  key = unicode.name_key(name)
  if key.is_empty() { fail CountRefusal.blank_name }
  if name.chars.any(char => char.is_unsafe_to_print()) { fail CountRefusal.unprintable_name }
  if @order.any(id => id != owner and unicode.name_key(@count(id).name) == key) {
    fail CountRefusal.name_taken
  }
}
