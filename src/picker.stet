// Picks the two counts of a link, one after the other, by parts of their names.
import unicode
import extra/fuzzy
import ./count_number
import ./judgment { CountId, Judgment, LinkRefusal }
import ./links { Link, Relation }
import ./words

pub data Picker {
  relation: Relation,
  // The link's first count, once it's been picked.
  first: CountId? = none,
  typed: Text = "",
  // The row that the clerk has moved to since the search last changed.
  row: Size? = none,
  refused: LinkRefusal? = none,
}

// Returns the counts that match what's been typed, with the best first. Those that can't be linked
// are included, or else typing such a count's name would quietly pick another that's like it.
pub fn Picker.matches(self, case: Judgment) -> List<CountId> {
  // Typing a count's whole name offers that very count first.
  claim every id: CountId {
    if judgment.is_named(case.counts, id, @typed) { result.first() == id }
  }

  claim every id in result { case.counts.has(id) }

  names = case.order.map(id => case.count(id).name)
  spellings = names.map(name => words.searchable(name))
  search = words.searchable(@typed)
  found = by_parts(spellings, search)

  // These are the four places that README.md gives. A Set keeps each count where it first comes.
  places = by_whole_name(names, @typed)
    + by_own_number(spellings, search)
    + by_whole_words(spellings, search, among: found)
    + found
  offered = Set.of(places).into_list()
  prove offered.first() == places.first()
  offered.map(index => case.order[index])
}

fn by_whole_name(names: [Text], typed: Str) -> List<Size> {
  key = words.name_key(typed)
  if names.find_where(name => words.name_key(name) == key) is some(index) { [index] } else { [] }
}

// If the search begins with a number, returns the counts that have it as their own and match what
// follows it. The label needn't match, since "count 2" has to find "2 Assault".
fn by_own_number(names: [Text], typed: Str) -> List<Size> {
  search = count_number.of_search(typed) else return []
  var owners = List<Size>(), rests = List<Text>()
  for index, name in names {
    own = count_number.of_name(name) else continue
    if own.number == search.number {
      owners.push(index)
      rests.push(words.unspaced(own.rest))
    }
  }

  // A name doesn't need to have the punctuation that was typed after the number.
  owner_names = owners.map(index => names[index])
  with_punctuation = by_parts(owner_names, search.rest)
  without = by_parts(owner_names, words.skip_separators(search.rest))
  ranked = Set.of(with_punctuation + without).into_list()

  // By its letters alone, "2(a)" matches "Count 2(b) Theft (auto)" as well as it does "Count 2(a)".
  start = words.unspaced(search.rest)
  ranked.sorted_by(index => not rests[index].starts_with(start)).map(index => owners[index])
}

// Returns those of the matches that hold what's typed as whole words in a row.
fn by_whole_words(names: [Text], typed: Str, among: [Size]) -> List<Size> {
  phrase = words.plain(typed)
  if phrase.is_blank() { return [] }
  among.filter(index => words.plain(names[index]).contains(phrase))
}

fn by_parts(names: [Text], typed: Str) -> List<Size> {
  // A capital in the query would make the match heed case.
  query = fuzzy.query(unicode.lower(typed))
  var ranked = query.best_match_indexes(names, names.size)

  // By its letters alone, "1" matches "Count 10" as well as it does "Count 1".
  numbers = numbers_in(typed)
  ranked.sort_by_int(index => Int(not numbers_in(names[index]).has_all(numbers)))
  ranked
}

fn numbers_in(text: Str) -> Set<Text> {
  parts = unicode.split_where(text, char => not char.is_digit())
  Set.of(parts.filter(part => not part.is_empty()).map(part => "{part}"))
}

// A search selects its best match. Without one, nothing is selected until the clerk moves to a row,
// so that an Enter that goes in twice can't pick a count.
pub fn Picker.selected_row(self) -> Size? {
  @row else if words.is_blank(@typed) { none } else { 0 }
}

pub fn Picker.selected(self, case: Judgment) -> CountId? { @matches(case).get(try @selected_row()) }

// True if the clerk has moved to a row, or typed something that can be seen.
pub spec fn Picker.has_chosen(self) -> Bool {
  @row is not none or any char in @typed.chars {
    not char.is_space() and not unicode.is_default_ignorable(char)
  }
}

pub spec fn Picker.can_pick(self, case: Judgment, id: CountId) -> Bool {
  if @first is some(count) {
    case.can_stand(Link { count, relation: @relation, other: id })
  } else {
    judgment.is_imposed(case.counts, id)
  }
}

// Returns why this count can't be picked next, if it can't.
pub fn Picker.flag(self, case: Judgment, id: CountId) -> LinkRefusal? {
  claim (result is none) == @can_pick(case, id)

  if @first is some(count) {
    return case.refusal(Link { count, relation: @relation, other: id })
  }

  if case.count(id).sentence is :not_imposed { :not_imposed(id) } else { none }
}

pub fn Picker.search(edit self, typed: Str) {
  if typed != @typed { (@typed, @row, @refused) = (typed, none, none) }
}

pub fn Picker.select(edit self, row: Size) {
  if row != @selected_row() { (@row, @refused) = (row, none) }
}

// Picks the selected count. If that completes a link that can stand, it's made and returned.
pub fn Picker.pick(edit self, edit case: Judgment) -> Link? {
  spec selected = (old self).selected(old case)
  claim @is_after_pick(old self, old case, selected)
  claim result == (old self).link_made_by(old case, selected)
  claim if result is some(link) {
    case.has_linked(old case, link)
  } else {
    identical(case, old case)
  }

  // Enter refuses a count just when it's flagged, and for the same reason.
  claim if selected is some(id) and result is none { @refused == (old self).flag(old case, id) }

  // Enter does nothing until the clerk has chosen a count, and the second needs a new choice.
  claim if not (old self).has_chosen() { result is none and self == old self }
  claim if @first != old @first { not @has_chosen() }

  id = try @selected(case)
  count = @first else {
    @refused = @flag(case, id)
    if @refused is none { self = Picker { relation: @relation, first: id } }
    return none
  }

  link = Link { count, relation: @relation, other: id }
  case.link(link) catch refusal {
    @refused = refusal
    return none
  }

  link
}

// A link reads from the count that was picked first to the one that was picked second.
pub spec fn Picker.link_made_by(self, case: Judgment, picked: CountId?) -> Link? {
  other = try picked
  if not @can_pick(case, other) { return none }
  Link { count: try @first, relation: @relation, other }
}

// The first count that can be picked is kept, and the search for the second starts afresh. Any
// other pick changes nothing but the reason that's shown.
pub spec fn Picker.is_after_pick(self, before: Picker, case: Judgment, picked: CountId?) -> Bool {
  if before.first is none and picked is some(id) and before.can_pick(case, id) {
    self == Picker { relation: before.relation, first: id }
  } else {
    self == Picker { ..before, refused: @refused }
  }
}
