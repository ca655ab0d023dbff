// The form in which the clerk enters a count or amends one.
import unicode
import ./amount_field { AmountProblem }
import ./judgment { Count, CountId, CountRefusal, Judgment, Sentence }
import ./term_fields { TermFields, TermProblem }

pub data CountForm {
  amending: CountId? = none,
  name: Text = "",
  term: TermFields = TermFields {},
  is_not_imposed: Bool = false,
  to_serve: TermFields = TermFields {},
  problem: Text? = none,
}

pub fn CountForm.to_amend(id: CountId, count: Count) -> CountForm {
  form = CountForm { amending: id, name: count.name }
  match count.sentence {
    :not_imposed => CountForm { ..form, is_not_imposed: true }
    :imposed(penalty) => CountForm {
      ..form,
      term: TermFields.of(penalty.term),
      to_serve: penalty.part_to_serve.map(served => TermFields.of(:fixed(served)))
        else TermFields {},
    }
  }
}

// Puts the count in the judgment and returns its id, or else says in `problem` why it can't.
pub fn CountForm.submit(edit self, edit case: Judgment) -> CountId? {
  claim (result is not none) == (old self).can_save(old case)
  claim if result is some(id) {
    (old self).was_saved(old case, case, id)
  } else {
    identical(case, old case) and @problem is not none
  }

  claim self == CountForm { ..old self, problem: @problem }

  @save(edit case) catch e {
    @problem = match e {
      AmountProblem(problem) => problem.explain()
      TermProblem(problem) => problem.explain()
      CountRefusal(refusal) => explain_count(refusal)
    }

    return none
  }
}

// A form is refused only for its name, its term, its part to serve, or taking the sentence from a
// linked count.
pub spec fn CountForm.can_save(self, case: Judgment) -> Bool {
  case.allows_name(unicode.trim(@name), owner: @amending)
    and if @is_not_imposed {
      not (@amending is some(id) and case.links.touch(id))
    } else {
      @term.has_term() and @to_serve.fits_in(@term)
    }
}

// True if the count `id` now has what's in the form, and nothing else has changed.
pub spec fn CountForm.was_saved(self, before: Judgment, after: Judgment, id: CountId) -> Bool {
  count = after.counts.get(id) else return false
  count.name == unicode.trim(@name)
    and @gives(count.sentence)
    and if @amending is some(amended) {
      id == amended and after.has_amended(before, id)
    } else {
      after.has_added(before, id)
    }
}

spec fn CountForm.gives(self, sentence: Sentence) -> Bool {
  :imposed(penalty) = sentence else return @is_not_imposed
  not @is_not_imposed and @term.gives(penalty.term) and @to_serve.gives_part(penalty.part_to_serve)
}

fn CountForm.save(self, edit case: Judgment) -> CountId {
  count = Count { name: unicode.trim(@name), sentence: @sentence() }
  id = @amending else return case.add(count)
  case.amend(id, count)
  id
}

fn CountForm.sentence(self) -> Sentence {
  claim succeeds == (@is_not_imposed or @term.has_term() and @to_serve.fits_in(@term))
  claim if succeeds { @gives(result) }

  if @is_not_imposed { :not_imposed } else { :imposed(term_fields.penalty(@term, @to_serve)) }
}

fn explain_count(refusal: CountRefusal) -> Text {
  match refusal {
    :blank_name => "Enter the count's name."
    :unprintable_name => "The name has a character that can't be printed."
    :name_taken => "Another count has that name. Add the count's number to tell them apart."
    :still_linked => "A count that isn't imposed can't be linked. Remove its links first."
  }
}
