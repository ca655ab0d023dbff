// The state of the interface, and what the clerk can do to it. It knows nothing about the screen.
import ./amount_field
import ./count_form { CountForm }
import ./credit_form { CreditForm }
import ./grouping { Grouping }
import ./judgment { CountId, Judgment }
import ./links { Link, Relation }
import ./picker { Picker }

pub type Dialog =
  | count_form(CountForm)
  | credit_form(CreditForm)
  | picker(Picker)
  | question(Question)

// What y does at a question.
pub type Action = group(Grouping) | remove_count(CountId) | remove_link(Link) | print | discard

pub data Question {
  action: Action,
  // A stray character is any but y. After one the clerk is typing something else, such as a name,
  // and a y in that is no answer.
  has_stray_character: Bool = false,
}

// How the clerk chose to finish.
pub type Outcome = print | discard | interrupt

pub data App {
  judgment: Judgment = Judgment.new(),
  count_row: Size = 0,
  link_row: Size = 0,
  dialog: Dialog? = none,
  outcome: Outcome? = none,
}

pub fn App.selected_count(self) -> CountId? { @judgment.order.get(@count_row) }

pub fn App.selected_link(self) -> Link? { @judgment.link_list().get(@link_row) }

pub fn App.start_adding(edit self) { @dialog = :count_form(CountForm {}) }

pub fn App.start_amending(edit self, id: CountId) {
  @dialog = :count_form(CountForm.to_amend(id, @judgment.count(id)))
}

pub fn App.start_crediting(edit self) { @dialog = :credit_form(CreditForm.of(@judgment)) }

pub fn App.start_linking(edit self, relation: Relation) {
  claim @dialog is some(:picker(picker))
    and picker.relation == relation
    and picker.first is none
    and not picker.has_chosen()

  @dialog = :picker(Picker { relation })
}

pub fn App.open_question(edit self, take action: Action) {
  @dialog = :question(Question { action })
}

// True if nothing has changed since `before`, except that this has been asked afresh.
spec fn App.has_asked(self, before: App, action: Action) -> Bool {
  identical(self, App {
    ..before,
    dialog: :question(Question { action, has_stray_character: false }),
  })
}

pub fn App.start_grouping(edit self) {
  claim if (old self).selected_count() is some(id) {
    @has_asked(old self, :group(grouping.preview(old @judgment, id)))
  } else {
    identical(self, old self)
  }

  @open_question(:group(grouping.preview(@judgment, @selected_count() else return)))
}

pub fn App.start_removing_count(edit self) {
  claim if (old self).selected_count() is some(id) {
    @has_asked(old self, :remove_count(id))
  } else {
    identical(self, old self)
  }

  @open_question(:remove_count(@selected_count() else return))
}

pub fn App.start_removing_link(edit self) {
  claim if (old self).selected_link() is some(link) {
    @has_asked(old self, :remove_link(link))
  } else {
    identical(self, old self)
  }

  @open_question(:remove_link(@selected_link() else return))
}

// Nothing is saved, so this asks first if there's anything to lose.
pub fn App.quit(edit self) {
  claim if any id: CountId { (old @judgment).counts.has(id) } {
    @has_asked(old self, :discard)
  } else {
    identical(self, App { ..old self, outcome: :discard })
  }

  if @judgment.order.is_empty() { @outcome = :discard } else { @open_question(:discard) }
}

// Answers Ctrl-C by asking what `quit` asks, in place of any open dialog. It ends the program only
// if there's nothing to lose, or that question is already open.
pub fn App.interrupt(edit self) {
  spec has_counts = any id: CountId { (old @judgment).counts.has(id) }
  claim if has_counts and old @dialog is not some(:question(Question { action: :discard, .. })) {
    @has_asked(old self, :discard)
  } else {
    identical(self, App { ..old self, outcome: :interrupt })
  }

  if @judgment.order.is_empty() or @dialog is some(:question(Question { action: :discard, .. })) {
    @outcome = :interrupt
  } else {
    @open_question(:discard)
  }
}

// Does what the open dialog is for. The dialog stays open if that's refused, or has more to ask.
pub fn App.confirm(edit self) {
  claim match old @dialog {
    some(:count_form(form)) => @has_confirmed_count(old self, form)
    some(:credit_form(form)) => @has_confirmed_credit(old self, form)
    some(:picker(picker)) => @has_confirmed_pick(old self, picker)
    some(:question(question)) => @has_answered(old self, question)
    none => identical(self, old self)
  }

  // Only a question can end the program.
  claim old @dialog is some(:question(_)) or @outcome == old @outcome

  edit dialog = @dialog else return
  match edit dialog {
    :count_form(form) => {
      id = form.submit(edit @judgment) else return
      @count_row = @judgment.order.find(id) else panic("the count was just saved")
    }
    :credit_form(form) => if not form.submit(edit @judgment) { return }
    :picker(picker) => {
      link = picker.pick(edit @judgment) else return
      @link_row = @judgment.link_list().find(link) else panic("the link was just made")
    }
    :question(question) => {
      if question.has_stray_character { return }
      match question.action {
        :group(asked) => _ = grouping.group(edit @judgment, asked.target)
        :remove_count(id) => @judgment.remove(id)
        :remove_link(link) => @judgment.unlink(link)
        :print => @outcome = :print
        :discard => @outcome = :discard
      }
    }
  }

  @dialog = none
}

// True if the count has been saved and selected, or else the form is kept with a reason.
spec fn App.has_confirmed_count(self, before: App, form: CountForm) -> Bool {
  if form.can_save(before.judgment) {
    @dialog is none
      and @selected_count() is some(id)
      and form.was_saved(before.judgment, @judgment, id)
  } else {
    identical(@judgment, before.judgment)
      and @dialog is some(:count_form(kept))
      and kept.problem is not none
      and kept == CountForm { ..form, problem: kept.problem }
  }
}

// True if the credit has been saved, or else the form is kept with a reason.
spec fn App.has_confirmed_credit(self, before: App, form: CreditForm) -> Bool {
  if amount_field.is_amount(form.days) {
    @dialog is none and form.was_saved(before.judgment, @judgment)
  } else {
    identical(@judgment, before.judgment)
      and @dialog is some(:credit_form(kept))
      and kept.problem is not none
      and kept.days == form.days
  }
}

// True if the link has been made and selected, or else the picker has gone on or given a reason.
spec fn App.has_confirmed_pick(self, before: App, picker: Picker) -> Bool {
  case = before.judgment
  picked = picker.selected(case)
  if picker.link_made_by(case, picked) is some(link) {
    @dialog is none and @selected_link() == link and @judgment.has_linked(case, link)
  } else {
    identical(@judgment, case)
      and @dialog is some(:picker(next))
      and next.is_after_pick(picker, case, picked)
      and if picked is some(id) { next.refused == picker.flag(case, id) }
  }
}

// True if just what was asked has been done. After a stray character, nothing answers a question.
spec fn App.has_answered(self, before: App, question: Question) -> Bool {
  if question.has_stray_character { return identical(self, before) }
  case = before.judgment
  @dialog is none and match question.action {
    // The links that are made are the ones that `start_grouping` asked about.
    :group(asked) => @outcome == before.outcome
      and @count_row == before.count_row
      and grouping.preview(case, asked.target).was_made(case, @judgment)
      and grouping.misses_no_link(case, @judgment, asked.target)
      and not grouping.adds_time(case, @judgment)
    :remove_count(id) => @outcome == before.outcome and @judgment.has_removed(case, id)
    :remove_link(link) => @outcome == before.outcome and @judgment.has_unlinked(case, link)
    :print => @outcome == Outcome.print and identical(@judgment, case)
    :discard => @outcome == Outcome.discard and identical(@judgment, case)
  }
}
