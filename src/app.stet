// The state of the interface, and what the clerk can do to it. It knows nothing about the screen.
import ./count_form { CountForm }
import ./credit_form { CreditForm }
import ./grouping { Grouping }
import ./judgment { CountId, Judgment }
import ./links { Link, Relation }
import ./picker { Picker }
import ./term_fields

pub type Dialog =
  | count_form(CountForm)
  | credit_form(CreditForm)
  | picker(Picker)
  | question(Question)

// What y does at a question.
pub type Action = group(Grouping) | remove_count(CountId) | remove_link(Link) | print | discard

pub data Question {
  action: Action,
  // A stray character is any but y. After one the clerk is typing something else, such as a name,
  // and a y in that is no answer.
  has_stray_character: Bool = false,
}

// How the clerk chose to finish.
pub type Outcome = print | discard | interrupt

pub data App {
  judgment: Judgment = Judgment.new(),
  count_row: Size = 0,
  link_row: Size = 0,
  dialog: Dialog? = none,
  outcome: Outcome? = none,
}

pub fn App.selected_count(self) -> CountId? { @judgment.order.get(@count_row) }

pub fn App.selected_link(self) -> Link? { @judgment.link_list().get(@link_row) }

pub fn App.start_adding(edit self) { @dialog = :count_form(CountForm {}) }

pub fn App.start_amending(edit self, id: CountId) {
  @dialog = :count_form(CountForm.to_amend(id, @judgment.count(id)))
}

pub fn App.start_crediting(edit self) { @dialog = :credit_form(CreditForm.of(@judgment)) }

pub fn App.start_linking(edit self, relation: Relation) {
  claim @dialog is some(:picker(picker))
    and picker.relation == relation
    and picker.first is none
    and not picker.has_chosen()

  @dialog = :picker(Picker { relation })
}

pub fn App.open_question(edit self, take action: Action) {
  @dialog = :question(Question { action })
}

// True if nothing has changed since `before`, except that this has been asked afresh.
spec fn App.has_asked(self, before: App, action: Action) -> Bool {
  identical(self, App {
    ..before,
    dialog: :question(Question { action, has_stray_character: false }),
  })
}

pub fn App.start_grouping(edit self) {
  claim if (old self).selected_count() is some(id) {
    @has_asked(old self, :group(grouping.preview(old @judgment, id)))
  } else {
    identical(self, old self)
  }

  @open_question(:group(grouping.preview(@judgment, @selected_count() else return)))
}

pub fn App.start_removing_count(edit self) {
  claim if (old self).selected_count() is some(id) {
    @has_asked(old self, :remove_count(id))
  } else {
    identical(self, old self)
  }

  @open_question(:remove_count(@selected_count() else return))
}

pub fn App.start_removing_link(edit self) {
  claim if (old self).selected_link() is some(link) {
    @has_asked(old self, :remove_link(link))
  } else {
    identical(self, old self)
  }

  @open_question(:remove_link(@selected_link() else return))
}

// Nothing is saved, so this asks first if there's anything to lose.
pub fn App.quit(edit self) {
  claim if any id: CountId { (old @judgment).counts.has(id) } {
    @has_asked(old self, :discard)
  } else {
    identical(self, App { ..old self, outcome: :discard })
  }

  if @judgment.order.is_empty() { @outcome = :discard } else { @open_question(:discard) }
}

// Answers Ctrl-C by asking what `quit` asks, in place of any open dialog. It ends the program only
// if there's nothing to lose, or that question is already open.
pub fn App.interrupt(edit self) {
  spec has_counts = any id: CountId { (old @judgment).counts.has(id) }
  claim if has_counts and old @dialog is not some(:question(Question { action: :discard, .. })) {
    @has_asked(old self, :discard)
  } else {
    identical(self, App { ..old self, outcome: :interrupt })
  }

  if @judgment.order.is_empty() or @dialog is some(:question(Question { action: :discard, .. })) {
    @outcome = :interrupt
  } else {
    @open_question(:discard)
  }
}

spec fn App.action_at_y(self) -> Action? {
  some(:question(question)) = @dialog else return none
  if question.has_stray_character { none } else { question.action }
}

// Does what the open dialog is for. The dialog stays open if that's refused, or has more to ask.
pub fn App.confirm(edit self) {
  spec before = old @judgment

  // A count that's saved, or a link that's made, becomes the selected one.
  claim if old @dialog is some(:count_form(form)) {
    if form.can_save(before) {
      @dialog is none and @selected_count() is some(id) and form.was_saved(before, @judgment, id)
    } else {
      identical(@judgment, before)
        and @dialog is some(:count_form(kept))
        and kept.problem is not none
        and kept == CountForm { ..form, problem: kept.problem }
    }
  }

  claim if old @dialog is some(:credit_form(form)) {
    if term_fields.is_amount(form.days) {
      @dialog is none and form.was_saved(before, @judgment)
    } else {
      identical(@judgment, before)
        and @dialog is some(:credit_form(kept))
        and kept.problem is not none
        and kept.days == form.days
    }
  }

  claim if old @dialog is some(:picker(picker)) {
    picked = picker.selected(before)
    if picker.link_made_by(before, picked) is some(link) {
      @dialog is none and @selected_link() == link and @judgment.has_linked(before, link)
    } else {
      identical(@judgment, before)
        and @dialog is some(:picker(next))
        and next.is_after_pick(picker, before, picked)
        and if picked is some(id) { next.refused == picker.flag(before, id) }
    }
  }

  // Once a stray character has been typed at a question, nothing answers it.
  claim if old @dialog is some(:question(question)) and question.has_stray_character {
    identical(self, old self)
  }

  spec answered = (old self).action_at_y()

  // The links that are made are the ones that `start_grouping` asked about.
  claim if answered is some(:group(asked)) {
    @dialog is none
      and @count_row == old @count_row
      and grouping.preview(before, asked.target).was_made(before, @judgment)
      and grouping.is_complete(before, @judgment, asked.target)
      and not grouping.adds_time(before, @judgment)
  }

  claim if answered is some(:remove_count(id)) {
    @dialog is none and @judgment.has_removed(before, id)
  }

  claim if answered is some(:remove_link(link)) {
    @dialog is none and @judgment.has_unlinked(before, link)
  }

  claim if old @dialog is none or answered is some(:print | :discard) {
    @dialog is none and identical(@judgment, before)
  }

  claim @outcome == match answered {
    some(:print) => some(Outcome.print)
    some(:discard) => some(Outcome.discard)
    else => old @outcome
  }

  edit dialog = @dialog else return
  match edit dialog {
    :count_form(form) => {
      id = form.submit(edit @judgment) else return
      @count_row = @judgment.order.find(id) else panic("the count was just saved")
    }
    :credit_form(form) => if not form.submit(edit @judgment) { return }
    :picker(picker) => {
      link = picker.pick(edit @judgment) else return
      @link_row = @judgment.link_list().find(link) else panic("the link was just made")
    }
    :question(question) => {
      if question.has_stray_character { return }
      match question.action {
        :group(asked) => _ = grouping.group(edit @judgment, asked.target)
        :remove_count(id) => @judgment.remove(id)
        :remove_link(link) => @judgment.unlink(link)
        :print => @outcome = :print
        :discard => @outcome = :discard
      }
    }
  }

  @dialog = none
}
