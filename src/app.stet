// The state of the interface, and what the clerk can do to it. It knows nothing about the screen.
import ./count_form { CountForm }
import ./judgment { CountId, Judgment }
import ./links { Link, Relation }
import ./picker { Picker }

pub type Dialog =
  | count_form(CountForm)
  | picker(Picker)
  | remove_count(CountId)
  | remove_link(Link)
  | print
  | discard

// How the clerk chose to finish.
pub type Outcome = print | discard

pub data App {
  judgment: Judgment = Judgment.new(),
  count_row: Size = 0,
  link_row: Size = 0,
  dialog: Dialog? = none,
  outcome: Outcome? = none,
}

pub fn App.selected_count(self) -> CountId? { @judgment.order.get(@count_row) }

pub fn App.start_adding(edit self) { @dialog = :count_form(CountForm {}) }

pub fn App.start_amending(edit self, id: CountId) {
  @dialog = :count_form(CountForm.to_amend(id, @judgment.count(id)))
}

pub fn App.start_linking(edit self, relation: Relation) { @dialog = :picker(Picker { relation }) }

// Nothing is saved, so this asks first if there's anything to lose.
pub fn App.quit(edit self) {
  if @judgment.order.is_empty() { @outcome = :discard } else { @dialog = :discard }
}

// Does what the open dialog is for. The dialog stays open if that's refused, or has more to ask.
pub fn App.confirm(edit self) {
  edit dialog = @dialog else return
  match edit dialog {
    :count_form(form) => {
      id = form.submit(edit @judgment) else return
      @count_row = @judgment.order.find(id) else panic("the count was just saved")
    }
    :picker(picker) => {
      link = picker.pick(edit @judgment) else return
      @link_row = @judgment.link_list().find(link) else panic("the link was just made")
    }
    :remove_count(id) => @judgment.remove(id)
    :remove_link(link) => @judgment.unlink(link)
    :print => @outcome = :print
    :discard => @outcome = :discard
  }

  @dialog = none
}
