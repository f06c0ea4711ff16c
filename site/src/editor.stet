// The table that's open, and its history. Every change to it goes through this file.
import storage
import extra/undo
import ./examples { Example }
import ./reading { read_sheet }
import ./sheet { Sheet }

var history = undo.History<Sheet>.new(200)

// The field that the latest change was typed in. A run of keys there is one step for Undo.
var typing_in: Text? = none

live saved =
  storage.slot("decision-table", Example.thermostat.sheet(), on.outside_change: forget_history())

pub live typed = @saved.value
pub live meaning = read_sheet(@typed)
pub live can_undo = @history.can_undo()
pub live can_redo = @history.can_redo()

pub fn replace_with(next: Sheet) {
  if next == @typed { return }
  @history.record(@typed)
  save(next)
}

pub fn change(make_change: fn(edit Sheet)) {
  var next = copy @typed
  make_change(edit next)
  replace_with(next)
}

pub fn type_in(field: Str, make_change: fn(edit Sheet)) {
  var next = copy @typed
  make_change(edit next)
  if @typing_in != field { @history.record(@typed) }
  save(next)
  @typing_in = field
}

pub fn step_back() {
  var next = copy @typed
  if @history.undo(edit next) { save(next) }
}

pub fn step_forward() {
  var next = copy @typed
  if @history.redo(edit next) { save(next) }
}

fn save(next: Sheet) {
  @typing_in = none
  @saved.set(next)
}

// Otherwise Undo would erase what was done in another tab.
fn forget_history() {
  @history.clear()
  @typing_in = none
}
