// Which dialog is open, if any.

pub type Dialog = help | limits | roster | new_person | person(id: Int)

pub var current: Dialog? = none

pub fn open(dialog: Dialog) { @current = dialog }

pub fn close() { @current = none }
