// Which field has the focus. A field still has it while the planner is in another window, though
// it's then told that it has lost it.

// The id of the field that has the focus, if it matches the selector.
pub fn among(selector: Str) -> Text? {
  Window.find(selector, "id").first_where(((_, is_active)) => is_active)?.0
}

pub fn is_in(id: Str) -> Bool { among("#{id}") is not none }
