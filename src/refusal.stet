// Why a change to a layout can't be made. A case's name is the code that the client gets.
import error

pub table Refusal  | message: Literal {
  layout_full      | "The layout has no room for another module."
  no_such_module   | "The layout has no such module."
  not_in_hall      | "That module isn't in the hall."
  no_such_end      | "The layout has no such end."
  same_end         | "An end can't be joined to itself."
  end_in_use       | "An end is joined, and has to be disconnected first."
  not_joined       | "There's no such joint."
  still_attached   | "The section has another joint to the rest of the railway."
  no_such_revision | "The layout has had no such revision."
  moved_since      | "That module has been moved since the revision that you saw."
  changed_since    | "That isn't the layout's latest revision."
  has_problems     | "The layout still has problems."
}

pub fn Refusal.to_error(self) -> error.Error { error.conflict("{@message}", code: "{self}") }
