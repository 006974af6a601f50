// Finds which cuts to make, and the rectangles that they leave. Nothing is proved about how, so
// partition.stet checks each plan.
import ./cutting
import ./geometry { Direction, Rectangle }
import ./matching { Choice }
import ./survey { Survey }

pub data Plan { rectangles: List<Rectangle>, choices: List<Choice> }

// Of the largest sets of joining cuts, the one with the most in the preferred direction is made,
// and all the single cuts run that way. `columns` is the survey of the transposed shape. Both lists
// are in order of their low points, by y and then x.
pub fn Plan.of(rows: Survey, columns: Survey, preferred: Direction) -> Plan {
  var plan = match preferred {
    :horizontal => solve(rows, columns)
    :vertical => solve(columns, rows).transposed()
  }

  plan.rectangles.sort_by(rectangle => rectangle.low.by_y_then_x())
  plan.choices.sort_by(choice => choice.made.low.by_y_then_x())
  plan
}

// Prefers horizontal cuts, and leaves the lists in no particular order.
fn solve(rows: Survey, columns: Survey) -> Plan {
  choices = matching.choose_cuts(columns.cuts.map(cut => cut.transposed()), rows.cuts)
  verticals = choices.map(choice => choice.made).filter(cut => cut.low.x == cut.high.x)
  Plan { rectangles: cutting.cut_up(rows.ledges, verticals), choices }
}

fn Plan.transposed(self) -> Plan {
  Plan {
    rectangles: @rectangles.map(rectangle => rectangle.transposed()),
    choices: @choices.map(choice => choice.transposed()),
  }
}
