// The inputs and outputs that the tests of the command share.
import server/scenarios { CommandResult }

pub const tee = "0,0 3,0 3,1 2,1 2,3 1,3 1,1 0,1\n"

pub const tee_report = """
  rectangle 0,0 3,1
  rectangle 1,1 2,3

  pieces: 1
  holes: 0
  inward corners: 2
  joining cuts found: 1
  matched pairs: 0
  joining cuts made: 1
  single cuts: 0
  minimum: 2 = 1 piece + 1 joining cut + 0 single cuts - 0 holes

  """

// The block that ends a shape's report, as in `tee_report`, without its last line end.
pub fn counts(
  minimum: Int,
  pieces: Int = 1,
  holes: Int = 0,
  corners: Int = 0,
  found: Int = 0,
  pairs: Int = 0,
  made: Int = 0,
  single: Int = 0,
) -> Text {
  cuts = "{amount(made, "joining cut")} + {amount(single, "single cut")}"
  """
    pieces: {pieces}
    holes: {holes}
    inward corners: {corners}
    joining cuts found: {found}
    matched pairs: {pairs}
    joining cuts made: {made}
    single cuts: {single}
    minimum: {minimum} = {amount(pieces, "piece")} + {cuts} - {amount(holes, "hole")}
    """
}

fn amount(count: Int, noun: Str) -> Text { count.with_noun(noun, "{noun}s") }

pub fn refusal(message: Str) -> CommandResult {
  CommandResult { exit_code: 1, stderr: "rectangles: {message}\n" }
}
