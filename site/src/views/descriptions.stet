// What the page says about pieces and spots.
import ../rules/beds { plot_yield }
import ../rules/households { Crop, Household, appetite }
import ../rules/pieces { Piece, Spot, piece_at }
import ../rules/street { Street, address }

pub fn describe(piece: Piece) -> Text {
  match piece {
    :house(household) =>
      "Grows {household.grows.counted(household.yield)}. {describe_appetite(household)}"
    :plot(crop) => "Grows {crop.counted(plot_yield)} for the nearest household that can reach it."
    :gate => "Lets people cross the lane, or walk over a lawn or a plot."
    :hedge => "Stops gifts from passing between two lots."
  }
}

fn describe_appetite(household: Household) -> Text {
  var wants = Crop.all
    .filter(crop => appetite(household, crop) > 0)
    .map(crop => crop.counted(appetite(household, crop)))
  last = wants.pop() else return "Wants nothing, and passes everything on."
  verb = if household.preserves { "Preserves" } else { "Eats" }
  if wants.is_empty() { "{verb} {last}." } else { "{verb} {wants.join(", ")} and {last}." }
}

pub fn spot_name(street: Street, spot: Spot) -> Text {
  match spot {
    :edge(edge) => "{address(edge.low)} to {address(edge.high)}, {street.boundary(edge).name}"
    :lot(lot) => {
      content: Text = match street.lots[lot] {
        :tree => "apple tree"
        :pond => "duck pond"
        else => piece_at(street, spot)?.title().lower_ascii() else "lawn"
      }

      "{address(lot)}, {content}"
    }
  }
}
