// What the page says about pieces and spots. The rules keep only a piece's title, and the words
// that go with each refusal in rules/building.stet.
import ../rules/beds { plot_yield }
import ../rules/households { Crop, Household, appetite }
import ../rules/pieces { Piece, Spot, piece_at }
import ../rules/street { Street, address }
import ../rules/summer { Chore, Summer }

// A piece's name within a sentence, such as "tomato plot".
fn name_of(piece: Piece) -> Text { piece.title().lower_ascii() }

fn whereabouts(spot: Spot) -> Text {
  match spot {
    :lot(lot) => "at {address(lot)}"
    :edge(edge) => "between {address(edge.low)} and {address(edge.high)}"
  }
}

pub fn describe(piece: Piece) -> Text {
  match piece {
    :house(household) =>
      "Grows {household.grows.counted(household.yield)}. {describe_appetite(household)}"
    :plot(crop) => "Grows {crop.counted(plot_yield)} for the nearest household that can reach it."
    :gate => "Lets people cross the lane, or walk over a lawn or a plot."
    :hedge => "Stops gifts from passing between two lots."
  }
}

fn describe_appetite(household: Household) -> Text {
  var wants = Crop.all
    .filter(crop => appetite(household, crop) > 0)
    .map(crop => crop.counted(appetite(household, crop)))
  last = wants.pop() else return "Wants nothing, and passes everything on."
  verb = if household.preserves { "Preserves" } else { "Eats" }
  if wants.is_empty() { "{verb} {last}." } else { "{verb} {wants.join(", ")} and {last}." }
}

pub fn spot_name(street: Street, spot: Spot) -> Text {
  match spot {
    :edge(edge) => "{address(edge.low)} to {address(edge.high)}, {street.boundary(edge).name}"
    :lot(lot) => {
      content: Text = match street.lots[lot] {
        :tree => "apple tree"
        :pond => "duck pond"
        else => piece_at(street, spot).map(name_of) else "lawn"
      }

      "{address(lot)}, {content}"
    }
  }
}

// `street` still has the piece.
pub fn describe_removal(who: Str, street: Street, spot: Spot) -> Text {
  piece = piece_at(street, spot) else panic("there's nothing to take away")
  "{who} took away the {name_of(piece)} {whereabouts(spot)}."
}

// `street` is as it was before the nudge.
pub fn describe_nudge(summer: Summer, street: Street, spot: Spot) -> Text {
  piece = piece_at(summer.answer, spot) else return describe_removal("A neighbor", street, spot)
  article = if piece.goes_on_edge() { "a" } else { "the" }
  "A neighbor put {article} {name_of(piece)} {whereabouts(spot)}."
}

pub fn describe_chore(chore: Chore) -> Text {
  match chore {
    :nobody_home => "Somebody has to live here first."
    :unplaced(pieces) if pieces.size > 2 => "Place every household and plot first."
    :unplaced(pieces) => "Place {pieces.map(piece => "the {name_of(piece)}").join(" and ")} first."
    :out_of_reach(lot) => "Nobody can reach the plot at {address(lot)}."
  }
}
