// The summer that's being played, and its street.
import ../rules/almanac { summers }
import ../rules/street { Street }
import ../rules/summer { Summer }

pub var summer = summers[0]
pub var street = summers[0].opening()

pub live next_summer = summers.get((summers.find(@summer) else panic("an unknown summer")) + 1)
pub live chore = @summer.chore(@street)

pub fn open(chosen: Summer) {
  @summer = chosen
  @street = chosen.opening()
}

pub fn rebuild(changed: Street) { @street = changed }
