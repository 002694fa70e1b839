import ../words/descriptions { describe_chore }
import ./harvest { harvest_of }
import ./summary { Tally, tally }

test "every ribbon of every summer can be won with the pieces in its tray" {
  summer = summers[each(0..summers.size)]
  expect summer.kit.allows(summer.answer) and summer.chore(summer.answer) is none
  expect summer.ribbons(harvest_of(summer.answer)) == summer.goals.size
}

test "no ribbon is won by doing nothing" {
  summer = summers[each(0..summers.size)]
  expect summer.chore(summer.kit.bare) is not none
    or summer.ribbons(harvest_of(summer.kit.bare)) == 0
}

test "the largest puzzle's answer finds a kitchen for all 52 vegetables" {
  expect tally(harvest_of(great_glut.answer)) == Tally { eaten: 34, preserved: 18 }
}

test "a plot can't be left out of reach" {
  street = street_of("*|.|P|K|z\n- - - - -\nz|.|F|.|~\n=========\nz|B|S|.|*")
  expect plot_thickens.chore(street).map(describe_chore) == "Nobody can reach the plot at No. 6."
}
