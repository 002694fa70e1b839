import ../rules/harvest { harvest_of }
import ../rules/neighbors { links }
import ../rules/sketch { street_of }

test "a zucchini lands on each doorstep, a size larger, and then vanishes" {
  street = street_of("U+.|U|P\n=======\n.|.|.|.")
  layout = Layout { grid: street.grid }
  legs = legs_of(layout, street, links(street), harvest_of(street)[0])
  poses = [1.0, 2.0, 3.0, 4.0].map(age => pose_at(legs, :zucchini, age))
  expect poses.map(pose => pose.at) == [0, 2, 3, 3].map(lot => layout.doorstep(lot))
  expect poses.map(pose => pose.scale.to_fixed(2)) == ["1.00", "1.62", "2.24", "0.00"]
  expect pose_at(legs, :tomato, 3.0).scale == 1.0
}

test "a plot's vegetable goes to its grower first, and then along each gift's route" {
  street = street_of("z+.|U+.|P\n=========\n.|.|.|.|.")
  layout = Layout { grid: street.grid }
  routes: List<List<Int>> = [[0, 1, 2], [2, 3, 4]]
  expect legs_of(layout, street, links(street), harvest_of(street)[0])
    == routes.map(route => route.map(lot => layout.doorstep(lot)))
}
