// The goals and the tally.
import ../rules/goals { Goal }
import ../rules/harvest { Fate, Trip }
import ../rules/summary { tally }
import ../scene/fates { FateArt }

// `trips` is none until there's a whole harvest to judge.
pub view GoalList(goals: List<Goal>, trips: List<Trip>?) {
  if goals.is_empty() { return }
  <ul class="goals">
    for i, goal in goals key i {
      is_met = trips is some(all) and goal.is_met(all)
      <li class.won={is_met}>
        <Ribbon/>
        <span>"{goal.wording()} "</span>
        if trips is some(all) {
          <b>"{if is_met { "Won" } else { "Missed" }}, with {goal.measure(all)}"</b>
        }
      </li>
    }
  </ul>
}

view Ribbon() {
  <svg class="ribbon" viewBox="-13 -13 26 34" aria-hidden="true">
    <path d="M-6 4 l-4 15 l6 -2 l4 -8 l4 8 l6 2 l-4 -15z"/>
    <circle r="9" stroke-width="6" stroke-linecap="round" stroke-dasharray="0 5.65"/>
    <circle r="6" class="boss"/>
  </svg>
}

pub view TallyRow(trips: List<Trip>) {
  <ul class="tally">
    for fate in Fate.all {
      <li class="fate-{fate.name}">
        <svg viewBox="-21 -20 42 38" aria-hidden="true"><FateArt fate={fate}/></svg>
        <b>"{tally(trips).of(fate)} "</b>
        <span>{fate.name}</span>
      </li>
    }
  </ul>
}
