// The goals and the tally.
import ../rules/draft { Draft }
import ../rules/harvest { Fate, Trip }
import ../rules/summary { tally }
import ../scene/fates { FateArt }
import ../state/messages { Needed }

// `trips` is none until there's a whole harvest to judge.
pub view GoalList(draft: Draft, trips: List<Trip>?) {
  live can_win = draft.is_players()

  if draft.summer.is_free() { return }
  <div class="judging">
    <ul class="goals" data-keep-clear={Needed.goals.name}>
      for i, goal in draft.summer.goals key i {
        is_met = trips is some(all) and goal.is_met(all)
        <li class.met={is_met} class.won={is_met and @can_win}>
          <Ribbon/>
          <span>"{goal.wording()} "</span>
          if trips is some(all) {
            <b>"{verdict(is_met, @can_win)}, with {goal.measure(all)}"</b>
          }
        </li>
      }
    </ul>
    if trips is not none and not @can_win {
      <p class="no-ribbon">
        "No ribbon was kept, since this isn't your own street. Change it to make it yours."
      </p>
    }
  </div>
}

table verdict(is_met: Bool, can_win: Bool) -> Str {
  true  | true  => "Won"
  true  | false => "Met"
  false | _     => "Missed"
}

view Ribbon() {
  <svg class="ribbon" viewBox="-13 -13 26 34" aria-hidden="true">
    <path d="M-6 4 l-4 15 l6 -2 l4 -8 l4 8 l6 2 l-4 -15z"/>
    <circle r="9" stroke-width="6" stroke-linecap="round" stroke-dasharray="0 5.65"/>
    <circle r="6" class="boss"/>
  </svg>
}

pub view TallyRow(trips: List<Trip>) {
  <ul class="tally">
    for fate in Fate.all {
      <li class="fate-{fate.name}">
        <svg viewBox="-21 -20 42 38" aria-hidden="true"><FateArt fate={fate}/></svg>
        <b>"{tally(trips).of(fate)} "</b>
        <span>{fate.name}</span>
      </li>
    }
  </ul>
}
