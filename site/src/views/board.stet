// The picture of the street, in layers from the ground up.
import ../rules/snapshot { gardens_of }
import ../scene/boundaries { BoundaryArt }
import ../scene/gardens { LotArt }
import ../scene/ground { Ground }
import ../scene/paths { Connections, FriendlyPaths }
import ../scene/trail { Trail, VerdictFrame }
import ../state/game
import ../state/ledger_state
import ../state/playback
import ../state/screen
import ../state/spotlight
import ./targets { LedgerTargets, Spotlight, Targets }
import ./travelers { Travelers }

pub view Board() {
  <div class="stage">
    <div id="board" style.--shape={screen.layout.size().x / screen.layout.size().y}>
      <Picture/>
      if not playback.is_harvest {
        <Targets/>
      } else if ledger_state.ledger is not none {
        <LedgerTargets/>
      }
      if spotlight.spot is some(spot) { <Spotlight spot={spot} key={spot}/> }
    </div>
  </div>
}

view Picture() {
  live gardens = gardens_of(game.street, playback.begun, playback.over)

  <svg viewBox="0 0 {screen.layout.size().pair()}" role="img" aria-label="The street">
    <Ground layout={screen.layout}/>
    <Connections layout={screen.layout} street={game.street}/>
    <FriendlyPaths layout={screen.layout} street={game.street} trips={playback.over}/>
    for i, edge in game.street.grid.edges() key i {
      <BoundaryArt layout={screen.layout} edge={edge} boundary={game.street.boundary(edge)}/>
    }
    for lot, content in game.street.lots key lot {
      <g data-lot={lot + 1} transform="translate({screen.layout.center(lot).pair()})">
        <LotArt lot={lot} content={content} garden={@gardens[lot]}/>
      </g>
    }
    if ledger_state.ledger is some(ledger) and ledger_state.choice is some(choice) {
      <Trail layout={screen.layout} street={ledger.street} trip={choice.row.trip}/>
      if ledger_state.verdict is some(:last_chance(stop, rescue)) {
        <VerdictFrame layout={screen.layout} lot={choice.row.trip.stops[stop]} label="Last chance"/>
        <VerdictFrame layout={screen.layout} lot={rescue.home} label="Room"/>
      }
    }
    if playback.is_harvest { <Travelers/> }
  </svg>
}
