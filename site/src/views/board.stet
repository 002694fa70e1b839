// The picture of the street, in layers from the ground up.
import ../rules/snapshot { gardens_of }
import ../scene/boundaries { BoundaryArt }
import ../scene/gardens { LotArt }
import ../scene/ground { Ground }
import ../scene/paths { Connections, FriendlyPaths }
import ../state/game
import ../state/playback
import ../state/screen
import ./targets { Targets }
import ./travelers { Travelers }

pub view Board() {
  live gardens = gardens_of(game.street, playback.begun, playback.over)
  live size = screen.layout.size()

  <div class="stage">
    <svg
      id="board"
      viewBox="0 0 {@size.pair()}"
      style.--shape={@size.x / @size.y}
      role="group"
      aria-label="The street"
    >
      <Ground layout={screen.layout}/>
      <Connections layout={screen.layout} street={game.street}/>
      <FriendlyPaths layout={screen.layout} street={game.street} trips={playback.over}/>
      for i, edge in game.street.grid.edges() key i {
        <BoundaryArt layout={screen.layout} edge={edge} boundary={game.street.boundary(edge)}/>
      }
      for lot, content in game.street.lots key lot {
        <g data-lot={lot + 1} transform="translate({screen.layout.center(lot).pair()})">
          <LotArt lot={lot} content={content} garden={@gardens[lot]}/>
        </g>
      }
      if playback.is_harvest { <Travelers/> } else { <Targets/> }
    </svg>
  </div>
}
