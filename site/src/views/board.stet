// The picture of the street, in layers from the ground up.
import ../rules/snapshot { gardens_of }
import ../rules/street { Street }
import ../scene/boundaries { BoundaryArt }
import ../scene/gardens { LotArt }
import ../scene/ground { Ground }
import ../scene/layout { Layout }

pub view Board(street: Street) {
  layout = Layout { grid: street.grid }

  gardens = gardens_of(street, [], [])

  <svg id="board" viewBox="0 0 {layout.size().pair()}" role="group" aria-label="The street">
    <Ground layout={layout}/>
    for i, edge in street.grid.edges() key i {
      <BoundaryArt layout={layout} edge={edge} boundary={street.boundary(edge)}/>
    }
    for lot, content in street.lots key lot {
      <g data-lot={lot + 1} transform="translate({layout.center(lot).pair()})">
        <LotArt lot={lot} content={content} garden={gardens[lot]}/>
      </g>
    }
  </svg>
}
