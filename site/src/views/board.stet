// The picture of the street, in layers from the ground up.
import ../rules/street { Street }
import ../scene/boundaries { BoundaryArt }
import ../scene/ground { Ground, Lawn, Pond, Tree }
import ../scene/layout { Layout }

pub view Board(street: Street) {
  layout = Layout { grid: street.grid }

  <svg id="board" viewBox="0 0 {layout.size().pair()}" role="group" aria-label="The street">
    <Ground layout={layout}/>
    for i, edge in street.grid.edges() key i {
      <BoundaryArt layout={layout} edge={edge} boundary={street.boundary(edge)}/>
    }
    for lot, content in street.lots key lot {
      <g transform="translate({layout.center(lot).pair()})">
        match content {
          :tree => <Tree/>
          :pond => <Pond/>
          else => <Lawn lot={lot}/>
        }
      </g>
    }
  </svg>
}
