import ../rules/beds { plot_yield }
import ../rules/pieces { Piece }
import ./boundaries { Gate, Hedge }
import ./gardens { Plot }
import ./houses { House }

pub view PieceIcon(piece: Piece) {
  <svg class="piece-icon" viewBox="-50 -48 100 96" aria-hidden="true">
    match piece {
      :house(household) => <g transform="translate(0 40)"><House household={household}/></g>
      :plot(crop) => <g transform="scale(0.76)"><Plot crop={crop} ripening={plot_yield}/></g>
      :gate => <g transform="translate(0 8) scale(1.55)"><Gate/></g>
      :hedge => <g transform="translate(0 8) scale(1.35)">
        <Hedge reach={19.0} is_vertical={false}/>
      </g>
    }
  </svg>
}
