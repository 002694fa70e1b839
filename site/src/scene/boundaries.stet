// Fences, gates and hedges. Each is drawn around the middle of its edge.
import ../rules/street { Boundary, Edge }
import ./layout { Layout, Point, lane_width, line_through, path_offset }

fn along(distance: F64, is_vertical: Bool) -> Point {
  if is_vertical { Point { x: 0.0, y: distance } } else { Point { x: distance, y: 0.0 } }
}

fn stretch(from: F64, to: F64, is_vertical: Bool) -> Text {
  line_through([along(from, is_vertical), along(to, is_vertical)])
}

pub view BoundaryArt(layout: Layout, edge: Edge, boundary: Boundary) {
  is_vertical = layout.is_vertical(edge)
  opening = along(path_offset, is_vertical)

  <g class="boundary-{boundary.name}" transform="translate({layout.middle(edge).pair()})">
    match boundary {
      :lane => {}
      :fence => <Fence from={-84} to={84} is_vertical={is_vertical}/>
      :hedge => <Hedge reach={76.0} is_vertical={is_vertical}/>
      :gate => {
        if layout.grid.crosses_lane(edge) {
          <path
            class="crossing"
            transform="translate({opening.pair()})"
            d={stretch(-lane_width / 2.0, lane_width / 2.0, not is_vertical)}
          />
        } else {
          <Fence from={-84} to={-12} is_vertical={is_vertical}/>
          <Fence from={60} to={84} is_vertical={is_vertical}/>
        }
        <g transform="translate({opening.moved(0.0, 7.0).pair()}) scale(0.85)"><Gate/></g>
      }
    }
  </g>
}

fn pickets(from: Int, to: Int, is_vertical: Bool) -> Text {
  var outline = ""
  for distance in from..=to by 12 {
    outline.add("M{along(F64(distance), is_vertical).moved(-3.0, 8.0).pair()} v-14 l3 -4 l3 4 v14z")
  }

  outline
}

view Fence(from: Int, to: Int, is_vertical: Bool) {
  <path class="rail" d={stretch(F64(from - 6), F64(to + 6), is_vertical)}/>
  <path class="pickets" d={pickets(from, to, is_vertical)}/>
}

// A rose arch, with its gate standing open.
pub view Gate() {
  <g class="inked">
    <path d="M-21 16 v-24 a21 21 0 0 1 42 0 v24 h-6 v-24 a15 15 0 0 0 -30 0 v24z" fill="#fffaf0"/>
    <path d="M-15 -4 l17 5 v21 l-17 -7z" fill="#d9533f"/>
    <path d="M-9 -2 v19 M-4 0 v19" stroke-width="1"/>
    <circle cx="-16" cy="-18" r="5" fill="#5d9c48"/>
    <circle cx="11" cy="-23" r="5" fill="#5d9c48"/>
    <circle cx="-5" cy="-26" r="4.5" fill="#f48fa6"/>
    <circle cx="19" cy="-13" r="4" fill="#f48fa6"/>
  </g>
}

// Each layer is a dotted line, whose fat round dots are the bushes.
pub view Hedge(reach: F64, is_vertical: Bool) {
  line = stretch(-reach, reach + 1.0, is_vertical)

  <g stroke-linecap="round" stroke-dasharray="0 19">
    <path d={line} stroke="#23482a" stroke-width="33"/>
    <path d={line} stroke="#3a7a3f" stroke-width="29"/>
    <path d={line} stroke="#559a4d" stroke-width="15" transform="translate(-3 -4)"/>
    <path d={line} stroke="#e9f3c6" stroke-width="3.5" transform="translate(5 4)"/>
  </g>
}
