// The lawns, the lane and the scenery.
import ./layout { Layout, lane_width, lot_side }

pub view Ground(layout: Layout) {
  for lot in 0..layout.grid.size() {
    is_pale = (lot / layout.grid.columns + lot % layout.grid.columns) % 2 == 0
    corner = layout.center(lot).moved(-lot_side / 2.0, -lot_side / 2.0)
    <rect
      x={corner.x}
      y={corner.y}
      width={lot_side}
      height={lot_side}
      fill={if is_pale { "#bfdd8f" } else { "#b4d683" }}
    />
  }
  <path d={layout.lane()} stroke="#efe5cd" stroke-width={lane_width}/>
  <path d={layout.lane()} stroke="#b8ae9f" stroke-width={lane_width - 18.0}/>
  <path d={layout.lane()} stroke="#f7efd9" stroke-width="3" stroke-dasharray="20 22"/>
}

// The lot's number scatters its daisies, so that no two lawns are alike.
pub view Lawn(lot: Int) {
  for i in 0..4 {
    <g transform="translate({(lot * 53 + i * 37) % 120 - 60} {(lot * 29 + i * 71) % 116 - 54})">
      <path
        d="M-5 0 l-2 -7 M0 0 v-9 M5 0 l2 -7"
        stroke="#8fbf68"
        stroke-width="2.5"
        stroke-linecap="round"
      />
      if (lot + i) % 2 == 0 {
        <circle cy="-12" r="5" fill="#fffdf5"/>
        <circle cy="-12" r="2" fill="#f2b632"/>
      }
    </g>
  }
}

pub view Tree() {
  <ellipse cy="56" rx="50" ry="12" class="shadow"/>
  <g class="inked">
    <path d="M-13 57 q7 -20 4 -50 h18 q-3 30 4 50z" fill="#96683f"/>
    <path
      d="M-36 20 a24 24 0 0 1 -12 -44 a26 26 0 0 1 30 -32 a26 26 0 0 1 44 6 a22 22 0 0 1 22 28 a23 23 0 0 1 -16 42 a48 34 0 0 1 -68 0z"
      fill="#5d9c48"
    />
    <path
      d="M-34 -26 a17 17 0 0 1 18 -18 M-6 -52 a16 16 0 0 1 22 2"
      stroke="#8cc46a"
      stroke-width="5"
    />
    for (x, y) in [(-30, -2), (-4, -24), (28, -20), (12, 8)] key x {
      <circle cx={x} cy={y} r="5" fill="#e2523c"/>
    }
  </g>
}

pub view Pond() {
  <g class="inked">
    <path
      d="M-64 4 c-4 -36 36 -50 62 -42 c30 -12 68 6 66 40 c0 34 -36 46 -66 42 c-32 6 -60 -10 -62 -40z"
      fill="#8fcfdc"
      stroke="#e9dfc0"
      stroke-width="7"
    />
    <path d="M-44 -12 q6 -5 12 0 t12 0 M18 28 q6 -5 12 0 t12 0" stroke="#d9f2f4"/>
    <path d="M-32 22 l11 -4 a12 8 0 1 0 0 8z" fill="#6fb055" stroke-width="1.2"/>
    <g class="duck">
      <path d="M-2 -8 q10 5 20 0 h12 q2 17 -15 17 q-17 0 -17 -17z" fill="#fffdf5"/>
      <path d="M31 -18 l9 3 l-9 4z" fill="#f29a2e"/>
      <circle cx="25" cy="-15" r="7.5" fill="#fffdf5"/>
      <path d="M27 -16 v0.1" stroke-width="2.6"/>
    </g>
  </g>
}
