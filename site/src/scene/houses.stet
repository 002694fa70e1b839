// Each household's house, drawn up from the middle of its front wall.
import ../rules/households { Household }
import ./vegetables { Vegetable }

table wall_color(household: Household) -> Literal {
  :gardener    => "#fdf1cf"
  :family      => "#ffd970"
  :pickler     => "#d9f0ea"
  :baker       => "#ffe0dc"
  :sauce_maker => "#fff3df"
  :goat_keeper => "#cf5f47"
  :grump       => "#c5c1cc"
}

pub table trim_color(household: Household) -> Literal {
  :gardener    => "#4f9046"
  :family      => "#4f7fc2"
  :pickler     => "#2c9a92"
  :baker       => "#d8688a"
  :sauce_maker => "#dd5a35"
  :goat_keeper => "#8a5d3b"
  :grump       => "#625b75"
}

pub view House(household: Household) {
  <ellipse cy="1" rx="50" ry="7" class="shadow"/>
  <g class="inked">
    <g fill={wall_color(household)} style.color={trim_color(household)}>
      match household {
        :gardener => <GardenCottage/>
        :family => <Townhouse/>
        :pickler => <JarHouse/>
        :baker => <Bakery/>
        :sauce_maker => <Villa/>
        :goat_keeper => <Barn/>
        :grump => <FrowningHouse/>
      }
    </g>
  </g>
}

view Pane(x: Int, y: Int) {
  <path d="M{x - 7} {y - 7} h14 v14 h-14z m7 0 v14 m-7 -7 h14" fill="#c6e8f2" stroke-width="1.4"/>
}

view Door(x: Int) {
  <path d="M{x - 9} 0 v-19 a9 9 0 0 1 18 0 v19z m13 -12 v1" fill="currentColor"/>
}

view GardenCottage() {
  <path d="M-38 0 v-42 h76 v42z"/>
  <path
    d="M-47 -38 q4 -38 30 -40 h34 q26 2 30 40 q-12 6 -23.5 0 q-12 6 -23.5 0 q-12 6 -23.5 0 q-12 6 -23.5 0z"
    fill="#e2b85c"
  />
  <g transform="translate(0 -57) rotate(14) scale(1.1)"><Vegetable crop={:zucchini}/></g>
  <Pane x={-17} y={-21}/>
  <path d="M-28 -13 h22 l-2 7 h-18z" fill="currentColor"/>
  <Door x={17}/>
}

view Townhouse() {
  <path d="M-41 0 v-60 h82 v60z"/>
  <path d="M-47 -58 l47 -26 l47 26z" fill="currentColor"/>
  <circle cy="-69" r="5" fill="#c6e8f2"/>
  for x in [-25, 0, 25] { <Pane x={x} y={-44}/> }
  for x in [-25, 25] { <Pane x={x} y={-18}/> }
  <Door x={0}/>
}

view JarHouse() {
  <path d="M-30 0 q-8 0 -8 -9 v-40 q0 -11 11 -17 h54 q11 6 11 17 v40 q0 9 -8 9z"/>
  <path d="M-30 0 q-8 0 -8 -9 v-40 q19 -6 38 0 t38 0 v40 q0 9 -8 9z" fill="#dfe9a4"/>
  <rect x="-32" y="-80" width="64" height="15" rx="4" fill="currentColor"/>
  <path d="M-20 -76 v7 m10 -7 v7 m10 -7 v7 m10 -7 v7 m10 -7 v7" stroke-width="1.2"/>
  <g transform="translate(-23 -22) scale(0.8)"><Vegetable crop={:cucumber}/></g>
  <Pane x={22} y={-30}/>
  <Door x={1}/>
}

view Bakery() {
  <path d="M18 -62 v-22 h12 v22z" fill="#c98560"/>
  <path d="M-40 0 v-48 h80 v48z"/>
  <path d="M-45 -47 l14 -27 h62 l14 27z" fill="#a9744f"/>
  <path
    d="M-15 -54 q0 -14 15 -14 t15 14z m8 -10 l2 5 m4 -6 l2 5 m4 -4 l2 5"
    fill="#f3cd88"
    stroke-width="1.4"
  />
  <rect x="-32" y="-32" width="34" height="22" fill="#c6e8f2"/>
  <path d="M-26 -10 q11 -17 22 0z" fill="#e7ab55" stroke-width="1.4"/>
  <Door x={21}/>
  for i in 0..6 {
    <path
      d="M{i * 14 - 42} -47 h14 v9 a7 7 0 0 1 -14 0z"
      fill={if i % 2 == 0 { "currentColor" } else { "#fffaf0" }}
      stroke-width="1.4"
    />
  }
}

view Villa() {
  <path d="M-38 0 v-48 l38 -28 l38 28 v48z"/>
  <path d="M-48 -48 l48 -36 l48 36 l-6 9 l-42 -31 l-42 31z" fill="currentColor"/>
  <g transform="translate(0 -47) scale(0.8)"><Vegetable crop={:tomato}/></g>
  for x in [-24, 24] { <Pane x={x} y={-21}/> }
  <Door x={0}/>
}

view Barn() {
  <path d="M-39 0 v-42 l13 -22 l26 -12 l26 12 l13 22 v42z"/>
  <path
    d="M-46 -40 l16 -29 l30 -14 l30 14 l16 29 l-7 3 l-15 -25 l-24 -11 l-24 11 l-15 25z"
    fill="currentColor"
  />
  <path
    d="M-19 -2 v-27 h38 v27z l38 -27 m-38 0 l38 27"
    fill="#b34b37"
    stroke="#fffaf0"
    stroke-width="2.5"
  />

  // A goat looks out of the hayloft.
  <circle cy="-50" r="15" fill="#54382a"/>
  <path d="M-4 -57 q-2 -9 -7 -9 M4 -57 q2 -9 7 -9" fill="none" stroke="#ecd6a4" stroke-width="3"/>
  <path
    d="M-7 -51 l-10 1 q4 -8 17 -8 t17 8 l-10 -1 q0 10 -4 12 l-3 7 l-3 -7 q-4 -2 -4 -12z"
    fill="#fffaf0"
    stroke-width="1.2"
  />
  <path d="M-3 -50 v0.1 M3 -50 v0.1 M-1 -43 h2" stroke-width="2.2"/>
}

view FrowningHouse() {
  <path d="M-26 -56 l-4 -24 l11 -2 l3 24z" fill="#8d8798"/>
  <path d="M-34 0 l-3 -48 h74 l-3 48z"/>
  <path d="M-45 -45 l49 -38 l41 36z" fill="currentColor"/>
  <path d="M-27 -38 l18 6 v9 h-18z M27 -38 l-18 6 v9 h18z" fill="#f7e7a5"/>
  <path d="M-16 -28 v1 M16 -28 v1 M-29 -40 l21 7 M29 -40 l-21 7" stroke-width="3.5"/>
  <path d="M-13 0 v-4 a13 13 0 0 1 26 0 v4z" fill="currentColor"/>
}
