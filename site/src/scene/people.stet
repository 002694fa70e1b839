// The neighbors themselves, drawn up from their feet.
import ../rules/households { Household }
import ./houses { trim_color }

table skin_color(household: Household) -> Literal {
  :gardener or :grump      => "#f6cfa9"
  :family or :goat_keeper  => "#b57b52"
  :pickler or :sauce_maker => "#e8b688"
  :baker                   => "#d09a6b"
}

pub view Resident(household: Household) {
  <ellipse rx="14" ry="4" class="shadow"/>
  <Person household={household}/>
  if household == :family {
    <g transform="translate(20 1) scale(0.7)"><Person household={household}/></g>
    <g transform="translate(-17 3) scale(0.52)"><Person household={household}/></g>
  }
}

view Person(household: Household) {
  <g class="inked">
    <path d="M-11 0 q0 -22 11 -22 t11 22z" fill={trim_color(household)}/>
    <circle cy="-29" r="10" fill={skin_color(household)}/>
    <path d="M-3.5 -30 v0.1 M3.5 -30 v0.1" stroke-width="2.6"/>
    <path
      d={if household == :grump { "M-3 -23 q3 -4 6 0" } else { "M-3 -25 q3 3 6 0" }}
      stroke-width="1.4"
    />
    match household {
      :gardener => <path d="M-17 -34 l8 -4 q9 -17 18 0 l8 4z" fill="#f0cf72"/>
      :family => <path d="M-11 -29 a11 12 0 1 1 22 0 q-11 -12 -22 0z" fill="#3d3023"/>
      :pickler => <path d="M-10 -33 q10 -17 20 0 l7 3 l-1 -8 l-6 4z" fill="#f2b632"/>
      :baker => <path
        d="M-8 -35 v-7 a6 6 0 1 1 3 -9 a6 6 0 0 1 10 0 a6 6 0 1 1 3 9 v7z"
        fill="#fff"
      />
      :sauce_maker => <path
        d="M-10 -31 q0 -8 6 -9 a5 5 0 1 1 8 0 q6 1 6 9 q-10 -8 -20 0z"
        fill="#e6e3df"
      />
      :goat_keeper => <path d="M-10 -34 q8 -16 19 -3 l8 3z" fill="#cf5f47"/>
      :grump => <path d="M-7 -35 l5 2.5 M7 -35 l-5 2.5 M-8 -12 h16"/>
    }
  </g>
}
