// Where vegetables end up: on a plate, in a jar or on a heap.
import ../rules/harvest { Fate }

pub view FateArt(fate: Fate) {
  <g class="inked">
    match fate {
      :eaten => {
        <path d="M-12 0 q12 -14 24 0z" fill="#f2b632"/>
        <path d="M-17 0 h34 q-2 14 -17 14 t-17 -14z" fill="#fffaf0"/>
        <path d="M-5 -10 q-3 -3 0 -6 M4 -10 q-3 -3 0 -6" stroke-width="1.4"/>
      }
      :preserved => {
        <rect x="-11" y="-10" width="22" height="24" rx="5" fill="#a9dfdc"/>
        <rect x="-9" y="-16" width="18" height="6" rx="2" fill="#e8503a"/>
        <path d="M-4 -3 l1 11 M4 -2 v9" stroke="#3a7a3f" stroke-width="5"/>
      }
      :composted => {
        <path d="M-19 14 q0 -12 8 -13 q2 -12 12 -11 q9 0 10 10 q8 2 8 14z" fill="#7d5639"/>
        <path d="M2 -5 l8 -9" stroke="#3a7a3f" stroke-width="6"/>
        <path d="M-12 -11 v0.1 M-5 -17 v0.1" stroke-width="3"/>
        <path d="M-10 8 h4 M4 6 l3 2" stroke="#f29a2e" stroke-width="2.5"/>
      }
    }
  </g>
}
