// The vegetables, each drawn around its own center.
import ../rules/households { Crop }

pub view Vegetable(crop: Crop) {
  <g class="inked crop-{crop.name}">
    match crop {
      :zucchini => {
        <g transform="rotate(-24)">
          <path d="M15 -4 l7 -1.5 l1 6 l-8 1.5z" fill="#c5c96b" stroke-width="1.2"/>
          <path
            d="M-14 -7.5 q14 2 26 0.5 a6.2 6.2 0 0 1 1 12.4 q-14 3.6 -28 2.6 a7.8 7.8 0 0 1 1 -15.5z"
            fill="#2e7238"
            stroke-width="1.2"
          />
          <path
            d="M-16 -3.5 q14 2 29 0 M-17 4 q14 1.5 29 -1.5"
            stroke="#7fbb5e"
            stroke-width="1.2"
            stroke-dasharray="5 2 1 2"
          />
        </g>
      }
      :tomato => {
        <ellipse cy="1" rx="14" ry="12.5" fill="#e8503a"/>
        <path
          d="M0 -10 l-9 -2 l4 4 l-2 5 l7 -3 l7 3 l-2 -5 l4 -4z v-5"
          fill="#5d9c48"
          stroke-width="1.3"
        />
        <path d="M-9 2 q0 5 4 7" stroke="#f9a08c"/>
      }
      :cucumber => {
        <path
          d="M-8 -17 q7 -2 9 6 q2 9 9 15 q6 7 0 12 q-6 3 -12 -4 q-9 -9 -11 -21 q-1 -6 5 -8z"
          fill="#b5dc62"
        />
        <path
          d="M-7 -10 v0.1 M-5 -2 v0.1 M1 3 v0.1 M5 10 v0.1"
          stroke="#4f8a35"
          stroke-width="2.6"
        />
      }
      :pumpkin => {
        <path d="M-2 -9 l1 -8 l6 1 l-3 7z" fill="#6d8b3c"/>
        <ellipse cy="2" rx="17" ry="13" fill="#f29a2e"/>
        <ellipse cy="2" rx="7" ry="13" fill="#f8b04c" stroke-width="1.2"/>
      }
    }
  </g>
}

// A vegetable to go in a line of text.
pub view CropIcon(crop: Crop) {
  <svg class="crop-icon" viewBox="-24 -20 48 40" aria-hidden="true"><Vegetable crop={crop}/></svg>
}

// A zucchini gains airs as it travels: a face, a bow, a mustache, and at last a top hat.
pub view Gift(crop: Crop, passes: Int) {
  <Vegetable crop={crop}/>
  if crop != :zucchini { return }
  <g class="inked" transform="rotate(-24)">
    <g stroke-width="0.6">
      if passes >= 1 {
        for x in [-12, -6] {
          <circle cx={x} cy="-2" r="2.8" fill="#fff"/>
          <circle cx={F64(x) + 0.7} cy="-1.7" r="1" fill="#3d3023"/>
        }
        <path d="M-11.5 3.5 q2.5 4 5 0z" fill="#f48fa6"/>
      }
      if passes >= 2 {
        <path d="M5 -6.3 h3 v12.7 l-3 0.5z M6.5 -6.5 q-8 -7 -6 -0.5z q8 -8 6 -1z" fill="#e8503a"/>
      }
      if passes >= 3 {
        <path
          d="M-9 1.5 q-2 -1.5 -4 0.5 t-4 -0.5 q2 5 8 1.5 q6 3.5 8 -1.5 q-2 2.5 -4 0.5 t-4 -0.5z"
          fill="#e2b85c"
        />
      }
      if passes >= 5 {
        <path d="M-16 -6.5 v-1.5 h3 l-1 -9 h10 l-1 9 h3 v1.5z" fill="#3d3023"/>
        <path d="M-13.2 -11 h8.4 v2 h-8.4z" fill="#f2b632"/>
      }
    </g>
  </g>
}
