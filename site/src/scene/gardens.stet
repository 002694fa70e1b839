// What stands on a lot, drawn around the lot's center.
import ../rules/harvest { Fate }
import ../rules/households { Crop, Household, appetite }
import ../rules/snapshot { Garden }
import ../rules/street { Lot }
import ./fates { FateArt }
import ./ground { Lawn, Pond, Tree }
import ./houses { House }
import ./people { Resident }
import ./vegetables { Vegetable }

pub view LotArt(lot: Int, content: Lot, garden: Garden) {
  match content {
    :lawn => <Lawn lot={lot}/>
    :tree => <Tree/>
    :pond => <Pond/>
    :plot(crop) => <Plot crop={crop} ripening={garden.ripening}/>
    :house(household) => <Home household={household} garden={garden}/>
  }
  if content is not (:tree | :pond) {
    <circle class="sign" cx="-68" cy="-66" r="12"/>
    <text class="house-number" x="-68" y="-61">{lot + 1}</text>
  }
}

pub view Plot(crop: Crop, ripening: Int) {
  <g class="inked">
    <rect x="-56" y="-48" width="112" height="104" rx="9" fill="#c79a62"/>
    <rect x="-49" y="-41" width="98" height="90" rx="5" fill="#7d5639"/>
  </g>
  for i in 0..4 {
    <g transform="translate({i % 2 * 48 - 24} {i / 2 * 44 - 16})">
      <path d="M0 4 q-26 0 -21 -19 q15 -3 21 12 q2 -20 20 -16 q4 20 -20 23z" fill="#86bd5c"/>
      if i < ripening { <g class="ripening"><Vegetable crop={crop}/></g> }
    </g>
  }
}

view Home(household: Household, garden: Garden) {
  <rect
    x="38"
    y="-72"
    width="42"
    height={(household.yield + 1) / 2 * 15 + 9}
    rx="7"
    fill="#e0c291"
  />
  for row in 0..(household.yield + 1) / 2 { <path class="furrow" d="M45 {row * 15 - 60} h28"/> }
  for i in 0..garden.ripening {
    <g class="ripening" transform="translate({50 + i % 2 * 18} {i / 2 * 15 - 60}) scale(0.52)">
      <Vegetable crop={household.grows}/>
    </g>
  }
  <g transform="translate(-30 17)"><House household={household}/></g>
  <g transform="translate(33 32)"><Resident household={household}/></g>
  <Appetites household={household} garden={garden}/>
  <Pile fate={:eaten} count={garden.ended.eaten} transform="translate(-58 20) scale(0.85)"/>
  <Pile fate={:preserved} count={garden.ended.preserved} transform="translate(-58 20) scale(0.9)"/>
  <Pile fate={:composted} count={garden.ended.composted} transform="translate(62 -8) scale(1.15)"/>
}

view Pile(fate: Fate, count: Int, transform: Str) {
  if count == 0 { return }
  <g class="pile fate-{fate.name}" transform={transform}>
    <FateArt fate={fate}/>
    <circle cx="14" cy="12" r="10" fill="currentColor"/>
    <text x="14" y="17">{count}</text>
  </g>
}

// A sign with how many more of each crop the household wants.
view Appetites(household: Household, garden: Garden) {
  liked = Crop.all.filter(crop => appetite(household, crop) > 0)
  spacing = if liked.size > 2 { 38 } else { 46 }
  width = if liked.is_empty() { 100 } else { liked.size * spacing + 10 }

  <g transform="translate({-width / 2} 58)">
    <rect class="sign" y="-14" width={width} height="28" rx="14"/>
    if liked.is_empty() { <text class="refusal" x="50" y="5">"No, thanks"</text> }
    for i, crop in liked key i {
      wanted = garden.wanted[crop]
      <g
        class="appetite"
        class.met={wanted == 0}
        transform="translate({i * spacing + spacing / 2 - 1} 0)"
      >
        <g transform="scale(0.56)"><Vegetable crop={crop}/></g>
        <text x="18" y="6">
          if wanted == 0 { "✓" } else { "{wanted}" }
        </text>
      </g>
    }
  </g>
}
