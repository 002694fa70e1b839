// The vegetables that are on their way.
import ../rules/harvest { Fate }
import ../rules/neighbors { Links, links }
import ../rules/schedule { Showing }
import ../scene/flight { legs_of, pose_at }
import ../scene/vegetables { Gift }
import ../state/game
import ../state/playback
import ../state/screen

pub view Travelers() {
  live all_links = links(game.street)

  <g aria-hidden="true">
    for i, showing in playback.showings key i {
      if showing.start <= playback.beat <= showing.end() {
        <Traveler showing={showing} all_links={@all_links}/>
      }
    }
  </g>
}

table last_word(fate: Fate) -> Str {
  :eaten     => "Yum!"
  :preserved => "Jarred!"
  :composted => "Splat."
}

view Traveler(showing: Showing, all_links: Links) {
  live legs = legs_of(screen.layout, game.street, all_links, showing.trip)
  live pose = pose_at(@legs, showing.trip.bed.crop, playback.clock - F64(showing.start))
  live since_end = playback.clock - F64(showing.end())

  <g class="traveler" transform="translate({@pose.at.pair()})">
    <ellipse class="shadow" cy="8" rx={16.0 * @pose.scale} ry={4.0 * @pose.scale}/>
    <g transform="translate(0 {(-6.0 - @pose.height).to_fixed(1)}) rotate({@pose.tilt.to_fixed(1)})">
      <g class="gift" transform="scale({@pose.scale.to_fixed(2)})">
        <Gift crop={showing.trip.bed.crop} passes={@pose.passes}/>
      </g>
    </g>
    if @since_end >= 0.0 {
      <text
        class="fate-{showing.trip.fate.name}"
        y={-44.0 - 30.0 * @since_end}
        opacity={1.0 - @since_end * @since_end}
      >
        {last_word(showing.trip.fate)}
      </text>
    }
  </g>
}
