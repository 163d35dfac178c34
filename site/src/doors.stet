// The names on the buildings and their doors. They're text over the canvas, so that on a phone they
// can be larger than the picture's walls.
import ./desk/evidence
import ./desk/playback
import ./picture/plan { door_of, sign_spot }
import ./picture/soles { color_of }
import ./rules/cast { Crossing }
import ./rules/yard { Building, Spot }
import ./wording

// A screen reader has the same from the doorsteps and the glass.
pub view Doors() {
  <div class="doors" aria-hidden="true" class.dim={playback.playing is not none}>
    <div class="sign on-glass">"Greenhouse"</div>
    for building in [Building.stables, :house, :kitchen] { <Sign building={building}/> }
    for route in evidence.routes key route.crossing {
      <Door crossing={route.crossing} doorstep={route.start} way="out"/>
      <Door crossing={route.crossing} doorstep={route.end} way="in"/>
    }
  </div>
}

view Sign(building: Building) {
  live doorsteps = evidence.routes.flat_map(route => [route.start, route.end])
  live at = door_of(building, sign_spot(building, @doorsteps)).in_percent()

  <div class="sign on-roof {building.name}" style.left="{@at.x}%" style.top="{@at.y}%">
    <b>{building.title}</b>
  </div>
}

view Door(crossing: Crossing, doorstep: Spot, way: Str) {
  live building = doorstep.building() else panic("a door is on a wall")
  live at = door_of(@building, doorstep).in_percent()

  <div
    class="door {@building.name}"
    style.left="{@at.x}%"
    style.top="{@at.y}%"
    style.background-color={color_of(crossing.person)}
  >
    <b>"{crossing.person.surname} "</b>
    <span>{way}</span>
    if wording.leg_word(crossing.leg) is some(word) { <i class={crossing.leg.name}>" {word}"</i> }
  </div>
}
