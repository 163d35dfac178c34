// The names on the doors. They're text over the canvas, so that on a phone they can be larger than
// the picture's walls.
import ./desk
import ./picture/plan { door_of }
import ./picture/soles { color_of }
import ./rules/cast { Person }
import ./rules/yard { Spot }

// A screen reader has the same from the doorsteps and the glass.
pub view Doors() {
  <div class="doors" aria-hidden="true" class.dim={desk.playing is not none}>
    <div class="sign">"Greenhouse"</div>
    for route in desk.routes key route.person {
      <Door person={route.person} doorstep={route.start} way="out"/>
      <Door person={route.person} doorstep={route.end} way="in"/>
    }
  </div>
}

view Door(person: Person, doorstep: Spot, way: Str) {
  live building = doorstep.building() else panic("a door is on a wall")
  live at = door_of(@building, doorstep)

  <div
    class="door {@building.name}"
    style.left="{100.0 * @at.x / plan.width}%"
    style.top="{100.0 * @at.y / plan.height}%"
    style.background-color={color_of(person)}
  >
    <b>"{person.surname} "</b>
    <span>{way}</span>
  </div>
}
