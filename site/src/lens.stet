// The magnifying glass, which shows one bare spot and puts it into words.
import browser
import ./desk/current
import ./desk/evidence
import ./desk/glass
import ./picture/magnify { magnify }
import ./wording

pub view Lens() {
  live spot = glass.examined

  prints = evidence.look_at(@spot) else return

  <section class="lens" class.hard={current.is_hard} aria-label="Magnifying glass">
    <div class="glass">
      <canvas
        id="glass"
        key={(current.id, @spot)}
        width="400"
        height="400"
        aria-hidden="true"
        on.mount={magnify(element, @spot, evidence.footfalls)}
      ></canvas>
    </div>
    <div aria-live="polite">
      <h2>{wording.place(@spot)}</h2>
      <p class="finding">{wording.finding(prints, @spot)}</p>
      for print in prints.reversed() key print.crossing {
        <p>{wording.describe(print)}</p>
      }
    </div>
  </section>
}
