// Naming the last person to leave the greenhouse.
import widgets/dialog
import ./desk/current
import ./desk/deeds
import ./desk/evidence
import ./shoe { Shoe }
import ./wording

pub view Accusation() {
  var is_asking = false

  <button class="primary" on.click={@is_asking = true}>
    "Name the last to leave the greenhouse"
  </button>
  if @is_asking { <Lineup on.close={@is_asking = false}/> }
}

view Lineup(on.close) {
  live favorite =
    current.inquiry.timeline.last_of(evidence.suspects)?.person else panic("somebody left")
  var chosen = @favorite

  <dialog.Dialog aria-label="Name the last to leave" on.close={on.close()}>
    <form on.submit={deeds.accuse(@chosen)}>
      <h2>"Who left the greenhouse last?"</h2>
      <div class="lineup">
        for person in evidence.suspects.map(it => it.person) {
          <label>
            <input
              type="radio"
              name="suspect"
              aria-label={person.full_name}
              checked={person == @chosen}
              on.change={@chosen = person}
            />
            <Shoe person={person}/>
            <b>{person.full_name}</b>
            if person == @favorite { <small>"latest on your timeline"</small> }
          </label>
        }
      </div>
      if evidence.clash_with(current.inquiry.timeline) is some(clue) {
        <p class="doubt">{wording.doubt(clue)}</p>
      }
      <p>"This closes the case, and your timeline is judged as it stands."</p>
      <footer>
        // The focus starts here, so that a second press of Enter can't close the case.
        <button type="button" autofocus on.click={on.close()}>"Keep looking"</button>
        <button class="primary">"Name {@chosen.full_name}"</button>
      </footer>
    </form>
  </dialog.Dialog>
}
