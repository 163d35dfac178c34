// How to play, with a specimen of each kind of clue.
import browser
import widgets/dialog
import ./picture/footfalls { Footfall }
import ./picture/magnify { magnify }
import ./picture/plan { middle_of }
import ./rules/cast { Person, once }
import ./rules/mystery { sweep_limit }
import ./rules/yard { Spot }

const patch = Spot { column: 1, row: 1 }

fn specimen(person: Person, angle: F64, has_raindrops: Bool = false) -> Footfall {
  Footfall {
    crossing: once(person),
    at: middle_of(patch),
    angle,
    from: patch,
    to: patch,
    has_raindrops,
  }
}

pub view Help(on.close) {
  <dialog.Dialog class="light" aria-label="How to play" on.close={on.close()}>
    // The focus starts here, or the help would open scrolled to its button.
    <h2 tabindex="-1" autofocus>"How to play"</h2>
    <p>
      "Six people crossed the courtyard last night, once each in an ordinary case. It rained at "
      "midnight, and at dawn the leaves fell. You may sweep {sweep_limit} patches."
    </p>
    <Lesson prints={[specimen(:colonel, 0.8)]}>
      <b>"Follow the shoes. "</b>
      "Each trail bends once or twice between its doors. Point at a print for a line the way it was going."
    </Lesson>
    <Lesson prints={[specimen(:gardener, 1.2), specimen(:painter, -0.35)]}>
      <b>"The print on top came later. "</b>
      "Two people who never met may both have crossed a third trail."
    </Lesson>
    <Lesson prints={[specimen(:groom, 0.3, has_raindrops: true)]}>
      <b>"Raindrops mean before midnight. "</b>
      "A smooth print came after, unless it’s on the covered walk round the edge."
    </Lesson>
    <p>
      "A green tick on a row of your timeline means that it’s in its right place, and that the clues "
      "you’ve found prove it."
    </p>
    <p>
      "There’s a star for naming the last to leave the greenhouse, one if your patches prove it, and "
      "one for the whole timeline. Four well-chosen patches can always settle an ordinary case."
    </p>
    <h3>"Hard cases"</h3>
    <p>
      "Two of the six cross twice: they go to another building, and later return from it. You know "
      "from the start that going comes before returning. Leaving the greenhouse counts on either "
      "crossing, and coming back to it doesn’t."
    </p>
    <Lesson prints={[specimen(:heiress, 2.75)]}>
      <b>"The shoe tells which crossing. "</b>
      "Someone who starts at the greenhouse goes south, southeast or southwest, and returns north, "
      "northeast or northwest. It’s likewise from the other buildings."
    </Lesson>
    <p>
      "You still have {sweep_limit} sweeps, and six well-chosen patches can always settle it all. "
      "The hard cases are in the casebook, behind the case’s number."
    </p>
    <footer><button class="primary" on.click={on.close()}>"To the courtyard"</button></footer>
  </dialog.Dialog>
}

view Lesson(prints: List<Footfall>, children: view()) {
  <div class="lesson">
    <canvas
      width="240"
      height="240"
      aria-hidden="true"
      on.mount={magnify(element, patch, prints)}
    ></canvas>
    <p>children()</p>
  </div>
}
