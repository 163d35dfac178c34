import icons { Icon }
import ./accusation { Accusation }
import ./courtyard { Courtyard }
import ./desk
import ./lens { Lens }
import ./report { Report }
import ./rules/mystery { sweep_limit }
import ./timetable { Timetable }

view Page() {
  <main class="dark">
    <header>
      <h1>"Who Crossed the Courtyard Last"</h1>
    </header>
    <div class="scene">
      <Sweeps/>
      <Courtyard key={desk.number}/>
    </div>
    <aside class="notebook light" aria-label="Notebook">
      if desk.outcome is some(verdict) {
        <Report verdict={verdict}/>
      } else {
        <Lens/>
        <Timetable/>
        <Accusation/>
      }
    </aside>
  </main>
}

view Sweeps() {
  live left = desk.inquiry.sweeps_left()

  <p class="sweeps">
    <span role="status">"{@left.with_noun("sweep", "sweeps")} left"</span>
    for index in 0..sweep_limit {
      <span class="pip" class.spent={index >= @left}><Icon name={icons.leaf}/></span>
    }
  </p>
}
