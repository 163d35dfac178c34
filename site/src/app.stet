import icons { Icon }
import ./courtyard { Courtyard }
import ./desk
import ./lens { Lens }
import ./rules/mystery { sweep_limit }
import ./timetable { Timetable }

view Page() {
  <main class="dark">
    <header>
      <h1>"Who Crossed the Courtyard Last"</h1>
    </header>
    <div class="scene">
      <Sweeps/>
      <Courtyard key={desk.number}/>
    </div>
    <aside class="notebook light" aria-label="Notebook">
      <Lens/>
      <Timetable/>
    </aside>
  </main>
}

view Sweeps() {
  live left = desk.inquiry.sweeps_left()

  <p class="sweeps">
    <span role="status">"{@left.with_noun("sweep", "sweeps")} left"</span>
    for index in 0..sweep_limit {
      <span class="pip" class.spent={index >= @left}><Icon name={icons.leaf}/></span>
    }
  </p>
}
