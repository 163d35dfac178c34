import ./courtyard { Courtyard }

view Page() {
  <main>
    <h1>"Who Crossed the Courtyard Last?"</h1>
    <Courtyard/>
  </main>
}
