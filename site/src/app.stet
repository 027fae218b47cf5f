// Prices a tower's apartments by rules, and finds those that cost less than a worse neighbor.
import icons { Icon }
import ./views/diagram { Diagram }
import ./work

view Page() {
  <div class="app">
    <header class="top">
      <Icon name={icons.building_2}/>
      <h1>"Apartment Price Rule Builder"</h1>
      <p class="project-name">{work.project.name}</p>
    </header>
    <main class="desk">
      <section class="pane middle" aria-label="Tower"><Diagram/></section>
    </main>
  </div>
}
