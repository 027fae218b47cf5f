// The page's title, and the commands that apply to the whole project.
import icons { Icon }
import ../work

pub view TopBar() {
  <header class="top">
    <Icon name={icons.building_2}/>
    <h1>"Apartment Price Rule Builder"</h1>
    <p class="project-name">{work.current.name}</p>
    <div class="row end">
      <button
        class="ghost icon"
        aria-label="Undo"
        data-tip="Undo"
        disabled={not work.can_undo}
        on.click={work.undo_change()}
      >
        <Icon name={icons.undo_2}/>
      </button>
      <button
        class="ghost icon"
        aria-label="Redo"
        data-tip="Redo"
        disabled={not work.can_redo}
        on.click={work.redo_change()}
      >
        <Icon name={icons.redo_2}/>
      </button>
    </div>
  </header>
}
