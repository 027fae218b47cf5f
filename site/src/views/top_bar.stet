// The page's title, and the commands that apply to the whole project.
import browser
import icons { Icon }
import ../rules/spreadsheet
import ../work
import ./project_dialog { ProjectDialog }

fn download_price_list() {
  text = spreadsheet.write(work.rules, work.prices.quotes)
  Files.download(File([text], "{work.current.name} price list.csv"))
}

pub view TopBar() {
  var is_project_open = false

  <header class="top">
    <Icon name={icons.building_2}/>
    <hgroup><h1>"Apartment Price Rule Builder"</h1><p>{work.current.name}</p></hgroup>
    <div class="row end">
      <button
        class="ghost icon"
        aria-label="Undo"
        data-tip="Undo"
        disabled={not work.can_undo}
        on.click={work.retrace(:undo)}
      >
        <Icon name={icons.undo_2}/>
      </button>
      <button
        class="ghost icon"
        aria-label="Redo"
        data-tip="Redo"
        disabled={not work.can_redo}
        on.click={work.retrace(:redo)}
      >
        <Icon name={icons.redo_2}/>
      </button>
      <button class="ghost" aria-label="Project" on.click={@is_project_open = true}>
        <Icon name={icons.folder_open}/><span class="wide-only">"Project"</span>
      </button>
      <button aria-label="Download price list" on.click={download_price_list()}>
        <Icon name={icons.download}/><span class="wide-only">"Download price list"</span>
      </button>
    </div>
  </header>
  if work.has_save_failed {
    <p class="alert danger banner" role="alert">
      "This browser couldn't save your changes. Download a backup from Project before you leave."
    </p>
  } else if work.is_saved_work_unreadable {
    <p class="alert warning banner" role="alert">
      "Your saved work couldn't be read, so this is the sample tower or an older copy. If you have a backup, load it from Project."
    </p>
  }
  if @is_project_open { <ProjectDialog on.close={@is_project_open = false}/> }
}
