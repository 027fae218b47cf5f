// Names the project, backs it up, and replaces it or its tower from a file.
import browser
import icons { Icon }
import json
import unicode
import uploads { DropZone, FileButton }
import widgets/dialog { Dialog }
import widgets/toasts
import ../focus
import ../rules/apartment { Balcony, Layout, Noise, Outlook }
import ../rules/losses
import ../rules/project { Project }
import ../rules/questions { Origin }
import ../rules/sample
import ../rules/spreadsheet { Unreadable }
import ../work

// Far more than the largest project takes.
const max_file_bytes = 5_000_000

// A backup replaces everything. A spreadsheet replaces the tower, has no releases, and keeps the
// rules.
fn project_from(text: Str) -> (Project, Origin) {
  if not text.trim().starts_with("\{") {
    sheet = spreadsheet.read_sheet(text)
    return (Project { ..work.current, tower: sheet.tower, releases: [] }, :csv_file(sheet.ignored))
  }

  backup = json.try_decode<Project>(text)
    else fail Unreadable { reason: "It isn't a backup from this page, or it's damaged." }
  (backup, :backup)
}

fn text_of(file: File) -> Text {
  if Files.size(file) > max_file_bytes { fail Unreadable { reason: "It's too large." } }
  await Files.read_text(file)
    else fail Unreadable { reason: "It isn't text. Save a spreadsheet as CSV UTF-8 first." }
}

fn rename(text: Str) {
  name = unicode.trim(text)
  if not name.is_empty() { work.rename(name) }
}

fn download_backup() {
  Files.download(File([json.encode(work.current)], "{work.current.name} backup.json"))
}

pub view ProjectDialog(on.close) {
  var problem: Text? = none

  fn offer(question: Str, next: Project, origin: Origin) {
    @problem = none
    seen = copy work.current
    if not await dialog.confirm(
      question,
      detail: questions.load_detail(losses.of_load(seen, next), next.tower, origin),
      accept: "Replace",
      is_destructive: true,
    ) {
      return
    }

    if not work.replace_project(seen, next) {
      @problem = "Your work changed while you were being asked, so nothing was replaced. Try again."
      return
    }

    focus.start_over()
    toasts.show("Loaded {next.tower.apartments.size.with_noun("apartment")}.", kind: :success)
    await on.close()
  }

  action open_file(files: List<File>) {
    skip if running

    file = files.first() else return
    name = Files.name(file)
    @problem = none

    // A drop leaves the focus where it was. Moving it enters a typed name now, and not once the
    // question is open, when that would count as a change.
    Window.focus("choose-file")
    await next_draw()
    (next, origin) = project_from(await text_of(file)) catch e {
      @problem = "{name} wasn't loaded. {e.reason}"
      return
    }

    await offer("Replace your work with {name}?", next, origin)
  }

  <Dialog aria-label="Project" on.close={on.close()}>
    <h2>"Project"</h2>
    <div class="stack">
      <label>
        "Tower's name" <input value={work.current.name} maxlength="60" on.change={rename(value)}/>
      </label>
      <DropZone class="empty" on.files={open_file(value)}>
        <p>"Drop a CSV file of your own apartments here, or a backup."</p>
        <FileButton
          id="choose-file"
          accept=".csv,.json"
          multiple={false}
          on.files={open_file(value)}
        >
          "Choose a file"
        </FileButton>
      </DropZone>
      if @problem is some(problem) { <p class="alert danger" role="alert">{problem}</p> }
      <ColumnGuide/>
      <p class="muted">
        "Your work is saved in this browser only. A backup has the tower, the sales, the releases and the rules."
      </p>
    </div>
    <footer>
      <button
        class="ghost"
        on.click={await offer("Replace your work with the sample?", sample.project(), :sample)}
      >
        "Reset to the sample"
      </button>
      <button on.click={download_backup()}><Icon name={icons.download}/>"Download backup"</button>
      <button class="primary" on.click={on.close()}>"Done"</button>
    </footer>
  </Dialog>
}

view ColumnGuide() {
  <p class="muted">
    "A CSV file has a row for each apartment, and these columns. The price list that you download is one, so you can start from that."
  </p>
  <dl class="guide">
    <dt>"Floor, Door, Area"</dt>
    <dd>"Whole numbers, with the area in m²"</dd>
    <dt>"Layout"</dt>
    <dd>{Layout.all.map(it => it.label).join(", ")}</dd>
    <dt>"Outlook"</dt>
    <dd>{Outlook.all.map(it => it.label).join(", ")}</dd>
    <dt>"Balcony"</dt>
    <dd>{Balcony.all.map(it => it.label).join(", ")}</dd>
    <dt>"Noise"</dt>
    <dd>{Noise.all.map(it => it.label).join(", ")}</dd>
    <dt>"Status, Price"</dt>
    <dd>"Optional. Published, Sold or Fixed, with its price"</dd>
  </dl>
}
