// Publishes or reopens a range of floors, and lists the releases.
import browser
import icons { Icon }
import locale
import widgets/dialog
import widgets/range_slider { Range }
import widgets/toasts
import ../focus
import ../rules/apartment { Floor, Floors }
import ../rules/money
import ../rules/publishing
import ../rules/questions
import ../rules/release { Release }
import ../rules/spreadsheet
import ../rules/wording
import ../work
import ./floor_slider { FloorSlider }
import ./reopening { ask_to_reopen }

fn ask_to_publish(floors: Floors) {
  seen = copy work.current
  if publishing.refusal(seen, floors) is some(refusal) {
    return toasts.show(questions.publish_refusal(refusal, floors), kind: :warning)
  }

  is_sure = await dialog.confirm(
    questions.publish_title(floors),
    detail: questions.publish_detail(publishing.preview(seen, floors)),
    accept: "Publish",
  )
  if not is_sure { return }
  today = locale.local_date(Clock.now()) else panic("a browser knows its own time zone")
  if not work.publish(seen, floors, today) {
    toasts.show(
      "Your work changed while you were being asked, so nothing was published.",
      kind: :warning,
    )
  }
}

pub view ReleaseList() {
  <div class="detail">
    <p class="muted">
      "Publishing holds the open apartments at the prices showing, until you sell, fix or reopen them."
    </p>
    <FloorForm key={work.tower.top_floor()} top={work.tower.top_floor()}/>
    <h3>"Published so far"</h3>
    if work.releases.is_empty() {
      <p class="muted">"There are no releases."</p>
    } else {
      <ul class="releases">
        for at, release in work.releases key at { <ReleaseRow number={at + 1} release={release}/> }
      </ul>
    }
  </div>
}

view FloorForm(top: Floor) {
  var range = Range { low: 1, high: top }
  live floors = Floors { lowest: Floor(@range.low), highest: Floor(@range.high) }

  <div class="floor-range">
    <output>"On {wording.floor_range(@floors)}"</output>
    <FloorSlider range={edit @range} last={top}/>
    <div class="row">
      <button class="primary" on.click={await ask_to_publish(@floors)}>"Publish…"</button>
      <button on.click={await ask_to_reopen(:floors(@floors))}>"Reopen…"</button>
    </div>
  </div>
}

view ReleaseRow(number: Int, release: Frozen<Release>) {
  live total = release.total()

  fn download() {
    text = spreadsheet.write(release.rules, release.rows())
    Files.download(File([text], "{work.current.name} release {number}.csv"))
  }

  <li>
    <span><strong>"Release {number}"</strong>" "<small>{locale.date(release.date)}</small></span>
    <small>"{release.count().with_noun("apartment")} · {money.dollars(@total)}"</small>
    <div class="row">
      <button
        class="small"
        aria-label="Compare release {number} with today"
        on.click={focus.compare_release(number)}
      >
        "Compare"
      </button>
      <button
        class="ghost icon small"
        aria-label="Download release {number}"
        data-tip="Download"
        on.click={download()}
      >
        <Icon name={icons.download}/>
      </button>
    </div>
  </li>
}
