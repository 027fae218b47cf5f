import json
import test_tabs { BrowserTab, css, open_tab }
import ../rules/apartment { Area }
import ../rules/clause { Percent }
import ../rules/fixtures { flat }
import ../rules/project { Project }
import ./helpers { cell, enter, open_small }

with test_tabs

const percent = "Percent of the price so far"
const target = "Revenue target"

// What a field shows, and the base rate.
fn figures(tab: BrowserTab, field: Str) -> List<Text> {
  [tab.value(field)] + tab.texts(css("#rate dt + dd"))
}

test "Ctrl+Z undoes a percentage that was just entered" {
  set_time_limit(120s)
  tab = open_tab("/")
  tab.click("Edit Harbor view")
  enter(tab, percent, "16%")
  expect figures(tab, percent) == ["16%", "$9,599.35"]
  tab.press("control+z")
  expect figures(tab, percent) == ["12%", "$9,776.55"] and tab.is_focused(percent)
  tab.reload()
  tab.click("Edit Harbor view")
  expect figures(tab, percent) == ["12%", "$9,776.55"]
}

test "Undo's and Redo's keys work in the target, but only edit text that's being typed" {
  set_time_limit(120s)
  tab = open_tab("/")
  enter(tab, target, "250m")
  expect figures(tab, target) == ["$250,000,000", "$9,065.35"]
  tab.press("control+z")
  expect figures(tab, target) == ["$268,000,000", "$9,776.55"]
  tab.press("control+shift+z")
  expect figures(tab, target) == ["$250,000,000", "$9,065.35"]
  tab.type(target, "260m")
  tab.press("control+z")
  expect figures(tab, target)[1] == "$9,065.35" and tab.value(target) != "260m"
}

table Field | label: Str                    | unit: Unit {
  revenue   | "Revenue target"              | :dollars
  premium   | "Percent of the price so far" | :percent
  area      | "Its area in m²"              | :plain
}

fn saved_project(tab: BrowserTab) -> Project {
  json.decode<Project>(tab.stored(:unsent, "project") else panic("it was saved"))
}

// The figure that the prices use.
fn Field.figure(self, project: Project) -> Int {
  match (self, project.rules.clauses[0].effect) {
    (:revenue, _) => project.rules.target
    (:premium, :multiply(hundredths)) => hundredths
    (:premium, _) => panic("Park multiplies")
    (:area, _) => project.tower.apartments[4].features.area
  }
}

type Step =
  | types
  | types_nonsense
  | enters
  | leaves
  | undoes
  | redoes
  | presses_ctrl_y
  | undoes_in_name
  | other_tab_changes

type Steps = List<Step> where it.size <= 10

fn open_fields() -> BrowserTab {
  tab = open_small()
  for step in ["Edit Park", cell(301), "Correct its features"] { tab.click(step) }
  tab
}

fn expect_true_figures(field: Field, steps: [Step]) {
  tab = open_fields()
  tab.focus(field.label)
  var figure = field.figure(saved_project(tab)), is_typing = false
  var (past, future) = (List<Int>(), List<Int>())
  for at, step in steps {
    match step {
      :types => tab.type(field.label, field.unit.write(100 + at))
      :types_nonsense => tab.type(field.label, "x")
      :enters => tab.press_in(field.label, "enter")
      :leaves => tab.focus("All clauses")
      :undoes => tab.press_in(field.label, "control+z")
      :redoes => tab.press_in(field.label, "control+shift+z")
      :presses_ctrl_y => tab.press_in(field.label, "control+y")

      // The browser has one history of edits for all of a page's fields.
      :undoes_in_name => tab.press_in("Name", "control+z")
      :other_tab_changes => {
        var project = saved_project(tab)
        project.rules.target += 1
        project.rules.clauses[0].effect = :multiply(Percent(700 + at))
        project.tower.set_features(4, flat(3, area: Area(70 + at)).features)
        tab.store(:unsent, "project", json.encode(project))
      }
    }

    saved = field.figure(saved_project(tab))
    if step is :other_tab_changes {
      (figure, past, future) = (saved, [], [])
    } else if step is :enters | :leaves | :undoes_in_name and is_typing and saved != figure {
      past.push(figure)
      (figure, future) = (saved, [])
    } else if step is :undoes and not is_typing and past.pop() is some(earlier) {
      future.push(replace(edit figure, earlier))
    } else if step is :redoes and not is_typing and future.pop() is some(later) {
      past.push(replace(edit figure, later))
    }

    if step is :types | :types_nonsense { is_typing = true }
    if step is :enters | :leaves | :undoes_in_name { is_typing = false }
    expect saved == figure
    expect is_typing or tab.value(field.label) == field.unit.write(figure)
  }

  tab.close()
}

test "unless it's being typed in, a field shows the figure in use, and has Undo's keys" (
  field: Field,
  steps: Steps,
) {
  set_time_limit(6m)
  expect_true_figures(field, [Step.types, :enters].list() + steps)
}
