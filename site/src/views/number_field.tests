import json
import random
import test_tabs { BrowserTab, css, open_tab }
import ../rules/apartment { Area }
import ../rules/clause { Percent }
import ../rules/fixtures { flat }
import ../rules/project { Project }
import ./helpers { cell, enter, open_small, question }

with test_tabs

const percent = "Percent of the price so far"
const target = "Revenue target"

fn field_and_rate(tab: BrowserTab, field: Str) -> List<Text> {
  [tab.value(field)] + tab.texts(css("#rate dt + dd"))
}

test "Ctrl+Z undoes a percentage that was just entered" {
  set_time_limit(120s)
  tab = open_tab("/")
  tab.click("Edit Harbor view")
  enter(tab, percent, "16%")
  expect field_and_rate(tab, percent) == ["16%", "$9,599.35"]
  tab.press("control+z")
  expect field_and_rate(tab, percent) == ["12%", "$9,776.55"] and tab.is_focused(percent)
  tab.reload()
  tab.click("Edit Harbor view")
  expect field_and_rate(tab, percent) == ["12%", "$9,776.55"]
}

test "Undo's and Redo's keys work in the target, but only edit text that's being typed" {
  set_time_limit(120s)
  tab = open_tab("/")
  enter(tab, target, "250m")
  expect field_and_rate(tab, target) == ["$250,000,000", "$9,065.35"]
  tab.press("control+z")
  expect field_and_rate(tab, target) == ["$268,000,000", "$9,776.55"]
  tab.press("control+shift+z")
  expect field_and_rate(tab, target) == ["$250,000,000", "$9,065.35"]
  tab.type(target, "260m")
  tab.press("control+z")
  expect field_and_rate(tab, target)[1] == "$9,065.35" and tab.value(target) != "260m"
}

table Field | label: Str                    | unit: Unit {
  revenue   | "Revenue target"              | :dollars
  premium   | "Percent of the price so far" | :percent
  area      | "Its area in m²"              | :plain
}

fn saved_project(tab: BrowserTab) -> Project {
  json.decode<Project>(tab.stored(:unsent, "project") else panic("it was saved"))
}

// The figure that the prices use.
fn Field.figure(self, project: Project) -> Int {
  match (self, project.rules.clauses[0].effect) {
    (:revenue, _) => project.rules.target
    (:premium, :multiply(hundredths)) => hundredths
    (:premium, _) => panic("Park multiplies")
    (:area, _) => project.tower.apartments[4].features.area
  }
}

type Step =
  | types
  | types_nonsense
  | enters
  | leaves
  | undoes
  | redoes
  | presses_ctrl_y
  | undoes_in_name
  | other_tab_changes

fn take_step(tab: BrowserTab, field: Field, step: Step, fresh: Int) {
  match step {
    :types => tab.type(field.label, field.unit.write(100 + fresh))
    :types_nonsense => tab.type(field.label, "x")
    :enters => tab.press_in(field.label, "enter")
    :leaves => tab.focus("All clauses")
    :undoes => tab.press_in(field.label, "control+z")
    :redoes => tab.press_in(field.label, "control+shift+z")
    :presses_ctrl_y => tab.press_in(field.label, "control+y")

    // The browser has one history of edits for all of a page's fields.
    :undoes_in_name => tab.press_in("Name", "control+z")
    :other_tab_changes => {
      var project = saved_project(tab)
      project.rules.target += 1
      project.rules.clauses[0].effect = :multiply(Percent(700 + fresh))
      project.tower.set_features(4, flat(3, area: Area(700 + fresh)).features)
      tab.store(:unsent, "project", json.encode(project))
    }
  }
}

fn expect_true_figures(field: Field, steps: [Step]) {
  tab = open_small()
  for step in ["Edit Park", cell(301), "Correct its features"] { tab.click(step) }
  var figure = field.figure(saved_project(tab)), is_typing = false
  var (past, future) = (List<Int>(), List<Int>())
  for at, step in steps {
    text = tab.value(field.label)
    take_step(tab, field, step, at)
    match step {
      :types | :types_nonsense => is_typing = true
      :enters | :leaves | :undoes_in_name => {
        if is_typing and field.unit.read(text) is some(entered) and entered != figure {
          past.push(replace(edit figure, entered))
          future.clear()
        }

        is_typing = false
      }
      :undoes => if not is_typing and past.pop() is some(earlier) {
        future.push(replace(edit figure, earlier))
      }
      :redoes => if not is_typing and future.pop() is some(later) {
        past.push(replace(edit figure, later))
      }
      :presses_ctrl_y => {}
      :other_tab_changes => (figure, past, future) = (field.figure(saved_project(tab)), [], [])
    }

    expect field.figure(saved_project(tab)) == figure
    expect is_typing or tab.value(field.label) == field.unit.write(figure)
  }

  tab.close()
}

// A browser is slow to start, so each field gets one long run.
test "unless it's being typed in, a field shows the figure in use, and has Undo's keys" {
  set_time_limit(6m)
  var rng = random.new(1)
  choices = Step.all.list() + [Step.types, :enters, :enters, :undoes, :undoes, :redoes].list()
  for field in Field.all {
    drawn = List.filled_by(200, _ => choices[rng.below(choices.size)])
    expect_true_figures(field, [Step.types, :enters, :undoes_in_name, :undoes].list() + drawn)
  }
}

test "in a field, Undo's keys still ask about a sale, and can take the field itself away" {
  tab = open_small()
  for step in [cell(301), "Sell at $500,000", "Add clause", "Noise discount"] { tab.click(step) }
  enter(tab, percent, "-5")
  for _ in 0..2 { tab.press("control+z") }
  expect tab.count(css(".clause")) == 2
  tab.press("control+shift+z")
  expect tab.count(css(".clause-editor")) == 1
  for _ in 0..2 { tab.press_in(target, "control+z") }
  expect question(tab) == ["Undo this step?", "That drops or changes 1 sale: 301 at $500,000."]
}
