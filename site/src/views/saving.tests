// The work that's saved in the browser, through a crash, a second tab, damage or an upgrade.
import json
import test_tabs { BrowserTab, open_tab, role }
import ./helpers { cell, enter, open_small, small_project }

with test_tabs

test "a tab that hasn't heard of a sale can't take it back, or sell the apartment again" {
  for step in ["Undo", "Apply Park", "Sell at $500,000", "Fix at $500,000"] {
    tab = open_small()
    enter(tab, "Revenue target", "4,130,100")
    tab.click(cell(301))

    var sold = small_project()
    expect sold.tower.change_price(4, :sell(777_000))
    tab.store(:unsent, "project", json.encode(sold), is_heard: false)
    expect tab.is_visible("301, $500,000, Open")
    tab.click(step)
    expect tab.is_visible("301, $777,000, Sold")
    tab.reload()
    expect tab.is_visible("301, $777,000, Sold")
    tab.close()
  }
}

// A test can't kill its browser, so this does what that does, and puts `:local` back as it was.
test "a sale outlasts a crash" {
  tab = open_small()
  on_disk = tab.stored(:local, "project")
  tab.click(cell(301))
  tab.click("Sell at $500,000")
  tab.store(:local, "project", on_disk, is_heard: false)
  tab.reload()
  expect tab.attribute(cell(301), "aria-label") == "301, $500,000, Sold"
}

test "a change that can't be saved is reported" {
  tab = open_small()
  tab.set_storage_full(true)
  enter(tab, "Revenue target", "4,494,000")
  expect tab.has_text(role(:alert), "couldn't save")
  tab.click("Apply Lucky two")
  expect tab.value("Revenue target") == "$4,494,000" and not tab.is_checked("Apply Lucky two")
}

test "saved work that can't be read isn't passed off as the sample" {
  tab = open_tab("/")
  tab.store(:unsent, "project", "damaged")
  tab.reload()
  expect tab.has_text(role(:alert), "couldn't be read")
}

fn open_older(saved: Str) -> BrowserTab {
  tab = open_tab("/")
  tab.store(:local, "project", saved)
  tab.reload()
  tab
}

test "work that an earlier version saved is opened, and keeps its sales through a change" {
  tab = open_older(json.encode(small_project()))
  expect tab.is_visible("101, $450,000, Sold")
  enter(tab, "Revenue target", "5m")
  tab.reload()
  expect tab.is_visible("101, $450,000, Sold") and tab.value("Revenue target") == "$5,000,000"
}

test "damaged work from an earlier version is reported until there's new work, and left alone" {
  tab = open_older("damaged")
  expect tab.has_text(role(:alert), "couldn't be read")
  enter(tab, "Revenue target", "300m")
  expect tab.count(role(:alert)) == 0 and tab.stored(:local, "project") == "damaged"
}
