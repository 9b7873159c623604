import test_tabs { BrowserTab, open_tab, wait }
import ./helpers { crate, total }

with test_tabs

fn is_warning(tab: BrowserTab) -> Bool {
  tab.screen().contains("Not saved on this device. “Save a copy” keeps the gym.")
}

test "with storage full, every screen says so until a save succeeds" {
  set_time_limit(120s)
  tab = open_tab("/")
  crate(tab, :kettle)
  expect not is_warning(tab)
  tab.set_storage_full(true)
  crate(tab, :bagel)
  for _ in 0..2 {
    for label in ["Crates", "Paper key", "Wall", "Edit the gym", "Sort"] {
      tab.click(label)
      expect is_warning(tab) and not tab.screen().contains("couldn't be saved")
    }

    wait(2m)
  }

  for label in ["No pile nearby? Hand me a hold", "Crates", "Paper key", "Stop practicing"] {
    tab.click(label)
    expect is_warning(tab)
  }

  tab.set_storage_full(false)
  tab.click("Sort")
  crate(tab, :horn)
  expect not is_warning(tab)
  tab.reload()
  expect total(tab) == "3 found + 49 missing = 52 off the wall"
}
