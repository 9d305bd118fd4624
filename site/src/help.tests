// The help, and the shortcuts that it lists.
import test_tabs { BrowserTab, becomes_true, css, wait }
import ./testing/places { left_sleeve }
import ./testing/tabs {
  choices, counts_shown, drag, is_chosen, open_large_table, open_table, status,
  unravel_to_first_stall,
}

with test_tabs

test "the help explains all four, and in a small window it opens at its top and can be closed" {
  set_time_limit(10m)
  tab = open_table()
  tab.resize(640, 360)
  tab.click("Help")
  words = tab.texts(css("dialog strong"))
  expect ["Fill", "Swap", "Match my yarn", "Mirror"].all(name => words.has(name))
  box = tab.bounding_box(css("dialog"))
  expect 0.0 <= box.y and box.y + box.height <= 360.0
  expect tab.bounding_box(css("dialog h2")).y >= box.y
  tab.click("Close")
  expect tab.count(css("dialog")) == 0
}

// ## The shortcuts

test "keys choose a tool and a color, and the help lists them" {
  set_time_limit(10m)
  tab = open_table()
  tab.press("x")
  tab.press("5")
  wait(100ms)
  expect tab.texts(css("footer [aria-pressed=true]")).filter(label => label != "")
    == ["Snip", "1,373 spare"]
  tab.click("Help")
  expect tab.has_text(css("dialog"), "Mend a stall")
}

fn open_and_close(tab: BrowserTab, list: Str) {
  tab.click(list)
  tab.press("escape")
  expect tab.is_focused(list)
}

fn press(tab: BrowserTab, key: Str) {
  tab.press(key)
  wait(100ms)
}

test "the shortcuts work from a list that has been opened and closed, and the knitting is kept" {
  set_time_limit(10m)
  tab = open_large_table()
  unravel_to_first_stall(tab)
  open_and_close(tab, "New design")
  press(tab, "p")
  expect status(tab) == "Paused." and tab.value("New design") == "fox"
  expect counts_shown(tab)[3] == 3396
  press(tab, "s")
  expect is_chosen(tab, "Spool") and tab.value("New design") == "fox"

  open_and_close(tab, "Old sweater")
  press(tab, "x")
  press(tab, "4")
  expect is_chosen(tab, "Snip") and is_chosen(tab, "Paint in gold")
}

test "P unravels straight after a sweater and a design are chosen" {
  set_time_limit(10m)
  tab = open_large_table()
  tab.type("Old sweater", "icelandic")
  tab.type("New design", "sunrise")
  expect tab.is_focused("New design")
  tab.press("p")
  tab.set_frame_rate(4)
  wait(15s)
  expect tab.value("New design") == "sunrise" and counts_shown(tab)[3] > 0
}

// A shortcut in the help, and whether the page shows that it has been done.
data Listed { label: Text, key: Text, is_done: Bool }

// They're in an order in which each has something to do.
fn listed(tab: BrowserTab) -> List<Listed> {
  yarns = Yarn.all.map(color => Listed {
    label: color.label,
    key: "{Int(color) + 1}",
    is_done: is_chosen(tab, "Paint in {color.name}"),
  })

  yarns + [
    Listed { label: "Snip", key: "x", is_done: is_chosen(tab, "Snip") },
    Listed { label: "Spool", key: "s", is_done: is_chosen(tab, "Spool") },
    Listed { label: "Thread", key: "t", is_done: is_chosen(tab, "Thread") },
    Listed { label: "Undo on the chart", key: "ctrl+z", is_done: tab.is_disabled("Undo") },
    Listed { label: "Unravel, or pause", key: "p", is_done: tab.is_visible("Pause") },
    Listed { label: "Mend a stall", key: "m", is_done: counts_shown(tab)[3] > 3396 },
  ]
}

test "these tests know every shortcut in the help" {
  set_time_limit(10m)
  tab = open_table()
  labels = listed(tab).map(shortcut => shortcut.label)
  tab.click("Help")
  expect tab.texts(css(".shortcuts dt")).sorted() == labels.sorted()
}

test "wherever the focus is, every shortcut does what the help says, and chooses from no list" {
  set_time_limit(10m)
  control = each("Old sweater", "New design", "Mirror", "3×")
  tab = open_table()
  tab.set_frame_rate(4)
  tab.click("10×")
  drag(tab, [left_sleeve])
  tab.focus(control)
  for k, shortcut in listed(tab) {
    if shortcut.key == "m" {
      expect becomes_true(30s, () => tab.is_visible("Add a spool"))
    }

    expect not listed(tab)[k].is_done
    tab.press(shortcut.key)
    wait(if shortcut.key == "m" { 3s } else { 500ms })
    expect listed(tab)[k].is_done
    expect choices(tab) == ("fair_isle", "fox") and tab.is_focused(control)
  }
}

// A list takes keys that follow each other as one word, unless it has lost the focus between them.
fn focus_afresh(tab: BrowserTab, list: Str) {
  tab.focus("3×")
  tab.focus(list)
}

test "a shortcut's key chooses from no closed list, even with Shift or when it's held" {
  set_time_limit(10m)
  is_held = each(false, true)
  tab = open_table()
  for shortcut in listed(tab).filter(it => it.key.size == 1) {
    for list in ["Old sweater", "New design"] {
      if is_held {
        tab.key_down(shortcut.key)
        focus_afresh(tab, list)
        tab.key_repeat(shortcut.key)
        tab.key_up(shortcut.key)
      } else {
        focus_afresh(tab, list)
        tab.press("shift+{shortcut.key}")
      }
    }

    wait(100ms)
    expect choices(tab) == ("fair_isle", "fox")
  }
}

test "the arrows choose from a closed list, and a letter from an open one" {
  set_time_limit(10m)
  tab = open_table()
  tab.focus("Old sweater")
  press(tab, "down")
  tab.click("New design")
  press(tab, "s")
  press(tab, "enter")
  expect choices(tab) == ("icelandic", "sunrise") and is_chosen(tab, "Thread")
}
