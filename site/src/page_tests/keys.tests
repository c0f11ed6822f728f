// The help, the keys that it lists, and when they do nothing.
import test_tabs { BrowserTab, css, open_tab }
import ../commands { Command }
import ../layout { Layout }
import ./helpers { saved_pieces, saved_wall, start_from }

with test_tabs

// ## The help

test "the help lists the keys, and explains points" {
  tab = open_tab("/")
  tab.press("?")
  expect tab.is_visible("Choose the next piece")
  expect tab.has_text(css("dialog"), "Points are Score times Ride")
  tab.click("Close")
  expect not tab.is_visible("Choose the next piece")
}

test "the help explains dropping the marble, and lists its key" {
  tab = open_tab("/")
  tab.press("?")
  expect tab.has_text(css("dialog"), "pour 1 marble and turn on “Drop the marble”")
  expect tab.has_text(css("dialog .shortcuts"), "Drop the marble")
}

test "the help explains taps and pinches, loops, and which entries are never pushed out" {
  tab = open_tab("/")
  tab.press("?")
  expect tab.has_text(css("dialog"), "A tap or a pinch never changes the wall")
  expect tab.has_text(css("dialog"), "only lets them in and out along its straight rim")
  expect tab.has_text(css("dialog"), "The best for each bag and material is never pushed out")
}

test "the help opens at its top, in a window that's too short for it" {
  tab = open_tab("/")
  tab.resize(390, 600)
  tab.press("?")
  expect tab.bounding_box(css("dialog h2")).y > 0
}

// ## The keys

fn press_key_of(tab: BrowserTab, command: Command) {
  tab.press(command.keys.replace("mod", "ctrl").replace("plus", "+"))
}

// All that a key could change. The knob moves with the view.
fn state_of(tab: BrowserTab) -> (Text, Layout?, Text?) {
  knob = if tab.count(css(".knob")) > 0 { tab.attribute(css(".knob"), "style") } else { none }
  (tab.screen(), saved_wall(tab), knob)
}

test "every key that the help lists does something, when it's typed as a person would" {
  set_time_limit(10m)
  command = Command.all[each(0..Command.all.size)]
  tab = open_tab("/")
  tab.click("1")
  for key in ["n", "e", "e", "ctrl+z"] { tab.press(key) }
  tab.press_in("Zoom in", "enter")
  before = state_of(tab)
  press_key_of(tab, command)
  expect state_of(tab) != before
}

test "Backspace leaves the chosen piece alone while the menu of runs is open" {
  tab = open_tab("/")
  for key in ["n", "e"] { tab.press(key) }
  built = saved_pieces(tab)
  tab.click("Runs")
  for key in ["backspace", "f", "s"] { tab.press(key) }
  expect saved_pieces(tab) == built and tab.is_visible("Switchback")

  for key in ["escape", "backspace"] { tab.press(key) }
  expect saved_pieces(tab) == built[1..]
}

type Popup = menu | help | question | scorebook

test "no key edits the wall while a menu or a dialog is open" {
  set_time_limit(10m)
  tab = open_tab("/")
  for key in ["n", "e", "e", "ctrl+z"] { tab.press(key) }
  built = saved_pieces(tab)
  popup = Popup.all[each(0..Popup.all.size)]
  match popup {
    :menu => tab.click("Runs")
    :help => tab.press("?")
    :question => start_from(tab, "Switchback")
    :scorebook => tab.click("Scorebook")
  }

  for command in Command.all {
    press_key_of(tab, command)
    expect saved_pieces(tab) == built and tab.count(css("[role=menu], dialog")) > 0
  }
}
