// What every page test uses to open the page, play it and read it back. The page's clock starts on
// 1 March 2027, at 9:00 UTC.
import test_tabs { BrowserTab, css, open_blank_tab, open_tab }

// Its line begins DUCKARGDENSUNRIEISEF.
pub const parade_11 = "/?parade=11"

pub const first_of_march = "1 March 2027 · Target: 535"

// This script meets the target of 1 March.
pub const perfect_march =
  "piano dusk west smile shadow lea beget tutors prompt ordinal tea dig bee box"

// This one leaves the last three ants of 1 March.
pub const nearly_done = "piano dusk west smile shadow eagle butter storm pod pot rain tale dig bee"

pub const caught_up = "This parade went on in another tab, so it’s been brought up to date."

// A test has to run every frame of the time that passes, so fewer frames make it quicker.
const frame_rate = 4

pub fn opened(address: Str, script: Str = "") -> BrowserTab {
  tab = open_tab(address)
  tab.set_frame_rate(frame_rate)
  perform(tab, script)
  tab
}

// For a test that sets up the device before it visits the page.
pub fn blank_tab() -> BrowserTab {
  tab = open_blank_tab()
  tab.set_frame_rate(frame_rate)
  tab
}

// A script is the words to send, with "drop", "hint", "back", "finish" and "again" among them.
pub fn perform(tab: BrowserTab, script: Str) {
  for deed in script.words() {
    match deed {
      "drop" => tab.click("Drop a leaf")
      "hint" => tab.click(css("form button", showing: "Hint"))
      "back" => tab.press("<")
      "finish" => for label in ["Finish", "Finish it"] { tab.click(label) }
      "again" => tab.click("Try again")
      else => send(tab, deed)
    }
  }
}

pub fn send(tab: BrowserTab, word: Str) {
  tab.type("Your word", word)
  tab.press("enter")
}

// Returns the points, the run bonus, the leaves that were delivered and dropped, and on a day, the
// ants that are left.
pub fn figures(tab: BrowserTab) -> Text { tab.texts(css("header dd")).join(", ") }

pub fn subtitle(tab: BrowserTab) -> Text { tab.texts(css("hgroup p")).join("") }

pub fn remark(tab: BrowserTab) -> Text { tab.texts(css("#remark")).join("") }

pub fn comparison(tab: BrowserTab) -> Text { tab.texts(css("#comparison")).join("") }

// Visits a numbered parade, to read what was saved of it.
pub fn figures_of(tab: BrowserTab, number: Int) -> Text {
  tab.visit("/?parade={number}")
  figures(tab)
}

// A small letter is a leaf that was dropped.
pub fn track(tab: BrowserTab, name: Str) -> Text {
  tab.texts(css("[aria-label='{name}'] li")).map(text => text.replace(" ", "")).join(" ")
}

pub const every_row = "#parades li button"

// Opens the list of parades, reads it and closes it.
pub fn listed(tab: BrowserTab) -> List<Text> {
  tab.click("Parades")
  rows = tab.texts(css(every_row))
  tab.click("Close")
  rows
}
