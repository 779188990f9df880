import json
import test_tabs { BrowserTab, css, open_tab }
import ./drive { Order }
import ./history { Saved }
import ./mountain { MountainNumber }

pub const drain_button = "Drain the ground ahead"
pub const grout_button = "Grout the ground ahead"

// Opens the page with these orders already carried out.
pub fn open_drive(orders: [Order], mountain: MountainNumber = 1) -> BrowserTab {
  tab = open_tab("/")
  tab.store(:local, "drive", json.encode(Saved { mountain, orders }))
  tab.reload()
  tab
}

fn masthead_figures(tab: BrowserTab) -> List<Text> { tab.texts(css("header .figures dd")) }

// How far the face has got, the site's clock and the time used.
pub fn progress(tab: BrowserTab) -> List<Text> { masthead_figures(tab)[..3] }

pub fn time_used(tab: BrowserTab) -> Text { masthead_figures(tab)[2] }

pub fn par_time(tab: BrowserTab) -> Text { masthead_figures(tab)[3] }

// Chooses this length in the planner, and reads the load that it shows.
pub fn load_for(tab: BrowserTab, length: Int) -> Text {
  tab.click("{length} m")
  tab.texts(css(".bar b"))[0]
}

// The planner's line, which has the recommended round or says why there's none.
pub fn round_line(tab: BrowserTab) -> Text { tab.texts(css(".recommendation p"))[0] }
