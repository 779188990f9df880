import json
import test_tabs { BrowserTab, css, open_tab }
import ./drive { Order }
import ./history { Saved }
import ./mountain { MountainNumber }

// Opens the page with these orders already carried out.
pub fn open_drive(orders: [Order], mountain: MountainNumber = 1) -> BrowserTab {
  tab = open_tab("/")
  tab.store(:local, "drive", json.encode(Saved { mountain, orders }))
  tab.reload()
  tab
}

pub fn time_used(tab: BrowserTab) -> Text { tab.texts(css("header .figures dd"))[2] }
