import json
import test_tabs { BrowserTab, open_tab }
import ./drive { Order }
import ./history { Saved }

// Opens the page on mountain 1, with these orders already carried out.
pub fn open_drive(orders: [Order]) -> BrowserTab {
  tab = open_tab("/")
  tab.store(:local, "drive", json.encode(Saved { orders }))
  tab.reload()
  tab
}
