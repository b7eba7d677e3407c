// Which servers a recall is about. Others haven't had the messages that its ledger calls confirmed.
import system

// The settings WAREHOUSE_URL and NOTICES_URL.
pub data Urls { warehouse: Text, notices: Text }

pub data OtherServers { settings: List<Text> }

pub OtherServers is Shown {
  fn text(self) -> LogLine {
    system.unquoted_line(
      "this recall was updated with another {@settings.join(" and ")}. A rehearsal needs its own "
        + "recall. If the servers have only moved, run `recall update` with --accept-servers"
    )
  }
}

pub fn check_unchanged(saved: Urls?, given: Urls) {
  claim succeeds == (saved is none or saved == given)

  own = saved else return
  var changed = List<Text>()
  if given.warehouse != own.warehouse { changed.push("WAREHOUSE_URL") }
  if given.notices != own.notices { changed.push("NOTICES_URL") }
  if not changed.is_empty() { fail OtherServers { settings: changed } }
}
