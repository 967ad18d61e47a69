// Puts saved games in the browser's storage, for the page tests to share.
import test_tabs { BrowserTab, open_tab }

pub const save_key = "guest-room"

// Saves as another tab would. The page may not have heard of it yet.
pub fn save_elsewhere(tab: BrowserTab, save: Str, is_heard: Bool = true) {
  tab.store(:local, save_key, save, is_heard: is_heard)
}

// Loads the page with a save already there.
pub fn open_save(save: Str) -> BrowserTab {
  tab = open_tab("/")
  save_elsewhere(tab, save)
  tab.reload()
  tab
}

// Writes a save without the page's own code, so that it can be an old one or a damaged one.
// `fields` is the JSON for the rest of the game.
pub fn save_by_hand(said: [Str], fields: Str, best_weeks: Str? = none) -> Text {
  statements = said.map(text => {
    [subject, relation, object] = text.words().list() else panic("{text} isn't three words")
    `{"subject":"` + subject + `","relation":"` + relation + `","object":"` + object + `"}`
  })

  game = `"game":{"statements":[` + statements.join(",") + "]," + fields + "}"
  if best_weeks is some(weeks) {
    `{` + game + `,"best_weeks":` + weeks + `}`
  } else {
    `{` + game + `}`
  }
}
