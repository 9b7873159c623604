import json
import test_tabs { BrowserTab, TabStorageArea, css, open_tab, wait }
import ./collection { Color, Hold }
import ./features { Feature, Question }
import ./gym { Gym }
import ./invented { Piece, invented_gym }
import ./key { Reply }
import ./save { Save }
import ./stock { Stock }

pub fn piece(row: Piece) -> Hold { row.hold() }

pub fn pieces(rows: [Piece]) -> List<Hold> { rows.map(piece) }

pub fn felt(feature: Feature) -> Reply { :answered(:felt(feature)) }

pub fn saw(color: Color) -> Reply { :answered(:saw(color)) }

pub fn stock_of(rows: [Piece]) -> Stock {
  Stock(invented_gym(), invented_gym().holds.filter(hold => rows.any(row => row.name == hold.id)))
}

pub fn save_text(stock: Stock) -> Text { json.encode(Save.of(stock)) }

// What another tab would save for a pile of the invented gym.
pub fn pile_text(rows: [Piece], crated: [Piece] = []) -> Text {
  var stock = stock_of(rows)
  for row in crated { expect stock.crate(row.name, 1) }
  save_text(stock)
}

pub fn open_stock(stock: Stock) -> BrowserTab {
  tab = open_tab("/")
  tab.store(:unsent, "gym", save_text(stock))
  tab.reload()
  tab
}

// These holds of the invented gym are off the wall.
pub fn open_pile(rows: [Piece]) -> BrowserTab { open_stock(stock_of(rows)) }

// The whole gym is off the wall.
pub fn open_whole(gym: Gym) -> BrowserTab { open_stock(Stock(gym, gym.holds)) }

// Only for tests of earlier versions' saves. The first saved in `:local`, the second in `:unsent`.
pub fn open_earlier_pile(rows: [Piece], area: TabStorageArea = :unsent) -> BrowserTab {
  tab = open_tab("/")
  tab.store(area, "ledger", json.fill(`{"stripped":?,"finds":[]}`, rows.map(row => Text(row.name))))
  tab.reload()
  tab
}

pub fn click_each(tab: BrowserTab, labels: [Str]) {
  for label in labels { tab.click(label) }
}

pub fn press_each(tab: BrowserTab, keys: [Str]) {
  for pressed in keys { tab.press(pressed) }
}

pub fn toggle_color_first(tab: BrowserTab) { click_each(tab, ["Wall", "Ask color first", "Sort"]) }

pub fn alert(tab: BrowserTab) -> Text { tab.texts(css(".alert")).join("|") }

// The piles that Wall offers, each with its size.
pub fn piles_offered(tab: BrowserTab) -> List<Text> {
  tab.texts(css("[aria-label='Start a new pile'] button"))
}

pub fn headline(tab: BrowserTab) -> Text { tab.texts(css("h2")).join("|") }

pub fn total(tab: BrowserTab) -> Text { tab.texts(css(".total")).join("|") }

// Reads each question off the screen, and answers it truthfully.
pub fn answer_for(tab: BrowserTab, row: Piece) {
  while Question.all.first_where(it => it.wording == headline(tab)) is some(question) {
    tab.click(row.hold().answer(question).label)
  }
}

pub fn crate(tab: BrowserTab, row: Piece) {
  answer_for(tab, row)
  expect headline(tab) == "It's {row.hold().name}."
  if tab.count(css(".reply")) == 0 { wait(600ms) }  // Any sooner, and it may be too quick.
  tab.click("Yes, crate it")
}

// Works out which hold has been handed over, from how the page says that it feels.
pub fn in_hand(tab: BrowserTab) -> Piece? {
  feel = try tab.texts(css(".feel")).first()
  phrases = feel.split_text(", ").list()
  features = Feature.all.filter(feature => phrases.has(feature.phrase))
  expect features.size == 8
  Piece.all.filter(row => features.all(feature => row.hold().has(feature)))[0]
}

pub fn expect_in_hand(tab: BrowserTab) -> Piece {
  in_hand(tab) else panic("no hold was handed over")
}

// Keys out and crates the practice hold, and returns which it was.
pub fn crate_in_hand(tab: BrowserTab) -> ignorable Piece {
  row = expect_in_hand(tab)
  crate(tab, row)
  row
}
