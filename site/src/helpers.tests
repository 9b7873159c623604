import json
import test_tabs { BrowserTab, css, open_tab }
import ./collection { Hold }
import ./features { Feature, Question }
import ./ledger { Ledger }

pub fn open_pile(holds: [Hold]) -> BrowserTab {
  tab = open_tab("/")
  tab.store(:unsent, "ledger", json.encode(Ledger(holds)))
  tab.reload()
  tab
}

pub fn headline(tab: BrowserTab) -> Text { tab.texts(css("h2")).join("|") }

pub fn total(tab: BrowserTab) -> Text { tab.texts(css(".total")).join("|") }

// Reads each question off the screen, and answers it truthfully.
pub fn answer_for(tab: BrowserTab, hold: Hold) {
  while Question.all.first_where(it => it.wording == headline(tab)) is some(question) {
    tab.click(hold.answer(question).label)
  }
}

pub fn crate(tab: BrowserTab, hold: Hold) {
  answer_for(tab, hold)
  expect headline(tab) == "It's {hold.title()}."
  tab.click("Yes, crate it")
}

// Works out which hold has been handed over, from how the page says that it feels.
pub fn in_hand(tab: BrowserTab) -> Hold? {
  feel = try tab.texts(css(".feel")).first()
  phrases = feel.split_text(", ").list()
  felt = Feature.all.filter(feature => phrases.has(feature.phrase))
  expect felt.size == 8
  Hold.all.filter(hold => felt.all(feature => hold.has(feature)))[0]
}
