// Steps that the page tests share.
import json
import test_tabs { BrowserTab, css, open_blank_tab, role }
import ./rules/examples { Example }
import ./rules/plan { Plan }

pub fn open_plan(plan: Plan) -> BrowserTab {
  tab = open_blank_tab()
  tab.store(:local, "plan", json.encode(plan))
  tab.visit("/")
  tab
}

pub fn saved_plan(tab: BrowserTab) -> Plan {
  json.try_decode<Plan>(tab.stored(:local, "plan") else "") else panic("no plan is saved")
}

pub fn enter(tab: BrowserTab, field: Str, text: Str) {
  tab.type(role(:field, field), text)
  tab.press("enter")
}

pub fn pick(tab: BrowserTab, picker: Str, part: Str) {
  tab.click(picker)
  tab.click(role(:option, part))
}

pub fn working_day_names(tab: BrowserTab) -> List<Text> {
  tab.texts(css(".day:not(.failing) .day-name")).map(text => text.replace(" works", ""))
}

// Opens "An empty field" on the day after setup, as the menu does.
pub fn open_empty_field() -> BrowserTab {
  tab = open_plan(Example.blank.plan())
  tab.click(css("[data-day='1']"))
  tab
}

// What each toast says, without its button.
pub fn toast_texts(tab: BrowserTab) -> List<Text> {
  tab.texts(css(".toast")).map(text => text.replace(" ×", ""))
}

// The price of the whole kit, as the kit list shows it.
pub fn total_price(tab: BrowserTab) -> Text {
  [price] = tab.texts(css("#kit header b")) else panic("there isn't just one total")
  price
}

pub fn start_from(tab: BrowserTab, example: Str) {
  tab.click("Start from")
  tab.click(example)
}

// Presses "Find the cheapest kit", and returns what the page says about it.
pub fn find_kit(tab: BrowserTab) -> Text {
  tab.click("Find the cheapest kit")
  said = toast_texts(tab).last() else panic("nothing was said")
  tab.click("Dismiss")
  said
}

pub fn enter_slack(tab: BrowserTab, metres: Int) {
  tab.click(role(:tab, "Site"))
  enter(tab, "Slack on each cable", "{metres}")
}

// The kit list's row for a part.
pub fn kit_row(tab: BrowserTab, part: Str) -> Text {
  tab.texts(css("#kit tbody tr")).first_where(row => row.starts_with(part)) else panic("no {part}")
}
