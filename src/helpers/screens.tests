// Using and reading the page in a scene.
import test_tabs { BrowserTab, css, open_blank_tab }
import server/scenarios { checkpoint }
import ./accounts { mailed_code }

// ## Signing in

pub fn join_by_form(tab: BrowserTab, name: Str) {
  tab.click("Create an account")
  tab.type("Email", "{name}@example.com")
  tab.type("Name", name)
  tab.type("Password", "a-password")
  since = checkpoint()
  tab.click("Join")
  tab.type("Code", mailed_code(name, since))
  tab.click("Join")
}

pub fn sign_in_by_form(tab: BrowserTab, name: Str, password: Str) {
  tab.type("Email", "{name}@example.com")
  tab.type("Password", password)
  tab.click("Sign in")
}

pub fn tab_in(zone: Str, name: Str, address: Str) -> BrowserTab {
  tab = open_blank_tab(browser: name)
  tab.set_time_zone(zone)
  tab.visit(address)
  sign_in_by_form(tab, name, "a-password")
  tab
}

// ## A student's problem

pub fn worth(tab: BrowserTab) -> Text { tab.texts(css(".worth")).join("") }

pub fn try_answer(tab: BrowserTab, answer: Str) {
  tab.type("Your answer", answer)
  tab.click("Check answer")
}

pub fn tries(tab: BrowserTab) -> List<Text> { tab.texts(css(".tries")) }

// ## A teacher's report

pub fn named_in(tab: BrowserTab) -> List<Text> {
  named = tab.texts(css(".wronged li"))
  expect tab.is_visible("Right answers that were marked wrong") == not named.is_empty()
  named
}

pub fn entries(names: [Str]) -> List<Text> { names.map(name => "{name} {name}@example.com") }
