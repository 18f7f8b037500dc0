// The form in which a teacher writes a problem.
import test_tabs { BrowserTab, css, open_tab }
import server/scenarios { wait }
import ./helpers/accounts { joined, signed_in }
import ./helpers/problems { as_written, buy_hints, pens, published }
import ./helpers/screens { sign_in_by_form }
import ./main { play }
import ./reports

with scenarios

fn add_hint(tab: BrowserTab, number: Int, text: Str, price: Str) {
  tab.click("Add a hint")
  tab.type("Hint {number}", text)
  tab.type("Price of hint {number}", price)
}

fn move_up(tab: BrowserTab, number: Int) {
  tab.press_in(css(".hint-rows > li:nth-child({number}) > button"), "space")
  tab.press("up")
  tab.press("space")
}

fn sign_out(tab: BrowserTab) {
  tab.click("Account menu")
  tab.click("Sign out")
}

fn is_stored(tab: BrowserTab, words: Str) -> Bool {
  tab.stored_keys(:unsent)
    .any(key => tab.stored(:unsent, key) is some(text) and text.contains(words))
}

test "a teacher writes a problem, which is saved once though the reply is lost" with test_tabs {
  play(() => {
    teacher = signed_in("admin")
    tab = teacher.open_tab("/teach/new")
    tab.type("Title", "Frost")
    tab.type("Question", "It was 3°, and fell by 8°. What is it now?")
    tab.type("Answer", "-5")
    tab.type("Points", "50")
    add_hint(tab, 1, "Go past zero.", "30")
    add_hint(tab, 2, "Draw a line.", "5")
    add_hint(tab, 3, "Guess.", "20")
    expect tab.texts(css(".leaves")) == ["Leaves 20 points", "Leaves 15 points", "Leaves 0 points"]
    tab.click("Remove hint 3")
    move_up(tab, 2)
    expect tab.value("Hint 1") == "Draw a line."
    tab.set_network(:lost_reply(1))
    tab.click("Save as a draft")
    wait(45s)

    saved = teacher.send(Server.reports.all())
    expect saved.size == 1 and tab.address() == "/teach/{saved[0].id}"
    sheet = as_written(teacher, saved[0].id).sheet
    expect sheet.title == "Frost" and sheet.answer == -5 and sheet.points == 50
    expect sheet.hints.map(hint => "{hint.price} {hint.text}")
      == ["5 Draw a line.", "30 Go past zero."]
  })
}

test "a mistake is explained, and what was typed lasts through a reload" with test_tabs {
  play(() => {
    teacher = signed_in("admin")
    tab = teacher.open_tab("/teach/{published(teacher, pens())}/edit")
    add_hint(tab, 4, "Ask a friend.", "-5")
    tab.click("Save")
    expect tab.is_visible("Choose a price from 0 to 1,000.")
    wait(5s)
    tab.reload()
    expect tab.value("Hint 4") == "Ask a friend."
  })
}

test "a started problem can be repriced, but keeps its value and its bought hints" with test_tabs {
  play(() => {
    teacher = signed_in("admin")
    id = published(teacher, pens())
    buy_hints(joined("ann"), id, 1)
    tab = teacher.open_tab("/teach/{id}")
    tab.click("Edit")
    expect not tab.is_visible("Remove hint 1") and tab.is_visible("Remove hint 2")
    move_up(tab, 2)
    expect tab.is_visible("Hints that have been bought keep their places.")

    tab.type("Price of hint 1", "15")
    tab.type("Points", "60")
    tab.click("Save")
    expect tab.is_visible("Students have started this problem, so it has to stay worth 100.")
    tab.type("Points", "100")
    tab.click("Save")
    expect tab.address() == "/teach/{id}" and tab.is_visible("Hint 1, 15 points")
  })
}

test "an edit can still be saved if a student buys a hint that it has removed" with test_tabs {
  play(() => {
    teacher = signed_in("admin")
    id = published(teacher, pens())
    tab = teacher.open_tab("/teach/{id}/edit")
    tab.type("Question", "How many pens are in six boxes of seven?")
    tab.click("Remove hint 1")
    buy_hints(joined("ann"), id, 1)
    wait(5s)
    expect not tab.is_visible("Bought")  // Nobody has bought the hint that's now first.

    tab.click("Put bought hints back")
    tab.click("Save")
    sheet = as_written(teacher, id).sheet
    expect sheet.question == "How many pens are in six boxes of seven?"
    expect sheet.hints == pens().hints
  })
}

type Rearrangement = remove(number: Int) | raise(number: Int)

test "whatever is bought during an edit, the right hints are locked, and no typing is lost"
    with test_tabs {
  set_time_limit(5m)
  play(() => {
    teacher = signed_in("admin")
    id = published(teacher, pens())
    tab = teacher.open_tab("/teach/{id}/edit")
    tab.type("Hint 2", "Count in sixes.")
    var typed = pens().hints
    typed[1].text = "Count in sixes."
    match each(Rearrangement.remove(1), :remove(2), :remove(3), :raise(2), :raise(3)) {
      :remove(number) => {
        tab.click("Remove hint {number}")
        _ = typed.remove(number - 1)
      }
      :raise(number) => {
        move_up(tab, number)
        typed.swap(number - 2, number - 1)
      }
    }

    bought = pens().hints[..each(1, 2)]
    buy_hints(joined("ann"), id, bought.size)
    wait(5s)
    for i, hint in typed {
      expect tab.is_visible("Remove hint {i + 1}") == not bought.any(it => it.id == hint.id)
    }

    expected = bought.map(hint => copy (typed.first_where(it => it.id == hint.id) else hint))
      + typed.filter(hint => not bought.any(it => it.id == hint.id))
    if expected != typed { tab.click("Put bought hints back") }
    expect not tab.is_visible("Put bought hints back")
    tab.click("Save")
    expect as_written(teacher, id).sheet.hints == expected
  })
}

test "a teacher's unsaved hints don't stay on a computer that a student uses next" with test_tabs {
  play(() => {
    (id, _) = (published(signed_in("admin"), pens()), joined("ann"))
    editor: Text = each("/teach/new", "/teach/{id}/edit")
    tab = open_tab(editor)
    sign_in_by_form(tab, "admin", "a-password")
    tab.click("Add a hint")
    tab.type("Hint 1", "It's twice 21.")
    wait(5s)
    expect is_stored(tab, "twice 21")

    sign_out(tab)
    tab.click("Erase and sign out")
    sign_in_by_form(tab, "ann", "a-password")

    // A test only sees the signed-in account's storage. What's there now was there for Ann too.
    sign_out(tab)
    sign_in_by_form(tab, "admin", "a-password")
    expect not is_stored(tab, "twice 21")
  })
}

test "signing out asks first, just while there's typing that it would erase" with test_tabs {
  play(() => {
    teacher = signed_in("admin")
    editor: Text = "/teach/{published(teacher, pens())}/edit"
    tab = teacher.open_tab(editor)
    tab.type("Hint 1", "It's twice 21.")
    if each(false, true) { tab.visit("/scores") }
    sign_out(tab)
    tab.click("Stay signed in")
    tab.visit(editor)
    expect tab.value("Hint 1") == "It's twice 21."

    tab.click(each("Save", "Cancel"))
    tab.click("Edit")
    sign_out(tab)
    expect tab.is_visible("Sign in")
  })
}
