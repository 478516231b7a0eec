import test_tabs { BrowserTab, css, open_tab, wait }
import ../rules/dealer
import ../testing/hands { copy_answer, is_solved }

with test_tabs

// Presses Undo and then Redo, and says whether each stayed under the pointer.
fn stays_put(tab: BrowserTab) -> Bool {
  tab.hover("Undo")
  top = tab.bounding_box("Undo").y
  ["Undo", "Redo"].all(button => {
    tab.click(button)
    wait(1s)
    tab.bounding_box("Undo").y.is_near(top, 1.0)
  })
}

// On a phone, the win's buttons and the answer are between the mat and the tools.
test "Undo and Redo stay under a finger as a win goes and comes" {
  set_time_limit(2m)
  hints = each(1, 2)
  tab = open_tab("/?challenge=gentle-7")
  for button in ["Hint", "Answer"][..hints] { tab.click(button) }
  copy_answer(tab, dealer.deal(:gentle, 7) else panic("no deal"))
  for (width, height) in [(390, 740), (320, 640), (1280, 800)] {
    tab.resize(width, height)
    expect stays_put(tab) and is_solved(tab)
  }
}

test "Undo and Redo stay under a finger as a draft's tuck buttons go and come" {
  tab = open_tab("/?draft")
  tab.resize(390, 740)
  tab.click("Allow tucks")
  expect stays_put(tab) and tab.count(css(".tucks")) == 1
}
