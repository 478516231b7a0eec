// What the page does with a damaged save or draft. Reading one is tested in play/mending.tests.
import test_tabs { BrowserTab, css, open_blank_tab, open_tab, wait }
import ./rules/campaign
import ./testing/hands { copy_answer, is_solved, move_a_card, open_page, toast_count }
import ./testing/saves { attempt, progress_key, save_of, two_solved }

with test_tabs

const lost_save = "Your saved progress couldn't be read, so it starts afresh."
const lost_part = "Part of your saved progress couldn't be read. The rest has been kept."
const lost_draft = "Your draft couldn't be read, so it starts afresh."

// No page is open meanwhile, so it's the next visit that finds the damage.
fn spoiled(tab: BrowserTab, good: Str, bad: Str) -> BrowserTab {
  address = tab.address()
  (before, some(after)) =
    (tab.stored(:local, progress_key) else "").cut_text(good) else panic("the save has no {good}")
  tab.close()
  open_page(address, save: "{before}{bad}{after}")
}

fn is_told_once(tab: BrowserTab, notice: Str) -> Bool {
  is_told = tab.is_visible(notice) and toast_count(tab) == 1
  tab.reload()
  is_told and toast_count(tab) == 0
}

test "a spoiled record of hints is reported once, shows no hint, and costs the star" {
  set_time_limit(2m)
  first = open_tab("/?challenge=1")
  for button in ["Hint", "Play it afresh"] { first.click(button) }
  tab = spoiled(first, `"hints":"counts"`, `"hints":"countz"`)
  expect tab.count(css(".aim")) == 0
    and is_told_once(tab, lost_part)
    and tab.count(css(".aim")) == 0
  copy_answer(tab, campaign.numbered(1))
  tab.click("Challenge 1")
  expect tab.is_visible("1, solved") and not tab.is_visible("1, solved without a hint")
}

test "a spoiled star is reported once, and another challenge keeps its own" {
  set_time_limit(2m)
  first = open_tab("/?challenge=1")
  copy_answer(first, campaign.numbered(1))
  first.click("Next challenge")
  copy_answer(first, campaign.numbered(2))
  tab = spoiled(first, `"unaided"`, `"unaidez"`)
  expect is_told_once(tab, lost_part)
  tab.click("Challenge 2")
  expect tab.is_visible("1, not solved") and tab.is_visible("2, solved without a hint")
}

test "a solved challenge whose star was spoiled has none, until a move earns it again" {
  set_time_limit(2m)
  first = open_tab("/?challenge=1")
  copy_answer(first, campaign.numbered(1))
  tab = spoiled(first, `"unaided"`, `"unaidez"`)
  expect is_solved(tab) and tab.texts(css(".star")) == ["This challenge has no star."]
  for key in ["1", "left"] { tab.press(key) }
  expect is_solved(tab) and tab.texts(css(".star")) == ["This challenge has its star."]
}

test "a challenge that doesn't exist and a spoiled draft are each reported once" {
  save = save_of(
    [("1", attempt("unused", "unaided")), ("25", attempt("counts", "helped"))],
    last_played: "25",
  )
  tab = open_page("/", save, draft: `"AUAB"`)
  expect tab.address() == "/?challenge=2" and toast_count(tab) == 2
  expect tab.is_visible(lost_part) and tab.is_visible(lost_draft)
  tab.reload()
  expect toast_count(tab) == 0
  tab.click("Challenge 2")
  expect tab.is_visible("1 of 24 solved. A star means without a hint.")
  expect tab.is_visible("1, solved without a hint")
}

test "damage that a page finds while it's open is reported too, and the spoiled text is kept" {
  tab = open_tab("/?challenge=2")
  damaged = two_solved.replace("helped", "helpez")
  tab.store(:local, progress_key, damaged)
  expect is_told_once(tab, lost_part) and tab.stored(:local, "{progress_key}.replaced") == damaged
}

test "an older save's spoiled hints don't show, and its star stays" {
  save = save_of([("1", attempt("picturz", "unaided"))], last_played: "1")
  tab = open_page("/?challenge=1", save)
  expect is_told_once(tab, lost_part) and tab.count(css(".aim")) == 0
  tab.click("Challenge 1")
  expect tab.is_visible("1, solved without a hint")
}

test "a save that's whole, or has lost only cards, gets no notice" {
  save = each(two_solved, two_solved.replace("[]", "7"), save_of([]))
  tab = open_page("/?challenge=1", save)
  expect toast_count(tab) == 0
}

test "a save that can't be read at all is reported once, and its text is kept" {
  (damaged, is_open) = (each(`{"attempts":{"1":{"car`, "[]", ""), each(false, true))
  tab = if is_open { open_tab("/") } else { open_blank_tab() }
  expect not tab.is_visible(lost_save)
  tab.store(:local, progress_key, damaged)
  if not is_open { tab.visit("/") }
  wait(1m)
  expect is_told_once(tab, lost_save)
  expect tab.stored(:local, "{progress_key}.unread") == damaged
}

test "one damaged card in the save costs no star" {
  first = attempt("unused", "unaided")
  second = attempt("counts", "helped", cards: `[{"x":null}]`)
  save = save_of([("1", first), ("2", second)])
  tab = open_page("/?challenge=7", save)
  move_a_card(tab)
  expect tab.stored(:local, "{progress_key}.replaced") == save
  expect not tab.is_visible(lost_save)
  tab.reload()
  tab.click("Challenge 7")
  expect ["1, solved without a hint", "2, solved", "3, not solved"].all(it => tab.is_visible(it))
}

test "a draft that can't be read is reported once" {
  tab = open_page("/?draft", draft: each(`"AUAB`, `"AUAB"`))
  expect tab.count(css(".face")) == 5 and is_told_once(tab, lost_draft)
}
