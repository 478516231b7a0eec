import random
import test_tabs { BrowserTab, css, open_tab, role }
import ../rules/campaign
import ../rules/dealer
import ../rules/geometry { Point }
import ../testing/hands {
  copy_answer, hold, in_sight, is_solved, lies_at, link_to, move_a_card, open_page, pose_of,
  table_of,
}
import ../testing/samples { draft_a }
import ../testing/saves { attempt, save_of }

with test_tabs

const afresh = "Play it afresh"

fn shows_no_hint(tab: BrowserTab) -> Bool {
  tab.count(css(".aim, .target, .answer")) == 0
    and tab.is_visible("Hint")
    and not tab.is_visible(afresh)
}

fn shows_aims_alone(tab: BrowserTab) -> Bool {
  tab.count(css(".aim")) == tab.count(css(".slot"))
    and tab.count(css(".target, .answer")) == 0
    and tab.is_visible(afresh)
}

fn has_selection(tab: BrowserTab) -> Bool { tab.count(css(".slot [aria-pressed='true']")) > 0 }

fn take_both_hints(tab: BrowserTab) {
  tab.click("Hint")
  tab.click("Answer")
}

test "a double click takes only one hint" {
  tab = open_tab("/")
  tab.double_click("Hint")
  expect tab.count(css(".aim")) == 5 and not tab.is_visible(role(:img, "One answer"))
}

test "Play it afresh is there only while a hint is showing, and never in the draft" {
  tab = open_tab("/?challenge=1")
  expect not tab.is_visible(afresh)
  move_a_card(tab)
  expect not tab.is_visible(afresh)
  tab.click("Hint")
  expect tab.is_visible(afresh)
  tab.click("Challenge 1")
  tab.click("Make your own")
  expect tab.address() == "/?draft" and not tab.is_visible(afresh)
}

test "after Play it afresh the challenge looks new, and Undo brings back the cards but not the hints" {
  tab = open_tab("/?challenge=1")
  (fan, six) = (table_of(tab), pose_of(tab, "6♥"))
  take_both_hints(tab)
  move_a_card(tab, card: 1)
  expect has_selection(tab) and tab.count(css(".target")) == 1 and tab.count(css(".answer")) == 1
  tab.click(afresh)
  expect table_of(tab) == fan and in_sight(tab) == "1 0 0 4" and not has_selection(tab)
  tab.press("1")
  expect shows_no_hint(tab)
  expect tab.texts(css(".coach"))
    == ["Every card has to stay on the mat. To be rid of one, hide it under another."]

  tab.click("Undo")
  expect lies_at(tab, "6♥", six.shifted(Point { y: 10 })) and shows_no_hint(tab)
  tab.visit("/?challenge=2")
  tab.back()
  tab.reload()
  expect lies_at(tab, "6♥", six.shifted(Point { y: 10 })) and shows_no_hint(tab)
  tab.click("Hint")
  expect tab.texts(css(".aim")) == ["aim: 3", "aim: 1", "aim: 0", "aim: 0", "aim: 0"]
  tab.reload()
  expect shows_aims_alone(tab)
  tab.click("Answer")
  expect tab.is_visible(role(:img, "One answer"))
}

test "Play it afresh leaves nothing to undo if the cards are in the fan, even after a reload" {
  tab = open_tab("/?challenge={each("1", "22", "gentle-7")}")
  tab.click("Hint")
  tab.reload()
  tab.click(afresh)
  expect tab.is_disabled("Undo")
  tab.reload()
  expect shows_no_hint(tab)
}

test "another tab follows Play it afresh, and its moves don't bring the hints back" {
  (one, two) = (open_tab("/?challenge=3"), open_tab("/?challenge=3"))
  one.click("Hint")
  one.press("2")
  expect [one, two].all(shows_aims_alone)
  two.click(afresh)
  expect [one, two].all(shows_no_hint) and not has_selection(one)
  move_a_card(one)
  expect has_selection(one)
  for tab in [one, two] { tab.reload() }
  expect [one, two].all(shows_no_hint)
}

test "Play it afresh puts back a card that's held in another tab" {
  (one, two) = (open_tab("/?challenge=1"), open_tab("/?challenge=1"))
  fan = table_of(one)
  two.click("Hint")
  hold(one, Point { x: 50 }, Point { x: 30 })
  two.click(afresh)
  one.pointer_up()
  expect [one, two].all(tab => table_of(tab) == fan and shows_no_hint(tab))
}

test "a solved deal goes back to its fan, and other challenges and the draft are left alone" {
  set_time_limit(2m)
  tab = open_tab("/?challenge=2")
  tab.click("Hint")
  move_a_card(tab)
  second = table_of(tab)
  tab.visit("/?draft")
  move_a_card(tab)
  draft = table_of(tab)

  tab.visit("/?challenge=gentle-7")
  fan = table_of(tab)
  take_both_hints(tab)
  copy_answer(tab, dealer.deal(:gentle, 7) else panic("no deal"))
  expect is_solved(tab)
  tab.click(afresh)
  expect table_of(tab) == fan and in_sight(tab) == "1 0 1 6"
  expect not is_solved(tab) and shows_no_hint(tab) and tab.is_focused("Hint")

  tab.visit("/?challenge=2")
  expect table_of(tab) == second and shows_aims_alone(tab)
  tab.visit("/?draft")
  expect table_of(tab) == draft
}

test "Start over leaves the hints, and the keys alone put them away and go on to Hint" {
  tab = open_tab("/?challenge=22")
  fan = table_of(tab)
  tab.press_in("Hint", "enter")
  move_a_card(tab)
  moved = table_of(tab)
  tab.press_in("Start over", "enter")
  expect shows_aims_alone(tab) and table_of(tab) == fan
  tab.press_in("Answer", "tab")
  expect tab.is_focused(afresh)
  tab.press(each("enter", "space"))
  expect shows_no_hint(tab) and table_of(tab) == fan and tab.is_focused("Hint")
  tab.press("ctrl+z")
  expect table_of(tab) == moved and shows_no_hint(tab)
}

test "holding Enter on Play it afresh doesn't go on to ask for a hint" {
  tab = open_tab("/?challenge=1")
  tab.click("Hint")
  tab.focus(afresh)
  tab.key_down("enter")
  tab.key_repeat("enter")
  tab.key_up("enter")
  expect shows_no_hint(tab)
  tab.press("enter")
  expect shows_aims_alone(tab)
}

// A phone's page gets shorter as the button goes, which can bring Hint under the pointer.
test "a double click on Play it afresh doesn't go on to ask for a hint" {
  tab = open_tab("/?challenge=1")
  tab.resize(320, 640)
  tab.click("Hint")
  tab.scroll_by(css(".tools"), 0, 900)
  pressed = tab.bounding_box(afresh)
  tab.point_at(afresh, pressed.width - 30.0, 10)
  tab.double_click(afresh)
  expect shows_no_hint(tab) and tab.bounding_box("Hint").overlaps(pressed)
}

test "the buttons fit a phone, and a homemade challenge's link doesn't bring the hints back" {
  link = link_to(draft_a())
  tab = open_page(link, has_touch_screen: true, window: (320, 640))
  for button in ["Hint", "Answer", afresh] {
    box = tab.bounding_box(button)
    expect box.x >= 0.0 and box.x + box.width <= 320.0 and not tab.overflows_horizontally(button)
    tab.tap(button)
    expect not tab.overflows_horizontally(css("html"))
    expect tab.is_visible(role(:img, "One answer")) == (button == "Answer")
  }

  expect shows_no_hint(tab)
  tab.visit(link)
  expect shows_no_hint(tab)
}

test "a hint that's been put away still costs the star" {
  set_time_limit(2m)
  tab = open_tab("/?challenge=1")
  tab.click("Hint")
  tab.click(afresh)
  tab.reload()
  copy_answer(tab, campaign.numbered(1))
  expect tab.texts(css(".star")) == ["No star, since you took a hint."]
  expect shows_no_hint(tab)
}

test "an older save shows its hints until they're put away, and keeps its star or tick" {
  (medal, label) = each(("unaided", "1, solved without a hint"), ("helped", "1, solved"))
  save = save_of([("1", attempt("picture", medal))], last_played: "1")
  tab = open_page("/?challenge=1", save)
  expect tab.is_visible(role(:img, "One answer")) and tab.count(css(".aim")) == 5
  tab.click(afresh)
  tab.reload()
  expect shows_no_hint(tab)
  tab.click("Challenge 1")
  expect tab.is_visible(label)
}

test "hints that were put away while storage was full stay away, whichever tab saves next" {
  (one, two) = (open_tab("/?challenge=1"), open_tab("/?challenge=7"))
  one.click("Hint")
  one.set_storage_full(true)
  one.click(afresh)
  one.set_storage_full(false)
  if each(false, true) {
    move_a_card(two)
  } else {
    move_a_card(one)
    one.reload()
  }

  expect shows_no_hint(one)
}

test "How to play mentions Play it afresh" {
  tab = open_tab("/")
  tab.click("How to play")
  expect tab.has_text(role(:dialog), "Play it afresh puts the hints away")
}

// The model counts the hints that have been asked for in each puzzle since it was last played
// afresh.
test "every tab shows just the hints that were asked for since Play it afresh, in whichever tab" {
  set_time_limit(2m)
  var rng = random.new(each(0..6)), asked = Map<Text, Int>()
  tabs = [open_tab("/?challenge=1"), open_tab("/?challenge=1")]
  for _ in 0..40 {
    tab = tabs[rng.below(2)]
    edit count = asked.get_or_insert(tab.address(), 0)
    match rng.below(8) {
      0 => tab.visit(if rng.chance(0.5) { "/?challenge=1" } else { "/?challenge=gentle-1" })
      1 => tab.reload()
      2 | 3 if count < 2 => {
        tab.click(if count == 0 { "Hint" } else { "Answer" })
        count += 1
      }
      4 | 5 if count > 0 => {
        tab.click(afresh)
        count = 0
      }
      6 => tab.press("ctrl+z")
      else => move_a_card(tab)
    }

    for seen in tabs {
      expect match asked.get(seen.address()) else 0 {
        0 => shows_no_hint(seen)
        1 => shows_aims_alone(seen)
        else => seen.is_visible(role(:img, "One answer")) and seen.is_visible(afresh)
      }
    }
  }
}
