// Playing a challenge that has come as a link.
import test_tabs { css, open_tab, role }
import ./rules/challenge { Challenge }
import ./testing/hands { copy_answer, hand_of, is_solved, link_to, move_a_card, request, table_of }
import ./testing/samples { draft_a, upright }
import ./testing/saves { progress_key }

with test_tabs

const no_such = "There's no such challenge, so here's another."

test "a link opens its cards in a fan, with hints from its layout, and a win leaves the 24 alone" {
  set_time_limit(2m)
  fan = table_of(open_tab("/?challenge=1", browser: "another"))
  tab = open_tab(link_to(draft_a()))
  expect tab.title() == "Homemade challenge · Only These Pips"
  expect request(tab) == "Show exactly 3 hearts, 1 club, no diamonds and no spades."
  expect hand_of(tab) == "6 of hearts, ace of clubs, 3 of diamonds, 2 of spades, 4 of spades"
  expect table_of(tab) == fan and not tab.is_visible(role(:group, "Tuck the selected card"))

  tab.click("Hint")
  expect tab.texts(css(".aim")) == ["aim: 3", "aim: 1", "aim: 0", "aim: 0", "aim: 0"]
  copy_answer(tab, Challenge.from_answer(draft_a()) else panic("it isn't fair"))
  expect is_solved(tab) and tab.count(css(".star")) == 0
  tab.click("Dare a friend")
  expect (tab.copied() else "").ends_with(link_to(draft_a()))
  tab.click("Homemade challenge")
  expect tab.is_visible("0 of 24 solved. A star means without a hint.")
  tab.click("Close")
  tab.click("Make your own")
  expect tab.address() == "/?draft"
}

test "a layout other than the maker's wins too" {
  set_time_limit(2m)
  tab = open_tab(link_to(draft_a()))
  other = upright([("3♦", -16.0), ("4♠", -16.0), ("2♠", -16.0), ("6♥", 16.0), ("A♣", -16.0)])
  copy_answer(tab, Challenge.from_answer(other) else panic("it isn't fair"))
  expect is_solved(tab)
}

test "a link that's cut short, changed or unfair opens another challenge, and saves nothing" {
  link = link_to(draft_a())
  tab = open_tab("/?challenge=7")
  tab.click("Hint")
  saved = tab.stored(:local, progress_key)
  tab.visit(
    each(
      link[..link.size - 1],
      link.replace("own-AU", "own-AV"),
      link.replace("own-AU", "own-Au"),
      "/?challenge=own-",
      "/?challenge=own",
      link_to(draft_a(ace: 7.0)),
      link_to(draft_a(six: -54.0)),
      link_to(upright([("A♥", 0.0), ("A♣", 0.0), ("A♦", 0.0), ("A♠", 0.0), ("2♠", 0.0)])),
      link_to(upright([("4♠", 16.0), ("4♠", 16.0), ("3♦", 16.0), ("6♥", -16.0), ("A♣", 16.0)])),
      link_to(upright([("6♥", -16.0), ("A♣", 16.0)])),
    )
  )

  expect tab.is_visible(no_such) and tab.address() == "/?challenge=7"
  expect tab.stored(:local, progress_key) == saved
}

test "a homemade challenge is one of the 50 that are remembered" {
  set_time_limit(2m)
  tab = open_tab(link_to(draft_a()))
  fan = table_of(tab)
  move_a_card(tab)
  tab.click("Hint")
  left = table_of(tab)
  for seed in 1..=50 {
    if seed == 50 {
      tab.visit(link_to(draft_a()))
      expect table_of(tab) == left and left != fan and tab.count(css(".aim")) == 5
    }

    tab.visit("/?challenge=gentle-{seed}")
    move_a_card(tab)
  }

  tab.visit(link_to(draft_a()))
  expect table_of(tab) == fan and tab.count(css(".aim")) == 0
}
