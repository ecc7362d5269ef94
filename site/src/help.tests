import test_tabs { css }
import ./helpers/tabs { open_game, text }

with test_tabs

test "the help explains handrails and hangers, with a picture that fits a phone" {
  tab = open_game()
  tab.resize(390, 800)
  tab.click("How to play")
  for words in [
    "at most 60 kg",
    "raises that to 100 kg",
    "2 m above the banks",
    "from 3 years old",
  ] {
    expect tab.screen().contains(words)
  }

  expect text(tab, ".help svg text") == "Hanger | Handrail | No rail yet | Not hung yet"
  picture = tab.bounding_box(css(".help svg[role=img]"))
  expect picture.width > 250.0 and picture.x >= 0.0 and picture.x + picture.width <= 390.0
}

test "the help says how to cut a root" {
  tab = open_game()
  tab.click("How to play")
  expect tab.screen()
    .contains("pick a root in the key under “Color by age”, and press “Cut this root”")
}
