import test_tabs { css, open_blank_tab, wait }
import ../testing/pages { link_example, open_example, open_story, paste_revision }

with test_tabs

test "on a phone nothing is cut off, and the chosen claim isn't hidden by its panel" {
  tab = open_blank_tab()
  tab.resize(390, 800)
  tab.visit("/")
  expect not tab.overflows_horizontally(css("html"))
  tab.click("Try it on an example")
  tab.click("Confirm 11 clear matches")
  tab.click("Use the example")
  tab.click(css("#claim-19"))
  wait(1s)
  expect not tab.overflows_horizontally(css("html"))
  (words, panel) = (tab.bounding_box(css("#claim-19")), tab.bounding_box(css(".panel")))
  expect words.y >= 0.0 and words.y + words.height <= panel.y and panel.y + panel.height <= 801.0
}

test "the example's table fits its pane on a laptop" {
  tab = link_example()
  tab.resize(1280, 800)
  tab.click("Use the example")
  expect not tab.overflows_horizontally(css("#cells"))
}

test "a wide table scrolls sideways to the claim's column" {
  headings = List.filled_by(20, n => "Measure number {n}").join(",")
  tab = open_story(
    "Ash had 7,019.",
    "Town,{headings}\nAsh,{List.filled_by(20, n => "{7000 + n}").join(",")}\nElm,1",
  )
  tab.click(css("#claim-0"))
  wait(1s)
  (cell, pane) = (tab.bounding_box(css(".subject")), tab.bounding_box(css("#cells")))
  expect pane.x <= cell.x and cell.x + cell.width <= pane.x + pane.width
}

test "a short window doesn't hide the corrections" {
  tab = open_story("Ash had about 5,000.", "Town,N\nAsh,5100\nElm,900")
  tab.resize(1000, 640)
  tab.click("Confirm 1 clear match")
  paste_revision(tab, "Town,N\nAsh,6400\nElm,900")
  tab.click("Go through them")
  (offer, footer) =
    (tab.bounding_box("Accept “about 6,000”"), tab.bounding_box(css(".panel > footer")))
  expect offer.y + offer.height <= footer.y and footer.y < tab.bounding_box(css(".sheet")).y
}

test "the masthead's buttons fit a narrow window" {
  tab = open_example()
  for width in [320, 801, 865] {
    tab.resize(width, 800)
    wait(1s)
    expect not tab.overflows_horizontally(css("html"))
  }
}
