import test_tabs { css }
import ../testing/pages { chosen, open_example, progress }

with test_tabs

test "a story can be linked and corrected from the keyboard" {
  tab = open_example()
  tab.press("j")
  expect chosen(tab) == ["“doubled”", "Proposed"]
  tab.press("x")
  tab.press("1")
  tab.press("2")
  tab.press("k")
  expect tab.texts(css(".source b")) == ["Millbrook: Filings 2025 to Filings 2026"]
  expect progress(tab)[0] == "3 of 20 settled"

  tab.click("Use the example")
  tab.press("n")
  expect chosen(tab) == ["“3,727”", "Broken"]
  tab.press("x")
  tab.press("3")
  expect chosen(tab) == ["“3,727”", "Broken"]
  tab.press("1")
  expect tab.is_visible("3,787: Holds")
  tab.press("ctrl+z")
  expect chosen(tab) == ["“3,727”", "Broken"]
}

test "the keys do nothing to claims while the story is being edited" {
  tab = open_example()
  tab.press("j")
  tab.click("Edit story")
  tab.press_in("Cancel", "1")
  tab.click("Cancel")
  expect progress(tab)[0] == "0 of 20 settled"
}

test "the shortcuts are listed" {
  tab = open_example()
  tab.press("?")
  expect tab.has_text(css("dialog"), "Next claim that needs you")
}

test "a key that's held down settles one claim" {
  tab = open_example()
  tab.press("j")
  tab.key_down("1")
  tab.key_repeat("1")
  tab.key_up("1")
  expect progress(tab)[0] == "1 of 20 settled"
}
