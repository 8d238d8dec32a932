// The page as a whole. Each of its parts has its own tests.
import test_tabs { css, open_tab }
import ./support/tabs { mended_address }

with test_tabs

test "the example in README.md runs as it's shown" {
  tab = open_tab("/")
  for step in ["Unpick this carpet", "Unpick Run away to the city", "Marry the beekeeper"] {
    tab.click(step)
  }

  expect tab.address() == "/?life=aaabbbaacbac&then=aaaab-aacbac"
  expect tab.is_visible("7 of the 8 later rows would have happened anyway")
  expect tab.texts(css("#row-4 .note, #row-5 .note")) == ["Aram for the mare", "a hole"]
  tab.click("Take in the baby")
  expect tab.address() == "/?life=aaabbbaacbac&then=aaaabaaacbac"
  expect tab.is_visible("The carpet is whole")
  tab.click("Put the first choice back")
  expect tab.address() == "/?life=aaabbbaacbac" and tab.is_visible("The first carpet is back")
}

test "nothing that's pressed at random makes the page panic" {
  set_time_limit(120s)
  tab = open_tab(each("/", mended_address))
  tab.set_frame_rate(4)
  tab.run_random_steps(60)
}
