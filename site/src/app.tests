// The page as a whole. Each of its parts has its own tests.
import test_tabs { open_tab }
import ./support/tabs { mended_address }

with test_tabs

test "nothing that's pressed at random makes the page panic" {
  set_time_limit(120s)
  tab = open_tab(each("/", mended_address))
  tab.set_frame_rate(4)
  tab.run_random_steps(60)
}
