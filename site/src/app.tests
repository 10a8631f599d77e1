import test_tabs
import ./helpers { nearly_done, opened, parade_11 }

with test_tabs

test "the sound stays off once it's turned off" {
  tab = opened(parade_11)
  expect tab.attribute("Sound", "aria-pressed") == "true"
  tab.click("Sound")
  tab.reload()
  expect tab.attribute("Sound", "aria-pressed") == "false"
}

test "nothing that's pressed at random breaks a numbered parade" {
  set_time_limit(120s)
  tab = opened(parade_11, each("duck drop drop drop den finish", "duck rage"))
  tab.run_random_steps(40)
}

test "nothing that's pressed at random breaks a day" {
  set_time_limit(120s)
  tab = opened("/", each(nearly_done, "piano dusk set finish"))
  tab.run_random_steps(40)
}
