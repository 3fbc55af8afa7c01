import test_tabs { css, open_tab }
import ./steps { open_sample }

with test_tabs

test "an unknown address leads back to the essays" {
  tab = open_tab("/nowhere")
  tab.click("Go to the essays")
  expect tab.is_visible("Try a sample class")
}

test "every screen fits a phone and a tablet" {
  set_time_limit(120s)
  tab = open_sample()
  tab.resize(each(360, 820), 800)
  for screen in ["Mark", "Bank", "Hand back", "Reteach", "Grades"] {
    tab.click(screen)
    expect not tab.overflows_horizontally(css("html"))
  }
}

test "no screen breaks under random use" {
  set_time_limit(120s)
  tab = open_sample()
  tab.click(each("Mark", "Bank", "Hand back"))
  tab.run_random_steps(40)
}
