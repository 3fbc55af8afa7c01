import test_tabs { open_tab }

with test_tabs

test "an unknown address leads back to the essays" {
  tab = open_tab("/nowhere")
  tab.click("Go to the essays")
  expect tab.is_visible("Try a sample class")
}
