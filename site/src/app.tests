import test_tabs { css, open_tab, role }

with test_tabs

test "an unknown address offers a way back" {
  expect open_tab("/nowhere").is_visible("Go to the clearance desk")
}

test "a saved register that can't be read is reported" {
  tab = open_tab("/programs")
  expect tab.count(css(".alert")) == 0
  tab.store(:unsent, "register", "damaged")
  expect tab.has_text(css(".alert"), "can't be read")
}
