import test_tabs { open_tab }

with test_tabs

test "clicking about at random breaks nothing" {
  set_time_limit(2m)
  open_tab("/").run_random_steps(80)
}
