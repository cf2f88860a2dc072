import test_tabs
import ./page_helpers { queue, start_with }

test "the first screen's examples really do cluster as it shows" with test_tabs {
  tab = start_with(examples.flat_map(example => example.1))
  expect queue(tab) == ["NURSE 4", "bus-driver 3", "office mgr. 2"]
}
