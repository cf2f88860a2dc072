// What the page shows when jobs differ in a + or a #.
import test_tabs { css }
import ./helpers { times }
import ./page_helpers { add_wave, counts, coverage_key, queue, start_coded, start_with }

with test_tabs

test "jobs that differ in a + or a # are different clusters" {
  tab = start_with(times(9, "C# developer") + times(7, "C++ developer") + times(5, "C developer"))
  expect queue(tab) == ["C# developer 9", "C++ developer 7", "C developer 5"]
}

test "a job with a # is matched however it's typed, but not to one with a +" {
  tab = start_coded([("C# developer", "C#")])
  add_wave(tab, ["c# Developer!", "Developer (C#)", "C# develper", "C++ developer"])
  expect coverage_key(tab) == "0 by hand, 3 automatic, 0 tied, 1 to name"
  expect queue(tab) == ["C++ developer 1"]
  expect counts(tab) == ["C# 3 75.0%"]
}

test "a + or a # that ends no word is still dropped" {
  tab = start_with(["nurse+teacher", "nurse + teacher", "#nurse teacher"])
  expect queue(tab) == ["nurse+teacher 3"] and tab.texts(css(".groups .count")) == ["3"]
}
