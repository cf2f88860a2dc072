test "a name in another case means the category that's there" {
  expect category_named(" bus  DRIVER", ["Bus driver"]) == "Bus driver"
  expect category_named(" taxi  DRIVER", ["Bus driver"]) == "taxi DRIVER"
}
