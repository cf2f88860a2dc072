import test_tabs { css }
import ./page_helpers { downloaded, name_it, start_with, table_rows }

with test_tabs

test "the coded table has each respondent's categories, on the page and in its file" {
  tab = start_with(["id\tjob", "9\tnurse, Nurse", "2\t", "5\tcook / vet", "1\t=1+1", "9\tcook"])
  name_it(tab, "Food")
  name_it(tab, "Health")
  tab.reload()
  tab.click("Coded table")
  expect table_rows(tab) == [
    "9 nurse, Nurse | cook Health Food Coded",
    "2 Blank",
    "5 cook / vet Food vet? Partly coded",
    "1 =1+1 =1+1? Not coded",
  ]
  tab.type(css("input[type=search]"), "health")
  expect table_rows(tab) == ["9 nurse, Nurse | cook Health Food Coded"]
  tab.click("Download table")
  expect downloaded(tab) == [
    "Respondent,Answer,Categories,Status,Food,Health",
    `"9","nurse, Nurse | cook","Health; Food","Coded","1","1"`,
    "2,,,Blank,,",
    "5,cook / vet,Food,Partly coded,1,0",
    `"1","'=1+1","","Not coded","0","0"`,
  ]
}
