import test_tabs { css }
import ./page_helpers { add_wave, downloaded, name_it, open_section, start_with, table_rows }

with test_tabs

test "the coded table has each respondent's categories, on the page and in its file" {
  tab = start_with(["id\tjob", "9\tnurse, Nurse", "2\t", "5\tcook / vet", "1\t=1+1", "9\tcook"])
  name_it(tab, "Food")
  name_it(tab, "Health")
  tab.reload()
  open_section(tab, "Coded table")
  expect table_rows(tab) == [
    "9 nurse, Nurse | cook Health Food Coded",
    "2 Blank",
    "5 cook / vet Food vet? Partly coded",
    "1 =1+1 =1+1? Not coded",
  ]
  tab.type(css("input[type=search]"), "health")
  expect table_rows(tab) == ["9 nurse, Nurse | cook Health Food Coded"]
  tab.click("Download table")
  expect downloaded(tab) == [
    "Respondent,Answer,Categories,Status,Food,Health",
    `"9","nurse, Nurse | cook","Health; Food","Coded","1","1"`,
    "2,,,Blank,,",
    "5,cook / vet,Food,Partly coded,1,0",
    `"1","'=1+1","","Not coded","0","0"`,
  ]
}

test "the tables and their files follow the open wave and the steps, and count no tie" {
  tab = start_with(["waiter", "writer", "cook"])
  tab.click("Include writer")
  for category in ["Waiter", "Writer", "Cook"] { name_it(tab, category) }
  add_wave(tab, ["waitor, waiter", "witer", "", "writter"])
  open_section(tab, "Counts")
  expect table_rows(tab) == ["Waiter 1 33.3%", "Writer 1 33.3%", "Cook 0 0.0%"]
  tab.click("Gather near spellings")
  tab.click("Download counts")
  expect downloaded(tab)[1..] == ["Waiter,1,33.3", "Cook,0,0.0", "Writer,0,0.0"]

  open_section(tab, "Coded table")
  expect table_rows(tab)[3] == "4 writter writter? Not coded"
  tab.click("Undo")
  tab.click("Download table")
  expect downloaded(tab).map(line => line.replace("\"", "")) == [
    "Respondent,Answer,Categories,Status,Cook,Waiter,Writer",
    "1,waitor, waiter,Waiter,Coded,0,1,0",
    "2,witer,,Not coded,0,0,0",
    "3,,,Blank,,,",
    "4,writter,Writer,Coded,0,0,1",
  ]
}

test "a category called Status has a heading of its own in the coded table's file alone" {
  tab = start_with(["nurse"])
  name_it(tab, "Status")
  open_section(tab, "Coded table")
  tab.click("Download table")
  expect downloaded(tab)
    == ["Respondent,Answer,Categories,Status,Status (category)", "1,nurse,Status,Coded,1"]
  open_section(tab, "Counts")
  tab.click("Download counts")
  expect downloaded(tab)[1..] == ["Status,1,100.0"]
}
