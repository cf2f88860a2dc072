test "a heading that would repeat one of the first four is lengthened until it's unlike all" {
  expect coded_headings(["ANSWER", "categories", "Nurse", "Respondent", "Respondents"])[4..] == [
    "ANSWER (category)",
    "categories (category)",
    "Nurse",
    "Respondent (category)",
    "Respondents",
  ]
  expect coded_headings(["Status", "status (Category)", "STATUS"])[4..] == [
    "Status (category) (category)",
    "status (Category)",
    "STATUS (category) (category) (category)",
  ]
}
