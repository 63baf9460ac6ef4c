import ./history { Employee }
import ./samples { date, demo_policy, ordered }

fn report_on(on: Text, city: Text, name: Text = "Ana") -> Text {
  employee = Employee { name, events: [ordered("2020-01-01", city)] }
  of_standing(Standing(demo_policy(), employee, date(on)))
}

test "the time left is put in words" {
  expect report_on("2019-12-31", "London").contains("none yet")
  expect report_on("2023-12-31", "London").contains("2024-01-01 (1 day left)")
  expect report_on("2024-01-01", "London").contains("2024-01-01 (today)")
  expect report_on("2024-01-03", "London").contains("2024-01-01 (2 days overdue)")
  expect report_on("2024-01-03", "Wellington").contains("no limit at home")
}

test "a name can't add a line to the report" {
  expect not report_on("2021-01-01", "London", name: "Ana\nFell due").contains("\nFell due")
}
