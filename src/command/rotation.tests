// When someone must rotate, and which grades they may request.
import server/scenarios { CommandResult, run_command }
import ../history { Employee }
import ../main { with_files }
import ../samples { demo_policy_json, ordered, policy_json_with, staff_json }

test "a grade opens at exactly its credit, and a tour ends with a short month" with scenarios {
  sent = ordered("2020-09-23", "Port Moresby")
  staff = [
    Employee { name: "Exactly", events: [sent, ordered("2021-06-09", "Wellington")] },
    Employee { name: "A day short", events: [sent, ordered("2021-06-08", "Wellington")] },
    Employee { name: "Month end", events: [ordered("2024-08-31", "Port Moresby")] },
  ]
  stdout = """
    Employee         Exactly
    Standing on      2026-03-01
    Post             Wellington, since 2021-06-09
    Now in           Wellington, grade A (at post)
    Must rotate      no limit at home
    May request      B, C, D (hardship credit 100.00)
    Still repayable  0.00
    Home trips       0 left (0 earned, 0 taken), and 518.00 weighted days toward the next

    Employee         A day short
    Standing on      2026-03-01
    Post             Wellington, since 2021-06-08
    Now in           Wellington, grade A (at post)
    Must rotate      no limit at home
    May request      C, D (hardship credit 99.00)
    Still repayable  0.00
    Home trips       0 left (0 earned, 0 taken), and 516.00 weighted days toward the next

    Employee         Month end
    Standing on      2026-03-01
    Post             Port Moresby, since 2024-08-31
    Now in           Port Moresby, grade D (at post)
    Must rotate      2026-02-28 (1 day overdue)
    May request      A, B, C, D (hardship credit 547.00)
    Still repayable  0.00
    Home trips       2 left (2 earned, 0 taken), and 14.00 weighted days toward the next

    """
  with_files(demo_policy_json, staff_json(staff), () => {
    expect run_command("standing p s --on 2026-03-01") == CommandResult { stdout }
  })
}

test "a week's regrading ends just the tours that reach its limit that week" with scenarios {
  policy = policy_json_with(
    `"London": { "2015-01-01": "A"`,
    `"London": { "2015-01-01": "A", "2025-08-01": "D", "2025-08-08": "A"`,
  )
  staff = [
    Employee { name: "Ana", events: [ordered("2024-01-01", "London")] },
    Employee { name: "Ben", events: [ordered("2024-02-08", "London")] },
  ]
  stdout = """
    Employee         Ana
    Standing on      2026-03-01
    Post             London, since 2024-01-01
    Now in           London, grade A (at post)
    Must rotate      2025-08-01 (212 days overdue)
    May request      C, D (hardship credit 7.00)
    Still repayable  0.00
    Home trips       1 left (1 earned, 0 taken), and 257.00 weighted days toward the next

    Employee         Ben
    Standing on      2026-03-01
    Post             London, since 2024-02-08
    Now in           London, grade A (at post)
    Must rotate      2028-02-08 (709 days left)
    May request      C, D (hardship credit 7.00)
    Still repayable  0.00
    Home trips       1 left (1 earned, 0 taken), and 219.00 weighted days toward the next

    """
  with_files(policy, staff_json(staff), () => {
    expect run_command("standing p s --on 2026-03-01") == CommandResult { stdout }
  })
}
