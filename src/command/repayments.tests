// Which ways of ending a tour leave its cost to be repaid.
import server/scenarios { CommandResult, run_command }
import ../history { Employee }
import ../main { with_files }
import ../samples {
  demo_policy_json, duty, extended, let_go, ordered, policy_json_with, requested, resigns,
  staff_json,
}

test "a requested move home is repayable, and a dismissal or an order cancels a cost"
    with scenarios {
  asked = requested("2025-01-01", "London", 7300)
  staff = [
    Employee {
      name: "Ana",
      events: [requested("2025-01-01", "Wellington", 7300), duty("2025-12-02", "Port Moresby")],
    },
    Employee { name: "Ben", events: [asked, let_go("2025-07-01")] },
    Employee {
      name: "Cal",
      events: [asked, ordered("2025-07-01", "Singapore", 5000), resigns("2025-07-02")],
    },
  ]
  stdout = """
    Employee         Ana
    Standing on      2026-01-01
    Post             Wellington, since 2025-01-01
    Now in           Port Moresby, grade D (temporary duty)
    Must rotate      no limit at home
    May request      C, D (hardship credit 30.00)
    Still repayable  3,650.00
    Home trips       0 left (0 earned, 0 taken), and 60.00 weighted days toward the next

    Employee     Ben
    Standing on  2026-01-01
    Post         none, has left the service
    Home trips   0 left (0 earned, 0 taken), and 181.00 weighted days toward the next

    Employee     Cal
    Standing on  2026-01-01
    Post         none, has left the service
    Home trips   0 left (0 earned, 0 taken), and 182.00 weighted days toward the next

    """
  with_files(demo_policy_json, staff_json(staff), () => {
    expect run_command("standing p s --on 2026-01-01") == CommandResult { stdout }
  })
}

// The regrading makes rotation due on 2025-07-01.
test "an extension on the due day keeps a cost, and one a day later doesn't" with scenarios {
  policy = policy_json_with(`"2025-07-01": "C"`, `"2025-07-01": "D"`)
  asked = requested("2024-01-01", "Jakarta", 7310)
  leaving = resigns("2025-08-01")
  staff = [
    Employee { name: "Prompt", events: [asked, extended("2025-07-01", "2026-07-01"), leaving] },
    Employee { name: "Late", events: [asked, extended("2025-07-02", "2026-07-01"), leaving] },
  ]
  stdout = """
    Employee     Prompt
    Standing on  2026-03-01
    Post         none, has left the service
    Fell due     1,530.00 on leaving Jakarta, 2025-08-01
    Home trips   1 left (1 earned, 0 taken), and 205.75 weighted days toward the next

    Employee     Late
    Standing on  2026-03-01
    Post         none, has left the service
    Home trips   1 left (1 earned, 0 taken), and 205.75 weighted days toward the next

    """
  with_files(policy, staff_json(staff), () => {
    expect run_command("standing p s --on 2026-03-01") == CommandResult { stdout }
  })
}
