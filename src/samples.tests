// What the tests share.
import time { Date }
import ./calendar { Day }
import ./policy { Policy }

pub const policy_json: Str = embed "../demo/policy.json"

pub fn demo_policy() -> Policy { Policy.from_json(policy_json) }

// The demo's policy, with one piece of its text replaced.
pub fn policy_with(before: Str, after: Str) -> Policy {
  require policy_json.contains(before)

  Policy.from_json(policy_json.replace(before, after))
}

pub fn date(text: Text) -> Date { Date.parse(text) else panic("a test has a bad date") }

pub fn day(text: Text) -> Day { date(text).day_number() }
