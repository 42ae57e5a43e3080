// Saving a call while other desks act, or while the machine fails.
import server/scenarios { check_all_or_nothing, check_concurrent }
import ../main { with_tool }

table Concurrent | arguments: Str {
  report         | "report late"
  call           | "call late North Red"
  rival_call     | "call late North Blue"
  other_call     | "call late East Blue"
  retract        | "retract late West"
}

test "two desks at once act as if one went after the other" (first: Concurrent, second: Concurrent)
    with scenarios {
  with_tool(() => check_concurrent(first.arguments, second.arguments))
}

test "two desks may both find that there's no calls file yet" with scenarios {
  second = each("call night East Blue", "call night North Blue", "report night")
  with_tool(() => check_concurrent("call night North Red", second))
}

test "whatever fails, a call is saved whole or not at all" with scenarios {
  file = each("late", "night")
  with_tool(() => check_all_or_nothing("call {file} North Red", reads: ["report {file}"]))
}

test "whatever fails, a retraction is saved whole or not at all" with scenarios {
  with_tool(() => check_all_or_nothing("retract late West", reads: ["report late"]))
}
