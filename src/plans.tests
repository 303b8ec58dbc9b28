import ./helpers/sample_home { home_plan, move, plan_of }
import ./patterns

const kept = Decision { status: :works }

fn replaced_by(text: Str) -> Decision {
  Decision { status: :must_change, new_patterns: [patterns.parse(text)] }
}

test "each listener gets its counts and its decisions" {
  plan = home_plan().with_move(move("home/shed", "office/shed"))
  expect plan.outcomes == [
    Outcome { decisions: [kept], gained_count: 0, lost_count: 0 },
    Outcome { decisions: [replaced_by("+/+/temp")], gained_count: 0, lost_count: 1 },
    Outcome { decisions: [kept, replaced_by("office/desk/#")], gained_count: 1, lost_count: 0 },
  ]
  expect not plan.is_renamed(1) and plan.is_renamed(2)
}

test "moving a branch back leaves every subscription alone" {
  plan = home_plan([move("home", "house"), move("house", "home")])
  expect List.filled_by(3, position => plan.verdict(position)).all(verdict => verdict is :unchanged)
}

test "making moves one at a time gives the same plan as replaying them" {
  steps = [move("home", "site/home"), Move.swap_levels(["site"], 2, 3), move("office", "site")]
  stepped = home_plan().with_move(steps[0]).with_move(steps[1]).with_move(steps[2])
  replayed = home_plan(steps)
  expect stepped.topics.names == replayed.topics.names and stepped.outcomes == replayed.outcomes
  expect stepped.moves == steps and stepped.topics.names[0] == ["site", "home", "lamp", "hall"]
}

test "a collision is refused, even if a later move would part the topics" {
  expect home_plan([move("home/shed", "home/hall"), move("home/hall", "x")]) fails :same_path(
    _, _, _,
  )
}

test "switching following gives the same plan before a move as after it, and can be taken back" {
  step = move("home/shed", "garden/shed")
  followed = home_plan().with_following(true).with_move(step)
  expect followed.outcomes == home_plan([step]).with_following(true).outcomes
  expect followed.outcomes != home_plan([step]).outcomes
  expect followed.with_following(false).outcomes == home_plan([step]).outcomes
}

test "a listener is to be rewritten if one of its subscriptions only follows" {
  plan = plan_of(["a/x"], ["smoke #", "smoke a/smoke"], [move("a", "b")])
  expect plan.verdict(0) is :unchecked and plan.with_following(true).verdict(0) is :to_rewrite
}
