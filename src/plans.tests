import ./helpers/sample_home { home_plan, move, plan_of }
import ./patterns

const kept = Decision { status: :works }

fn replaced_by(text: Str) -> Decision {
  Decision { status: :must_change, new_patterns: [patterns.parse(text)] }
}

test "each listener gets its counts and its decisions" {
  plan = home_plan().with_move(move("home/shed", "office/shed"))
  expect plan.outcomes == [
    Outcome { decisions: [kept], gained_count: 0, lost_count: 0 },
    Outcome { decisions: [replaced_by("+/+/temp")], gained_count: 0, lost_count: 1 },
    Outcome { decisions: [kept, replaced_by("office/desk/#")], gained_count: 1, lost_count: 0 },
  ]
  expect not plan.is_renamed(1) and plan.is_renamed(2)
}

test "moving a branch back leaves every subscription alone" {
  plan = home_plan([move("home", "house"), move("house", "home")])
  expect List.filled_by(3, position => plan.verdict(position)).all(verdict => verdict is :unchanged)
}

test "making moves one at a time gives the same plan as replaying them" {
  steps = [move("home", "site/home"), Move.swap_levels(["site"], 2, 3), move("office", "site")]
  stepped = home_plan().with_move(steps[0]).with_move(steps[1]).with_move(steps[2])
  replayed = home_plan(steps)
  expect stepped.topics.names == replayed.topics.names and stepped.outcomes == replayed.outcomes
  expect stepped.moves == steps and stepped.topics.names[0] == ["site", "home", "lamp", "hall"]
}

test "a collision is refused, even if a later move would part the topics" {
  expect home_plan([move("home/shed", "home/hall"), move("home/hall", "x")]) fails :same_path(
    _, _, _,
  )
}

test "switching following gives the same plan before a move as after it, and can be taken back" {
  step = move("home/shed", "garden/shed")
  followed = home_plan().with_following(true).with_move(step)
  expect followed.outcomes == home_plan([step]).with_following(true).outcomes
  expect followed.outcomes != home_plan([step]).outcomes
  expect followed.with_following(false).outcomes == home_plan([step]).outcomes
}

test "a listener is to be rewritten if one of its subscriptions only follows" {
  plan = plan_of(["a/x"], ["smoke #", "smoke a/smoke"], [move("a", "b")])
  expect plan.verdict(0) is :unchecked and plan.with_following(true).verdict(0) is :to_rewrite
}

// Returns the patterns that each listener will have, with following off.
fn patterns_of(known: [Text], subscribed: [Text], steps: [Move]) -> List<Text> {
  plan = plan_of(known, subscribed, steps)
  expect plan.outcomes.all(outcome => outcome.flagged_count() == 0)
  List.filled_by(plan.outcomes.size, position => {
    plan.patterns_after(position).map(pattern => pattern.spell()).join(" ")
  })
}

test "a rename keeps a wildcard that stands for just one known word" {
  expect patterns_of(
    ["floor/1/room/1/temp", "floor/2/room/1/temp", "floor/2/room/2/temp"],
    ["x floor/1/room/+/temp", "y floor/2/room/+/temp"],
    [move("floor", "level")],
  ) == ["level/1/room/+/temp", "level/2/room/+/temp"]
  expect patterns_of(
    ["home/hall/lamp", "home/shed/temp"],
    ["x home/+/lamp"],
    [move("home/hall", "home/lobby"), move("home", "house")],
  ) == ["house/+/lamp"]
}

test "a rename makes no wildcard of a word in the new path, in whatever order the topics come" {
  var left: List<Text> = ["sensors/1/temp", "sensors/2/temp", "sensors/3/temp", "office/lamp"]
  known = [each(0..4), each(0..3), each(0..2), 0].map(at => left.remove(at))
  expect patterns_of(known, ["x sensors/+/temp", "y sensors/#"], [move("sensors", "site/1")])
    == ["site/1/+/temp", "site/1/#"]
}

test "a rename makes no wildcard of a word that's also deeper in the tree" {
  expect patterns_of(
    ["zigbee/lights/hall", "zigbee/plugs/tv"],
    ["x zigbee/#"],
    [move("zigbee", "lights")],
  ) == ["lights/#"]
  expect patterns_of(
    ["old/home/temp", "old/shed/temp", "old/home/lamp", "other/x/y"],
    ["x old/+/temp"],
    [move("old", "home")],
  ) == ["home/+/temp"]
}

test "a followed set wins over a draft of its own size, but not over a shorter one" {
  expect patterns_of(
    ["floor/1/temp", "floor/2/temp", "lab/1/temp"],
    ["x floor/+/temp"],
    [move("floor/2", "annex/2")],
  ) == ["annex/2/temp floor/+/temp"]
  expect patterns_of(
    ["home/hall/temp", "home/shed/temp"],
    ["heat home/+/temp"],
    [move("home/shed", "garden/shed")],
  ) == ["+/+/temp"]
}
