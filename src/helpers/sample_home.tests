// A small home's broker, for the tests of plans and of the screen.
import ../inputs
import ../moves { Move }
import ../names { Name }
import ../plans { Inventory, Plan }
import ../topics { Topics }
import ../user_files { Files }

pub const topics_text = """
  home/hall/lamp
  home/hall/temp
  home/shed/temp
  office/desk/lamp
  """

pub const subscriptions_text = """
  archive #
  heating home/+/temp
  lights home/hall/lamp
  lights office/#
  """

pub fn plan_of(
  known: Str,
  subscribed: Str,
  moves: [Move] = [],
  is_following: Bool = false,
) -> Plan {
  original = Inventory {
    topics: Topics.new(inputs.parse_topics(known)),
    listeners: inputs.parse_listeners(subscribed),
  }

  Plan.new(Frozen.of(original), moves, is_following)
}

pub fn home_plan(moves: [Move] = []) -> Plan { plan_of(topics_text, subscriptions_text, moves) }

// An empty path stands for all topics, or for the top of the tree.
pub fn move(from: Str, to: Str) -> Move { :move_branch(branch(from), branch(to)) }

fn branch(text: Str) -> Name {
  if text.is_empty() { [] } else { names.parse(text) }
}

pub fn files() -> Files {
  Files { topics: "topics", subscriptions: "subscriptions", plan: "plan", folder: "." }
}
