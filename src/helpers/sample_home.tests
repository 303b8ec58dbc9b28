// A small home's broker, for the tests of plans and of the screen.
import ../inputs
import ../moves { Move }
import ../names { Name }
import ../plans { Inventory, Plan }
import ../topics { Topics }
import ../user_files { Files }

pub const topics_text = """
  home/hall/lamp
  home/hall/temp
  home/shed/temp
  office/desk/lamp
  """

pub const subscriptions_text = """
  archive #
  heating home/+/temp
  lights home/hall/lamp
  lights office/#
  """

// Like every helper, this takes a list of topics, and a list of the subscriptions file's lines.
pub fn plan_of(
  known: [Text],
  subscribed: [Text],
  moves: [Move] = [],
  is_following: Bool = false,
) -> Plan {
  plan_from_files(known.join("\n"), subscribed.join("\n"), moves, is_following)
}

// This is for a test that has the whole text of each input file.
pub fn plan_from_files(
  known: Str,
  subscribed: Str,
  moves: [Move] = [],
  is_following: Bool = false,
) -> Plan {
  original = Inventory {
    topics: Topics.new(inputs.parse_topics(known)),
    listeners: inputs.parse_listeners(subscribed),
  }

  Plan.new(Frozen.of(original), moves, is_following)
}

pub fn home_plan(moves: [Move] = []) -> Plan {
  plan_from_files(topics_text, subscriptions_text, moves)
}

// An empty path stands for all topics, or for the top of the tree.
pub fn move(from: Str, to: Str) -> Move { :move_branch(branch(from), branch(to)) }

fn branch(text: Str) -> Name {
  if text.is_empty() { [] } else { names.parse(text) }
}

pub fn files() -> Files {
  Files { topics: "topics", subscriptions: "subscriptions", plan: "plan", folder: "." }
}
