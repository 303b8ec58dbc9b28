// The text of the input files as they'll be once a plan has been applied.
import ./names
import ./patterns { spelling }
import ./plans { Plan }

pub fn topics_text(plan: Plan) -> Text {
  file_text(plan.topics.names.map(name => names.spell(name)))
}

pub fn subscriptions_text(plan: Plan) -> Text { file_text(subscription_lines(plan)) }

fn subscription_lines(plan: Plan) -> List<Text> {
  claim every line: Text {
    result.has(line) == any position, listener in plan.original.listeners {
      any pattern in plan.patterns_after(position) {
        line == listener.name.bytes + "\t" + spelling(pattern)
      }
    }
  }

  var lines = List<Text>()
  for position, listener in plan.original.listeners {
    for pattern in plan.patterns_after(position) {
      lines.push("{listener.name}\t{pattern.spell()}")
    }
  }

  lines
}

fn file_text(take lines: List<Text>) -> Text {
  lines.sort()
  lines.dedup()
  lines.map(line => "{line}\n").join("")
}
