// Reads a plan: the parts of a database, and the behaviors that each relies on.
import ./catalog { Behavior, Strategy, basics, label }

pub type Part { pub readonly name: Text, pub readonly relies_on: List<Behavior> }
  claim @relies_on.has(:writes_visible)
  claim @relies_on.has(:writes_survive_kill)
  claim @relies_on.has(:file_sync_accepted)

// Keeps each behavior once, in order of first mention, with the basics last.
pub fn Part.new(name: Str, mentioned: [Behavior]) -> Part {
  claim every behavior: Behavior {
    result.relies_on.has(behavior) == (mentioned.has(behavior) or basics.has(behavior))
  }

  var own = List<Behavior>()
  for behavior in mentioned {
    if not basics.has(behavior) { own.push_unique(behavior) }
  }

  Part { name, relies_on: own + basics }
}

pub table Mistake | complaint: LogLine {
  no_colon        | "has no colon"
  bad_name        | "isn't a name, which is one or more of a to z, digits and hyphens"
  name_taken      | "is already the name of a strategy, a behavior or a part"
  no_needs        | "has no needs"
  unknown_need    | "isn't a behavior, a strategy or an earlier part"
}

pub type BadPlan = bad_line(number: Int, word: Text, Mistake) | no_parts

pub BadPlan is Shown {
  fn text(self) -> LogLine {
    match self {
      :bad_line(number, word, mistake) => "line {number}: {word} {mistake.complaint}"
      :no_parts => "the plan has no parts"
    }
  }
}

pub fn parse(text: Str) -> List<Part> {
  claim if succeeds { not result.is_empty() }

  var parts = Map<Text, Part>()
  for index, line in text.lines() {
    content = line.cut('#').0.trim()
    if content.is_empty() { continue }
    part = parse_part(content, index + 1, parts)
    parts[part.name] = part
  }

  if parts.is_empty() { fail BadPlan.no_parts }
  parts.values()
}

const separators = ascii_set(" \t")

fn parse_part(line: Str, number: Int, earlier: Map<Text, Part>) -> Part {
  (head, some(tail)) = line.cut(':') else fail BadPlan.bad_line(number, line, :no_colon)
  name = head.trim_chars(separators)
  if not is_name(name) { fail BadPlan.bad_line(number, name, :bad_name) }
  if meaning(name, earlier) is not none { fail BadPlan.bad_line(number, name, :name_taken) }

  needs = tail.split_in(separators).filter(word => not word.is_empty())
  if needs.is_empty() { fail BadPlan.bad_line(number, name, :no_needs) }
  Part(name, needs.flat_map(need => {
    meaning(need, earlier) else fail BadPlan.bad_line(number, need, :unknown_need)
  }))
}

fn is_name(word: Str) -> Bool {
  not word.is_empty() and word.bytes.all(byte => byte is 'a'..='z' | '0'..='9' | '-')
}

const built_in: Map<Text, List<Behavior>> = Map.of_pairs(
  Behavior.all.map(behavior => (label(behavior.name), List.filled(1, behavior)))
    + Strategy.all.map(strategy => (label(strategy.name), strategy.relies_on()))
)

// The behaviors that a word stands for, if it names a behavior, a strategy or an earlier part.
fn meaning(word: Str, earlier: Map<Text, Part>) -> List<Behavior>? {
  if earlier.get(word) is some(part) { part.relies_on } else { built_in.get(word) }
}
