// Which of a match's neighbours matter to what its replacement can become.

import ./passages { Edges, Neighbour, Passage }
import ./rules { Rule, matches }

// The kinds of neighbour that rule out some rule in a table.
pub data Minded { words: Bool, digits: Bool }

pub spec fn minded_by(rules: [Rule]) -> Minded {
  Minded {
    words: rules.any(rule => rule.is_whole_word),
    digits: rules.any(rule => rule.is_empty_catch_all()),
  }
}

// Keeps only what the table can tell apart, so that no replacement is searched twice for neighbours
// that make no difference to it.
pub fn Minded.reduce(self, edges: Edges) -> Edges {
  Edges { before: @reduce_one(edges.before), after: @reduce_one(edges.after) }
}

fn Minded.reduce_one(self, neighbour: Neighbour) -> Neighbour {
  match neighbour {
    :digit if @digits => :digit
    :digit | :word if @words => :word
    else => :other
  }
}

// A rule, and the neighbours of its match. Together they decide what its replacement can become.
pub data Use { rule: Size, edges: Edges }

pub fn Use.replacement(self, rules: [Rule]) -> Passage {
  proved require @rule < rules.size

  Passage { chars: rules[@rule].to, edges: @edges }
}

// The use of a rule that matches at this position.
pub spec fn use_at(rules: [Rule], index: Size, text: Passage, at: Size) -> Use {
  if not matches(rules, index, text.chars, at) { return Use { rule: index, edges: Edges {} } }

  edges = text.edges_of(at, at + rules[index].from.size())
  Use { rule: index, edges: minded_by(rules).reduce(edges) }
}
