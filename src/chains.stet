// The graph of chains: which uses a text can lead to, and which replacements lead to each use.

import ./alphabet { Alphabet }
import ./passages { Neighbour, Passage }
import ./rulebook { Rulebook }
import ./rules { Rule, applies }
import ./uses { Use, use_at }

// Returns the uses that the text offers, then those that their replacements offer, and so on. A
// search scans the replacements of no others.
pub fn reachable_from(alphabet: Alphabet, book: Rulebook, text: Passage) -> List<Use> {
  claim has_matches(alphabet, result, book.rules, text) and is_closed(alphabet, result, book.rules)

  var found = Set<Use>(), done: Size = 0
  add_matches(alphabet, book, text, edit found)
  while done < found.size {
    decreases uses_per_rule * book.rules.size - done
    invariant every use in found.keys() { use.rule < book.rules.size }
    invariant every i in 0..done {
      has_matches(alphabet, found.keys(), book.rules, found.keys()[i].replacement(book.rules))
    }

    proof pigeonhole_in_range(
      found.keys(),
      use => number_of(use),
      0,
      uses_per_rule * book.rules.size,
    )
    next = found.key_at(done)
    add_matches(alphabet, book, next.replacement(book.rules), edit found)
    done += 1
  }

  found.keys()
}

// For each use, returns those of the given ones whose replacement offers it.
pub fn users_among(alphabet: Alphabet, book: Rulebook, given: [Use]) -> Map<Use, List<Use>> {
  proved require every use in given { use.rule < book.rules.size }
  claim every user in given { is_listed_as_user(alphabet, result, book.rules, user) }
  claim every _, listed in result {
    every user in listed { given.has(user) }
  }

  var users = Map<Use, List<Use>>()
  for done, user in given {
    invariant every i in 0..done { is_listed_as_user(alphabet, users, book.rules, given[i]) }
    invariant every _, listed in users {
      every each in listed { given.has(each) }
    }

    var used = Set<Use>()
    add_matches(alphabet, book, user.replacement(book.rules), edit used)
    for at, use in used.keys() {
      invariant every i in 0..done { is_listed_as_user(alphabet, users, book.rules, given[i]) }
      invariant every _, listed in users {
        every each in listed { given.has(each) }
      }

      invariant every i in 0..at {
        users.get(used.keys()[i]) is some(listed) and listed.has(user)
      }

      users.get_or_insert(use, []).push(user)
    }
  }

  users
}

fn add_matches(alphabet: Alphabet, book: Rulebook, text: Passage, edit found: Set<Use>) {
  claim (old found).keys().is_prefix_of(found.keys())
  claim every use in found.keys() { (old found).has(use) or use.rule < book.rules.size }
  claim has_matches(alphabet, found.keys(), book.rules, text)

  for at in 0..text.chars.size {
    invariant every earlier in 0..at {
      every index in 0..book.rules.size {
        if applies(alphabet, book.rules, index, text, earlier) {
          found.has(use_at(book.rules, index, text, earlier))
        }
      }
    }

    for index in book.matches_at(alphabet, text, at) { found.add(book.use_of(index, text, at)) }
  }
}

// The claims above are written in these terms.

// Whether the list has the use of every rule that applies anywhere in the text.
pub spec fn has_matches(alphabet: Alphabet, listed: [Use], rules: [Rule], text: Passage) -> Bool {
  every at in 0..text.chars.size {
    every index in 0..rules.size {
      if applies(alphabet, rules, index, text, at) { listed.has(use_at(rules, index, text, at)) }
    }
  }
}

// Whether the list has every use that a chain can go on to, from one that's in it.
pub spec fn is_closed(alphabet: Alphabet, listed: [Use], rules: [Rule]) -> Bool {
  every use in listed {
    use.rule < rules.size and has_matches(alphabet, listed, rules, use.replacement(rules))
  }
}

// Whether the map lists this use under every use that its replacement offers.
pub spec fn is_listed_as_user(
  alphabet: Alphabet,
  users: Map<Use, List<Use>>,
  rules: [Rule],
  user: Use,
) -> Bool {
  user.rule < rules.size and every at in 0..rules[user.rule].to.size {
    every index in 0..rules.size {
      if applies(alphabet, rules, index, user.replacement(rules), at) {
        users.get(use_at(rules, index, user.replacement(rules), at)) is some(listed)
          and listed.has(user)
      }
    }
  }
}

// A rule has a use for each kind of neighbour before it and each kind after it.
const neighbour_kinds = Neighbour.all.size
const uses_per_rule = neighbour_kinds * neighbour_kinds

// Gives each use its own number, to show that `reachable_from` can only find so many.
spec fn number_of(use: Use) -> Int {
  uses_per_rule * use.rule + neighbour_kinds * Int(use.edges.before) + Int(use.edges.after)
}
