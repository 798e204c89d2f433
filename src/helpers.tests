import ./rules { Rule }

pub fn rule(from: Str, to: Str = "", is_whole_word: Bool = false) -> Rule {
  Rule { from: :exactly(from.char_list()), to: to.char_list(), penalty: 1, is_whole_word }
}
