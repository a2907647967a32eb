// Why a patch that's first in a plan's section is number 1 in the pattern.
part of main

proof fn pattern_shows_firsts(
  block: Block,
  plan: Plan,
  pattern: Pattern,
  given: [cli.AnyText],
  names: [Text],
) {
  require names == given.map(name => name.text()), are_first(block, plan, names)
  require pattern == Pattern.new(block, plan)
  claim puts_first(pattern, given)

  prove every section in pattern.sections { section.patches[0].label == section.letter + "1" }
}
