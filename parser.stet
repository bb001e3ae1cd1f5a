// Turns a selector's text into chains of parts.

import scan { Scanner }
import ./attribute_parser { read_attribute }
import ./counting { Counting }
import ./formula_parser { read_formula }
import ./parse_error { Flaw }
import ./proofs/widths { are_parsed, are_wide_enough, fit_in, width }
import ./pseudo_names { Holder, identify, read_pseudo_name }
import ./skipping { is_at_end_of_choice, skip_choice }
import ./specs/known_pseudo_classes { has_read_only_known, is_right_about_unknown }
import ./syntax {
  Chain, Choices, Depth, Heading, Part, Step, SubjectParts, Syntax, Test, max_nesting,
}
import ./tokens {
  expected, is_aligned, is_at_name, read_name, read_symbol, skip_spaces, stays_aligned,
}

type Parser { input: Scanner, states: [Text], chains: List<Chain> = [] }
  claim is_aligned(@input) and are_parsed(@chains)
  claim every method except [read_selector] { (old @chains).is_prefix_of(@chains) }
  claim every method { @states == old @states and @input.text == old @input.text }
  claim every method {
    if succeeds { has_read_only_known(old @states) }
  }
  claim every method {
    if fails flaw {
      is_right_about_unknown(flaw.problem, flaw.offset, old @input.text, old @states)
    }
  }

pub fn parse(text: Str, states: [Text]) -> Syntax {
  var parser = Parser { input: scan.new(text), states }
  syntax = parser.read_selector()
  if not parser.input.is_at_end() { fail expected(parser.input, "the end of the selector") }
  syntax
}

pub fn parse_list(text: Str, states: [Text]) -> List<Syntax> {
  claim if succeeds {
    every syntax in result { are_parsed(syntax.chains) }
  }

  claim terminates
  claim if succeeds { has_read_only_known(states) }
  claim if fails flaw {
    is_right_about_unknown(flaw.problem, flaw.offset, text, states)
  }

  var parser = Parser { input: scan.new(text), states }
  var selectors: List<Syntax> = [parser.read_selector()]
  while parser.input.eat(",") { selectors.push(parser.read_selector()) }
  if not parser.input.is_at_end() {
    fail expected(parser.input, "a comma or the end of the list")
  }

  selectors
}

fn Parser.read_selector(edit self) -> Syntax {
  claim never panics except ["deep recursion"]
  claim if succeeds { are_parsed(result.chains) }

  index = @read_chain(:leftward, depth: 0)
  subject_parts = SubjectParts { index, count: @chains[index].parts_before_relation() }

  // allow(slow-guard): it looks at each part once.
  Syntax { chains: replace(edit @chains, []), subject_parts }
}

// Reads one selector and the spaces around it, and returns its index in `chains`. Each level of
// nesting takes up to six calls to get back here, which is what `decreases` counts.
fn Parser.read_chain(edit self, heading: Heading, depth: Depth) -> Size {
  decreases 6 * (max_nesting - depth) + 3
  claim if succeeds {
    result == @chains.size - 1
      and width(@chains[result].parts) <= old @input.remaining() - @input.remaining()
  }

  claim terminates
  claim @input.remaining() <= old @input.remaining()

  skip_spaces(edit @input)

  // A segment is a relation, or the tests of one node. They're tried in the order of the heading,
  // but a node's tests always go from left to right.
  var segments = List<List<Part>>()
  if heading == :rightward { segments.push([read_leading_relation(edit @input)]) }
  segments.push(@read_compound(depth))
  while read_relation(edit @input) is some(relation) {
    // This can be inferred, but only slowly.
    invariant @input.text == old @input.text
      and @states == old @states
      and has_read_only_known(old @states)
    invariant every segment in segments { are_wide_enough(segment, @chains) }
    invariant segments.sum(segment => width(segment)) <= old @input.remaining() - @input.remaining()

    segments.push([relation])
    skip_spaces(edit @input)
    segments.push(@read_compound(depth))
  }

  if heading == :rightward { segments.reverse() }

  var parts = List<Part>()
  while segments.pop() is some(segment) {
    invariant are_wide_enough(parts, @chains)
    invariant width(parts) + segments.sum(rest => width(rest))
      <= old @input.remaining() - @input.remaining()

    parts.append(segment)
  }

  @chains.push(Chain { parts })
  @chains.size - 1
}

// Reads the tests of one node, such as button.primary#save.
fn Parser.read_compound(edit self, depth: Depth) -> List<Part> {
  decreases 6 * (max_nesting - depth) + 2
  claim if succeeds {
    are_wide_enough(result, @chains)
      and width(result) <= old @input.remaining() - @input.remaining()
  }

  claim terminates
  claim @input.remaining() <= old @input.remaining()

  var parts = List<Part>()
  loop {
    invariant are_wide_enough(parts, @chains)
    invariant width(parts) <= old @input.remaining() - @input.remaining()

    start = @input.offset()
    step = @read_step(parts.is_empty(), depth) else break
    parts.push(part_since(@input, start, step))
  }

  if parts.is_empty() { fail expected(@input, "a selector") }
  parts
}

// Returns none if no test starts here.
fn Parser.read_step(edit self, is_first: Bool, depth: Depth) -> Step? {
  decreases 6 * (max_nesting - depth) + 1
  claim if succeeds and result is some(:none_of(choices) | :has(choices) | :any_of(choices, _)) {
    fit_in(choices, @chains, old @input.remaining() - @input.remaining())
  }

  claim if succeeds and result is some(step) { step.has_enough_choices() }
  claim @input.remaining() <= old @input.remaining()
  claim if succeeds and result is not none { @input.remaining() < old @input.remaining() }

  if @input.peek() == ':' { return @read_pseudo_class(depth) }
  :test(try read_simple_test(edit @input, is_first))
}

fn Parser.read_pseudo_class(edit self, depth: Depth) -> Step {
  decreases 6 * (max_nesting - depth)
  claim if succeeds and result is :none_of(choices) | :has(choices) | :any_of(choices, _) {
    fit_in(choices, @chains, old @input.remaining() - @input.remaining())
  }

  claim if succeeds { result.has_enough_choices() }
  claim @input.remaining() <= old @input.remaining()
  claim if succeeds { @input.remaining() < old @input.remaining() }

  match identify(read_pseudo_name(edit @input), @states, depth) {
    :test(test) => :test(test)
    :counting(from, among) =>
      :test(:position(Counting { from, among, formula: read_formula(edit @input) }))
    :holder(holder) => {
      choices = @read_choices(holder, depth + 1)
      match holder {
        :none_of => :none_of(choices)
        :has => :has(choices)
        :any_of(weight) => :any_of(choices, weight)
      }
    }
  }
}

// Reads the parentheses after a pseudo-class that holds selectors.
fn Parser.read_choices(edit self, holder: Holder, depth: Depth) -> Choices {
  decreases 6 * (max_nesting - depth) + 5
  claim if succeeds {
    fit_in(result, @chains, old @input.remaining() - @input.remaining())
  }

  claim if succeeds and holder is not :any_of(_) { result.size > 0 }
  claim terminates
  claim @input.remaining() <= old @input.remaining()

  read_symbol(edit @input, "(")
  var choices = List<Size>()
  loop {
    // This can be inferred, but only slowly.
    invariant @input.text == old @input.text
      and @states == old @states
      and has_read_only_known(old @states)

    match holder {
      :none_of => choices.push(@read_chain(:leftward, depth))
      :has => choices.push(@read_chain(:rightward, depth))
      :any_of(_) => if @read_or_skip_choice(depth) is some(choice) { choices.push(choice) }
    }

    if not @input.eat(",") { break }
  }

  read_symbol(edit @input, ")")
  choices
}

// Reads one choice of an :is or a :where, as `read_chain` does. Returns none if it's skipped.
fn Parser.read_or_skip_choice(edit self, depth: Depth) -> Size? {
  decreases 6 * (max_nesting - depth) + 4
  claim if succeeds and result is some(choice) {
    fit_in([choice], @chains, old @input.remaining() - @input.remaining())
  }

  claim @input.remaining() <= old @input.remaining()

  start = @input
  earlier_chains = @chains.size
  choice = some(@read_chain(:leftward, depth)) catch flaw {
    if not flaw.problem.is_forgiven() { fail flaw }
    none
  }

  if choice is not none and is_at_end_of_choice(@input) { return choice }

  // Reading may have stopped inside quotes or brackets, so the end is looked for from the start.
  @input = start
  @chains.truncate(earlier_chains)
  skip_choice(edit @input, @states, depth)
  none
}

// Reads how a selector in a :has begins, and the spaces after that. With no symbol, it's looking
// for any descendant.
fn read_leading_relation(edit input: Scanner) -> Part {
  start = input.offset()
  relation = read_relation(edit input) else part_since(input, start, :follow(:ancestor))
  skip_spaces(edit input)
  relation
}

// Skips spaces, and reads a relation unless the selector ends here.
fn read_relation(edit input: Scanner) -> Part? {
  claim input.remaining() <= old input.remaining() and stays_aligned(old input, input)
  claim if result is some(part) {
    part.step is :follow(_) and part.text.size <= old input.remaining() - input.remaining()
  }

  spaces_start = input.offset()
  skip_spaces(edit input)
  start = input.offset()
  if input.eat(">") { return part_since(input, start, :follow(:parent)) }
  if input.eat("+") { return part_since(input, start, :follow(:previous_sibling)) }
  if input.eat("~") { return part_since(input, start, :follow(:earlier_sibling)) }
  if start == spaces_start or (try input.peek()) is ',' | ')' { return none }
  part_since(input, spaces_start, :follow(:ancestor))
}

fn part_since(input: Scanner, start: Size, take step: Step) -> Part {
  Part { step, text: input.text_since(start), offset: start }
}

// A name or a * can only be a node's first test.
inline fn read_simple_test(edit input: Scanner, is_first: Bool) -> Test? {
  claim never fails Flaw { problem: :unknown_pseudo_class(_), .. }
  claim input.remaining() <= old input.remaining() and stays_aligned(old input, input)
  claim if succeeds and result is not none { input.remaining() < old input.remaining() }

  if is_first and input.eat("*") { return :anything }
  if is_first and is_at_name(input) { return :name(read_name(edit input, "a name")) }
  if input.eat("#") { return :id(read_name(edit input, "an identifier")) }
  if input.eat(".") { return :class(read_name(edit input, "a class")) }
  if input.eat("[") { return :attribute(read_attribute(edit input)) }
  none
}
