// Reads a pseudo-class's name, and says what it stands for.

import scan { Scanner }
import ./counting { Among, End, at_end }
import ./parse_error { Flaw }
import ./specs/known_pseudo_classes { is_built_in_test, is_holder, is_known }
import ./syntax { Depth, Test, Weight, max_nesting }
import ./tokens { read_name, read_symbol, stays_aligned }

pub type PseudoClass =
  | test(Test)
  | counting(End, Among)  // A formula follows the name.
  | holder(Holder)        // Selectors follow the name.

// A :not, a :has, and an :is or a :where. Each becomes the Step of the same name.
pub type Holder = none_of | has | any_of(Weight)

pub data PseudoName { name: Text, offset: Size }

// The claims about unknown pseudo-classes watch this function's calls, so read them all through it.
pub fn read_pseudo_name(edit input: Scanner) -> PseudoName {
  claim input.remaining() <= old input.remaining() and stays_aligned(old input, input)
  claim if succeeds { input.remaining() < old input.remaining() }
  claim if succeeds {
    result.offset == old input.offset() and (old input.rest).starts_with(":")
  }

  offset = input.offset()
  read_symbol(edit input, ":")
  PseudoName { name: read_name(edit input, "a pseudo-class"), offset }
}

// Fails if the pseudo-class is unknown, or would nest too deeply in a selector that's at `depth`.
pub inline fn identify(take written: PseudoName, states: [Text], depth: Depth) -> PseudoClass {
  claim if succeeds {
    is_known((old written).name, states) and (result is not :holder(_) or depth < max_nesting)
  }

  claim if fails flaw {
    flaw.offset == (old written).offset
      and flaw.problem
        == if is_known((old written).name, states) {
          :nested_too_deeply
        } else {
          :unknown_pseudo_class((old written).name)
        }
  }

  PseudoName { name, offset } = take written

  // The caller's states come first, so that adding a pseudo-class can't change their meaning.
  if states.has(name) { return :test(:state(name)) }

  if holder_named(name) is some(holder) {
    if depth >= max_nesting { fail Flaw { problem: :nested_too_deeply, offset } }
    return :holder(holder)
  }

  built_in_test_named(name) else fail Flaw { problem: :unknown_pseudo_class(name), offset }
}

fn holder_named(name: Str) -> Holder? {
  claim is_holder(name) == (result is not none)

  if name.equals_no_case_ascii("not") { return :none_of }
  if name.equals_no_case_ascii("has") { return :has }
  if name.equals_no_case_ascii("is") { return :any_of(:most_specific) }
  if name.equals_no_case_ascii("where") { return :any_of(:nothing) }
  none
}

fn built_in_test_named(name: Str) -> PseudoClass? {
  claim is_built_in_test(name) == (result is not none)

  match name.lower_ascii() {
    "root" => :test(:root)
    "empty" => :test(:empty)
    "first-child" => :test(:position(at_end(:first, :all_siblings)))
    "last-child" => :test(:position(at_end(:last, :all_siblings)))
    "only-child" => :test(:only(:all_siblings))
    "nth-child" => :counting(:first, :all_siblings)
    "nth-last-child" => :counting(:last, :all_siblings)
    "first-of-type" => :test(:position(at_end(:first, :same_name)))
    "last-of-type" => :test(:position(at_end(:last, :same_name)))
    "only-of-type" => :test(:only(:same_name))
    "nth-of-type" => :counting(:first, :same_name)
    "nth-last-of-type" => :counting(:last, :same_name)
    else => none
  }
}
