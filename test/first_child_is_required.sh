#!/bin/sh
# A tree that leaves out first_child fails to build, even if the program only tests one node.
set -eu

folder=tmp/first_child_is_required
mkdir -p "$folder"
trap 'rm -r "$folder"' EXIT

build_with() {
  cat > "$folder/main.stet" <<END
import selector { Tree }

data Lone {}

Lone is Tree {
  Node = Int

  fn name(self, _node: Int) -> Str { "a" }
  fn id(self, _node: Int) -> Str? { none }
  fn has_class(self, _node: Int, _class: Str) -> Bool { false }
  fn has_state(self, _node: Int, _state: Str) -> Bool { false }
  fn attribute(self, _node: Int, _name: Str) -> Text? { none }
  fn parent(self, _node: Int) -> Int? { none }
  fn previous_sibling(self, _node: Int) -> Int? { none }
  fn next_sibling(self, _node: Int) -> Int? { none }
  $1
}

fn main() { Console.print("{selector.parse("a").matches(Lone {}, 0)}") }
END
  stet build "$folder/main.stet" --dev -o "$folder/main" > "$folder/report" 2>&1
}

build_with 'fn first_child(self, _node: Int) -> Int? { none }' || { cat "$folder/report"; exit 1; }

if build_with ''; then
  echo "a tree with no first_child was built"
  exit 1
fi

grep '`first_child`' "$folder/report"
