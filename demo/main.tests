import system { FakeEnv, FakeLog, FakeStdout }
import ../proofs/links { is_in_tree, is_well_linked }

test "with no arguments, only the first button of the panel matches" {
  var stdout = FakeStdout.new()
  code = with Console = edit stdout, Log = FakeLog.new(), Env = FakeEnv.new() { main() }
  expect code == 0
  expect stdout.out.utf8_lossy().lines() == [
    "panel > button.primary:nth-child(2n+1) has specificity (0, 2, 2)",
    "window                  no: button doesn't match",
    "  button Help           no: panel doesn't match",
    "  row                   no: button doesn't match",
    "    panel               no: button doesn't match",
    "      button Save       MATCHES",
    "      button Save as    no: :nth-child(2n+1) doesn't match",
    "      button Cancel     no: .primary doesn't match",
    "picked [[1, 0, 0]]",
  ]
}

test "selectors read the widgets' identifiers, labels, focus, siblings and children" {
  parsed = selector.parse("* + row #actions > [label=Save]:focus:nth-last-child(3)", ["focus"])
  expect parsed.matches(sample_window(), [1, 0, 0])
  expect selector.parse(":has(> :empty)").pick(sample_window(), []) == [[], [1, 0]]
}

test "a bad selector ends the program with 1" {
  var stdout = FakeStdout.new()
  code = with Console = edit stdout, Log = FakeLog.new(), Env = FakeEnv { arguments: [":hovr"] } {
    main()
  }

  expect code == 1 and stdout.out.is_empty()
}

fn Widget.has(self, path: [Int]) -> Bool {
  [index, ..] = path else return true
  @children.get(index) is some(child) and child.has(path[1..])
}

fn is_covered(window: Widget, path: Path) -> Bool {
  tested claim if result { is_well_linked(window, path) and is_in_tree(window, path) }

  window.has(path)
}

test "the matching claims cover every widget, though other paths make the functions panic" {
  window = sample_window()
  expect is_covered(window, each<Path>([], [0], [1], [1, 0], [1, 0, 0], [1, 0, 1], [1, 0, 2]))
}
