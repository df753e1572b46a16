import server/scenarios
import ./main { run_on }
import ./samples { Files }

test "a name can't forge a heading or control the terminal" with scenarios {
  // A line break is refused, but ESC E moves a terminal to a new line too.
  (separator, headings) = each(("\n", 0), ("\u{b}", 0), ("\u{1b}E", 1))
  name = "\"x{separator}Return cy: covered\u{1b}[2J\""
  files = Files { returns: ["{name},{name},5"], reports: ["{name},{name},{name},fees,9,"] }
  output = run_on(files, each("", "--worklist")).stdout
  expect output.lines().count(line => line.starts_with("Return")) == headings
  expect not output.contains("\u{1b}") and not output.contains(separator)
}

test "a reason can't forge a heading or control the terminal" with scenarios {
  (separator, is_shown) = each(("\u{b}", false), ("\u{1b}E", true))
  files = Files {
    returns: ["bo,wages,0"],
    reports: ["B1,bo,Mill,salary,9,"],
    excluded: ["B1,x{separator}Return cy: covered\u{1b}[2J"],
  }

  output = run_on(files).stdout
  expect output.contains("Return cy") == is_shown
    and not output.contains("\u{1b}")
    and not output.contains(separator)
}
