// The audit office's table of the lines on which each category of report may appear.

pub type Table { lines: Map<Text, List<Text>>, all_lines: Set<Text> }
  claim every line: Text {
    @all_lines.has(line) == any _, permitted in @lines { permitted.has(line) }
  }

pub fn Table.new() -> Table {
  claim every category: Text { result.lines_for(category).is_empty() }

  Table { lines: Map(), all_lines: Set() }
}

pub fn Table.permit(edit self, category: Str, line: Str) {
  claim every other_category: Text {
    every other_line: Text {
      @lines_for(other_category).has(other_line)
        == ((old self).lines_for(other_category).has(other_line)
          or (other_category == category and other_line == line))
    }
  }

  @lines.get_or_insert(category, []).push_unique(line)
  @all_lines.add(line)
}

pub fn Table.has_line(self, line: Str) -> Bool { @all_lines.has(line) }

// The lines are in the office's order. There are none for a category that isn't in the table.
pub fn Table.lines_for(self, category: Str) -> [Text] { @lines.get(category) else [] }

test "a category has each of its lines once" {
  var office = Table()
  for line in ["business", "other", "business"] { office.permit("fees", line) }
  expect office.lines_for("fees") == ["business", "other"]
  expect office.lines_for("rent").is_empty()
}
