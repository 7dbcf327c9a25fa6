// Finds the row that each line belongs in.
import ./pattern { Token }
import ./rows { Id, Rows }
import ./scan

pub type Catalog { pub readonly rows: Rows = Rows.new(), by_tokens: Map<List<Token>, Id> = Map() }

pub fn Catalog.new() -> Catalog { Catalog {} }

// Counts the line, and returns its row.
pub fn Catalog.add(edit self, line: Str) -> Id {
  claim @rows.total == old @rows.total + 1

  pattern = scan.pattern_of(line)
  id = @by_tokens.get(pattern.tokens) else {
    added = @rows.add(pattern)
    @by_tokens[pattern.tokens] = added
    added
  }

  @rows.count_line(id)
  id
}
