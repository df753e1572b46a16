// A payment that's in three reports may be removed twice, and no more. In a file with no payment
// column, rows with one document are taken to be about one payment, and may not link reports in a
// circle, whichever way each row points.
import graph { UnionFind }
import ./records { Duplicate }

part proofs/links

// Two reports have the same leader if a path of rows with this document links them.
pub spec fn leader(rows: [Duplicate], document: Str, id: Str) -> Str {
  last = rows.last() else return id
  earlier = rows[..rows.size - 1]
  before = leader(earlier, document, id)
  if last.document == document and before == leader(earlier, document, last.report) {
    leader(earlier, document, last.also_in)
  } else {
    before
  }
}

// Some row is between two reports that the earlier rows with its document already link.
pub spec fn has_circle(rows: [Duplicate]) -> Bool {
  any at, row in rows {
    leader(rows[..at], row.document, row.report) == leader(rows[..at], row.document, row.also_in)
  }
}

// How many rows with this document are between two of `holders`.
pub spec fn removal_count(rows: [Duplicate], document: Str, holders: [Text]) -> Int {
  rows.count(
    row => row.document == document and holders.has(row.report) and holders.has(row.also_in)
  )
}

pub fn check_no_circle(rows: [Duplicate]) {
  claim fails == has_circle(rows)

  var links = Links { nodes: Map(), sets: UnionFind() }
  for at, row in rows {
    invariant not has_circle(rows[..at])
    invariant every cited: Text {
      every a: Text {
        every b: Text {
          links.has(cited, a, b) == (leader(rows[..at], cited, a) == leader(rows[..at], cited, b))
        }
      }
    }

    if not links.add(row.document, row.report, row.also_in) {
      fail row.refusal(
        "other rows with this document already link {row.report} and {row.also_in}, so a payment could be lost"
      )
    }
  }
}

// A report has a node for each document that names it, so documents never share a set.
type Links { nodes: Map<(Text, Text), Size>, sets: UnionFind }
  claim every key, node in @nodes {
    @nodes.position(key) == node and @sets.smallest_in_set(node) < @nodes.size
  }
  claim every node: Int { node < @nodes.size or @sets.smallest_in_set(node) == node }
  claim every key, node in @nodes {
    every other_key, other in @nodes {
      if @sets.smallest_in_set(node) == @sets.smallest_in_set(other) { key.0 == other_key.0 }
    }
  }

spec fn Links.has(self, document: Str, a: Str, b: Str) -> Bool {
  a == b
    or (@nodes.get((document, a)) is some(one)
      and @nodes.get((document, b)) is some(other)
      and @sets.smallest_in_set(one) == @sets.smallest_in_set(other))
}

// Returns false if the two were already linked.
fn Links.add(edit self, document: Str, one: Str, other: Str) -> Bool {
  spec before = old self
  claim result == not before.has(document, one, other)
  claim every cited: Text {
    every a: Text {
      every b: Text {
        @has(cited, a, b)
          == (before.has(cited, a, b)
            or (cited == document
              and (before.has(document, a, one) or before.has(document, a, other))
              and (before.has(document, b, one) or before.has(document, b, other))))
      }
    }
  }

  first = @node_of(document, one)
  second = @node_of(document, other)
  @sets.union(first, second)
}

fn Links.node_of(edit self, document: Str, id: Str) -> Size {
  claim @nodes.get((document, id)) == result
  claim every key, node in old @nodes { @nodes.get(key) == node }
  claim every cited: Text {
    every a: Text {
      every b: Text { @has(cited, a, b) == (old self).has(cited, a, b) }
    }
  }

  @nodes.get_or_insert((document, id), @nodes.size)
}
