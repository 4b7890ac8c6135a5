// The terms of a search, as a trie, so that one pass over a text looks for them all.
//
// A term is spelled as its folded words, with a gap after each. One that ends with * has no gap
// after its last word. So a term matches wherever the text from the start of a word, spelled the
// same way, starts with it.
import ./words

pub data NoWord { term: Text }

// Terms that are spelled alike are one term. They're numbered from 0.
pub type Terms {
  pub readonly nodes: List<Node>,
  pub readonly count: Size,
  // Whether each byte is an ASCII character that some term starts with, in either case.
  pub readonly may_start: [Bool; 256] = [false; 256],
}
  claim root < @nodes.size and @count == @nodes.count(node => node.term is not none)
  claim every node in @nodes {
    (every edge in node.edges { edge.to < @nodes.size }) and (node.term else -1) < @count
  }

// A start that some terms' spellings share. `term` is the one that ends here.
pub data Node { edges: List<Edge> = [], term: Size? = none }

pub data Edge { code: Int, to: Size }

// The node for the empty start.
pub const root = 0

pub fn Terms.of(typed: [Text]) -> Terms {
  var terms = Terms { nodes: [Node {}], count: 0 }
  for term in typed { terms.add(spelling_of(term)) }
  for byte in u8(0)..128 {
    terms.may_start[byte] = terms.next(root, Int(byte.lower_ascii())) is not none
  }

  terms
}

fn spelling_of(term: Str) -> List<Int> {
  var codes = words.folded(term)
  if codes.is_empty() { fail NoWord { term } }
  if term.ends_with("*") { _ = codes.pop() }
  codes
}

fn Terms.add(edit self, spelling: [Int]) {
  var node: Size = root
  for code in spelling { node = @next(node, code) else @add_node(node, code) }

  if @nodes[node].term is none {
    @nodes[node].term = @count
    @count += 1
  }
}

fn Terms.add_node(edit self, parent: Size, code: Int) -> Size {
  proved require parent < @nodes.size
  claim result < @nodes.size

  to = @nodes.size
  @nodes.push(Node {})
  @nodes[parent].edges.push(Edge { code, to })
  to
}

// Returns none if no term goes on that way.
pub fn Terms.next(self, node: Size, code: Int) -> Size? {
  proved require node < @nodes.size
  claim if result is some(next) { next < @nodes.size }

  @nodes[node].edges.first_where(edge => edge.code == code)?.to
}
