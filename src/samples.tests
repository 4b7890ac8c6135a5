// Articles and pieces for the other tests.
import random
import ./grouping/fingerprints { Index, Prints }
import ./layouts { Layout }
import ./pieces { Article, Piece }

// Makes an article of each text, with names that are in the same order.
pub fn articles_of(texts: [Text]) -> List<Article> {
  List.filled_by(texts.size, at => Article { name: at.zero_pad(4), contents: texts[at].bytes })
}

// Returns the ids of the pieces in each block, in rising order.
pub fn ids(layout: Layout) -> List<List<Size>> {
  layout.blocks.map(block => block.members.map(piece => piece.id).sorted())
}

// Returns random letters, which have nothing in common with another seed's.
pub fn passage(seed: Int, size: Size) -> Text {
  var rng = random.new(seed)
  List.filled_by(size, _ => u8('a' + rng.below(26))).utf8_lossy()
}

// Makes articles of 400 bytes that take turns at the topics, so that no two neighbors are alike.
pub fn interleaved(topics: Size, each_topic: Size) -> List<Article> {
  articles_of(
    List.filled_by(topics * each_topic, at => passage(at % topics, 360) + passage(1000 + at, 40))
  )
}

pub fn index_of(all: [Piece]) -> Index { Index.of(fingerprints.sheets_of(all)) }

pub fn prints_of(all: [Piece]) -> List<Prints> { index_of(all).prints(all.size) }
