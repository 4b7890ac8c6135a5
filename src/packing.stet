// The steps from articles to an archive's bytes.
import parallel
import ./archive
import ./grouping/fingerprints
import ./grouping/gathering
import ./grouping/partners
import ./grouping/refining { Trials }
import ./layouts { Layout }
import ./pieces { Article, Limit, Piece }
import ./reports { Report, Stage }

// The articles have to be in the order of their names. `effort` is how many moves and swaps may be
// tried for each block.
pub fn pack(articles: [Article], limit: Limit, effort: u16) -> (List<u8>, Report) {
  all = pieces.cut_all(articles, limit)
  groupings = group(all, limit, effort)
  report = Report {
    article_count: articles.size,
    unpacked_size: pieces.total_size(all),
    limit,
    alphabetical: measure(articles, groupings.alphabetical),
    gathered: measure(articles, groupings.gathered),
    written: measure(articles, groupings.best),
    trials: groupings.trials,
  }

  (archive.write(articles, groupings.best), report)
}

data Groupings { alphabetical: Layout, gathered: Layout, best: Layout, trials: Trials }

fn group(all: [Piece], limit: Limit, effort: u16) -> Groupings {
  claim result.best.pieces == all and result.best.limit == limit

  // Nobody is worse off than if they'd grouped the articles alphabetically.
  claim result.best.exact_cost() <= layouts.in_order(all, limit).exact_cost() - result.trials.kept

  // A piece that fills a block can't have a partner.
  loose = all.filter(piece => piece.bytes.size < limit)
  sheets = parallel.map(loose.chunks(256).list(), close => fingerprints.sheets_of(close))
  index = fingerprints.Index.of(sheets.flatten())
  prints = index.prints(all.size)
  pairs = partners.closest_pairs(index, prints)
  groups = gathering.gather(all.map(piece => piece.bytes.size), pairs, limit, id => id)
  var homes = List<Size>.filled(all.size, 0)
  for home, members in groups {
    for id in members { homes[id] = home }
  }

  alphabetical = layouts.in_order(all, limit)
  gathered = Layout.of(all, homes, limit)
  var best = if gathered.cost() < alphabetical.cost() { gathered } else { alphabetical }
  trials = refining.refine(
    edit best,
    prints,
    Int(effort) * best.block_count(),
    limit.ceil_div(8 * Int(effort) + 1),
  )
  Groupings { alphabetical, gathered, best, trials }
}

fn measure(articles: [Article], layout: Layout) -> Stage {
  Stage { block_count: layout.block_count(), file_size: archive.write(articles, layout).size }
}
