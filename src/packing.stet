// The steps from articles to an archive's bytes.
import ./archive
import ./grouping/fingerprints
import ./grouping/gathering
import ./layouts { Layout }
import ./pieces { Article, Limit }
import ./reports { Report, Stage }

// The articles have to be in the order of their names.
pub fn pack(articles: [Article], limit: Limit) -> (List<u8>, Report) {
  all = pieces.cut_all(articles, limit)
  prints = fingerprints.of_pieces(all)
  alphabetical = layouts.in_order(all, limit)
  gathered = gathering.gather(all, prints, limit)
  best = if gathered.cost() < alphabetical.cost() { gathered } else { alphabetical }

  report = Report {
    article_count: articles.size,
    unpacked_size: pieces.total_size(all),
    limit,
    alphabetical: measure(articles, alphabetical),
    gathered: measure(articles, gathered),
    written: measure(articles, best),
  }

  (archive.write(articles, best), report)
}

fn measure(articles: [Article], layout: Layout) -> Stage {
  Stage { block_count: layout.block_count(), file_size: archive.write(articles, layout).size }
}
