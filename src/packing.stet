// The steps from articles to an archive's bytes.
import ./archive
import ./layouts
import ./pieces { Article, Limit }

// The articles have to be in the order of their names.
pub fn pack(articles: [Article], limit: Limit) -> List<u8> {
  all = pieces.cut_all(articles, limit)
  archive.write(articles, layouts.in_order(all, limit))
}
