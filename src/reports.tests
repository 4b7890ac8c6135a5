test "a report, worked by hand" {
  report = Report {
    article_count: 1,
    unpacked_size: 9000,
    limit: 4096,
    alphabetical: Stage { block_count: 3, file_size: 4000 },
    gathered: Stage { block_count: 4, file_size: 3600 },
    written: Stage { block_count: 3, file_size: 3500 },
    trials: Trials { tried: 1200, kept: 7 },
  }

  expect report.text() == """
    1 article, 9,000 bytes, in blocks of at most 4,096 bytes
      grouping            blocks   archive bytes
      alphabetical             3           4,000
      by fingerprints          4           3,600
      after moves              3           3,500
    moves and swaps: 1,200 tried, 7 kept
    500 bytes (12.5%) smaller than alphabetical
    """
}
