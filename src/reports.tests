test "a report, worked by hand" {
  report = Report {
    article_count: 1,
    unpacked_size: 9000,
    limit: 4096,
    alphabetical: Stage { block_count: 3, file_size: 4000 },
    gathered: Stage { block_count: 4, file_size: 3600 },
    written: Stage { block_count: 3, file_size: 3500 },
  }

  expect report.text() == """
    1 article, 9,000 bytes, in blocks of at most 4,096 bytes
      grouping            blocks   archive bytes
      alphabetical             3           4,000
      by fingerprints          4           3,600
      written                  3           3,500
    500 bytes (12.5%) smaller than alphabetical
    """
}
