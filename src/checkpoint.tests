import codec

fn position(commit: u8) -> Position {
  Position { commit, offset: 100 * Int(commit), digest: [commit; 32] }
}

// A crashed standby may have these bytes, in which both fields about appended pages have one name.
test "a manifest with every field keeps its saved form" {
  digits = "844961f4613f74777e6207420b0c83f9ac02c7b7e35820"
    + "01".repeat(32)
    + "18640183c8a145dd65e962070583f9ac02c7b7e35820"
    + "02".repeat(32)
    + "18c802190002a1052f3e496138affcfaa9fd410002010507"
  saved = codec.from_hex(digits) else panic("it's hex")

  sizes = Map.of_pairs([(u32(7), PageCount(5))])
  manifest = Manifest {
    point: RestartPoint { page_size: 512, position: position(2), sizes },
    files: [FileEntry { file: 7, kept: 1, size: 5, pages: [0], appended_count: 2 }],
    start: position(1),
    appended_hashes: Map.of_pairs([(u32(7), [u64(11), 12].list())]),
  }

  expect bytes.try_decode<Manifest>(saved) == manifest and bytes.encode(manifest) == saved
}
