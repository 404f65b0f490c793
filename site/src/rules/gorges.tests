test "a llama crosses at a sag of 12, and not at 13" {
  expect all[1].balker(12) is none and all[1].balker(13) == :llama
}

test "a tassel is earned by meeting its target exactly" {
  gorge = Gorge { ..all[0], thrifty: 30, masterly: 25 }
  expect [25, 26, 30, 31].map(bundles => gorge.tassels(bundles)) == [3, 2, 2, 1]
}
