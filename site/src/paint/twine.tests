import ../rules/section { Section, Strand }

const style: [u8] = embed "../../style.css"

test "the bench's legend has a swatch for every color that a loaded strand can take" {
  // The first strand is slack, and the second is pulled at up to twice its limit.
  var cable = Cable { sections: [Section(List.filled(2, Strand { strength: 1000 }))] }
  cable.release(Spot { mark: 0, strand: 0 })
  swatches = style.utf8_lossy().lines().filter(line => line.starts_with(".legend")).join("")
  var unexplained = List<Text>()
  for strand in 0..2 {
    for pull in 0..=2000 {
      color = load_color(cable, Spot { mark: 0, strand }, [pull])
      if not swatches.contains(color) and not unexplained.has(color) { unexplained.push(color) }
    }
  }

  expect unexplained.is_empty()
}
