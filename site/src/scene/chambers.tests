test "chambers stay in the garden, apart, and larger for longer runs" (counts: [u8; 11], runs: u8) {
  area = Layout(each(320, 390, 800, 1280, 2560), each(500, 1100)).garden
  leaves = counts[..1 + runs % 11].map(count => Int(count) * 4)
  chambers = plan(leaves, area)
  for i, one in chambers {
    expect area.left <= one.x - one.radius and one.x + one.radius <= area.left + area.width
    expect area.top <= one.floor - one.radius and one.floor <= area.top + area.height
    for j, other in chambers[..i] {
      expect other.x + other.radius < one.x - one.radius or other.floor < one.floor - one.radius
      expect (one.radius > other.radius) == (leaves[i] > leaves[j])
    }
  }
}
