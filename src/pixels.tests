const alto = palette.shades_of(:alto)
const tenor = palette.shades_of(:tenor)

test "two voices in one character both keep their colors" {
  expect in_color(:solid(alto), :faint(tenor), palette.night)
    == ("▀", Style { color: :numbered(alto.bar), background: :numbered(tenor.faint) })
}

test "without color, neither of two bars is lost, and a seam is never solid" {
  expect without_color(:solid(alto), :solid(tenor)) == ("█", Style { dim: true })
  expect without_color(:faint(alto), :highlighted(palette.gold)) == ("▄", Style {})
  expect without_color(:faint(alto), :blank).0 == "░"
}
