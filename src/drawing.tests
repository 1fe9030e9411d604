import ./samples { drawn }

fn glider_strip(columns: Int) -> Text {
  film_strip(samples.species_of(samples.glider), columns).join("\n")
}

test "a film strip shows one whole stride" {
  expect glider_strip(80) == """
    ██· ██·    · · ██·    · ██· ·    · · ██·    · · · ·
    · ████·    ██· ██·    · · ████   · · · ██   · ██· ██
    · ██· ·    · ████·    · ████·    · ██████   · · ████
    · · · ·    · · · ·    · · · ·    · · · ·    · · ██·
    gen 0      gen 1      gen 2      gen 3      gen 4
    """
}

test "a narrow page gets fewer frames, but always the portrait" {
  expect glider_strip(30).ends_with("\ngen 0      gen 2      gen 4")
  expect glider_strip(1) == "██· ██\n· ████\n· ██·\ngen 0"
}

test "a large creature is drawn at half the scale" {
  large = drawn("oo..............o/o.o/o")
  expect picture(large, large.bounds()) == ["┊█▀▄             ▀┊", "┊▀                ┊"]
}
