import ./samples { drawn, life }

fn glider_strip(columns: Int) -> Text {
  film_strip(samples.species_of(samples.glider), columns).join("\n")
}

test "a film strip shows one whole stride" {
  expect glider_strip(80) == """
    ██· ██·    · · ██·    · ██· ·    · · ██·    · · · ·
    · ████·    ██· ██·    · · ████   · · · ██   · ██· ██
    · ██· ·    · ████·    · ████·    · ██████   · · ████
    · · · ·    · · · ·    · · · ·    · · · ·    · · ██·
    gen 0      gen 1      gen 2      gen 3      gen 4
    """
}

test "a narrow page gets fewer frames, but always the portrait" {
  expect glider_strip(30).ends_with("\ngen 0      gen 2      gen 4")
  expect glider_strip(1) == "██· ██\n· ████\n· ██·\ngen 0"
}

test "a large creature is drawn at half the scale" {
  large = drawn("oo..............o/o.o/o")
  expect picture(large, large.bounds()) == ["┊█▀▄             ▀┊", "┊▀                ┊"]
}

test "RLE counts runs, and breaks its lines between them" {
  expect rle(samples.glider, life, 70) == ["x = 3, y = 3, rule = B3/S23", "bo$2bo$3o!"]
  expect rle(drawn("oooooooooooo///..o"), life, 4)[1..] == ["12o", "3$2b", "o!"]
}
