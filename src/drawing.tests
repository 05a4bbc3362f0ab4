import colors
import ./full_page
import ./half_page
import ./plots
import ./reader
import ./reader/hatchings

// A page with a legend, and a farm that has each paint once.
fn sample_page() -> Text {
  map = full_page.map(Farm.new(plots.staggered(0)), each_paint(), [])
  full_page.draw("", "", [map, full_page.legend()]).xml()
}

fn sample_half_page() -> Text {
  map = half_page.map(Farm.new(plots.staggered(0)), each_paint(), [])
  half_page.draw("", "", "", map, []).into_text()
}

fn each_paint() -> List<Paint?> { Paint.all.map(paint => some(paint)) }

test "each paint's hatching survives a black and white copy" {
  (paint, page) =
    (each(Paint.all), if each(true, false) { sample_page() } else { sample_half_page() })
  drawn = hatchings.of(page, paint)
  expect reader.copies_as_black(drawn.ink) and not reader.copies_as_black(drawn.ground)
  if paint == :yellow {
    expect 5.5 <= drawn.stroke_width <= 9.0  // This is a whole dot's width.
    expect drawn.strokes == "0 0h.5 16 16h.5"
  } else {
    expect 2.5 <= drawn.stroke_width <= 4.0  // It can be seen, and isn't taken for a border.
  }

  expect 20.0 <= drawn.tile <= 40.0  // The smallest field shows it twice over.
  expect drawn.strokes != ""
  expect Paint.all.count(other => hatchings.of(page, other).strokes == drawn.strokes) == 1
}

test "each paint is the color that it's called" {
  paint = each(Paint.all)
  color = colors.parse(hatchings.of(sample_page(), paint).ground) else panic("it's no color")
  (red, green, blue) = (Int(color.red()), Int(color.green()), Int(color.blue()))
  lead = match paint {
    :red => red - max(green, blue)
    :yellow => min(red, green) - blue - (red - green).abs()
    :green => green - max(red, blue)
    :blue => blue - max(red, green)
  }

  expect lead >= 30
}

test "each box of the legend has the paint that its words say" {
  page = sample_page()
  boxes = reader.boxes(page)
  expect boxes.map(swatch => swatch.paint) == [:red, :yellow, :green, :blue]
  expect boxes.map(swatch => reader.caption(page, swatch).join(" "))
    == ["red stripes", "yellow dots", "green crosses", "blue waves"]
}
