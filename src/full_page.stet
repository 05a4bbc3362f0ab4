// Lays out a whole page, which is a sheet or a single key. Lengths are in tenths of a millimeter.
import markup
import ./drawing { box, words }
import ./farm { Farm }
import ./hatching
import ./name_tag
import ./paints { Paint }

pub const height_in_mm = 250  // This prints at full size on both A4 and Letter paper.

pub fn draw(title: Str, subtitle: Str, body: [Html]) -> Html {
  drawing.picture(title, height_in_mm, [heading(title, 105, subtitle, 180), Html.join(body)])
}

// The same page, with its heading lowered to make room for a child's name.
pub fn draw_for(child: Str, title: Str, subtitle: Str, body: [Html]) -> Html {
  top = [heading(title, 140, subtitle, 200), name_tag.draw(child)]
  drawing.picture(title, height_in_mm, [Html.join(top), Html.join(body)])
}

fn heading(title: Str, title_y: Int, subtitle: Str, subtitle_y: Int) -> Html {
  """
    <text x="950" y="{title_y}" font-size="84" font-weight="bold" text-anchor="middle">{title}</text>
    <text x="950" y="{subtitle_y}" font-size="40" text-anchor="middle">{subtitle}</text>

    """
}

// `labels` go on top of the fields, in the farm's own coordinates.
pub fn map(land: Farm, painted: [Paint?], labels: [Html]) -> Html {
  "<g id='farm' transform='translate(50 220)'>\n{drawing.fields(land, painted)}{labels}</g>\n"
}

// The four paints in a row, under the map.
pub fn legend() -> Html {
  var parts = List<Html>()
  for at, paint in Paint.all {
    left = 70 + 460 * at
    parts.push(box(left, 1960, 128, 96, paint))
    parts.push(words(left + 155, 2000, 40, paint.name))
    parts.push(words(left + 155, 2046, 34, hatching.name(paint)))
  }

  Html.join(parts)
}
