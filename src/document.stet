// Puts a set's pages in one HTML file.
import markup

// An HTML file that prints each of `pages` on a piece of paper. Its margins leave a little more
// than 190 by 250 mm of both A4 and Letter, so that no page is shrunk or runs over.
pub fn html(title: Str, pages: [Html]) -> Text {
  sections = pages.map(section)

  // The dashed line's color is drawing.ink, written out since nothing can be interpolated in a
  // style.
  whole: Html = """
    <!doctype html>
    <html lang="en">
    <head>
    <meta charset="utf-8">
    <title>{title}</title>
    <style>
    @page \{ margin: 12mm 8mm }
    body \{ margin: 0 }
    svg \{ display: block; margin: 0 auto }
    svg + svg \{ border-top: 0.2mm dashed #26301f }
    section + section \{ break-before: page }
    </style>
    </head>
    <body>
    {sections}</body>
    </html>

    """
  whole.into_text()
}

fn section(pictures: Html) -> Html { "<section>\n{pictures}</section>\n" }
