// Helpers that read a page back, as a person or a browser would.
import server/scenarios { Reply }

// The page's headings, paragraphs and rows as they're read, with a bar between cells.
pub fn lines_of(page: Reply) -> List<Text> {
  lines_in(page.body.cut_text("<main>").1 else panic("it isn't a page"))
}

// What the page has between this heading and the next.
pub fn lines_under(page: Reply, heading: Str) -> List<Text> {
  html = page.body.replace("&#39;", "'")
  lines_in((html.cut_text("<h2>{heading}</h2>").1 else return []).cut_text("<h2>").0)
}

fn lines_in(part: Str) -> List<Text> {
  var html = Text(part)
  for tag in ["h1", "h2", "p", "li", "tr", "button"] { html = html.replace("</{tag}>", "\n") }
  html = html.replace("</td><td>", " | ").replace("</th><th>", " | ").replace("&#39;", "'")
  text = html.split('<').map(piece => piece.cut('>').1 else piece).join("")
  text.lines().map(line => Text(line.trim())).filter(line => not line.is_empty())
}

// What this field of the page's form holds.
pub fn field_of(page: Reply, name: Str) -> Text { attribute(page, "name=\"{name}\" value") }

// Where the page's first form is sent.
pub fn action_of(page: Reply) -> Text { attribute(page, "action") }

fn attribute(page: Reply, label: Str) -> Text {
  rest = page.body.cut_text("{label}=\"").1 else panic("the page has no {label}")
  rest.cut('"').0.replace("&amp;", "&")
}
