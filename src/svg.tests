// Parses the small part of SVG that the pages use. It fails the test on any other element or
// attribute, since one such as `opacity` or `style` could change what's printed without the reader
// knowing.
import scan { Scanner }

pub data Element { name: Text, attributes: Map<Text, Text>, text: Text, children: List<Element> }

table known_attributes(name: Str) -> Str? {
  "svg"      => "xmlns width height viewBox font-family fill"
  "title"    => ""
  "desc"     => ""
  "clipPath" => "id"
  "g"        => "id class transform"
  "path"     => "d clip-path fill stroke stroke-width stroke-linecap"
  "polygon"  => "points fill stroke stroke-width stroke-linejoin"
  "rect"     => "x y width height fill"
  "circle"   => "cx cy r fill stroke stroke-width"
  "text"     => "x y font-size font-weight text-anchor fill xml:space textLength lengthAdjust"
  else       => none
}

const name_letters = ascii_set_where(c => c is 'a'..='z' | 'A'..='Z' | '-' | ':')

pub fn parse(source: Str) -> Element {
  var scanner = scan.new(source)
  root = parse_element(edit scanner)
  expect root.name == "svg" and scanner.skip_to_token() is none
  root
}

fn parse_element(edit scanner: Scanner) -> Element {
  expect scanner.eat_token("<")
  name: Text = scanner.eat_while(name_letters)
  known = known_attributes(name) else panic("the reader doesn't know <{name}>")

  var element = Element { name, attributes: Map(), text: "", children: [] }
  while scanner.skip_to_token() is not some('/' | '>') {
    key: Text = scanner.eat_while(name_letters)
    if not known.words().has(key) { panic("the reader doesn't know {key} in <{name}>") }
    expect scanner.eat("=") and not element.attributes.has(key)
    quote = if scanner.peek_byte() == '"' { "\"" } else { "'" }
    expect scanner.eat(quote)
    element.attributes[key] = scanner.eat_until_text(quote)
    expect scanner.eat(quote)
  }

  if scanner.eat("/>") { return element }
  expect scanner.eat(">")
  element.text = unescaped(scanner.eat_until('<').trim())
  while not scanner.eat_token("</{name}>") { element.children.push(parse_element(edit scanner)) }
  element
}

fn unescaped(text: Str) -> Text {
  text
    .replace("&#39;", "'")
    .replace("&quot;", "\"")
    .replace("&lt;", "<")
    .replace("&gt;", ">")
    .replace("&amp;", "&")
}

// Returns the source of each picture on each page of a document, whose body has nothing else.
pub fn pages(document: Str) -> List<List<Text>> {
  var scanner = scan.new(document), found = List<List<Text>>()
  expect scanner.eat("<!doctype html>")
  expect scanner.eat_until_text("<body>").contains("<meta charset=\"utf-8\">")
  expect scanner.eat("<body>")
  while scanner.eat_token("<section>") {
    var pictures = List<Text>()
    while not scanner.eat_token("</section>") {
      start = scanner.offset()
      expect parse_element(edit scanner).name == "svg"
      pictures.push(scanner.text_since(start))
    }

    found.push(pictures)
  }

  expect scanner.eat_token("</body>") and scanner.eat_token("</html>")
  expect scanner.skip_to_token() is none
  found
}

pub fn number(text: Str) -> F64 { text.to_float() else panic("{text} isn't a number") }

pub fn Element.get(self, key: Str) -> Text {
  @attributes.get(key) else panic("there's no {key} in <{@name}>")
}

pub fn Element.number(self, key: Str) -> F64 { number(@get(key)) }

pub fn Element.all(self, name: Str) -> List<Element> {
  @children.filter(child => child.name == name)
}

pub fn Element.only(self, name: Str) -> Element {
  [found] = @all(name) else panic("<{@name}> should have one <{name}>")
  found
}
