// A web page that prints the sheets in order, one to a side of paper, with no margins or scaling.
// It numbers the pages itself, so that a sheet's file doesn't depend on what's printed with it.
import markup
import ./sheets { Paper }
import ./svg

// Each side begins a page, even if the one before is missing or is printed small, so that its
// number is the one that the print dialog gives it.
const layout: Html = """
  <style>
  body \{ margin: 0 }
  div \{ position: relative; break-inside: avoid }
  div + div \{ break-before: page }
  img \{ display: block }
  svg \{ position: absolute; left: 0; top: 0; pointer-events: none }
  </style>
  """

pub fn document(files: [Text], paper: Paper) -> Text {
  // Html refuses to interpolate into a style, so `Paper`'s sizes are spelled out again here. The
  // test below holds them to it.
  size: Html = match paper {
    :a4 => "<style>@page \{ size: 297mm 210mm; margin: 0 }</style>"
    :letter => "<style>@page \{ size: 279.4mm 215.9mm; margin: 0 }</style>"
  }

  var sides = List<Html>()
  for at, file in files {
    number = svg.overlay(sheets.page_number(at + 1, files.size, paper))
    sides.push("<div><img src=\"./{file}\" alt=\"{file}\">\n{number}</div>\n")
  }

  html: Html = """
    <!doctype html>
    <meta charset="utf-8">
    <title>An Iceberg for the Wedding</title>
    {size}
    {layout}
    {sides}
    """
  html.into_text()
}

// What the page says while its sheets are being replaced, and so after a save that stopped.
pub fn unfinished() -> Text {
  """
    <!doctype html>
    <meta charset="utf-8">
    <title>An Iceberg for the Wedding</title>
    <p>The save didn't finish, so there's nothing to print. Save the card again.</p>
    """
}

test "the page is the size of the paper" (paper: Paper) {
  expect document([], paper).contains("size: {paper.width}mm {paper.height}mm")
}
