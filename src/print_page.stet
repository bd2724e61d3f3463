// A web page that prints the sheets in order, one to a side of paper, with no margins or scaling.
import markup
import ./sheets { Paper }

pub fn document(files: [Text], paper: Paper) -> Text {
  size: Html = match paper {
    :a4 => "<style>@page \{ size: 297mm 210mm; margin: 0 }</style>"
    :letter => "<style>@page \{ size: 279.4mm 215.9mm; margin: 0 }</style>"
  }

  var images = List<Html>()
  for file in files { images.push("<img src=\"./{file}\" alt=\"{file}\">\n") }
  html: Html = """
    <!doctype html>
    <meta charset="utf-8">
    <title>An Iceberg for the Wedding</title>
    {size}
    <style>body \{ margin: 0 } img \{ display: block; break-inside: avoid }</style>
    {images}
    """
  html.into_text()
}

// What the page says while its sheets are being replaced, and so after a save that stopped.
pub fn unfinished() -> Text {
  """
    <!doctype html>
    <meta charset="utf-8">
    <title>An Iceberg for the Wedding</title>
    <p>The save didn't finish, so there's nothing to print. Save the card again.</p>
    """
}

test "the page is the size of the paper" (paper: Paper) {
  expect document([], paper).contains("size: {paper.width}mm {paper.height}mm")
}
