// What all of the pages share. Lengths are in tenths of a millimeter. A page's x is 0 at its
// middle, so that a centered grid lines up with the one that's printed behind it.
import markup
import ./sheet { Face }

pub const program_name: Str = "Fold the Pages in Order"

pub table Paper | width: Int | height: Int {
  a4            | 2100       | 2970
  letter        | 2159       | 2794
}

// Drawings keep within this width on either paper, clear of a printer's margins.
pub const content_width = 1860

pub const ink: Str = "#22304a"
pub const faint_ink: Str = "#66718a"
pub const red_ink: Str = "#c8372d"

pub table tint(face: Face) -> Str {
  :front => "#ffffff"
  :back  => "#ffe9b3"
}

pub data Point { x: Int, y: Int }

pub fn Point.moved(self, right: Int, down: Int) -> Point { Point { x: @x + right, y: @y + down } }

// What a browser's tab says of a file that holds `subject`. The party's title is no part of it.
pub fn tab(subject: Str) -> Html { "<title>{program_name}: {subject}</title>" }

// The wrapper is plain text because Html allows no style in an SVG, and without the `@page` rule a
// browser adds margins of its own when it prints.
pub fn page(paper: Paper, subject: Str, parts: [Html]) -> Text {
  width = F64(paper.width)
  height = F64(paper.height)
  body: Html = "{tab(subject)}\n{parts}"
  """
    <svg xmlns="http://www.w3.org/2000/svg" width="{width / 10.0}mm" height="{height / 10.0}mm" viewBox="{-width / 2.0} 0 {width} {height}" font-family="Helvetica, Arial, sans-serif" text-anchor="middle">
    <style>@page \{ size: {paper.name}; margin: 0 }</style>
    {body.xml()}</svg>

    """
}

// Names a part of a page, for anyone who edits or checks the file.
pub fn group(name: Str, parts: [Html]) -> Html { "<g class=\"{name}\">\n{parts}</g>\n" }

// One line of text, centered on `at.x`, with its baseline at `at.y`.
pub fn label(at: Point, size: Int, text: Str, color: Str = ink) -> Html {
  "<text x=\"{at.x}\" y=\"{at.y}\" font-size=\"{size}\" fill=\"{color}\">{text}</text>\n"
}

// The same in a bold serif, for a heading, a step's number or a pack's letter.
pub fn bold_label(at: Point, size: Int, text: Str, runs_from_right: Bool = false) -> Html {
  direction: Literal? = if runs_from_right { "rtl" } else { none }
  """
    <text x="{at.x}" y="{at.y}" font-size="{size}" fill="{ink}" font-family="Georgia, serif" font-weight="bold" direction="{direction}">{text}</text>

    """
}

pub fn rectangle(corner: Point, width: Int, height: Int, fill: Str, outline: Str = "none") -> Html {
  """
    <rect x="{corner.x}" y="{corner.y}" width="{width}" height="{height}" fill="{fill}" stroke="{outline}" stroke-width="3"/>

    """
}

pub table Line | dashes: Str {
  solid        | "none"
  dotted       | "1 14"
  dashed       | "20 16"
}

pub fn stroke(path: Str, color: Str, width: Int, line: Line = :solid) -> Html {
  """
    <path d="{path}" fill="none" stroke="{color}" stroke-width="{width}" stroke-dasharray="{line.dashes}" stroke-linecap="round" stroke-linejoin="round"/>

    """
}

// The number on a square with sides of length `side`. Folding leaves many numbers upside down, so
// each is underlined to tell a 6 from a 9.
pub fn numeral(center: Point, side: Int, number: Int, is_upside_down: Bool = false) -> Html {
  rotation = if is_upside_down { 180 } else { 0 }
  transform = "translate({center.x} {center.y}) rotate({rotation})"
  underline = stroke("M{-side / 7} {side / 4}H{side / 7}", ink, side.ceil_div(50))
  """
    <g transform="{transform}"><text y="{side / 7}" font-size="{side * 9 / 20}" font-weight="bold" fill="{ink}">{number}</text>
    {underline}</g>

    """
}
