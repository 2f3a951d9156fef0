// The line that heads a page, which shows the party's title.
import markup
import ./drawing { Point }

pub const usual_title: Str = "Fold the Pages in Order"

pub fn draw(baseline: Int, size: Int, text: Str) -> Html {
  drawing.heading(Point { x: 0, y: baseline }, size, text)
}
