// The number of rovers that get stuck on each leg.
import browser
import ../rules/expedition { Expedition }
import ../rules/vector { Vector }
import ./colors
import ./names { Patch }
import ./sheet { Sheet }
import ./tags { Tag, place_tags }

const count_font = "700 13px system-ui, sans-serif"

pub fn paint_counts(sheet: Sheet, trip: Expedition, names: [Patch]) {
  tags = place_tags(trip, names, sheet.viewport)
  sheet.in_pixels(() => {
    leave_alone(sheet, names)
    for tag in tags {
      sheet.trace([tag.anchor, tag.patch.middle()])
      sheet.stroke("{colors.ink}c0", 3.0)
      sheet.stroke(colors.stuck, 1.2)
    }

    for tag in tags { paint_tag(sheet, tag) }
  })
}

// Keeps the thread from a leg to its count from striking through a name.
fn leave_alone(sheet: Sheet, names: [Patch]) {
  sheet.pen.begin_path()
  sheet.pen.rect(0, 0, sheet.viewport.width, sheet.viewport.height)
  for name in names {
    sheet.pen.rect(name.left, name.top, name.right - name.left, name.bottom - name.top)
  }

  sheet.pen.clip(:evenodd)
}

// Red wouldn't show on red rock, so the count has a dark patch behind it.
fn paint_tag(sheet: Sheet, tag: Tag) {
  Patch { left, top, right, bottom } = tag.patch
  sheet.pen.begin_path()
  sheet.pen.round_rect(left, top, right - left, bottom - top, 5.0)
  sheet.fill(colors.ink)
  Vector { x, y } = tag.patch.middle()
  sheet.pen.font = count_font
  sheet.pen.text_align = :center
  sheet.pen.text_baseline = :middle
  sheet.pen.fill_style = colors.stuck
  sheet.pen.fill_text("{tag.count}", x, y + 1.0)
}
