import ../rules/missions { MissionId }
import ./patch { gap }

// Fonts differ, so this tries narrow letters and wide ones.
pub fn widths_of(mission: Mission, letter_width: F64) -> List<F64> {
  names = mission.terrain.landmarks.map(landmark => landmark.name)
    + mission.sites.map(site => "◆ {site.name}")
  names.map(name => F64(name.char_count()) * letter_width + 8.0)
}

test "at any size, every name is shown whole, beside its place, and clear of the other names" {
  mission = each(MissionId.all).mission()
  widths = widths_of(mission, each(5.5, 6.5, 7.5))
  is_turned = each(false, true)
  for length in 240..2000 by 4 {
    (long, short) = (F64(length), F64(length) / 1.6)
    viewport = if is_turned {
      Viewport { width: short, height: long }
    } else {
      Viewport { width: long, height: short }
    }

    marks = marks_of(mission, viewport)
    names = place_names(mission, widths, viewport).filter_map(name => name)
    expect names.size == marks.size
    for index, name in names {
      expect name.left > -0.01 and name.right < viewport.width + 0.01
      expect name.top > -0.01 and name.bottom < viewport.height + 0.01
      expect gap(name, marks[index]) < 0.01
      for other in names[..index] { expect gap(name, other) >= 0.0 }
    }
  }
}
