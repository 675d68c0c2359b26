import test_tabs { css, open_tab }

with test_tabs

test "the map shows pale sand, red rock and a dark pit where the mission has them" {
  tab = open_tab("/")
  [sand, rock, pit] = [350.0, 120.0, 690.0].map(x => tab.color_at(css("#map"), x, 450.0))
    else panic("a color is missing")
  expect sand.g > 105 and 45 < rock.g < 100 and pit.g < 45
}
