// A time stays whole at every width. These run in Chromium, since they need layout.
import test_tabs { css }
import server/scenarios
import ../../share/water { slot }
import ../main { play }
import ../showers { on_march, reserving }
import ./layout { on_a_phone }
import ./waiting { ann_bo_and_cy }

with scenarios, test_tabs

test "My showers breaks a span only after its dash, in both lists" {
  set_time_limit(2m)
  play(() => {
    (_, _, cy) = ann_bo_and_cy()
    cy.send(reserving([:weekly(:wednesday), on_march(9)], slot(10, 30, 15)))
    (tab, spans) = (on_a_phone(cy, "/my-showers", 1280, 640), css(".plans b"))
    expect tab.texts(spans) == ["10:30–10:45", "10:30–10:45"]
    one_line = tab.bounding_boxes(spans)[0]
    for width in [320, 340, 360, 375] {
      tab.resize(width, 640)
      expect not tab.overflows_horizontally(css("html"))
      for box in tab.bounding_boxes(spans) {
        expect box.width > one_line.width / 2.0 and box.height < one_line.height * 3.0
      }
    }
  })
}
