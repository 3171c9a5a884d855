// Going back a few time zones can leave a plan on a date that's beyond the open mornings.
import test_tabs { BrowserTab, css }
import server/scenarios { TestClient, wait }
import ../../share/water { slot }
import ../apartments { changing_zone }
import ../main { play, wait_until }
import ../showers { lineup, on_march, seen }
import ./households { ann_bo_and_cy, bos }
import ./pages { verdict }

with scenarios, test_tabs

const los_angeles = "America/Los_Angeles"

// It's 13:00, so Mar 29 has just opened. In Los Angeles it's 10:00, and that's two hours away.
fn with_bo_at_half_past_seven(days: [Int]) -> (TestClient, TestClient) {
  (ann, bo, _) = ann_bo_and_cy()
  wait_until(13, 0)
  dates = days.map(on_march)
  bo.send(Server.showers.reserve(dates, slot(7, 30, 8), [], seen(dates, bos)))
  (ann, bo)
}

fn form_for_half_past_seven(ann: TestClient) -> BrowserTab {
  tab = ann.open_tab("/reserve?weekdays=monday")
  tab.type("Start at", "07:30")
  tab
}

fn boxes(tab: BrowserTab) -> List<Text> { tab.texts(css("label:has([type=checkbox])")) }

test "a date that's in the way gets no box until it opens" {
  play(() => {
    (ann, _) = with_bo_at_half_past_seven([29])
    ann.send(changing_zone(los_angeles))
    tab = form_for_half_past_seven(ann)
    expect verdict(tab) == ["Mon, Mar 29: Bo has the bathroom 7:30–7:38."]
    expect boxes(tab).is_empty() and tab.is_disabled("Reserve")
    expect tab.is_visible("Mar 29 can be skipped once it opens.")

    wait_until(15, 0)
    expect not tab.is_visible("Mar 29 can be skipped once it opens.")
    tab.click("Skip Mar 29")
    tab.click("Reserve")
    expect lineup(ann, on_march(22)) == ["Bo 6:50–6:58", "Ann 7:30–7:40"]
    expect lineup(ann, on_march(29)) == ["Bo 7:30–7:38"]
  })
}

test "a ticked date loses its box if a new zone closes it, and an open date keeps its own" {
  play(() => {
    (ann, _) = with_bo_at_half_past_seven([22, 29])
    (tab, is_ticked) = (form_for_half_past_seven(ann), each(false, true))
    if is_ticked { tab.click("Skip Mar 22 and Mar 29") }
    ann.send(changing_zone(los_angeles))
    wait(1s)
    expect boxes(tab) == ["Skip Mar 22"] and tab.is_checked("Skip Mar 22") == is_ticked
    if not is_ticked { tab.click("Skip Mar 22") }
    expect verdict(tab) == ["Mon, Mar 29: Bo has the bathroom 7:30–7:38."]
    expect tab.is_visible("Mar 29 can be skipped once it opens.") and tab.is_disabled("Reserve")
  })
}

test "My showers lists a plan beyond the open mornings, and offers nothing until its date opens" {
  play(() => {
    (ann, bo) = with_bo_at_half_past_seven([22, 29])
    ann.send(changing_zone(los_angeles))
    (tab, controls) = (bo.open_tab("/my-showers"), css(".dated :is(a, button)"))
    expect tab.texts(controls) == ["Mon, Mar 22", "Back to usual"]
    expect tab.texts(css(".dated li"))[1] == "Mon, Mar 29 7:30–7:38 Can be changed once it opens"

    wait_until(15, 0)
    tab.click("Back to usual on Mon, Mar 29")
    expect lineup(bo, on_march(29)) == ["Ann 6:30–6:40", "Bo 6:50–6:58"]
  })
}
