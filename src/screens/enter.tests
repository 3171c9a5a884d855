// What Enter does in the reserve form.
import test_tabs
import server/scenarios
import ../main { play }
import ../showers { lineup, on_march }
import ./waiting { ann_bo_and_cy }

with scenarios, test_tabs

const out_by = "I have to be out by"

test "Enter saves nothing in the time to be out by, and reserves in the start" {
  play(() => {
    (ann, _, _) = ann_bo_and_cy()
    tab = ann.open_tab("/my-showers")
    tab.click("Change Mondays")
    tab.click("Tuesday")
    tab.type(out_by, "06:15")
    tab.press_in(out_by, "enter")
    expect [1, 2].map(day => lineup(ann, on_march(day))[0]) == ["Ann 6:30–6:40", "Ann 8:00–8:10"]
    expect tab.is_visible("The latest you can start is 6:05.")

    tab.click("Use it")
    tab.press_in("Start at", "enter")
    expect [1, 2].map(day => lineup(ann, on_march(day))[0]) == ["Ann 6:05–6:15", "Ann 6:05–6:15"]
  })
}
