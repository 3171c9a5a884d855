// What Enter does in the reserve form.
import test_tabs { css }
import server/scenarios
import ../apartments { household }
import ../main { play }
import ../showers { lineup, on_march }
import ./households { ann_bo_and_cy }

with scenarios, test_tabs

const out_by = "I have to be out by"

test "Enter saves nothing in the time to be out by, and reserves in the start" {
  play(() => {
    (ann, _, _) = ann_bo_and_cy()
    tab = ann.open_tab("/my-showers")
    tab.click("Change Mondays")
    tab.click("Tuesday")
    tab.type(out_by, "06:15")
    tab.press_in(out_by, "enter")
    expect [1, 2].map(day => lineup(ann, on_march(day))[0]) == ["Ann 6:30–6:40", "Ann 8:00–8:10"]
    expect tab.is_visible("The latest you can start is 6:05.")

    tab.click("Use it")
    tab.press_in("Start at", "enter")
    expect [1, 2].map(day => lineup(ann, on_march(day))[0]) == ["Ann 6:05–6:15", "Ann 6:05–6:15"]
  })
}

// This finds the fields by itself, so it covers one that's added later.
test "Enter in a field either saves what was typed there, or leaves everything as it is" {
  set_time_limit(2m)
  play(() => {
    (ann, _, _) = ann_bo_and_cy()
    tab = ann.open_tab(each("/reserve?weekdays=tuesday", "/reserve?date=2027-03-02"))
    labels = tab.texts(css("form label:has(input)"))
    (label, key) = (labels[each(0..labels.size)], each("enter", "shift+enter", "ctrl+enter"))
    is_a_time = tab.attribute(label, "type") == "time"
    tab.type(label, if is_a_time { "06:15" } else { "7" })
    (before, screen) = (household(ann), tab.screen())
    tab.press_in(label, key)

    if household(ann) == before {
      expect tab.screen() == screen
    } else {
      typed = if is_a_time { "Ann 6:15–6:25" } else { "Ann 8:00–8:07" }
      expect lineup(ann, on_march(2)) == [typed]
    }
  })
}
