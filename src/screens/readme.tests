// Follows the example in README.md, a step at a time.
import test_tabs { css, open_tab }
import server/scenarios
import ../account { join_by_form, signed_in }
import ../apartments { household }
import ../main { play, set_clock }
import ./pages { latest_starts, type_shower, verdict }

test "the README's example goes as it says" with scenarios, test_tabs {
  set_time_limit(2m)
  play(() => {
    // a Wednesday, since on a Monday the form also mentions today
    set_clock("2027-03-03T09:00:00Z")
    ann = open_tab("/")
    join_by_form(ann, "Ann")
    ann.type("Apartment name", "The loft")
    ann.type("Minutes of hot water in a full tank", "20")
    ann.type("Minutes it regains in an hour", "30")
    ann.click("Set up")

    bo = open_tab("/join/{household(signed_in("Ann")).invitation}", browser: "phone")
    join_by_form(bo, "Bo")
    for label in ["Move in", "My showers", "Add Mondays"] { bo.click(label) }
    type_shower(bo, "07:10", "15")
    expect verdict(bo) == ["Everyone stays warm."]
    bo.click("Reserve")

    for label in ["My showers", "Add Mondays"] { ann.click(label) }
    expect verdict(ann) == ["Mondays: Bo would run cold at 7:20, with 5 minutes to go."]
    expect ann.is_disabled("Reserve")

    ann.type("I have to be out by", "07:30")
    expect latest_starts(ann) == ["The latest you can start is 6:50."]
    for label in ["Use it", "Reserve"] { ann.click(label) }
    ann.visit("/?date=2027-03-08")
    expect ann.texts(css(".lineup p")) == ["6:50–7:00 Ann (you)", "7:10–7:25 Bo"]
  })
}
