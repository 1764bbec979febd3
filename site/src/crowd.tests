import test_tabs { BrowserTab, css }
import ./helpers/page_steps { open_shop, open_with_weighed, wait_until_open_for, wrap }

with test_tabs

fn first_face(tab: BrowserTab) -> Text? { tab.attribute(css("#customer-1 svg"), "aria-label") }

test "a wait makes someone restless, and then weary" {
  set_time_limit(120s)
  tab = open_shop()
  opened = Clock.now()
  for (time, mood) in [(42s, "content"), (44s, "restless"), (62s, "restless"), (64s, "weary")] {
    wait_until_open_for(time, opened)
    expect first_face(tab) == "Looking {mood}"
  }
}

test "a sale pleases someone who was weary" {
  set_time_limit(120s)
  tab = open_with_weighed("bacon", 8, at: 68s)
  expect first_face(tab) == "Looking weary"
  wrap(tab)
  expect first_face(tab) == "Looking pleased"
}
