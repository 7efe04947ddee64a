import test_tabs { css, open_tab, wait }
import ../helpers/games {
  carousel, castle, cotton_candy, fortunes, ice_cream, lemonade, popcorn, strip_a, strip_b, strip_c,
  strip_d, strip_e, to_done_call, to_win,
}
import ../helpers/guest { Guest, arrive, resume, save }
import ../rules/game { tracing }

with test_tabs

test "a whole evening: three errands, the socket, a call, the view of it all, and on to Saturday" {
  set_time_limit(180s)
  guest = arrive()
  tab = guest.tab
  for _ in 0..4 { tab.press_in("The street", "-") }
  expect tab.bounding_box(css(".world")).width > 2.0 * tab.bounding_box("The street").width

  guest.choose("Help Mabel")
  guest.click_plug(popcorn)
  guest.choose("Help Otto")
  for plug in [carousel, strip_a] { guest.click_plug(plug) }
  guest.choose("Help Priya")
  for plug in [castle, strip_d] { guest.click_plug(plug) }
  expect guest.dark_stalls() == "" and tab.count(css(".finale")) == 0
  guest.choose("Find the socket")
  for plug in [strip_b, strip_e] { guest.click_plug(plug) }
  guest.choose("Trace the sparks")
  for plug in [cotton_candy, strip_c] { guest.click_plug(plug) }
  guest.choose("Trace the sparks")
  for plug in [fortunes, strip_c] { guest.click_plug(plug) }
  expect tab.count(css(".finale")) == 0
  guest.choose("Plug back in")
  wait(2s)
  expect tab.is_visible("Friday is saved!") and tab.texts(css(".stars")) == ["★★★"]
  expect tab.bounding_box(css(".world")).width <= tab.bounding_box("The street").width

  guest.choose("Pull the big plug")
  expect guest.hears() == "You've put out the whole fair!"
    and tab.count(css(".stall.live, .burst")) == 0
  guest.choose("Plug back in")
  expect guest.dark_stalls() == "" and tab.count(css(".burst")) == 6

  // She can come back down to finish her diagram.
  guest.choose("Go to strip C")
  guest.click_stall(ice_cream)
  expect tab.count(css(".finale")) == 0 and guest.sees(".place")
  guest.choose("See it all")
  guest.choose("On to Saturday")
  guest.choose("Go on")
  expect tab.is_visible("Saturday on street 253") and tab.count(css(".stall")) == 14
}

test "six hints leave her two stars, and seven leave one" {
  set_time_limit(120s)
  (hints, stars, words) = each(
    (6, "★★☆", "For the third star, use no hints and pull no wrong plugs."),
    (7, "★☆☆", "You got there in the end, and that's what counts."),
  )
  guest = resume(:friday, 253, [:pick_up(popcorn)])
  for _ in 0..hints { guest.click_middle_of_cord(carousel) }
  save(guest.tab, :friday, 253, guest.moves() + to_done_call)
  guest.choose("Plug back in")
  expect guest.tab.texts(css(".tally li")) == ["10 of 15 cords", "0 wrong plugs", "{hints} hints"]
  expect guest.tab.texts(css(".verdict p")) == [stars, words]
}

test "the big plug can be pulled and put back, with a reload before each" {
  set_time_limit(120s)
  guest = resume(:friday, 253, to_done_call)
  guest.choose("Plug back in")
  guest.tab.reload()
  expect guest.buttons() == ["Pull the big plug", "See it all", "On to Saturday"]
  guest.choose("Pull the big plug")
  guest.tab.reload()
  expect guest.buttons() == ["Plug back in", "On to Saturday"]
  guest.choose("Plug back in")
  expect guest.hears() == "Phew. That brought back the whole fair."
  expect guest.buttons() == ["Pull the big plug", "See it all", "On to Saturday"]
}

fn share_in_view(guest: Guest) -> F64 {
  (world, frame) = (guest.tab.bounding_box(css(".world")), guest.tab.bounding_box("The street"))
  min(frame.width / world.width, 1.0) * min(frame.height / world.height, 1.0)
}

// In a game from before there were calls, strip D's cord is then all that stands between her and
// the win. She's holding it.
fn at_last_job_before_calls() -> Guest {
  cords = [popcorn, strip_b, strip_e, carousel, strip_a, castle]
  resume(:friday, 253, tracing(cords), era: :before_calls)
}

const waiting_words = "Every job is done, but a plug is still out. Plug back in to win."

test "without calls, doing the last job in the dark doesn't win, until she plugs back in" {
  set_time_limit(120s)
  guest = at_last_job_before_calls()
  tab = guest.tab
  guest.click_plug(strip_e)
  expect not tab.is_visible(waiting_words)
  guest.click_plug(strip_d)
  for _ in 0..2 {
    expect tab.is_visible(waiting_words)
    expect tab.count(css(".done")) == 4 and tab.count(css(".stall.live")) == 0
    expect tab.count(css(".finale")) == 0 and not tab.is_visible("See it all")
    for _ in 0..6 { tab.press_in("The street", "-") }
    expect share_in_view(guest) < 0.2
    tab.reload()
  }

  guest.choose("Plug back in")
  expect tab.count(css(".stall.live")) == 10 and not tab.is_visible(waiting_words)
  expect tab.is_visible("Friday is saved!") and tab.texts(css(".stars")) == ["★★★"]
}

test "without calls, a hint counts while the win waits, and the plug itself can be put back to win" {
  set_time_limit(120s)
  guest = at_last_job_before_calls()
  tab = guest.tab
  for plug in [popcorn, strip_d] { guest.click_plug(plug) }
  expect tab.count(css(".finale")) == 0
  guest.click_stall(lemonade)
  expect tab.has_text(css(".speech"), "can cost a hint")
  guest.choose("Tug for a hint")
  expect tab.is_visible("1 hint") and tab.is_visible(waiting_words)
  guest.click_plug(popcorn)
  expect tab.is_visible("Friday is saved!") and tab.texts(css(".stars")) == ["★★☆"]
  expect not tab.has_text(css(".speech"), "can cost a hint")
}

test "without calls, pulling the big plug doesn't undo the win, even after a reload" {
  set_time_limit(120s)
  guest = at_last_job_before_calls()
  tab = guest.tab
  guest.click_plug(strip_d)
  guest.choose("Pull the big plug")
  tab.reload()
  for _ in 0..6 { tab.press_in("The street", "-") }
  expect tab.count(css(".stall.live")) == 0 and not tab.is_visible(waiting_words)
  expect tab.is_visible("Friday is saved!") and tab.texts(css(".stars")) == ["★★★"]
}

test "starting a won fair again in another tab doesn't leave the whole street in view" {
  set_time_limit(120s)
  guest = resume(:friday, 253, to_win)
  guest.choose("See it all")
  other = open_tab("/")
  other.click("Friday on street 253")
  other.click("Start over")
  guest.choose("Help Mabel")
  expect share_in_view(guest) < 0.2
}

test "until she has won she sees only a patch, whenever a won game is replaced, and by whatever" {
  set_time_limit(180s)
  guest = resume(:friday, 253, []).in_motion(4)
  number = each(253, 254)

  // The view pauses after the win, then draws back, and then rests.
  for pause in [500ms, 1900ms, 4s] {
    save(guest.tab, :friday, 253, to_done_call)
    guest.tab.click("Plug back in")
    wait(pause)
    expect guest.tab.count(css(".done")) == 5 and guest.tab.is_visible("See it all")
    save(guest.tab, :friday, number, [])
    for _ in 0..4 {
      expect share_in_view(guest) < 0.2
      wait(700ms)
    }

    guest.choose("Help Mabel")
    guest.tab.press_in("The street", "-")
    expect share_in_view(guest) < 0.2
  }
}

// The picture is placed on whole pixels, so it may be off by half of one.
fn sees_whole_street(guest: Guest) -> Bool {
  (world, frame) = (guest.tab.bounding_box(css(".world")), guest.tab.bounding_box("The street"))
  world.x > frame.x - 1.0
    and world.y > frame.y - 1.0
    and world.x + world.width < frame.x + frame.width + 1.0
    and world.y + world.height < frame.y + frame.height + 1.0
}

test "the finale keeps the whole street in view as the window changes size" {
  set_time_limit(120s)
  guest = resume(:friday, 253, to_done_call)
  guest.click_plug(strip_c)
  expect sees_whole_street(guest)
  for size in [(800, 800), (390, 844), (1280, 500)] {
    guest.resize(size)
    expect sees_whole_street(guest)
  }
}

// Each of these ends with the whole street in view, or on its way there.
type Pastime =
  | pausing
  | drawing_back
  | resting
  | flicking
  | catching
  | stepping
  | zooming_out
  | in_and_out

fn pass_time(guest: Guest, pastime: Pastime) {
  tab = guest.tab
  wait(match pastime {
    :pausing => 500ms
    :drawing_back => 1800ms
    else => 4s
  })

  match pastime {
    :pausing | :drawing_back | :resting => return
    :flicking | :catching => {
      tab.finger_down("The street", 400.0, 400.0)
      tab.finger_move("The street", 200.0, 400.0)
      tab.finger_up()
      if pastime == :flicking { return }
      wait(510ms)
      tab.tap("The street")
    }
    :stepping => tab.press_in("The street", "shift+left")
    :zooming_out => {
      tab.reload()
      for _ in 0..9 { tab.press_in("The street", "-") }
    }
    :in_and_out => for key in ["=", "=", "-", "-"] { tab.press_in("The street", key) }
  }
}

const windows = [(390, 844), (844, 390), (1600, 900), (720, 720)]

test "the whole street stays in view in any window, however she came to see it" {
  set_time_limit(180s)
  guest = resume(:friday, 253, to_done_call).in_motion(4)
  guest.tab.click("Plug back in")
  pass_time(guest, each(Pastime.all))
  for size in windows {
    guest.resize(size)
    wait(2s)
    expect sees_whole_street(guest)
  }
}

test "once she has zoomed in on the finale, changing the window leaves her there" {
  set_time_limit(120s)
  guest = resume(:friday, 253, to_win)
  guest.choose("See it all")
  for _ in 0..each(1, 4) { guest.tab.press_in("The street", "=") }
  before = guest.tab.bounding_box(css(".world"))
  for size in windows {
    guest.resize(size)
    if size.0 <= size.1 { expect not sees_whole_street(guest) }
  }

  guest.resize((1280, 800))
  expect guest.tab.bounding_box(css(".world")) == before
}
