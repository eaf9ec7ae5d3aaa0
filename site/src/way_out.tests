import json
import test_tabs { becomes_true, css, open_tab, role, wait }
import ./helpers/board {
  ask, await_reply, is_put_away, pin_buttons, reply, reply_to, thinking, verdict, without_thinking,
}
import ./helpers/canvas { arrows, cross_red, exploded, painted_in }
import ./helpers/shop {
  caption, click_in_crate, gap_count, has_all_but, open_dead_end, open_display, open_hardest_stack,
}
import ./picture/variety { Variety, indexes_of }
import ./rules/dead_ends { DeadEnd }
import ./rules/progress { Progress }
import ./rules/search { Search }

with test_tabs

const out_of_time = "I don’t know which to lift. I ran out of time."
const for_c = "Lift 3 clusters: the Clementine, Seville and Tarocco."

const for_d: List<Text> = [
  "Lift 6 clusters: the Blood, Cara Cara, Bergamot, Sudachi, Tarocco and Satsuma.",
  "Lift 6 clusters: the Seville, Bergamot, Moro, Sudachi, Oroblanco and Tarocco.",
]

test "asking names the clusters and moves nothing, and asking again puts the answer away" {
  tab = open_dead_end(:c)
  click_in_crate(tab, "Oroblanco")
  before = (tab.stored(:local, "progress"), caption(tab))
  advice_before = reply(tab)
  expect ask(tab) == for_c and not is_put_away(tab)
  expect (tab.stored(:local, "progress"), caption(tab)) == before
  expect caption(tab).starts_with("The Oroblanco") and tab.is_disabled("Undo")
  expect verdict(tab) == "This can’t be finished." and tab.is_disabled("Hint")

  tab.click("Way out")
  expect reply(tab) == advice_before and is_put_away(tab)
}

test "asking again while he thinks stops him for good" {
  set_time_limit(2m)

  tab = open_dead_end(:c)
  tab.click("Way out")
  expect reply(tab) == thinking
  tab.click("Way out")
  wait(2s)
  expect is_put_away(tab) and ask(tab) == for_c
}

test "W asks once, however long it's held down" {
  tab = open_dead_end(:b)
  tab.key_down("w")
  tab.key_repeat("w")
  tab.key_up("w")
  expect await_reply(tab) == "Lift 1 cluster: the Jaffa."
  tab.press("w")
  expect reply(tab) == "Undo a move, or lift a cluster out."
}

test "under any other verdict there's no Way out, and W does nothing" {
  set_time_limit(2m)

  tab = open_hardest_stack()
  tab.set_frame_rate(1)
  for expected in ["Let me think…", "I don’t know.", "This can be finished."] {
    if expected == "This can be finished." {
      tab.set_frame_rate(60)
      tab.click("Look longer")
    }

    expect becomes_true(10s, () => verdict(tab) == expected)
    before = reply(tab)
    tab.press("w")
    expect reply(tab) == before and not tab.is_visible("Way out")
  }
}

test "a hard stack needs no Look longer, even at 30 frames a second" {
  set_time_limit(2m)

  tab = open_dead_end(:d)
  tab.set_frame_rate(30)
  expect for_d.has(ask(tab))
}

test "each look lasts ten seconds on the screen, and Look longer carries on from the last" {
  set_time_limit(3m)

  tab = open_dead_end(:d)
  tab.set_frame_rate(4)
  for button in ["Way out", "Look longer"] {
    tab.click(button)
    for away in [1h, 700ms] {
      tab.hide()
      wait(away)
      tab.show()
      wait(4500ms)
      expect reply(tab) == thinking and not tab.is_visible("Look longer")
    }

    wait(2s)
    expect reply(tab) == out_of_time and verdict(tab) == "This can’t be finished."
    expect arrows(tab) == [] and tab.count(css(".mark")) == 0
  }

  // A search that began again with each look would never get there.
  for _ in 0..3 {
    if tab.is_visible("Look longer") { tab.click("Look longer") }
    wait(11s)
  }

  expect for_d.has(reply(tab))
}

test "a change to the stack, in either tab, drops the answer or the search for good" {
  set_time_limit(3m)

  (here, there) = (open_dead_end(:c), open_tab("/"))
  here.set_frame_rate(4)
  here.click("Way out")
  if each(true, false) { expect await_reply(here) == for_c } else { expect reply(here) == thinking }
  mover = if each(true, false) { here } else { there }
  click_in_crate(mover, "Navel")
  expect here.count(css(".crate .placed")) == 11 and is_put_away(here)
  mover.click("Undo")
  there.close()
  wait(12s)
  expect here.count(css(".crate .placed")) == 12 and is_put_away(here)
}

test "a reload, another display and an agreed Start over each drop the answer" {
  set_time_limit(3m)

  tab = open_dead_end(:a)
  expect ask(tab) == "Lift 1 cluster: the Blood."
  match each(0..3) {
    0 => tab.reload()
    1 => {
      tab.click("The counter, triangular, 10 oranges, finished")
      tab.click("The barrow, triangular, 20 oranges")
    }
    else => {
      tab.click("Start over")
      tab.click(css("dialog button", text: "Start over"))
      tab.click("Undo")
    }
  }

  expect is_put_away(tab) and tab.is_visible("Way out") and gap_count(tab) == 4
}

test "tumbling, looking round and Keep it drop nothing, before or after he has answered" {
  set_time_limit(3m)

  tab = open_dead_end(:d)
  tab.click("Way out")
  for has_answered in [false, true] {
    before = reply(tab)
    for key in ["c", "r", "t", "escape", "left", "e"] { tab.press(key) }
    tab.click("Start over")
    tab.click("Keep it")
    expect reply(tab) == before and for_d.has(before) == has_answered
    expect tab.count(role(:dialog)) == 0 and for_d.has(await_reply(tab))
  }
}

test "Lift them leaves a stack that two hints finish, and Way out is no longer offered" {
  tab = open_dead_end(:a)
  expect ask(tab) == "Lift 1 cluster: the Blood." and has_all_but(tab, :a, [])
  tab.click("Lift them")
  expect has_all_but(tab, :a, [:blood]) and gap_count(tab) == 7
  tab.press("w")
  expect verdict(tab) == "This can be finished." and not tab.is_visible("Way out")
  expect is_put_away(tab)
  for button in ["Hint", "Lower in", "Hint", "Lower in"] { tab.click(button) }
  expect verdict(tab) == "Not a gap left."
}

test "when I lift one myself the rest stay named, and one Undo takes back Lift them" {
  set_time_limit(2m)

  tab = open_dead_end(:c)
  click_in_crate(tab, "Oroblanco")
  expect ask(tab) == for_c
  without_thinking(tab, () => {
    click_in_crate(tab, "Seville")
    expect reply(tab) == "Lift 2 clusters: the Clementine and Tarocco."
    expect verdict(tab) == "This can’t be finished." and caption(tab).starts_with("The Seville")
    tab.click("Lift them")
  })

  expect has_all_but(tab, :c, [:clementine, :seville, :tarocco])
    and gap_count(tab) == 16
    and tab.is_disabled("Turn")
  expect verdict(tab) == "This can be finished."
  tab.click("Undo")
  expect has_all_but(tab, :c, [:seville]) and is_put_away(tab)
}

test "however the six come out of a hard stack, there's no wait for a verdict or a hint" {
  set_time_limit(2m)

  tab = open_dead_end(:d)
  names: List<Text> = if ask(tab) == for_d[0] {
    ["Satsuma", "Blood", "Tarocco", "Cara Cara", "Sudachi", "Bergamot"]
  } else {
    ["Tarocco", "Seville", "Oroblanco", "Bergamot", "Sudachi", "Moro"]
  }

  by_hand = each(0, 6)
  without_thinking(tab, () => {
    for at, name in names[..by_hand] {
      expect verdict(tab) == "This can’t be finished." and reply(tab).starts_with("Lift {6 - at} ")
      expect reply(tab).contains(name)
      click_in_crate(tab, name)
      expect not reply(tab).contains(name)
    }

    if by_hand == 0 { tab.click("Lift them") }
    expect verdict(tab) == "This can be finished." and gap_count(tab) == 10 + 23
    tab.click("Hint")
  })

  expect caption(tab).starts_with("Hint: ") and is_put_away(tab)
}

test "putting a named cluster back, or lifting one in another tab, drops the answer" {
  set_time_limit(2m)

  tab = open_dead_end(:c)
  expect ask(tab) == for_c
  match each(0..3) {
    0 => click_in_crate(open_tab("/"), "Seville")
    way => {
      click_in_crate(tab, "Seville")
      tab.click(if way == 1 { "Undo" } else { "Lower in" })
    }
  }

  expect is_put_away(tab) and verdict(tab) == "This can’t be finished."
}

test "Lift them doesn't undo another tab's move that this one has never heard of" {
  tab = open_dead_end(:a)
  _ = ask(tab)
  var newer = Progress { showing: :barrow, earned: :barrow }
  newer.stacks["barrow"] =
    DeadEnd.a.placements().filter(move => move.cluster != Int(Variety.clementine))
  tab.store(:local, "progress", json.encode(newer), is_heard: false)
  tab.click("Lift them")
  expect has_all_but(tab, :a, [:clementine]) and gap_count(tab) == 8 and is_put_away(tab)
}

test "pins add up, can each be taken off, and go with a reload" {
  tab = open_dead_end(:a)
  _ = ask(tab)
  expect reply_to(tab, "Pin Blood") == "Lift 2 clusters: the Navel and King."
  expect pin_buttons(tab) == ["Unpin Blood", "Pin Navel", "Pin King"]
  expect reply_to(tab, "Pin King") == "No solution has both pinned clusters where they are."
  expect pin_buttons(tab) == ["Unpin Blood", "Unpin King"] and not tab.is_visible("Lift them")
  expect reply_to(tab, "Unpin Blood") == "Lift 1 cluster: the Blood."
  expect pin_buttons(tab) == ["Unpin King", "Pin Blood"]
  tab.reload()
  expect is_put_away(tab) and has_all_but(tab, :a, [])
}

test "he says so when no solution has the one pinned cluster" {
  tab = open_display(:basket)
  for key in ["c", "s", "down", "w"] { tab.press(key) }
  expect await_reply(tab) == "Lift 1 cluster: the Clementine."
  expect reply_to(tab, "Pin Clementine") == "No solution has the pinned cluster where it is."
}

test "a hard stack has a way out round two pins, but not round a third" {
  set_time_limit(3m)

  tab = open_dead_end(:d)
  _ = ask(tab)
  _ = reply_to(tab, "Pin Seville")
  expect reply_to(tab, "Pin Sudachi")
    == "Lift 6 clusters: the Navel, King, Bergamot, Oroblanco, Tarocco and Satsuma."
  expect reply_to(tab, "Pin Oroblanco") == "No solution has all 3 pinned clusters where they are."
}

test "with the Jaffa pinned he names the Clementine, until the answer is put away" {
  tab = open_dead_end(:b)
  expect ask(tab) == "Lift 1 cluster: the Jaffa."
  expect reply_to(tab, "Pin Jaffa") == "Lift 1 cluster: the Clementine."
  tab.click("Way out")
  expect ask(tab) == "Lift 1 cluster: the Jaffa." and pin_buttons(tab) == ["Pin Jaffa"]
}

test "Lift them asks no question about four clusters, and one Undo brings them all back" {
  set_time_limit(2m)

  tab = open_dead_end(:c)
  _ = ask(tab)
  expect reply_to(tab, "Pin Clementine")
    == "Lift 4 clusters: the Blood, Bergamot, Tarocco and Satsuma."
  tab.click("Lift them")
  expect tab.count(role(:dialog)) == 0
    and has_all_but(tab, :c, [:blood, :bergamot, :tarocco, :satsuma])
  tab.click("Undo")
  expect has_all_but(tab, :c, []) and is_put_away(tab) and tab.is_disabled("Undo")
}

test "a pin outlasts lifting a named cluster, but not lifting the pinned one" {
  tab = open_dead_end(:a)
  _ = ask(tab)
  _ = reply_to(tab, "Pin Blood")
  click_in_crate(tab, "King")
  expect pin_buttons(tab) == ["Unpin Blood", "Pin Navel"]
  click_in_crate(tab, "Blood")
  expect has_all_but(tab, :a, [:blood, :king]) and is_put_away(tab)
}

test "a pin that's taken off while he thinks gets ten seconds of its own, and the right answer" {
  set_time_limit(2m)

  tab = open_dead_end(:d)
  _ = ask(tab)
  tab.set_frame_rate(2)
  tab.click("Pin Bergamot")
  wait(8s)
  expect reply(tab) == thinking and pin_buttons(tab) == ["Unpin Bergamot"]
  tab.click("Unpin Bergamot")
  wait(9s)
  expect reply(tab) == thinking and pin_buttons(tab) == []
  wait(2s)
  expect reply(tab) == out_of_time and pin_buttons(tab) == [] and not tab.is_visible("Lift them")
  tab.set_frame_rate(60)
  expect for_d.has(reply_to(tab, "Look longer"))
}

test "the keyboard can ask, pin, unpin and lift, and never loses its place" {
  tab = open_dead_end(:a)
  tab.press_in("Way out", "enter")
  for key in ["tab", "tab", "space"] { tab.press(key) }
  expect await_reply(tab) == "Lift 2 clusters: the Navel and King."
    and tab.is_focused("Unpin Blood")
  tab.press("enter")
  expect await_reply(tab) == "Lift 1 cluster: the Blood."
  for key in ["shift+tab", "enter", "tab"] { tab.press(key) }
  expect has_all_but(tab, :a, [:blood]) and tab.is_focused("Hint")
}

test "just the named clusters are marked, in the crate and on every orange in both views" {
  set_time_limit(3m)

  tab = open_dead_end(:c)
  (width, height) = each((1280, 800), (360, 640))
  tab.resize(width, height)
  _ = ask(tab)
  _ = reply_to(tab, "Pin Clementine")
  expect tab.texts(css(".crate [aria-description='To lift']:has(.mark)"))
    == ["Blood", "Bergamot", "Tarocco", "Satsuma"]
  expect tab.texts(css(".crate [aria-description='Pinned']:has(.mark)")) == ["Clementine"]
  expect arrows(tab) == DeadEnd.c.oranges_of([:blood, :bergamot, :tarocco, :satsuma]).sorted()
  tab.press("e")
  expect arrows(tab, camera: exploded)
    == DeadEnd.c.oranges_of([:blood, :bergamot, :tarocco, :satsuma]).sorted()
  click_in_crate(tab, "Tarocco")
  expect arrows(tab, camera: exploded)
    == DeadEnd.c.oranges_of([:blood, :bergamot, :satsuma]).sorted()
  tab.press("w")
  expect arrows(tab, camera: exploded) == [] and is_put_away(tab)
}

test "the crosses stay while he thinks or names, and after a named cluster is lifted" {
  set_time_limit(2m)

  tab = open_dead_end(:c)
  tab.press("w")
  for lifted in [List<Variety>(), [], [:seville]] {
    if lifted == [:seville] { click_in_crate(tab, "Seville") }
    pile = DeadEnd.c.pile().without(indexes_of(lifted))
    wait(50ms)
    crossed = painted_in(tab, cross_red)
    expect crossed == Search(pile).unreachable_gaps() and not crossed.is_empty()
    _ = await_reply(tab)
  }
}
