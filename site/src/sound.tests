// What the speaker is told to play, and when.
import test_tabs { css, open_tab, wait }
import ./helpers/listener { Listener }
import ./helpers/steps { drag, lay_nells_line, load_plan, save_from_another_tab }
import ./music/synth
import ./rules/plans
import ./state/speaker { Speaker }

test "nothing sounds until Play, and then the bassist walks at two beats a second"
    with test_tabs, Speaker = Listener {} {
  tab = open_tab("/")
  wait(2s)
  expect Speaker.beats == []
  tab.click("Play")
  wait(1700ms)
  expect Speaker.cues.map(cue => cue.sound)
    == [:bass(41), :bass(45), :bass(48), :bass(50), :bass(48)]
  expect Speaker.cues.map(cue => cue.delay.round_to(2)) == [0.0, 0.32, 0.0, 0.0, 0.32]
  expect Speaker.cues.map(cue => cue.seconds.round_to(2)) == [0.5, 0.18, 0.5, 0.32, 0.18]
}

test "Pause and Mute cut the sound, and no beat is played twice"
    with test_tabs, Speaker = Listener {} {
  tab = open_tab("/")
  tab.click("Play")
  wait(700ms)
  tab.click("Pause")
  wait(5s)
  expect Speaker.is_hushed and Speaker.beats.size == 2
  tab.click("Play")
  wait(400ms)
  expect not Speaker.is_hushed and Speaker.beats.size == 3
  tab.click("Mute")
  wait(2s)
  expect Speaker.is_hushed and Speaker.beats.size == 3
  tab.click("Mute")
  wait(500ms)
  expect Speaker.beats.size == 4
}

// The train sets out on beat 2 and arrives on the bar line at 12, so Nell comes in on the next.
test "the first piece of track starts the band, and the fiddler is heard only while she's there"
    with test_tabs, Speaker = Listener {} {
  tab = lay_nells_line()
  wait(40s)
  expect Speaker.beats.find_where(beat => beat.contains("N")) == 16
  expect (Speaker.beats.find_last_where(beat => beat.contains("N")) else 0) / 4 == 15
}

const drummer_elsewhere: List<Text> = ["", "", "......a", "", "", "...A===="]

// In the fastest tune, Nell plays from beat 12 and boards her train on beat 64.
test "however a musician leaves, they're on the stage for as long as they can be heard"
    with test_tabs, Speaker = Listener {} {
  set_time_limit(120s)
  plan = each(plans.one_village, plans.broken_line, plans.no_cottage, drummer_elsewhere, [])
  changed_on = each(21, 64)
  is_stranded = plan == plans.broken_line and changed_on < 64
  stays_for_train = plan == plans.one_village or changed_on == 64
  leaves_on = if is_stranded { 240 } else if stays_for_train { 64 } else { 24 }

  tab = open_tab("/")
  tab.set_frame_rate(1)
  load_plan(tab, plans.one_village)
  for _ in 0..3 { tab.click("Next evening") }
  tab.click("Play")
  beat = 1m / 140
  wait(beat * changed_on + 20ms)
  save_from_another_tab(tab, plan)
  wait(beat * (leaves_on - changed_on))

  // The sound runs a tenth of a second behind the picture.
  tab.set_frame_rate(60)
  last_note_ends = Speaker.last_note_ends.get("Nell") else panic("Nell never played")
  heard_for = last_note_ends + 0.1 + synth.echo_seconds - (beat * leaves_on).float_seconds()
  expect 0.0 < heard_for < 0.66
  wait(Duration.from_float_seconds(heard_for) else panic("that's a number"))
  expect tab.texts(css(".performer")) == ["Walter", "Nell"]
  wait(beat * 2)
  expect tab.texts(css(".performer")) == ["Walter"]
}

test "skipping to the next evening cuts off the old band" with test_tabs, Speaker = Listener {} {
  tab = open_tab("/")
  tab.click("Play")
  wait(200ms)
  tab.click("Next evening")
  wait(400ms)
  expect Speaker.hushes == 1 and Speaker.beats.size == 2
}

test "in each tune, the speaker's beats are as long as the clock's"
    with test_tabs, Speaker = Listener {} {
  (skips, beats) = each((0, 30), (1, 33), (2, 26), (3, 35))
  tab = open_tab("/")
  tab.set_frame_rate(1)
  for _ in 0..skips { tab.click("Next evening") }
  tab.click("Play")
  wait(14900ms)
  expect Speaker.beats.size == beats and Speaker.seconds.round_to(3) == 15.0
}

test "the band plays on in a hidden tab" with test_tabs, Speaker = Listener {} {
  tab = open_tab("/")
  tab.click("Play")
  tab.hide()
  wait(2200ms)
  expect Speaker.beats.size == 5
}

test "the real speaker takes every step without complaint" with test_tabs {
  // Dragging needs a layout, so this runs in Chromium, which has Web Audio.
  tab = open_tab("/")
  drag(tab, [(4, 5), (7, 5)])
  for step in ["Mute", "Mute", "Next evening", "Pause"] {
    tab.click(step)
    wait(600ms)
  }

  expect tab.browser_messages() == []
}
