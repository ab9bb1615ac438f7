import test_tabs { BrowserTab, css }
import ./player { blow, open_game }

with test_tabs, Speaker = Unplugged {}

type Unplugged {}

Unplugged is Speaker {
  fn ring(self, _note: Note) {}
}

// The pitch of each note that these winds ring, in whole hertz.
fn tune_of(tab: BrowserTab, winds: Str) -> List<Int> {
  earlier = Speaker.ring.calls.size
  blow(tab, winds)
  Speaker.ring.calls[earlier..].map(call => call.args.note.frequency.to_int_clamped(0, 20_000))
}

test "chimes rise as the bill falls and fall as it rises, and the edge and each ending sound" {
  tab = open_game()
  expect tune_of(tab, "E") == [523, 659, 783]
  expect tune_of(tab, "W") == [587, 440, 392]
  blow(tab, "W")
  expect tune_of(tab, "W") == [147]

  tab.click("Restart")
  blow(tab, "EEEEN")
  expect tune_of(tab, "N") == [523, 659, 783, 1046, 783, 1046]

  tab.click("Restart")
  blow(tab, "NSNSNSN")
  expect tune_of(tab, "S") == [220, 196, 147]
}

test "Mute silences every sound, even after a reload, until Unmute" {
  tab = open_game()
  tab.click("Mute")
  for winds in ["WW", "EEEENN", "NSNSNSNS"] {
    expect tune_of(tab, winds) == []
    tab.press("r")
    tab.reload()
  }

  tab.click("Unmute")
  expect tune_of(tab, "E") == [523, 659, 783]
}

// The outer wave is the icon's only arc with a radius of 9.
fn shows_waves(tab: BrowserTab, label: Str) -> Bool {
  (tab.attribute(css("[aria-label={label}] path"), "d") else panic("no icon")).contains("a9 9 ")
}

test "the speaker on the button has waves only while the sound is on" {
  tab = open_game()
  expect shows_waves(tab, "Mute")
  tab.click("Mute")
  expect not shows_waves(tab, "Unmute")
}
