import test_tabs
import ./player { blow, open_game, total_crowns }

with test_tabs

test "muting is remembered, and leaves the crowns alone" {
  tab = open_game()
  blow(tab, "EEEENN")
  tab.click("Mute")
  tab.reload()
  tab.click("Unmute")
  expect tab.is_visible("Mute")
  tab.click("Restart")
  tab.click("Mute")
  expect total_crowns(tab) == "3 of 36 crowns"
}
