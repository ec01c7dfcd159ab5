import test_tabs { BrowserTab, css, open_tab, wait }
import ../helpers { cells, open_diary }
import ../rules/helpers as golf

with test_tabs

fn restore_from(tab: BrowserTab, bytes: [u8]) {
  tab.add_file("diary.json", "application/json", bytes)
  tab.type(css("input[type=file]"), "diary.json")
  wait(1s)
}

test "a backup carries her rounds to another browser, and only once" {
  rounds = [golf.round_of(["140t 2g in"], day: 1), golf.round_of(["140t x"], day: 2)]
  tab = open_diary(rounds, "/?screen=rounds")
  tab.click("Download a backup")
  file = tab.downloads()[0]

  phone = open_tab("/?screen=rounds", browser: "phone")
  expect phone.is_disabled("Download a backup")
  restore_from(phone, file.body)
  expect phone.is_visible("Added 2 rounds.")
  restore_from(phone, file.body)
  expect phone.is_visible("That backup has no rounds that you don't.")
  expect cells(phone, 3) == ["0 finished, 1 picked up, 8 to log", "1 finished, 8 to log"]
}

test "some other file changes nothing" {
  tab = open_diary([golf.round_of([])], "/?screen=rounds")
  restore_from(tab, each("", "[1, 2]", "shopping list").bytes)
  expect tab.has_text(css(".toast"), "That isn't a backup") and cells(tab, 1) == ["Heath"]
}

test "she can look at the sample and come back, and it stays out of her backup" {
  tab = open_diary([golf.round_of([])], "/?screen=rounds")
  tab.click("Look at the sample season")
  tab.click("Rounds")
  expect cells(tab, 1).size == 14
  tab.click("Download a backup")
  expect backup.read(tab.downloads()[0].body.utf8_lossy()) == [golf.round_of([])]
  tab.click("Back to my diary")
  expect cells(tab, 1) == ["Heath"]
}

test "a saved round that can't be read is reported, and the others still show" {
  tab = open_diary([golf.round_of([])], "/?screen=rounds")
  tab.store_file("rounds/torn", `{"id":`.bytes)
  tab.reload()
  expect tab.is_visible("1 saved round couldn't be read, and so won't be counted.")
  expect cells(tab, 1) == ["Heath"]
}
