#!/usr/bin/env python3
"""When the browser refuses to read or to save her diary, the page says so, and overwrites nothing."""
import json
import random
import sys

sys.dont_write_bytecode = True
from lib.chromium import Browser, Tab

NOTICE = "Your diary couldn't be read"
HEATH = "?screen=rounds&round=heath"

# Reads fail while the tab's session has `refuse`, and writes while it has `full`. It also counts
# the writes that have begun and ended.
FLAKY = """{
    const transaction = IDBDatabase.prototype.transaction
    const count = name => sessionStorage[name] = Number(sessionStorage[name] ?? 0) + 1
    IDBDatabase.prototype.transaction = function (stores, mode, ...rest) {
        const isWrite = mode == 'readwrite'
        if (!isWrite && sessionStorage.refuse) throw new DOMException('Refused', 'UnknownError')
        const begun = transaction.call(this, stores, mode, ...rest)
        if (isWrite) {
            count('begun')
            if (sessionStorage.full) queueMicrotask(() => begun.abort())
            begun.addEventListener('complete', () => count('saved'))
        }
        return begun
    }
}"""


def backup(finished):
    """A backup of one round at Heath, whose first holes are finished."""
    ace = {"play": {"shots": [{"surface": "tee", "distance": 140}], "ending": "holed"}}
    holes = [ace] * finished + [{}] * (9 - finished)
    heath = {"id": "heath", "course": "Heath", "date": "2026-03-01", "holes": holes}
    return json.dumps({"golf_rounds": [heath]})


def save_diary(browser):
    tab = Tab(browser, "?screen=rounds", FLAKY)
    tab.choose_file(backup(finished=2))
    tab.wait_until("sessionStorage.saved > 0")
    tab.close()


def log(tab, line):
    tab.type("#distance", line)
    tab.click("Add shot")


def refused_as_it_opens(browser, address):
    tab = Tab(browser, address, FLAKY)
    tab.run("sessionStorage.refuse = true")
    tab.load(lambda: tab.call("Page.reload"))
    return tab


def refused_after_another_tab_saves(browser, address):
    tab = Tab(browser, address, FLAKY)
    tab.run("sessionStorage.refuse = true")
    other = Tab(browser, f"{HEATH}&hole=9", FLAKY)
    log(other, "140t")
    other.wait_until("sessionStorage.saved > 0")
    other.close()
    return tab


def test_an_old_backup_isnt_restored_over_rounds_that_cant_be_seen(browser):
    tab = refused_as_it_opens(browser, "?screen=rounds")
    assert NOTICE in tab.text() and "This is a sample" not in tab.text(), tab.text()

    tab.click("Look at the sample season")
    tab.wait_for_text("Restore a backup")
    tab.choose_file(backup(finished=0))
    tab.wait_for_text("Nothing was changed.")

    tab.click("Back to my diary")
    tab.wait_for_text("Try again")
    tab.run("delete sessionStorage.refuse")
    tab.load(lambda: tab.run("setTimeout(() => document.querySelector('main button').click(), 100)"))
    tab.wait_for_text("2 finished, 7 to log")


def test_a_tab_that_missed_a_save_cant_log_over_it(browser):
    tab = refused_after_another_tab_saves(browser, f"{HEATH}&hole=3")
    tab.wait_for_text(NOTICE)
    assert tab.run("document.querySelector('#distance') == null")
    assert "Download what this tab has" in tab.text()


def test_undo_doesnt_bring_a_round_back_over_one_that_cant_be_seen(browser):
    tab = Tab(browser, HEATH, FLAKY)
    tab.run("document.querySelector('[aria-label=\"More for this round\"]').click()")
    tab.wait_for_text("Delete this round")
    tab.run("[...document.querySelectorAll('[role=menuitem]')].at(-1).click()")
    tab.wait_until("sessionStorage.saved == 1")
    tab.run("document.querySelector('.toast button').focus()")  # It stays while it has the focus.
    tab.run("sessionStorage.refuse = true")
    other = Tab(browser, "?screen=rounds", FLAKY)
    other.choose_file(backup(finished=9))
    tab.wait_for_text(NOTICE)

    tab.click("Undo")
    tab.wait_for_text("wasn't brought back")
    assert tab.run("sessionStorage.begun") == "1"


def test_a_failed_save_isnt_tried_again_until_its_round_can_be_read(browser):
    tab = Tab(browser, f"{HEATH}&hole=3", FLAKY)
    tab.run("sessionStorage.full = true")
    log(tab, "140t")
    tab.wait_for_text("couldn't be saved")
    tab.run("delete sessionStorage.full; sessionStorage.refuse = true")
    log(tab, "9g")
    tab.wait_for_text(NOTICE)
    assert tab.run("sessionStorage.begun") == "1" and "Download what this tab has" in tab.text()


def test_a_tab_that_drops_its_changes_writes_nothing_over_the_others_next_hole(browser):
    tab = Tab(browser, f"{HEATH}&hole=3", FLAKY)
    tab.run("sessionStorage.full = true")
    log(tab, "140t 3g in")
    tab.wait_for_text("couldn't be saved")
    tab.run("delete sessionStorage.full")
    other = Tab(browser, f"{HEATH}&hole=3", FLAKY)
    for hole in range(3, 10):
        other.wait_for_text(f"Hole {hole}")
        log(other, "380t 140r 12g 2g in")
        other.wait_until(f"sessionStorage.saved == {hole - 2}")
        if hole < 9:
            other.click(f"On to hole {hole + 1}")

    tab.wait_until("document.querySelector('.round-score strong')?.innerText == 30")
    assert tab.text().count("were dropped") == 1 and tab.run("sessionStorage.begun") == "1"


def test_no_screen_is_drawn_before_the_diary_is_read(browser):
    never_opens = "if (sessionStorage.hang) indexedDB.open = () => new EventTarget()"
    tab = Tab(browser, "?screen=rounds", never_opens)
    tab.wait_for_text("Restore a backup")
    tab.run("sessionStorage.hang = true")
    tab.call("Page.reload")
    tab.wait_until("!!document.querySelector('main[aria-busy=true]') && indexedDB.hasOwnProperty('open')")
    assert tab.run("document.querySelector('main').children.length") == 0, tab.text()


# Each control that can be used. A dialog hides those behind it, and "Try again" is tested above.
CONTROLS = """[...(document.querySelector('dialog[open]') ?? document)
    .querySelectorAll('a, button, [role=menuitem], input[type=file], #distance')]
    .filter(it => !it.disabled && it.innerText.trim() != 'Try again')
    .filter(it => it.type == 'file' || it.checkVisibility())"""


def use_a_control(tab, draw):
    # A kind is drawn first, or the scorecard and the map would get most of the presses.
    kinds = tab.run(f"{CONTROLS}.map(it => it.type == 'file' ? 'file' : it.id == 'distance' ? 'line'"
                    " : it.closest('nav, .scorecard, .map, table, ol')?.tagName ?? it.innerText)")
    kind = draw.choice(sorted(set(kinds)))
    if kind == "file":
        tab.choose_file(backup(finished=0))
    elif kind == "line":
        log(tab, "140t 2g in")
    else:
        position = draw.choice([at for at, other in enumerate(kinds) if other == kind])
        tab.run(f"{CONTROLS}[{position}]?.click()")
    tab.run("new Promise(done => setTimeout(done, 20))")


def test_whatever_she_does_she_is_told_and_nothing_is_saved(browser):
    browser.call("Browser.setDownloadBehavior", behavior="deny")
    draw = random.Random(1)
    for refused in [refused_as_it_opens, refused_after_another_tab_saves]:
        for address in ["", "?screen=progress", "?screen=situations", "?screen=rounds", HEATH]:
            tab = refused(browser, address)
            tab.wait_for_text(NOTICE)
            for _ in range(30):
                use_a_control(tab, draw)
                assert NOTICE in tab.text(), tab.text()
                assert tab.run("sessionStorage.begun") is None, f"It has saved. {tab.text()}"
            tab.close()


for name, test in list(globals().items()):
    if name.startswith("test_"):
        print(name, flush=True)
        with Browser() as browser:
            save_diary(browser)
            test(browser)
