#!/usr/bin/env python3
"""Letters that an input method composes, as a phone's keyboard does, and the menu's undo and redo."""
from support.chromium import open_site


def compose(tab, text):
    tab.call("Input.imeSetComposition", text=text, selectionStart=len(text), selectionEnd=len(text))
    tab.next_frame()


def game(tab):
    return tab.run("""[
      [...document.querySelectorAll(".net input")].map(field => field.value || ".").join(""),
      JSON.parse(localStorage["spelling-die"]).entries["2027-03-01"].draft.route.length,
    ]""")


def focused(tab):
    return tab.run("document.activeElement.id")


with open_site() as tab:
    tab.run('document.querySelector("#face-top").focus()')
    for letter in "YOPLUG":
        compose(tab, letter)
    tab.steer("DDLLD")
    assert game(tab) == ["YOPLUG", 5], game(tab)

    commands = ["undo", "undo", "redo"]
    for command in commands:
        tab.press("Unidentified", commands=[command])
        assert (game(tab), focused(tab)) == (["YOPLUG", 5], "board"), f"the menu's {command}"

    # These give no warning, so they can't be prevented.
    for command in commands:
        tab.run(f'document.execCommand("{command}")')
        tab.next_frame()
        assert game(tab) == ["YOPLUG", 5], f"an extension's {command}"

    for caret in [0, 1]:
        tab.run(f'(field => (field.focus(), field.setSelectionRange({caret}, {caret})))(window["face-top"])')
        compose(tab, "1")
        tab.call("Input.insertText", text="1")
        tab.next_frame()
        assert (game(tab), focused(tab)) == (["YOPLUG", 5], "face-top"), f"a digit at {caret}"

    # Text that's put in whole, with no paste, writes one letter. The net is read from the top face.
    for text, net, focus in [("sea", "SOPLUG", "face-left"), ("ye", "EOPLUG", "face-left"), ("e7", "EOPLUG", "face-top")]:
        tab.type_die("YOPLUG")
        tab.run('window["face-top"].focus()')
        tab.call("Input.insertText", text=text)
        tab.next_frame()
        assert (game(tab)[0], focused(tab)) == (net, focus), f"{text}, put in whole"
