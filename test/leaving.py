#!/usr/bin/env python3
"""Leaves the built page for another tab and comes back, with the browser's own mouse and keys.

A page test's tab never misses a release, and isn't given its focus back, as a real one is.
"""
import itertools
import random
import sys

from chromium import open_site

HELPERS = """
localStorage.clear()
window.sounds = 0
AudioBufferSourceNode.prototype.start = () => { sounds++ }
AudioBufferSourceNode.prototype.stop = () => {}
window.all = selector => [...document.querySelectorAll(selector)]
"""

LEFT_BUTTON, RIGHT_BUTTON = 1, 2
SHIFT = 8


class Player:
    """Plays a room from an empty bench. Places are in the floor's centimeters."""

    def __init__(self, tab, other_tab):
        self.tab = tab
        self.other_tab = other_tab
        self.tab.call("Emulation.setDeviceMetricsOverride", width=1280, height=800, deviceScaleFactor=1, mobile=False)
        self.ask('await until(() => all("#bench").length && innerWidth == 1280)')
        self.pointer = {"x": 0, "y": 0}
        self.buttons = 0

    def ask(self, expression):
        return self.tab.evaluate(f"return {expression}")

    def press(self, *keys, modifiers=0):
        for key in keys:
            code = {"Tab": 9, "Backspace": 8}.get(key) or ord(key.upper())
            for kind in ("rawKeyDown", "keyUp"):
                self.tab.call(
                    "Input.dispatchKeyEvent",
                    type=kind, key=key, code=key, windowsVirtualKeyCode=code, modifiers=modifiers,
                )

    def mouse(self, kind, button):
        self.tab.call(
            "Input.dispatchMouseEvent",
            type=kind, button=button, buttons=self.buttons, clickCount=int(kind != "mouseMoved"), **self.pointer,
        )

    def move(self, pointer):
        self.pointer = pointer
        self.mouse("mouseMoved", {0: "none", RIGHT_BUTTON: "right"}.get(self.buttons, "left"))

    def move_to(self, x, y):
        self.move(self.ask(f'(({{ x, y }}) => ({{ x, y }}))(new DOMPoint({x}, {y}).matrixTransform(all("#bench")[0].getScreenCTM()))'))

    def hover(self, label):
        box = self.ask(f"""all('[aria-label="{label}"]')[0].getBoundingClientRect().toJSON()""")
        self.move({"x": box["x"] + box["width"] / 2, "y": box["y"] + box["height"] / 2})

    def button_down(self):
        self.buttons = LEFT_BUTTON
        self.mouse("mousePressed", "left")

    def button_up(self):
        self.buttons &= ~LEFT_BUTTON
        self.mouse("mouseReleased", "left")

    def drag(self, start, end):
        self.move_to(*start)
        self.button_down()
        self.move_to(*end)
        self.button_up()

    def click(self, label):
        self.hover(label)
        self.button_down()
        self.button_up()

    def press_enter_on(self, label):
        self.ask(f"""all('[aria-label="{label}"]')[0].focus()""")
        for kind in ("keyDown", "keyUp"):
            self.tab.call("Input.dispatchKeyEvent", type=kind, key="Enter", text="\r", windowsVirtualKeyCode=13)

    def tab_on(self):
        self.press("Tab")

    def tab_back(self):
        self.press("Tab", modifiers=SHIFT)

    def tab_to_a_panel(self):
        while not self.panels(".panel:focus"):
            self.tab_on()

    def miss_release(self):
        self.buttons = 0

    def right_button_down(self):
        self.buttons |= RIGHT_BUTTON
        self.mouse("mousePressed", "right")

    def swap_buttons(self):
        """Lets go while another button is down, which the browser reports only as a move."""
        self.right_button_down()
        self.button_up()

    def let_go(self):
        if self.buttons & LEFT_BUTTON:
            self.button_up()
        if self.buttons & RIGHT_BUTTON:
            self.buttons = 0
            self.mouse("mouseReleased", "right")

    def leave_and_come_back(self, meanwhile="null"):
        self.other_tab.call("Page.bringToFront")
        self.ask(f"await until(() => !document.hasFocus()), {meanwhile}")
        self.tab.call("Page.bringToFront")
        self.ask("await until(() => document.hasFocus())")

    def panels(self, selector=".panel"):
        return self.ask(f'await pause(), all("{selector}").map(it => it.ariaLabel)')

    def record(self):
        """What's saved, and how many sounds there have been once a move has had time to click."""
        return self.ask('await pause(250), [localStorage.getItem("progress"), sounds]')


def expect(found, wanted, when):
    if found != wanted:
        sys.exit(f"failed: {when}\n  expected {wanted}\n  found    {found}")


def upright(angle=90):
    return [f"Panel 1: 5.0 m across, 2.5 m down, turned {angle}°"]


def a_drag_that_ends_in_another_tab_is_called_off(player):
    player.press("1", *"e" * 18)
    before = player.record()
    player.move_to(500, 150)
    player.button_down()
    player.move_to(530, 150)
    expect(player.panels() != upright(), True, "the panel follows the drag")
    player.leave_and_come_back()
    player.miss_release()
    expect(player.panels(), upright(), "on coming back")
    for x in range(530, 470, -10):
        player.move_to(x, 150)
        expect(player.panels(), upright(), "as the mouse passes over")

    expect(player.record(), before, "nothing is saved or heard")
    player.click("Undo")
    expect(player.panels(), upright(85), "after Undo")
    player.click("Redo")
    expect(player.panels(), upright(), "after Redo")
    player.drag((500, 150), (760, 150))
    expect(len(player.panels(".lit")), 1, "a new drag lights the room")


LAID_OUT = [
    "Panel 1: 5.0 m across, 1.8 m down, turned 0°",
    "Panel 2: 5.0 m across, 1.5 m down, turned 0°",
]


def a_press_on_the_rack_that_is_called_off_is_no_click(player):
    player.hover("Panel 2")
    player.button_down()
    player.leave_and_come_back()
    player.button_up()
    expect((player.panels(), player.record()), ([], [None, 0]), "nothing comes out, is saved or is heard")
    player.press_enter_on("Panel 1")
    expect(player.panels(), LAID_OUT[:1], "after Enter")
    player.click("Panel 2")
    expect(player.panels(), LAID_OUT, "after a new click")


def the_right_button_moves_and_chooses_nothing(player):
    player.press("1", "2")
    player.move_to(700, 180)
    player.right_button_down()
    player.move_to(700, 500)
    player.let_go()
    expect(player.panels(), LAID_OUT, "after the drag")
    expect(player.panels(".panel.chosen"), LAID_OUT[1:], "the chosen panel")


# Each starts on the floor or in the rack, and is taken to a place. Panel 1 lies from 2.5 m to 7.5 m
# across, 1.8 m down, and panel 2 is in the rack.
DRAGS = [
    ((400, 180), (420, 500)),
    ((750, 180), (700, 450)),
    ((400, 180), (400, 800)),
    ("Panel 1", (500, 600)),
    ("Panel 2", (500, 600)),
    ("Panel 2", (100, 730)),
]

ENDINGS = [
    (Player.leave_and_come_back, Player.miss_release),
    (Player.leave_and_come_back,),
    (Player.miss_release,),
    (Player.swap_buttons,),
]


def however_a_drag_is_cut_short_it_changes_nothing(player):
    player.press("1")
    standing, before = player.panels(), player.record()
    for (start, end), ending, goes_away in itertools.product(DRAGS, ENDINGS, (False, True)):
        story = f"from {start} to {end}, and then {' and '.join(step.__name__ for step in ending)}"
        if isinstance(start, str):
            player.hover(start)
        else:
            player.move_to(*start)
        player.button_down()
        player.move_to(*end)
        for step in ending:
            step(player)

        # The mouse's next move is in the window's very corner, or right by the panel.
        if goes_away:
            player.move({"x": 1, "y": 1})
            expect(player.panels(), standing, f"{story}, in the corner")
        for place in [(end[0] + 10, end[1]), (450, 180), (450, 300)]:
            player.move_to(*place)
            expect(player.panels(), standing, f"{story}, at {place}")

        player.let_go()
        player.drag((100, 600), (450, 180))
        expect(player.panels(), standing, f"{story}, and a press on empty floor")

    expect(player.record(), before, "nothing is saved or heard")
    player.click("Undo")
    expect(player.panels(), [], "Undo takes back the move before them all")


def coming_back_keeps_the_chosen_panel(player):
    first = LAID_OUT[:1]
    player.press("1")
    player.tab_to_a_panel()
    for is_dragged in (False, True):
        player.press("2")
        if is_dragged:
            player.press("1")
            player.drag((600, 150), (600, 60))
        second = player.panels()[1:]
        expect(player.panels(".panel:focus"), first, "panel 1 has the focus")
        player.leave_and_come_back()
        expect(player.panels(".panel.chosen"), second, "on coming back")
        player.press("Backspace")
        expect(player.panels(), first, "after Backspace")

    player.press("2")
    player.tab_back()
    player.tab_on()
    expect(player.panels(".panel.chosen"), first, "after tabbing away and back")


def wherever_the_focus_is_only_the_player_chooses(player):
    def number(selector):
        return [label[len("Panel ")] for label in player.panels(selector)]

    rng = random.Random(5)
    player.press("1", "2", "3")
    player.tab_to_a_panel()
    chosen, story, risky_returns = ["1"], [], 0
    for _ in range(100):
        step = rng.choice(["key", "press", "tab", "tab", "leave", "leave", "address bar", "floor"])
        story.append(step)
        if step == "key":
            chosen = [rng.choice("123")]
            player.press(*chosen)
        elif step == "press":
            chosen = [rng.choice("123")]
            place = (620, 210 - 30 * int(chosen[0]))
            player.drag(place, place)
        elif step == "tab":
            # The focus is kept from wandering far from the panels.
            is_past = player.ask('document.activeElement.matches(".panel:last-child, .yours .spot")')
            is_short = not is_past and not number(".panel:focus")
            (player.tab_back if is_past or (not is_short and rng.random() < 0.5) else player.tab_on)()
            chosen = number(".panel:focus") or chosen
        elif step == "leave":
            risky_returns += number(".panel:focus") not in ([], chosen)
            player.leave_and_come_back()
        elif step == "address bar":
            # Tabbing in from there takes the focus off its element while the page can't hear.
            player.leave_and_come_back(meanwhile="document.activeElement.blur()")
        else:
            player.drag((900, 650), (900, 650))
        expect(number(".panel.chosen"), chosen, f"after {', '.join(story)}")

    expect(risky_returns >= 3, True, "the game sometimes left the focus on another panel")


CASES = [
    (1, a_drag_that_ends_in_another_tab_is_called_off),
    (2, a_press_on_the_rack_that_is_called_off_is_no_click),
    (2, the_right_button_moves_and_chooses_nothing),
    (2, however_a_drag_is_cut_short_it_changes_nothing),
    (2, coming_back_keeps_the_chosen_panel),
    (8, wherever_the_focus_is_only_the_player_chooses),
]


def main():
    with open_site() as open_tab:
        for room, case in CASES:
            print(case.__name__.replace("_", " "), flush=True)
            with open_tab("/icon.svg") as other_tab, open_tab(f"/?room={room}", HELPERS) as tab:
                case(Player(tab, other_tab))


main()
