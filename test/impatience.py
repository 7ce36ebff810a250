#!/usr/bin/env -S python3 -B
"""However it's pressed, at any speed, no press sends off a brood that hadn't finished appearing.

This presses "Raise a brood" over and over until there have been two broods. The browser's own
animation says when the first had appeared.
"""
import time

from chromium import FIRST_RELEASE, open_tab

# Notes when each press that raised a brood was made, and when the first brood's fade ends.
WATCH = """{
  const seasons = () => JSON.parse(localStorage.pond).seasons.length
  let before = seasons()
  window.raised = []
  window.appeared = null
  addEventListener("click", press => {
    if (seasons() > before) raised.push(press.timeStamp)
    before = seasons()
  })
  addEventListener("click", () => requestAnimationFrame(async () => {
    const fade = await document.querySelector("#card-32 .mount svg").getAnimations()[0].ready
    appeared = fade.startTime + fade.effect.getComputedTiming().endTime
  }), {once: true})
}"""

with open_tab() as tab:
    for device in ["finger", "mouse", "keyboard"]:
        for slowdown in [1, 3, 10]:
            tab.slow_down(1)
            tab.set_screen(1280, 800, is_touch=device == "finger")
            tab.load(FIRST_RELEASE)
            tab.settle()
            button = tab.reveal(".nursery .primary")
            tab.run("document.querySelector('.nursery .primary').focus()")
            press = {
                "finger": lambda when: tab.tap(button, when),
                "mouse": lambda when: tab.click(button, when),
                "keyboard": tab.press_enter,
            }[device]
            tab.run(WATCH)
            tab.slow_down(slowdown)
            deadline = time.time() + 120
            while tab.run("raised.length") < 2:
                assert time.time() < deadline, "no press raises the next brood"
                for _ in range(10):
                    press(time.time())
                    time.sleep(0.07)

            raised, appeared = tab.run("[raised, appeared]")
            story = f"by {device}, slowed {slowdown} times"
            assert appeared, f"{story}: the brood flew off before it was drawn"
            early = appeared - raised[1]
            assert early <= 0, f"{story}: a press that was {early:.0f} ms early sent the brood off"
