# Reviews

## 2027-01-09, at a953bb9

Three small bugs. None changes a score or loses data. A launch is aim, loft, speed and backspin, and times are the pond's, from choosing the hole.

### What I tried

- **The built page in Chromium,** by mouse, touch and keys, from 200 to 3840 pixels wide: doing things twice, holding keys, keys inside each dialog, T during a held swing, two tabs, reloads, a replaced round, full storage and a damaged save. Four tries of one shot, with pebbles thrown in between, had the same figures, and the waiting picture didn't change. It kept about 60 frames a second with the caddie and 13 pebbles.
- **The rules, through a caller that isn't committed.** None of 7 million launches finished holes 3 to 9 on flat water. All of 2 million shots on stirred water ended, and none finished after hitting an obstacle. Each of 200,000 shots on piled-up waves repeated exactly when tried again. The caddie called a moment on every hole from 100 starting times, and over 99.5 in 100 of the answers finished, on each hole.

### Bugs, worst first

1. **On a phone, dragging the gold ring can move the pebble's target instead.**
   - Input: at 780x360 or 390x800, choose hole 3 and set the caddie's launch: 6.0° left, 1.0°, 15.0 m/s, 5,000 rpm. Put a finger on the very middle of the gold ring, and drag it 40 pixels right. At 320x640, the launch that the game starts with does it too.
   - Right: the ring follows the finger, and the target stays. The finger is on the ring and not on the target, and hole 1 teaches "Drag the gold ring".
   - Seen: the launch doesn't change. The pebble's target jumps to the finger and follows it, so the next pebble makes a different wave. Hole 3 is the first that needs a pebble.
2. **A ball can fall through a rock, and splash inside it.**
   - Input: hole 8, no pebble. At 2.1 s, hit 12.5° right, 3.5°, 17.5 m/s, 2,000 rpm, and replay contact 2. It's rare, since the ball has to clip the top of the small rock on the right.
   - Right: the ball comes down beside the rock, since a rock is solid and a contact is with water.
   - Seen: it drops through the whole rock, and sinks 0.6 m inside its edge. The close-up shows the ball in the middle of the stone, with a ramp and an angle for water that isn't there.
3. **On a small phone, the close-up's labels can cover each other.**
   - Input: at 320x640, choose hole 6. At 4.8 s, hit 9.9° left, 16.0°, 15.0 m/s, 5,000 rpm, and open the replay.
   - Right: README.md says that the labels are clear of the ball's path and of each other.
   - Seen: "5.49 m/s, ramp +0.1°" lies across the ball's path and over "78.3°", which can't be read. Labels overlapped in 13 of 15,000 random shots at that width, all just too slow after a steep drop, and in none at 390 pixels. The test "every label is in the picture…" draws from such shots, so it could fail one day.

### For the owner to decide

- **The report can cover the gold ring.** README.md promises only the ring's starting place, but the ticket asks that the ring not be covered. At 780x360 on hole 1, hit straight, 10.0°, 16.0 m/s, 3,000 rpm. The report then lies over most of the ring, and takes a touch that's meant for it.
- **A double click on Try again changes the launch.** The button goes at the first click, so the second aims at the water behind it. At 1280x800 on hole 3, 6.0° right and 1.0° became 15.0° right and 10.3°. Nothing brings back the launch that was to be tried again.
- **Holding P in a round costs strokes.** It throws again every 0.7 s, so two seconds cost 2 strokes, while a held T counts once.
- **In a round, Try again gives back the wave and not the stroke,** though the ticket says "as if the ball had never been hit". Stars stay too. README.md says both.
- **With full storage, an ended hole reopens on a reload.** A hole in one came back as an open hole with 1 stroke, and its stars were gone. The page did say that it couldn't save.
- **One damaged figure in the saved round also takes the best round,** with no word to the player. I had to edit the storage by hand to see it.
- **Piled-up waves held a ball on the water for up to 148 ms** after a contact, against the usual 20. It passed 20 in 16 of 200,000 shots that followed 2 to 12 pebbles.

## 2027-01-09, a second look, at 6094a44

Three more bugs, all in what the page shows. None changes a score or loses data. The code is as it was for the review above, so its bugs stand, and I didn't try them again.

### What I tried

- **The built page in Chromium, with emulated touch.** Holes 1, 3, 6 and 9, in practice and in a round, at 21 sizes, many of them what a phone has left beside its browser's bars. The replay and the help as they first open. Turning the phone while the water waits and while a ball is out, a restart of the browser's graphics process, and Back to a round that another tab had changed.
- **Slips of the hand.** A double press on the scorecard's Play a round can't reach Discard it, at ten sizes. A held Enter on Pick up ends only one hole. I also tried Caps Lock, modifier keys, other keyboard layouts and two mouse buttons at once.
- **A long sitting.** 181 holes in a row, each with a shot, a replay and T, gave no error, and the page's heap leveled off at about 6 MB.
- **900,000 shots, through a caller that isn't committed,** looking for a report or a replay that misleads. None finished after a red dotted line, none skipped after touching grass, and none lasted 5 s.

### Bugs, worst first

1. **On a phone on its side, the replay opens with its reason and its Close button out of sight.**
   - Input: at 780x360, choose hole 3, hit 6.0° left, 1.0°, 15.0 m/s, 5,000 rpm, and tap Replay.
   - Right: it opens at its top, as the help does, on "The ball hit the log" and the reason. SPEC.md has the replay show why the last contact held or sank.
   - Seen: it opens already scrolled down 235 pixels. The heading, the reason, Close and the strip are all above its top edge, and so are the close-up's speed and limit. It plays on like that until the player thinks to scroll up. The heading, the reason, Close and the strip are also out of sight at 640x360, 667x375, 844x390 and 932x430, which are all of the tests' other sideways phones.
2. **On a short or narrow phone, buttons and reports cover the flag or the markers.** Both the round's ticket and this one rule that out, "on a phone either way up". README.md promises it only at the sizes that are tested, and none of those is under 360 pixels high, or under 640 when upright.
   - Input: open the page at 802x293 or 780x280, which is a 360-pixel-high phone on its side less its browser's bars. Or, at 568x320 or 592x336, choose hole 3, swing, and tap Try again.
   - Right: the flag, the gold ring and the pebble's target are clear.
   - Seen: at the first two sizes, the Holes button lies over the flag from the start, on all four holes that I tried. At the other two, the report and then the waiting notice lie over the flag and the green, and hole 9's title lies over the pebble's target. At 568x320, the bottom row of buttons also runs off the screen. Upright at 375x553 or 360x560, the report of a first swing on hole 9 covers the gold ring where it starts.
3. **After the browser restarts its graphics, the course doesn't come back.**
   - Input: choose hole 3, and end Chromium's GPU process, as a driver's reset would. I used DevTools' `Browser.crashGpuProcess`, and don't know how often players would meet it.
   - Right: the picture returns once the browser has restored the canvas, as the gauge's does.
   - Seen: the bank, the tee, the green, the cup and the willows are gone, with only reflections in their place. At two device pixels to the pixel, as on a phone, what's left also shrinks into the top left quarter, mostly under the title, and the rest is blank. It was still so 15 s later, and after choosing the same hole again. Resizing the window brought it back.

### For the owner to decide

- **The caddie's launch is free in a round.** Start a round, choose hole 1 on the scorecard, call the caddie, and press Resume round. The sliders keep the caddie's launch, and one swing scores 3, where calling the caddie in the round would make it 5.
- **"Get ready…" flickers.** On hole 9, call the caddie and throw the pebble at once. From 2.5 s to 3.5 s it flashed six times, for a frame or two each, before the real warning at 3.7 s. The advice on holes 3 and 4 is to take hold of Swing at those words.
- **The strip can show a ball going through a log that it went round.** On hole 9, throw a pebble, and at 3.3 s hit 15.0° right, 3.0°, 18.5 m/s, 1,000 rpm. Rocks are drawn faint for that reason, but logs are solid. It happened in about 1 of 400 random shots on that hole.
- **The replay doesn't tell of a bounce on the bank.** On hole 1, at 2.4 s, hit 5.5° right, 6.0°, 14.0 m/s, 3,500 rpm. The grass takes most of its speed, and it drops back in. The table goes from 7.6 to 2.7 m/s, and the reason says only that it was too slow. That was 4 of the 900,000.
- **A ball falls through a log too,** as it does through the rock in bug 2 of the review above. On hole 3, throw a pebble, and at 2.3 s hit 3.5° left, 3.5°, 11.5 m/s, 5,000 rpm. The second close-up shows it inside the log.
- **Two things about keys.** Ctrl, Alt or Meta with Space swings and costs a stroke, though people press those to switch language or open a menu. With a Russian layout, the keys in the places of T and C do nothing.
