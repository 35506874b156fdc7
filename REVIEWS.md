# Reviews

## 2027-01-09, at a953bb9

Three small bugs. None changes a score or loses data. A launch is aim, loft, speed and backspin, and times are the pond's, from choosing the hole.

### What I tried

- **The built page in Chromium,** by mouse, touch and keys, from 200 to 3840 pixels wide: doing things twice, holding keys, keys inside each dialog, T during a held swing, two tabs, reloads, a replaced round, full storage and a damaged save. Four tries of one shot, with pebbles thrown in between, had the same figures, and the waiting picture didn't change. It kept about 60 frames a second with the caddie and 13 pebbles.
- **The rules, through a caller that isn't committed.** None of 7 million launches finished holes 3 to 9 on flat water. All of 2 million shots on stirred water ended, and none finished after hitting an obstacle. Each of 200,000 shots on piled-up waves repeated exactly when tried again. The caddie called a moment on every hole from 100 starting times, and over 99.5 in 100 of the answers finished, on each hole.

### Bugs, worst first

1. **On a phone, dragging the gold ring can move the pebble's target instead.**
   - Input: at 780x360 or 390x800, choose hole 3 and set the caddie's launch: 6.0° left, 1.0°, 15.0 m/s, 5,000 rpm. Put a finger on the very middle of the gold ring, and drag it 40 pixels right. At 320x640, the launch that the game starts with does it too.
   - Right: the ring follows the finger, and the target stays. The finger is on the ring and not on the target, and hole 1 teaches "Drag the gold ring".
   - Seen: the launch doesn't change. The pebble's target jumps to the finger and follows it, so the next pebble makes a different wave. Hole 3 is the first that needs a pebble.
2. **A ball can fall through a rock, and splash inside it.**
   - Input: hole 8, no pebble. At 2.1 s, hit 12.5° right, 3.5°, 17.5 m/s, 2,000 rpm, and replay contact 2. It's rare, since the ball has to clip the top of the small rock on the right.
   - Right: the ball comes down beside the rock, since a rock is solid and a contact is with water.
   - Seen: it drops through the whole rock, and sinks 0.6 m inside its edge. The close-up shows the ball in the middle of the stone, with a ramp and an angle for water that isn't there.
3. **On a small phone, the close-up's labels can cover each other.**
   - Input: at 320x640, choose hole 6. At 4.8 s, hit 9.9° left, 16.0°, 15.0 m/s, 5,000 rpm, and open the replay.
   - Right: README.md says that the labels are clear of the ball's path and of each other.
   - Seen: "5.49 m/s, ramp +0.1°" lies across the ball's path and over "78.3°", which can't be read. Labels overlapped in 13 of 15,000 random shots at that width, all just too slow after a steep drop, and in none at 390 pixels. The test "every label is in the picture…" draws from such shots, so it could fail one day.

### For the owner to decide

- **The report can cover the gold ring.** README.md promises only the ring's starting place, but the ticket asks that the ring not be covered. At 780x360 on hole 1, hit straight, 10.0°, 16.0 m/s, 3,000 rpm. The report then lies over most of the ring, and takes a touch that's meant for it.
- **A double click on Try again changes the launch.** The button goes at the first click, so the second aims at the water behind it. At 1280x800 on hole 3, 6.0° right and 1.0° became 15.0° right and 10.3°. Nothing brings back the launch that was to be tried again.
- **Holding P in a round costs strokes.** It throws again every 0.7 s, so two seconds cost 2 strokes, while a held T counts once.
- **In a round, Try again gives back the wave and not the stroke,** though the ticket says "as if the ball had never been hit". Stars stay too. README.md says both.
- **With full storage, an ended hole reopens on a reload.** A hole in one came back as an open hole with 1 stroke, and its stars were gone. The page did say that it couldn't save.
- **One damaged figure in the saved round also takes the best round,** with no word to the player. I had to edit the storage by hand to see it.
- **Piled-up waves held a ball on the water for up to 148 ms** after a contact, against the usual 20. It passed 20 in 16 of 200,000 shots that followed 2 to 12 pebbles.
