# Reviews

Nothing below is still open. The vanishing picture, the stuck phone, the cut-off link, forced colors and the unsaved slider are mended. The owner settled the rest with no change to the page, and README.md gives the limits on the labels' type, on Undo and on the hints.

## 2027-01-08, at 846a12e

Two bugs, both in the picture. None was found in the runs, the survey, the foreman or the saved data. All was seen in the released page, in Chromium, and phones were emulated.

### Bugs, worst first

**1. On a phone with the survey on, the end of a run can panic, and the whole picture vanishes.**

- Input: in a window 360 pixels wide, open `/?plan=staircase_67_89_205_212_273_318_374_1800_17_100_15_100_18_100`. Switch on Survey, release the brake, and let the run end.
- Right answer: the picture shows the crash, with its sign and three splashes, as it does with the survey off. The plan is within the mountain's limits, and SPEC.md says that a run shows where the piano hit the buffers.
- What it did: the verdict says "Hit the buffers at 13.91 m/s", but the mountain, the cars and every handle are gone, and the page says "Something went wrong." The picture came back at the next change to the plan.
- Also seen at 320 pixels with `staircase_45_160_195_234_270_295_390_1800_7_10_13_10_15_10`, and at 280 with `staircase_66_96_191_223_274_327_355_1300_8_10_11_10_3_10`.
- It's rare. Each case found was a crash on Giant's Stairs, with three trips in the top quarter of the track. Of 250,000 generated plans with three trips about there, 12 had it at 360 pixels, and none at 375, 390 or 412.

**2. In a window about 1,000 pixels wide, the labels' type is under 10 pixels.** This one is small.

- Input: at 1024 by 768, which is a tablet on its side, open `/?plan=staircase_66_96_191_223_274_327_355_1152_60_318_60_654_61_342` and run it.
- Right answer: README.md says that a splash's label and the sign at the end of a run "have 10-pixel type in any window from 280 pixels wide".
- What it did: the labels are 9.35 pixels on the screen, and the sign 9.9. In a desktop window with a scroll bar, the labels are 8.7 at 993 pixels wide, 9.1 at 1024 and 9.9 at 1080. They're also just under 10 at 705 and 740.

### For the owner to decide

- **A phone on its side can seem stuck.** At 844 by 390, scroll down 130 pixels, and the picture fills the screen. A swipe on it doesn't scroll, and "Release the brake" is below it. Only a swipe from the outermost few pixels moved the page.
- **A friend's link can cost you your own railway,** as README.md allows. Load 333 L on the meadow, open `/?plan=meadow_31_67_104_157_149_181_218_500_26_345`, press "One liter less" and reload. Your plan is gone, and so is Undo. The only warning is a notice that fades, and after that nothing says that the railway on show is a friend's, unless it delivers.
- **The foreman's liters aren't always round,** as README.md says, though the ticket has no exception. Run `/?plan=whaleback_19_117_140_188_223_253_300_789_72_866_72_539`, and he says 715 L, at 2.98 m/s against a limit of 3.00, since 710 L stalls. In a model of his rules, that was 8 of 363 delivering proposals of liters.

### What was tried

- 320 generated links, on all six mountains and at six widths, against a separately written model of the motion and the foreman. Every verdict, proposal, range of liters and marked post agreed, and so did each run after "Try it".
- The edges: 275, 276, 316 and 317 L on the meadow, arriving at exactly the marked speed, odd text in the liters field, ten broken links, and forged, cut-off and full storage.
- About 900 random steps in two tabs, with drags, keys during drags, Undo, Restore and reloads. Wherever it was checked, the plan on show was the one saved.
- Touch drags as a proposal goes, from 320 to 412 pixels wide, a scroll that begins on a slider, 60 quick changes while surveying, and losing and regaining the survey's code.
- What hides what in the picture, for 164 plans at nine window sizes, and a search of crowded plans for a label, a sign or a mark that finds no room.

## 2027-01-08, a second look, at 352f26f

This looked where the review above didn't. It found three small bugs, and none gives a wrong run, star or proposal. The code hasn't changed since that review, so its two bugs are still open. All was seen in the released page, in Chromium, and phones and forced colors were emulated.

### Bugs, worst first

**1. When the browser refuses the clipboard, the link to copy by hand is cut off, and so is the button that closes it.**

- Input: deny the page the permission `clipboard-write`. Open Giant's Stairs, add a trip, and press "Copy a link to this railway".
- Right answer: the whole link can be read, and the notice can be closed. README.md says that any railway can be shared as a link, and here the notice is the only way to get one.
- What it did: the link runs out of the notice and off the window. At 1300 pixels wide it stops at `…_550_5`, where it should end `…_550_50_180`. The × is off the window too, at 1300 pixels and at 390, and the notice doesn't fade, nor does Escape close it. At 390, even the meadow's first plan loses the ×.
- A triple click still selects the whole link, and on a phone a swipe to the right sends the notice away.

**2. In forced colors, the open mountain's name can't be read, and the key to the pulls doesn't tell the lines apart.**

- Input: open `/` with `forced-colors: active`, as a high-contrast theme sets it, in light or in dark.
- Right answer: all six names can be read, and the key says which pull is the tank's. The page is meant to work in forced colors, as commit 999e473 shows for the strips.
- What it did: the open mountain's tab is white on cream (`#ffffff` on `#fffbf2`), or black on near black (`#000000` on `#27252a`). Once a verdict is up, that tab is the only place that names the mountain. The key's marks for Tank and Piano are both black, or both white, while the lines stay blue and red.

**3. A slider that's let go can show a load that isn't saved.** This one is rare.

- Input: on the meadow's first plan, drag the load's slider from 200 L to 300 L. Keep holding it, press R, drag it back to exactly 200 L, and let go. Reload.
- Right answer: 200 L, which was on show when the slider was let go. README.md says that the browser keeps each mountain's plan.
- What it did: the slider, the field and the goals all said 200 L, but 300 L was saved, and the reload brought back 300 L.

### For the owner to decide

- **Undo forgets all but the last 1,000 steps, and each repeat of a held arrow key is a step.** README.md gives no limit. Load 777 L on the Whaleback, open `/?plan=whaleback_19_117_140_188_223_253_300_789_72_866_72_539`, and hold Right on the load's slider up to 1800 L, which is about 35 seconds of a usual key repeat. Undo then takes 1,000 presses and stops at the friend's track with 800 L. Your own railway is gone, though the notice said that Undo brings it back.
- **The hints are for a mountain's first track, and don't say so.** Run `/?plan=whaleback_110_107_118_192_244_300_333_428`, and the foreman says "No single change helps. See “Stuck? Ask the foreman”." Follow that hint from there, as far as the posts go, and the cars still never move. Nothing says to press "Start over" first.
- **A double click on "Remove trip 1" removes two trips,** since the next one slides under the pointer.
- **A post follows the mouse with no button down, if the page misses the release.** That was seen only by leaving the release out of the mouse's events. A context menu in the middle of a drag might do the same, but none could be opened here.
- **Some widths need scrolling sideways.** At 1024 pixels, the logbook's Restore buttons are out of sight until the table is scrolled. At 280, the page is 300 pixels wide.

### What was tried

- Leaving the page and coming Back, with and without the browser's page cache, after another tab had changed the plan, a best and the survey's switch.
- The order of Tab, and R or Undo after a slider, the switch, the help, the logbook, and a button that's just been disabled or removed.
- A number that's typed but not entered, followed by each of 13 controls, by mouse and by touch. Typing during a run, and Escape or R during a slider's drag.
- Sorting the logbook, restoring from it while it's sorted, and the same run numbers on two mountains.
- The notes that a whole run sends to the speaker, and muting. Nobody listened to them.
- Storage that's blocked outright, a refused clipboard, a plain HTTP site, and the survey's Wasm missing and then back.
- Dark mode, forced colors, overflow at 17 widths from 280 to 1920 pixels, and a phone's run at a sixth of the processor's speed.
- Whether a drop can cover a post's middle, at every place of a trip on each first track. None did.
- Whether "helps, but still stalls" can name a distance no farther than the run's, since he ranks by steps and speaks in meters. In a separately written model, none of about 3,700 such proposals did.
