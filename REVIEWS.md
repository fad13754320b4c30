# Reviews

## 2027-01-08, at 846a12e

Two bugs, both in the picture. None was found in the runs, the survey, the foreman or the saved data. All was seen in the released page, in Chromium, and phones were emulated.

### Bugs, worst first

**1. On a phone with the survey on, the end of a run can panic, and the whole picture vanishes.**

- Input: in a window 360 pixels wide, open `/?plan=staircase_67_89_205_212_273_318_374_1800_17_100_15_100_18_100`. Switch on Survey, release the brake, and let the run end.
- Right answer: the picture shows the crash, with its sign and three splashes, as it does with the survey off. The plan is within the mountain's limits, and SPEC.md says that a run shows where the piano hit the buffers.
- What it did: the verdict says "Hit the buffers at 13.91 m/s", but the mountain, the cars and every handle are gone, and the page says "Something went wrong." The picture came back at the next change to the plan.
- Also seen at 320 pixels with `staircase_45_160_195_234_270_295_390_1800_7_10_13_10_15_10`, and at 280 with `staircase_66_96_191_223_274_327_355_1300_8_10_11_10_3_10`.
- It's rare. Each case found was a crash on Giant's Stairs, with three trips in the top quarter of the track. Of 250,000 generated plans with three trips about there, 12 had it at 360 pixels, and none at 375, 390 or 412.

**2. In a window about 1,000 pixels wide, the labels' type is under 10 pixels.** This one is small.

- Input: at 1024 by 768, which is a tablet on its side, open `/?plan=staircase_66_96_191_223_274_327_355_1152_60_318_60_654_61_342` and run it.
- Right answer: README.md says that a splash's label and the sign at the end of a run "have 10-pixel type in any window from 280 pixels wide".
- What it did: the labels are 9.35 pixels on the screen, and the sign 9.9. In a desktop window with a scroll bar, the labels are 8.7 at 993 pixels wide, 9.1 at 1024 and 9.9 at 1080. They're also just under 10 at 705 and 740.

### For the owner to decide

- **A phone on its side can seem stuck.** At 844 by 390, scroll down 130 pixels, and the picture fills the screen. A swipe on it doesn't scroll, and "Release the brake" is below it. Only a swipe from the outermost few pixels moved the page.
- **A friend's link can cost you your own railway,** as README.md allows. Load 333 L on the meadow, open `/?plan=meadow_31_67_104_157_149_181_218_500_26_345`, press "One liter less" and reload. Your plan is gone, and so is Undo. The only warning is a notice that fades, and after that nothing says that the railway on show is a friend's, unless it delivers.
- **The foreman's liters aren't always round,** as README.md says, though the ticket has no exception. Run `/?plan=whaleback_19_117_140_188_223_253_300_789_72_866_72_539`, and he says 715 L, at 2.98 m/s against a limit of 3.00, since 710 L stalls. In a model of his rules, that was 8 of 363 delivering proposals of liters.

### What was tried

- 320 generated links, on all six mountains and at six widths, against a separately written model of the motion and the foreman. Every verdict, proposal, range of liters and marked post agreed, and so did each run after "Try it".
- The edges: 275, 276, 316 and 317 L on the meadow, arriving at exactly the marked speed, odd text in the liters field, ten broken links, and forged, cut-off and full storage.
- About 900 random steps in two tabs, with drags, keys during drags, Undo, Restore and reloads. Wherever it was checked, the plan on show was the one saved.
- Touch drags as a proposal goes, from 320 to 412 pixels wide, a scroll that begins on a slider, 60 quick changes while surveying, and losing and regaining the survey's code.
- What hides what in the picture, for 164 plans at nine window sizes, and a search of crowded plans for a label, a sign or a mark that finds no room.
