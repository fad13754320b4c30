# Piano to the Summit

A mountain hotel has ordered a piano, and your railway has no motor. Two cars share one rope over a pulley at the summit, so water in the upper car has to haul the piano up. Both cars use the same track, and every slope that helps the tank is one that the piano must climb.

It's a puzzle in HTML and SVG, written in Stet. Stet's pages are experimental, and this one has been tried only in Chromium.

    stet run --watch    # serves it at http://127.0.0.1:8080, with Node 22.15 or later
    stet release        # writes site/dist, to be served at the top of a site
    stet prove --thorough && stet test --thorough --scripts

## How to play

1. Drag the white posts to shape the track, or Tab to one and use the arrow keys.
2. Fill the tank, and place trips that dump water on the way down.
3. Release the brake (R). The graphs show both pulls and the speed, and mark where the piano stalled or hit the buffers. Point at a graph to see where both cars are at that moment.
4. After a stall or a crash, the foreman proposes the best single change. Switch on Survey to see what every setting of every control would do.

There are six mountains. A delivery earns a star for each goal that it meets, in water, time and cost. The piano plays a tune as fast as it travels, the foreman has a hint if you're stuck, and any railway can be shared as a link. The hints are for a mountain's first track, so if you've reshaped it, press "Start over" before you follow one. The browser keeps each mountain's plan and its best delivery, and whether the survey is on. The logbook has a mountain's last twelve runs, until you reload.

## The survey and the foreman

These must always hold:

- Whatever the survey or the foreman says of a setting is exactly what happens when you make that change and release the brake. No delivering setting is left out.
- A proposal is within the mountain's limits and beats the run, and it delivers whenever any change that he tries would.
- Surveying never changes your plan, Undo, logbook, bests or stars.

The survey is off at first, and costs no stars. While it's on, the load, each trip's liters and place, and each post's height have a strip, which shows whether each setting would stall, deliver or crash if that alone changed. Each slider, and the post that's held or focused, lists its delivering ranges in words, lowest first.

- The survey follows the plan on show within three seconds. Meanwhile it says so, and shows no other plan's results. The strip of the control that you're moving stays, since it's just as true of the new plan.
- The foreman tries every setting of every control, and a new trip of every size where "Add a trip" would put it, if the mountain allows one. If nothing beats the run, he says so.
- A delivery beats a crash, which beats a stall. Deliveries are all equal. The slower crash wins, by its speed as shown, and the stall with more steps.
- A tie goes to the earlier control: the load, each trip's liters and then its place, the new trip, and then the posts. Within a control it goes to the setting nearest the present one, which for a new trip is 0 L, and then to the lower.
- If the change that he's picked is of liters and delivers, he goes on to the next multiple of 10 L: up if he's asking for more or for a new trip, and down if for less. A multiple of 10 stays. His speed and "Try it" go with the figure that he gives. Heights, places, the strips, and proposals that still stall or crash aren't rounded.
- Where that multiple of 10 wouldn't deliver, he keeps the exact liters, since a proposal has to deliver whenever it can.
- With the survey off, he gives only the control, the direction and the outcome. With it on, he adds the setting and the speed or distance, and offers "Try it". That's an ordinary change, which one Undo takes back.
- A proposal shows only while the plan on show is the one that ran.
- While a proposal names a post, that post is marked in the picture with its number, whether the survey is on or off. The mark differs by more than color, can be read on a phone, and hides no handle: it's a yellow square with the number, on a line to the post's knob, which turns yellow too. If there's room, it stands under the post and clear of the strips. It goes when the proposal does.
- A narrow delivering range is drawn a few pixels wide, so that it can be seen, and its words give it exactly. A post's ranges are listed under the picture.
- Tabs share the switch. The survey's code is fetched when it's first needed, and if it can't be, the page says that it's waiting for the network, and tries again.

## Where the brief was silent

- An empty car weighs 900 kg, and rolling friction is 1%. The rope weighs nothing, there's no air resistance, and the cars pass each other halfway.
- A run never fails for slack rope. The cars always travel equal distances, so the rope pushes where it has to.
- The track is cut into 500 equal steps of about 20 cm. If the cars can't finish a step, a ratchet holds them at its start, and the piano has stalled.
- A trip dumps its liters at once, or whatever is left. It stands at a whole percentage of the track, so it slides a little when that's reshaped. Trips at one place make one splash, which is labeled with all that they dumped.
- Every trip has its own drop, whole and inside the picture. Those of close trips stand side by side, each with a stem to its true place. Pressing a drop takes that trip, and a drag moves it as far across as the pointer goes.
- Arriving at exactly the marked speed is a crash. Speeds are shown rounded down and times rounded up, just as they're judged.
- After a stall, the foreman gives both pulls. If their figures are the same, he says that they're too evenly matched.
- Both graphs mark each trip with its number. The numbers of close trips stand side by side.
- On a phone, the splashes' labels and the sign at a stall or a crash have type of at least 10 pixels, and hide no handle. That size is promised on phones only, and in some wider windows the type is a little smaller.
- However crowded the picture is, it stays, with the sign, the splashes' labels and a post's mark. One that has no room in its usual place takes the nearest room in the whole picture. If there's none, it may cover a strip, and as a last resort anything but a handle.
- In forced colors, the open mountain's tab has the theme's highlight. The graphs keep their own colors, and each mark in a key looks like its line.
- A run is shown at least three times faster than life. Changing the plan or the mountain calls it off, and it then counts for nothing.
- An up or down swipe on the picture scrolls the page, unless it takes a post or a drop. While one of those is held, no finger scrolls.
- Letting go of a slider saves what it shows, as a change that Undo takes back, wherever it began and whatever was pressed meanwhile. So once you've let go of everything, the plan on show is the one that's saved, unless it's a friend's that you haven't changed.
- Escape, or a touch that's interrupted, takes a drag back. A slider that's still held begins a new drag if it's moved again.
- Holding a post shows where both cars are as the piano passes it, in the picture and the graphs, until the pointer lets go. Reaching a post by Tab, or moving it by an arrow key, shows the same until the focus leaves, the brake is released or the mountain changes. Pointing at a graph, or holding a handle, wins while it lasts.
- On a post or a graph, an arrow key moves one notch, or ten with Shift. With Alt, Ctrl or Meta it does nothing, and is left to the browser.
- A link's railway is shown in place of your own, which a reload or Undo brings back. Once you change it, it's saved as yours. Each mountain has its own Undo, until you reload.
- Undo keeps just the last 1,000 steps, and each repeat of a held arrow key is one.
- If the browser refuses the clipboard, the link is shown in a notice, to be copied by hand. It wraps to fit, with nothing added to it, and stays until it's closed.
- A run goes on record only if its plan is your own saved plan for that mountain, however it became so: by a change, by Restore in the logbook, or because a link holds the very plan that you have.
- A friend's railway still runs, is logged, and shows its verdict and the goals that it meets. If it delivers, the verdict says that it's shared and isn't counted. Once you change it the next run counts, but the earlier one still doesn't. Bests that are already saved stand.
- Tabs share each mountain's plan. A change in one shows in the others, and clears their Undo for that mountain. If two tabs save within a few milliseconds, one save may be lost.
- Of two deliveries of your own with as many stars, the later is kept as the best. A saved best is run again to see what it's worth, whatever stars were saved with it.
- A saved plan or best that can't be read is dropped, and the other mountains keep theirs. If a whole record isn't a JSON object, every mountain starts without it.

## What's proved

These hold for every track, load and set of trips. They're about the rules, which are nearly all in site/src/rules. What the page draws and says is only tested, and no proof rules out a panic unless it says so.

**A run**

- **The rope's length never changes.** At every step of a run, the piano has climbed as many steps as the tank has descended. That the steps are equally long on the curved rails is only tested.
- **Water aboard plus water dumped is the whole liters loaded,** at every step, and neither is ever negative. What's been dumped is what the trips so far asked for, until the tank is dry. The splashes add up to just that, with one for each place where water left.
- **The piano is delivered if, and only if, it reaches the platform below its own mountain's marked speed.** A plan is run with its own track, water and trips, and that mountain's piano. Laying the track through the posts is only tested.
- The cars start at rest, take every step that they have the speed to finish, and stall at the first that they haven't. Until then, each speed follows from the one before and their acceleration, and they never stall where they're gaining speed. Working out the pulls, the acceleration and the time is only tested.
- A delivery earns one star for each goal that it meets, and any other run earns none. Working out its time and its cost is only tested.

**Your plans and your bests**

- Only a run of your own saved plan can become your best. That every such run is considered is only tested.
- A delivery that's considered becomes that mountain's best, with its own plan and stars, unless the best has more stars. It reads back the same, without a panic. No other best changes, so no run takes away a delivery or a star.
- A saved best counts exactly when its plan can be built and delivers, and then for the stars that this plan earns.
- Showing a friend's railway leaves your own plan as it was, until you change theirs. That a link is opened this way, that your own plan is the one saved, and what Undo brings back, are only tested.
- A mountain's first plan is within its limits, and moving a post, filling the tank or changing a trip keeps a plan within them. That each changes what you asked for and nothing else is only tested.
- Posts and graphs share one rule for the arrow keys, by which a key with Alt, Ctrl or Meta is no move. That they follow it, and that the browser still gets the key, are only tested. The sliders are the browser's own, and don't follow it.

Saving plans and bests in the browser, reading what's saved there, and adding up the tally are only tested.

**The survey and the foreman**

- **A strip says just what a run would do at each setting,** from one limit to the other, with no setting left out and no range cut in two. Every control has one. A strip that's kept from an earlier plan is used only if it's just as true of the new one.
- **A proposal is within the mountain's limits, ends just as its figures say, and beats the run.** No change that the foreman tries beats it, so it delivers whenever one of those would. He has none only if nothing beats the run.
- **Liters that deliver are given as a multiple of 10, unless the next one in his direction wouldn't deliver or wouldn't fit the tank.** Rounding goes to just that next multiple, and touches no other kind of proposal. It never changes the control, the direction or the outcome.
- Given a list of controls, a tie goes to the earlier one, then to the nearer setting, and then to the lower. That the foreman lists them in the order above, and that it's the tie's winner that he rounds and proposes, are only tested.

These four proofs take some things on trust, which are only tested: that trying a setting leaves the other controls alone, that a new trip stands where "Add a trip" would put it, and that each trial's outcome, speed and distance are copied rightly from its run. That the page asks about the plan on show is only tested too.

**The picture**

- Finding places for the splashes' labels, the sign at the end of a run and a post's mark never panics, for any plan, run or window, with strips or without. Every splash gets a place for its label. What they cover there, and that the rest of the picture is drawn without a panic, are only tested.

## What's checked as the page runs

- A plan from a link or from storage is checked against its mountain's limits, and passed over if it breaks them. It's proved that no link or saved best gets around that check. For a saved draft that's only tested, and so is that a good link or draft is accepted.
- Every plan is checked once more before it's run, and each speed, time and cost has to be a finite number. Only a bug could fail those checks, so they panic. It isn't proved that a run never panics.

## What's only tested

- The motion, against cases worked by hand, and against an exact energy balance that follows every dump. That uses plans generated within each mountain's own limits, which deliver, stall and crash on all six. The same plans check each step's time, and that the pulls explain each change of speed. No generated track lifts a piano with only its own weight in water.
- On those plans, the rails pass through the posts, and the two cars' distances along them agree to a millimeter. On far rougher tracks, each step's length is right to within 0.5%.
- Costs. Every mountain begins unsolved and has a three-star plan, and every hint delivers its piano from the mountain's first track.
- What the page shows: the gauges, verdicts, graphs, cars, rope, splashes, stars, tally and logbook are read back and compared with figures that were worked out separately.
- After every event in the page's tests, the plan fits its mountain, each mountain's own plan is the one that's saved, the cars aren't on another plan's run, and the verdict isn't another mountain's.
- That surveying changes no plan, Undo, logbook, best or star, that the survey follows the plan on show, and what "Try it" does. The strips and proposals are also compared with a plain model that makes each change and runs it.
- That strips line up with their sliders and guides, and that the trips' numbers on the graphs are apart.
- That a splash's label and the sign at the end of a run hide no handle and no other label, and have 10-pixel type on a phone, from 280 pixels wide. That a label doesn't hide the marked speed.
- That a sign with no room covers a strip before anything else, and never a handle. That uses made-up crowds, since no plan is known to fill the picture.
- That a post's mark comes and goes with the proposal, leads to that post, has type of at least 10 pixels on a phone, and hides no handle, label or sign. That neither the verdict nor the gauges hide it.
- That the trips' drops are apart and in the picture, that their stems lead to their trips, and that each can be picked up, on crowded plans at a desk's width and a phone's. That neither the verdict nor the gauges hide one.
- That a swipe on the picture either holds a handle or scrolls the page.
- That the plan on show is the one in storage once a drag is let go, with keys pressed in the middle of it.
- That the keys show what holding a post shows, and for how long.
- In forced colors, that the words outside the picture and the graphs can be read, and that each key's mark matches its line. With the clipboard refused, that the whole link is in sight and can be selected. A page test can't set up either, so the scripts in test/ drive Chromium themselves.
- Dragging, touch, keys, interrupted gestures and runs, Undo, links, forged, damaged or full storage, two tabs at once, and a phone's width.

The survey's speed was measured by hand: the largest takes under half a second on a desktop, and the page goes on drawing meanwhile. So was waiting for the network. The tunes' notes are tested, but nothing checks the sound that comes out.

## The code

In site/src, rules/ has the railway and its claims, with no vars or views. Start with rig.stet and run.stet. survey.stet runs as Wasm, in a worker. state/ has what changes as you play. scene/, panel/ and graphs/ draw it, and sound/ plays it. The styles are in site/styles.

The page uses Stet's look, tabs, dialog, toasts, tooltips, shortcuts and icons, with extra/undo and extra/data_table. It leaves out extra/zoomable, because a drag on the picture moves a post, and both cars have to stay in view. Stet has no part for charts here, so the graphs are drawn by hand.
