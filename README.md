# Piano to the Summit

In this browser puzzle, a mountain hotel has ordered a piano, and your railway has no motor. Two cars share one rope over a pulley at the summit, so water in the upper car has to haul the piano up. With too little it stalls, and with too much it hits the buffers. Both cars use the same track, so every slope that helps the tank is one that the piano must climb.

## Start the game

With Stet and Node 22.15 or later, run this in the project's folder, and open http://127.0.0.1:8080.

    stet run --watch

Stet's pages are experimental, and this one has been tried only in Chromium.

## Deliver your first piano

The game opens on Cowbell Meadow, where the piano has to arrive below 3.50 m/s.

1. Press "Release the brake". The verdict is "The cars never moved", and the foreman says "Load more water. That delivers."
2. Under Water, change 200 L to 300 L, and release the brake again. The verdict is "Delivered at 2.88 m/s". That earns two stars, but it's too slow for the third.
3. Lower each of the seven white posts by 1 m: drag it, or Tab to it and press Shift+Down. Release the brake once more for all three stars.

There are six mountains, and on later ones you'll want trips, which dump water as the tank passes. The graphs show both pulls, the speed and where the run ended, and the piano plays a tune as fast as it travels. If you're stuck, switch on Survey, or ask the foreman. His hints are for a mountain's first track, so press "Start over" before you follow one.

## The rules

### What must always hold

- The rope's length never changes, so both cars always travel equal distances along the track.
- Water aboard plus water dumped equals the whole liters loaded.
- A delivery counts only if the piano reaches the platform below the marked speed.
- Whatever the survey or the foreman says of a setting is exactly what happens when you make that change and release the brake. No delivering setting is left out.
- A proposal is within the mountain's limits and beats the run, and it delivers whenever any change that the foreman tries would.
- Surveying never changes your plan, Undo, logbook, bests or stars.
- A run goes on record only if its plan is your own saved plan for that mountain. Opening and running a friend's railway never changes your plan, your best or your stars.
- Once you've let go of everything, the plan on show is the one that's saved, unless it's a friend's that you haven't changed.
- Every trip can be seen and picked up, wherever the others stand.
- No plan that can be built makes the picture vanish, in any window, with the survey on or off.

### Runs and trips

- An empty car weighs 900 kg, and rolling friction is 1%. There's no air resistance, and the cars pass each other halfway. The rope weighs nothing, and pushes where it would go slack.
- The track is cut into 500 equal steps of about 20 cm. If the cars can't finish a step, a ratchet holds them at its start, and the piano has stalled.
- A trip dumps its liters at once, or whatever is left. It stands at a whole percentage of the track, so it slides a little when that's reshaped.
- A new trip has a tenth of the tank, at the first of 50%, 75% and 25% that's more than 8% from the others.
- Arriving at exactly the marked speed is a crash. Speeds are rounded down and times up, both as they're shown and as they're judged.
- A delivery earns a star for each goal that it meets, in water, time and cost, and the foreman names the first of those that it missed.
- A run is shown at least three times faster than life. Changing the plan or the mountain calls it off, and it then counts for nothing.

### The survey

- The survey is off at first, and costs no stars. While it's on, the load, each trip's liters and place, and each post's height have a strip, which shows whether each setting would stall, deliver or crash if that alone changed.
- Delivering ranges are listed exactly, lowest first, under each slider, and under the picture for the post that's held or focused. Even a narrow one is drawn a few pixels wide.
- The survey follows the plan on show within three seconds. Meanwhile it says so, and shows only the strip of the control that you're moving, which is just as true of the new plan.
- Its code is fetched when it's first needed. If that fails, the page says that it's waiting for the network, and tries again.

### The foreman

- After a stall he gives both pulls, or calls them too evenly matched if their figures are the same.
- After a stall or a crash he proposes the best single change, or says that none helps. He tries every setting of every control and, if the mountain allows one, a new trip of every size. A proposal shows only while the plan on show is the one that ran.
- A delivery beats a crash, which beats a stall. Deliveries are all equal. The slower crash wins, by its speed as shown, and the stall with more steps.
- A tie goes to the earlier control: the load, each trip's liters and then its place, the new trip, and then the posts. Within a control it goes to the setting nearest the present one, which for a new trip is 0 L, and then to the lower.
- He rounds liters that deliver to the next multiple of 10 L, unless they're one already: up if he's asking for more or for a new trip, and down if for less. If that figure wouldn't deliver or fit the tank, he keeps the exact one. Nothing else is rounded to 10.
- With the survey off, he gives only the control, the direction and the outcome. With it on, he adds the setting and its speed or distance. "Try it" then sets just that figure, and one Undo takes it back.

### The picture and the graphs

- Every trip has its own drop, whole and inside the picture, and its number on both graphs. Those of close trips stand side by side, each with a line to its true place. Trips at one place make one splash, which is labeled with all that they dumped.
- While a proposal names a post, its knob turns yellow, and a line leads to it from its number in a yellow square. This mark shows with the survey on or off, under the post if there's room.
- The splashes' labels, the sign at the end of a run and a post's mark keep clear of the handles, the strips and each other. One with no room in its usual place takes the nearest in the whole picture. If there's none, it may cover a strip, and as a last resort anything but a handle.
- On a phone, from 280 pixels wide, those three have type of at least 10 pixels. In some wider windows it's a little smaller.
- In forced colors, the open mountain's tab has the theme's highlight, and each mark in a graph's key looks like its line, which keeps its own color.

### The pointer and the keys

- Pressing a drop takes that trip, and a drag moves it as far across as the pointer goes.
- An up or down swipe on the picture scrolls the page, unless it takes a post or a drop. While one of those is held, no finger scrolls.
- Letting go of a slider saves what it shows, as a change that Undo takes back, wherever it began and whatever was pressed meanwhile. Escape, or an interrupted touch, takes any drag back, and a slider that's still held begins a new one if it's moved again.
- Pointing at a graph shows both cars at that moment, in the picture and the graphs. So does holding a post, as the piano passes it, or a drop, as the tank strikes it.
- Reaching a post by Tab, or moving it by an arrow key, shows the same as holding it, until the focus leaves, the brake is released or the mountain changes. Pointing or holding wins while it lasts.
- R releases the brake. On a post or a graph, an arrow key moves one notch, or ten with Shift. With Alt, Ctrl or Meta it's left to the browser. The sliders follow the browser's own rules for keys.

### Undo, links and what's saved

- The browser keeps each mountain's plan and best delivery, and the survey's switch.
- Each mountain has its own Undo and logbook, until you reload. The logbook keeps the last twelve runs. Undo keeps the last 1,000 steps, and each repeat of a held arrow key is one.
- Any railway can be shared as a link. If the browser refuses the clipboard, a notice shows the link until it's closed, wrapped to fit and with nothing added to it.
- A friend's railway is shown in place of your own, which a reload or Undo brings back. It runs, is logged and shows the goals that it meets, but a delivery's verdict says that it's shared and isn't counted.
- It's saved as yours once you change it, and the next run counts, though earlier ones don't. A plan is also yours if you Restore it from the logbook, or if a link holds the very plan that you have.
- Of two deliveries with as many stars, the later is kept as the best. A saved best is run again to see what it's worth, whatever stars were saved with it.
- Tabs share the plans and the survey's switch. A change to a plan shows in the other tabs, and clears their Undo for that mountain. If two tabs save within a few milliseconds, one save may be lost.
- A saved plan or best that can't be read is dropped, and the other mountains keep theirs. If a whole record isn't a JSON object, every mountain starts without it.

## What's proved

These hold for every track, load and set of trips. No proof covers what the page draws and says, or rules out a panic unless it says so.

**A run**

- At every step, the piano has climbed as many steps as the tank has descended. That the steps are equally long on the curved rails is only tested.
- Water aboard plus water dumped is always the whole liters loaded, and neither is negative. What's been dumped is what the trips so far asked for, until the tank is dry. The splashes add up to just that, with one for each place where water left.
- The piano is delivered if, and only if, it reaches the platform below its own mountain's marked speed. A plan is run with its own track, water and trips, and that mountain's piano. Laying the track through the posts is only tested.
- The cars start at rest, take every step that they have the speed to finish, and stall at the first that they haven't. Each speed follows from the one before and their acceleration, and they never stall where they're gaining speed. Working out the pulls, the acceleration and the time is only tested.
- A delivery earns one star for each goal that it meets, and any other run earns none. Working out its cost is only tested.

**Your plans and your bests**

- Only a run of your own saved plan can become your best. That every such run is considered is only tested.
- A delivery that's considered becomes that mountain's best, with its own plan and stars, unless the best has more. It reads back the same, without a panic. No other best changes, so no run takes away a delivery or a star.
- A saved best counts exactly when its plan can be built and delivers, and then for the stars that this plan earns.
- Showing a friend's railway leaves your own plan as it was, until you change theirs. That a link is opened this way, that your own plan is the one saved, and what Undo brings back, are only tested.
- A mountain's first plan is within its limits, and so is any plan that's read from a link. Every change to a post, the tank or a trip keeps it so. A control that's set within its limits gets just that setting. That nothing else changes is only tested.
- The rule for the arrow keys gives no move with Alt, Ctrl or Meta. That posts and graphs follow it, and that the browser still gets the key, are only tested.

**The survey and the foreman**

- Every control has a strip, which says just what a run would do at every setting, with no range cut in two. A strip from an earlier plan is used only if it's just as true of the new one.
- A proposal is within the mountain's limits, ends just as its figures say, and beats the run. No change that the foreman tries beats it, and he has none only if nothing beats the run.
- Liters are rounded just as the rule above says, which never changes the control, the direction or the outcome.
- Runs are ranked and ties are settled as above, for any list of controls. That he lists them in that order, and rounds and proposes the tie's winner, is only tested.

Those four rest on things that are only tested: that trying a setting leaves the other controls alone, that a new trip stands where "Add a trip" would put it, that each trial's outcome, speed and distance are copied rightly from its run, and that the page asks about the plan on show.

**The picture**

- Finding places for the splashes' labels, the sign and a post's mark never panics, for any plan, run or window, and every splash gets a place for its label. What they cover there, and that the rest of the picture is drawn without a panic, are only tested.

## What's only tested

Nothing else is proved. These are the main tests.

- The motion is compared with cases worked by hand, and with an exact energy balance on generated plans that deliver, stall and crash on all six mountains. On those, the two cars' distances agree to a millimeter. On far rougher tracks, each step's length is right to within 0.5%. No generated track lifts a piano with only its own weight in water.
- Every mountain begins unsolved and has a three-star plan. Every hint delivers its piano, and the example above goes as shown.
- The strips and proposals are compared with a plain model that makes each change and runs it. That surveying changes nothing is tested on the page, as is "Try it".
- The page's figures are compared with ones that were worked out separately. Its tests use the mouse, touch and keys, two tabs at once, and forged, damaged or full storage. After every event they check that the plan fits its mountain, that your own plans are the ones saved, that the cars aren't on another plan's run, and that the verdict isn't another mountain's.
- The picture is measured on crowded plans, at a desk's width and a phone's. No label hides the marked speed, and neither the verdict nor the gauges hide a drop or a mark. A sign's last resorts are tested on made-up crowds, since no plan is known to fill the picture.
- The scripts in test/ drive Chromium, to try forced colors and a refused clipboard.

The page passes over a plan from a link or from storage that breaks its mountain's limits. For a saved plan that's only tested, as is accepting a good one from either. Every run also checks those limits, and that each speed, time and cost is finite. Only a bug could fail there, so that panics, and it isn't proved that it never does.

Waiting for the network was only tried by hand, and so was the survey's speed: the largest takes under half a second on a desktop, while the page goes on drawing. The tunes' notes are tested, but nothing checks the sound that comes out.

## The code

    stet prove --thorough && stet test --thorough --scripts    # checks a change
    stet release    # writes site/dist, to be served at the top of a site

In site/src, rules/ has the railway and nearly all of its claims, with no vars or views. Start with rig.stet and run.stet. survey.stet runs as Wasm, in a worker. state/ has what changes as you play, scene/, panel/ and graphs/ draw it, and sound/ plays it. The styles are in site/styles.

Each subject has one .tests file, and shared steps are in helpers.tests and scene/boxes.tests. Keep the spec functions and the tests' models apart from the code that they check, however alike they look.

The page uses Stet's look, tabs, dialog, toasts, tooltips, shortcuts and icons, with extra/undo and extra/data_table. It leaves out extra/zoomable, because a drag on the picture moves a post, and both cars have to stay in view. Stet has no part for charts here, so the graphs are drawn by hand.
