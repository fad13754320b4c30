# Piano to the Summit

A mountain hotel has ordered a piano, and your railway has no motor. Two cars share one rope over a pulley at the summit, so water in the upper car has to haul the piano up. Both cars use the same track, and every slope that helps the tank is one that the piano must climb.

It's a puzzle in HTML and SVG, written in Stet. Stet's pages are experimental, and this one has been tried only in Chromium.

    stet run --watch    # serves it at http://127.0.0.1:8080, with Node 22.15 or later
    stet release        # writes site/dist, to be served at the top of a site
    stet prove --thorough && stet test --thorough --scripts

## How to play

1. Drag the white posts to shape the track, or Tab to one and use the arrow keys.
2. Fill the tank, and place trips that dump water on the way down.
3. Release the brake (R). The graphs show both pulls and the speed, and mark where the piano stalled or hit the buffers. Point at a graph to see where both cars are at that moment.

There are six mountains. A delivery earns a star for each goal that it meets, in water, time and cost. The piano plays a tune as fast as it travels, the foreman has a hint if you're stuck, and any railway can be shared as a link. The browser keeps each mountain's plan and its best delivery. The logbook has a mountain's last twelve runs, until you reload.

## Where the brief was silent

- An empty car weighs 900 kg, and rolling friction is 1%. The rope weighs nothing and stays taut, there's no air resistance, and the cars pass each other halfway.
- The track is cut into 500 equal steps of about 20 cm. If the cars can't finish a step, a ratchet holds them at its start, and the piano has stalled.
- A trip dumps its liters at once, or whatever is left. It stands at a whole percentage of the track, so it slides a little when that's reshaped.
- Arriving at exactly the marked speed is a crash. Speeds are shown rounded down and times rounded up, just as they're judged.
- A run is shown at least three times faster than life. Changing the plan or the mountain calls it off, and it then counts for nothing.

## What's proved

These hold for every track, load and set of trips.

- **The rope's length never changes.** At every step of a run, the piano has climbed as many steps as the tank has descended. That the steps are equally long on the curved rails is only tested, to within 0.5%.
- **Water aboard plus water dumped is the whole liters loaded,** at every step, and neither is ever negative.
- **A delivery counts if, and only if, the piano reaches the platform below the marked speed.** Working out that speed, and where the cars stall, is only tested.
- A run that doesn't deliver earns no stars. Putting a run on record never takes away an earlier delivery or star. Storing that record in the browser is only tested.
- Moving a post, filling the tank or changing a trip keeps a plan within its mountain's limits, and a plan in a link is checked against them every time.

## What's only tested

- The motion, against cases worked by hand, and against an energy balance on generated tracks. No generated track lifts a piano with only its own weight in water.
- Costs, and which goals are met. Every mountain begins unsolved and has a three-star plan, and every hint delivers its piano.
- What the page shows: the gauges, verdicts, graphs, cars, rope and logbook are read back and compared with figures that were worked out separately.
- Dragging, touch, keys, interrupted gestures and runs, Undo, links, damaged or full storage, two tabs at once, and a phone's width.

The tunes' notes are tested, but nothing checks the sound that comes out.

## The code

In site/src, rules/ has the railway and its claims, with no vars or views. Start with rig.stet and run.stet. state/ has what changes as you play. scene/, panel/ and graphs/ draw it, and sound/ plays it. The styles are in site/styles.

The page uses Stet's look, tabs, dialog, toasts, tooltips, shortcuts and icons, with extra/undo and extra/data_table. It leaves out extra/zoomable, because a drag on the picture moves a post, and both cars have to stay in view. Stet has no part for charts here, so the graphs are drawn by hand.
