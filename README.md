# Last Train to the Jam

Walter is playing the bass alone on the junction platform. Lay a model railway that brings him a
band, and hear it change as each train comes and goes. The page synthesizes all of its sound.

It's written in Stet, whose pages are experimental, and it has been tried only in Chromium.

    stet run --watch    # serves the page, and needs Node 22.15 or later
    stet prove          # proves the claims
    stet test           # runs the tests, some of them in Chromium
    stet release        # writes the site to site/dist

## How to play

- **Drag to lay track.** It makes its own curves, points, bridges and cuttings.
- **Put a halt beside the track.** Once a line joins it to one of the junction's four platforms, it
  gets a train with three seats.
- **Build cottages within two squares of a halt.** Woods bring a fiddler, water a horn player, and
  hills a drummer.

Musicians play while their train goes home, rests and comes back, so a longer line makes a later
and longer visit. *Tonight's bill* charts who will overlap, and changes as you build. A beat is a
minute on the station clock, and an evening usually takes two or three real minutes. Four tunes
take turns. The layout and your goals are saved in the browser, and Help lists the keys.

## The rules, and how they're checked

**A musician is heard only between arriving and leaving, and joins on a whole bar.**
- Proved: every sound that's cued belongs to a member of the band, and every member is Walter or is
  at the session. The band changes only on a bar line, where it takes in everyone who has already
  arrived. No note crosses a bar line. Running the trains or changing the layout removes nobody
  from the session in between.
- Only tested: that people reach the session when their train does and leave with it, the timing of
  notes in seconds, and that the canopy's 0.8-second echo is over before a train pulls out.
- Tests listen to what's sent to the speaker. They only check that Web Audio accepts it, and not
  what comes out. Sound runs about a tenth of a second behind the picture.

**Two trains never occupy one section of track.** A section is a square.
- Proved, whatever is built or lifted meanwhile, and counting both squares that a moving train is on.
- Only tested: that routes follow the rails, that trains are drawn where they are, and that they
  never jam, so everyone with a line plays and gets home. That includes layouts that are changed at
  random under the trains.

**The next solo goes to whoever present has waited longest.** A wait begins on arriving, and again
when one's solo ends.
- Proved: someone present always has the solo, a new solo never passes over a longer wait, and
  nobody who's still present is cut off.
- Only tested: that the band is told the right times of arrival, that solos fill four-bar phrases,
  and that a train waits for its soloist.

It's also proved that the commonest landscape decides a tenant's instrument (counting the squares is
only tested), and that a tool never removes a piece, except for Lift on its own square. The music,
the bill, the goals, saving and the controls are only tested.

## What the brief left open

- The eight squares round a cottage count. In a tie, woods beat water and water beats hills. Nobody
  settles in open meadow. The box holds eight halts and twelve cottages.
- A halt is a dead end, and its train runs to the nearest platform. A train waits at a signal until
  it can have all the shared track ahead.
- Whoever has waited longest gets a seat. Of those who arrive together, the first to have moved in
  solos first, or on a new evening the first on the bill. Walter takes his turn too.
- After 10:00, only those who haven't been yet set out. The evening ends when everyone is home, and
  not before 11:00.
- If you break a train's line, the train is taken off and its passengers go home. Anyone stranded
  at the session plays on until the line is mended, or walks home at 11:00. Someone whose cottage
  is lifted finishes the bar.

## The code

| In site/src | What's there |
|-|-|
| rules/ | The valley, the railway, the band and the evening, with no vars or views |
| music/ | The tunes, the players' parts and the synthesizer, also with none |
| state/ | The tools, the clock, the keys, saving and Web Audio |
| board/, stage/, panels/ | The views |

The page uses Stet's look, icons, dialog, menus, toasts, tooltips, shortcuts and undo. It leaves out
extra/zoomable, which pans by the same drag that lays track, so a phone gets a Slide tool instead.
It leaves out extra/data_table, since the bill is a chart on one time axis, with nothing to sort.
