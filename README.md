# Last Train to the Jam

Walter is playing the bass alone on the junction platform. Lay a model railway that brings him a
band, and hear it change as each train comes and goes. The page synthesizes all of its sound.

It's written in Stet, whose pages are experimental, and it has been tried only in Chromium.

    stet run --watch     # serves the page, and needs Node 22.15 or later
    stet prove           # proves the claims
    stet test            # runs the tests, some of them in Chromium
    stet test --scripts  # also runs the built page, using `chromium` or CHROME_PATH
    stet release         # writes the site to site/dist

## How to play

- **Drag to lay track.** It makes its own curves, points, bridges and cuttings.
- **Put a halt beside the track.** Once a line joins it to one of the junction's four platforms, it
  gets a train with three seats.
- **Build cottages within two squares of a halt.** Woods bring a fiddler, water a horn player, and
  hills a drummer.

Musicians play while their train goes home, rests and comes back, so a longer line makes a later
and longer visit. *Tonight's bill* charts who will overlap, and changes as you build. A beat is a
minute on the station clock, and an evening usually takes two or three real minutes. Four tunes
take turns. The layout, its Undo and your goals are saved in the browser, and Help lists the keys.

## Timetables

Choose the Timetable tool (key 5), and then a halt. Its card opens under the bill, which follows each
change. The card closes by Escape or its button, or when its halt goes, and doesn't start the band.

| Setting | Usual | Choices | What it does |
|-|-|-|-|
| First train | 7:00 | To 10:00, by four minutes | The train never sets out before then, to bring or to fetch |
| Layover | 16 minutes | To 64, by four | How long the train rests at its halt while anyone who uses the halt is at the session. Otherwise it rests for 16 |
| Wait for solos | Off | On | The train stands at the platform, and keeps its track, until everyone it would take home has finished a solo on this visit |

- A rest counts from the train's coming home, and a newly supplied train has already rested.
- A solo counts even if it came before Wait for solos was switched on. Those whom the train has just
  brought, or has no seat for, don't hold it, and nobody jumps the queue for a solo.
- A train obeys its timetable as it stands whenever it could set out or leave the platform. A change
  never moves a train, turns it back or takes it off. But one that's made while the clock says 7:00,
  even by Undo, Redo or another tab, counts as set before the evening began.
- **Start again** takes this evening back to 7:00 on the same railway. It isn't a step of Undo.
- A halt with an unusual timetable has a small clock on the board. Until its First train, the bill
  gives that time for those who are at home there and have a line.
- Timetables are part of the railway, so they're saved, tabs share them, and each change is a step of
  Undo. Lifting a halt forgets its timetable. New halts, the sample and older saves have the usual
  one, and so does a halt whose saved timetable can't be read or is out of range.

## Requests

While a villager's row on the bill says "Playing", her name is a button. Press it to ask her for a
solo, even if she has had one on this visit. Her row says "Asked" until the solo begins, and the chart
follows at once. Until then, pressing her name again takes the request back. A name that can be
pressed has a ring round it, which is filled while a request stands.

- She takes an ordinary solo when her turn comes. The next solo still goes to whoever has waited
  longest, so a request keeps her at the session, and doesn't move her up the queue, even in a tie.
- If her train would take her home first, it stands at the platform until that solo is over, whatever
  its timetable says. It keeps its track, and those who'd ride with her play on. She doesn't hold a
  train that has just brought her, or has no seat for her.
- So a request may cost others a visit, or her own next one. The chart shows that at once.
- A train that was waiting only for a request that's taken back leaves on the next bar line.
- You can ask several people, but not Walter. A paused band stays paused.
- A request isn't saved, shared between tabs or a step of Undo, and it changes no timetable. It's
  forgotten when she leaves the session, or an evening begins or starts again. It doesn't keep someone
  whose cottage is lifted, or who walks home at closing time. It does stay with someone who moves
  house, since she never leaves the session.
- Someone who's stranded can't be asked. If she was asked before her line was cut, her row says
  "Stranded", but the request stands, and her name still takes it back.

## Moving house

A new cottage goes to someone who plays its instrument and whose cottage was lifted since the last bar
line. Of several, it goes to the one who lived on that square, or else the one lifted last. She has
moved house, and keeps her request and her place in the queue. No bar line passes while you're paused.

- Otherwise the cottage gets a newcomer, with the first name that's neither in use nor just lifted.
- **There's a limit, since the box has only twelve cottages, each with its own name.** If all that's
  left in it was lifted since the last bar line, a newcomer takes the first of those names. Its owner
  then leaves at the bar line, unless the newcomer's cottage is lifted and she's given one again.
- A cottage also counts as lifted if Undo, Redo or another tab takes it away. Of several that go in one
  such step, the last in reading order was lifted last.
- An evening that begins or starts again has nobody waiting for a cottage, and nor has a reloaded page.

## The rules, and how they're checked

The proofs cover every evening, whatever is built or lifted during it. But the rules below also rely
on these, which are only tested:
- **The page:** its controls, its clock, its drawing and Web Audio.
- **Reading the board:** finding every halt, cottage and line, saying who lives in each cottage, and
  looking up someone's halt.
- **Waiting for a solo to end:** that no train takes someone home in the middle of theirs.
- **Ending the evening:** that it doesn't end by itself until everyone is home.

The proofs say nothing of code that stops with an error. Some indexes and sums, and that a route can
always find its next square, are checked as the page runs.

**A musician is heard only between arriving and leaving, and joins on a whole bar.**
- Proved, of arriving: someone comes to the session only on the beat when the train that they're on
  stops at a platform, and nobody is left aboard.
- Proved, of leaving: it happens only on a bar line, and in one of three ways. They board their own
  halt's train at the platform, or their cottage is gone, or it's 11:00 or later and they have no
  line. No train takes home someone who hasn't yet joined the band. Building brings nobody to the
  session, and takes nobody from it in the middle of a bar.
- Proved, of playing: every note that's sent to the speaker belongs to someone who's in the band at
  that moment, and is for their own instrument. Everyone in the band is Walter or is at the session.
  The band changes only on a bar line, where it takes in everyone who arrived before that beat. No
  note is written across a bar line.
- Only tested: that trains set out at all, that everyone in the band has notes to play, and the timing
  of notes in seconds. Tests also check that the canopy's 0.55-second echo dies away before a train
  pulls out and, at the usual lag, before anyone who leaves has walked off the stage.
- Also only tested: what comes out. site/test/listen.mjs records the built page's Web Audio in
  Chromium, on a simulated clock. It checks the bass's pitch and timing, that a drummer is heard only
  during her visit, that Pause, Mute and Next evening cut the sound, and that beats don't pile up
  while the audio clock is stopped. No test uses a sound card.
- The picture doesn't wait for the sound, which runs about 0.1 seconds behind it, and up to 0.3 after
  a hiccup, besides any delay in the device. With a slow one such as wireless headphones, someone's
  echo can outlast their walk off the stage.

**Two trains never occupy one section of track.** A section is a square.
- Proved, counting both squares that a moving train is on.
- Also proved: every route runs square by square over laid track, from a halt to a platform. A train
  that has left its halt moves along its route one square at a time, so none jumps past another.
  Building takes it off only if its halt or its track has gone, or if a change of timetable at 7:00
  begins the evening again.
- Only tested: that trains carry three at most and never jam, that they're drawn on their own squares
  and on joined rails, and that the stage shows one at a time at each platform.

**The next solo goes to whoever present has waited longest.** A wait begins on arriving, and again
when one's solo ends.
- Proved, from each beat to the next: a solo goes on until its four-bar phrase ends or its player
  leaves. The next begins on that bar line, and goes to someone present whose wait is the longest.
  A newcomer's wait dates from their train's arrival, the soloist's starts again, and everyone else
  keeps their place.
- Also proved: nobody takes two solos running while there's anyone else in the band.
- Only tested: that Walter opens the evening, and who wins a tie.

**No train sets out from a halt earlier than its timetable then allows.**
- Proved: a train sets out only once its First train has come and it has rested. The rest is its
  Layover if anyone who uses its halt is at the session, and otherwise 16 minutes.
- Also proved: a timetable that changes at 7:00 counts as set before the evening began. No other
  change sends a train out, or disturbs one that's out and still has its halt and its track.
- Only tested: that a rest counts from the train's coming home, that a new train has already rested,
  and that a train does go as soon as it may.

**While Wait for solos is on, that halt's train never leaves the platform with someone who hasn't
finished a solo on this visit.**
- Proved: whoever boards such a train has begun a solo on this visit. Waiting for it to end is one
  of the gaps listed above.
- Only tested: that nobody else holds the train, and that it leaves as soon as they've all finished,
  unless one of them has been asked for another.

**While a request stands, no train takes her home.**
- Proved: while her request stands, she boards no train. She stays in the band, unless her cottage is
  gone, or it's 11:00 or later and she has no line. The request ends only when her solo begins, she
  leaves, you take it back or a new evening begins.
- Also proved: a villager can be asked if, and only if, she's in the band, has a line and isn't
  soloing. Walter never can. Asking her, or taking it back, changes nothing but her own request, so it
  moves no train and nobody's place in the queue.
- Only tested: that her turn does come, that she holds only a train that would take her, that it
  leaves as soon as it may, and that a request isn't saved or shared.

**Whoever the page calls next is the next to take over the solo on the chart.**
- Proved, of any chart: whoever is called is the first to take over, and nobody is called only if the
  soloist keeps the solo into the next phrase, or the chart ends.
- Only tested: that the page asks about the right solo and bar, and shows the answer.

**A cottage that's lifted and put back on its square before the next bar line keeps its tenant.**
- Proved, given the list of lifted cottages: it goes to the last tenant to be lifted from that square,
  unless her name is on another cottage. No new cottage takes a name that's in use, and a lifted name
  goes to another instrument only if the box has no other cottage. Building changes nobody's request
  or place in the queue.
- Only tested: keeping that list, and forgetting it on a bar line. So is who gets a cottage on another
  square. One test tries them at random, with drags, Undo, Redo and another tab, and
  site/test/longest.mjs lifts all twelve and puts them back.

**After 10:00, nobody sets out whose row shows a visit this evening.**
- Proved, from each beat to the next, however her cottage has come and gone.
- Only tested: that someone who's new, or who left before she could play, does still set out.

**A click builds on the square that was previewed, and neither pointing nor a tool moves the board.**
- Only tested, in Chromium, in windows from 480 to 1,400 pixels wide, and while scrolling or resizing
  moves the board under the mouse. So is the toolbar's staying in view, on six sizes of touch screen.

**If you change nothing more, the evening goes just as the chart shows.**
- Only tested, bar by bar, on random evenings with random requests. The chart is drawn by playing a
  copy of the evening to its end.

**Whatever the timetables, and however they change, everyone with a line plays and gets home.**
- Only tested, on random layouts whose timetables and track change under the trains, with and without
  requests. site/test/longest.mjs tries the slowest timetables on a very long line, and asks everyone.
- The requests have to stop some time. Asking two of a train's passengers in turn holds it, and any
  train behind it, for as long as you keep that up.

**After a reload, Undo and Redo give the same railways, in the same order.**
- Proved, of the history alone: Undo and Redo each move one step, and lose or reorder no railway. A
  change forgets only what could be redone, and steps more than 1,000 back. A history that's cut
  short to save room keeps the nearest steps each way.
- Also proved: a history, or one timetable, reads back unchanged from the text that it's saved as.
- Only tested: that a whole railway reads back from its saved text, that the page records and saves
  each step, and that tabs follow each other. site/test/storage.mjs tries 1,000 steps, and nearly
  full storage.

**Once you clear the board or lay the sample, nobody but Walter is heard until a train has brought
them.** That's in the tab where you do it. Any other tab's evening goes on, on the new board.
- Proved: starting afresh tells the speaker to hush, and begins a new evening at 7:00, with nobody but
  Walter in the band or at the session. From there the first rule takes over.
- Only tested: that Clear the board, Lay the sample railway, Hear a full railway and Start again all
  do that, that the old sound really stops, and that the new evening is the one a reload would give.

It's also proved that the commonest landscape decides each tenant's instrument, and that each cottage
is given the nearest halt within a walk, preferring one with a line. Counting the squares for those
is only tested. And it's proved that a tool never removes a piece, except for Lift on its own square,
and that a halt that's lifted forgets its timetable.
The music, the rest of the bill, the goals, their hints and the rest of saving are only tested.

## What the brief left open

- The first stroke on the board starts the band, unless it's with the Timetable tool. A right or
  middle click there does nothing.
- The preview is on the square under the mouse, even after the page scrolls, unless the keyboard has
  moved it since. Pressing the mouse brings it back.
- On a touch screen, the toolbar stays at the top of the screen for as long as the board is in view.
- A stroke is one step of Undo, and so is a board that's replaced. All tabs share the last 1,000 steps,
  which outlast a reload. A change in another tab ends a stroke that's in progress.
- Clear the board and Lay the sample railway don't ask first. If they change the board, a passing
  message says that Undo brings it back.
- If storage is short, 50 steps each way are saved, or failing that just the railway. The open tab
  still has them all, until another tab changes something. A railway with no history, or with one that
  can't be read, opens with nothing to undo.
- The first goal's hint says when the next villager is due to play. If nobody is, it says what's
  lacking for whoever lacks the least, or that a cottage is.
- The eight squares round a cottage count. In a tie, woods beat water and water beats hills. Nobody
  settles in open meadow. The box holds eight halts and twelve cottages.
- A halt is a dead end, and its train runs to the nearest platform. A train waits at a signal until
  it can have all the shared track ahead.
- Whoever has waited longest gets a seat. Of those who arrive together, the first to have moved in
  solos first, or on a new evening the first on the bill. Walter takes his turn too.
- After 10:00, only those who haven't been yet set out. Anyone whose row shows a visit this evening has
  been, however her cottage came back. The evening ends when everyone is home, and not before 11:00.
- Laying track never takes a train off. One that's out keeps its route, and its halt turns to face a
  shorter line only once it's home.
- If you lift a train's halt or any of its route, even behind it, the train is taken off and its
  passengers go home. Anyone stranded at the session plays on until the line is mended, or from 11:00
  walks home, even in the middle of a solo.
- Someone whose cottage is lifted leaves at the end of the bar, even in the middle of a solo.
- Clear the board, Lay the sample railway and Hear a full railway keep nobody. They cut the sound and
  start the evening again at 7:00, even if the board was already like that. The tune, Mute and the
  goals stay as they were, and so does Pause, except that Hear a full railway starts the band.
- Start again treats the sound, the tune, Mute, Pause and the goals as Clear the board does.
- Undo, Redo and a change in another tab only change the railway under the evening, unless they change
  a timetable at 7:00. Lifting a halt that has an unusual timetable changes one, and so does bringing
  it back.
- A train has set out, or left the platform, once its passengers have boarded. So a new timetable
  doesn't hold one that's already waiting at a signal, even a signal right outside its halt.
- Each value that a setting takes is a step of Undo, including each that an arrow key steps to.
- The card stays open while other tools are used. If the board is replaced, it stays only if the same
  halt is on the same square.

## The code

| In site/src | What's there |
|-|-|
| rules/ | The valley, the railway, its timetables, the band, the evening and Undo's history, with no vars or views |
| music/ | The tunes, the players' parts and the synthesizer, also with none |
| state/ | The tools, the clock, the keys, saving and Web Audio |
| board/, stage/, panels/ | The views |

The page uses Stet's look, icons, dialog, menus, toasts, tooltips and shortcuts. It leaves out
extra/zoomable, which pans by the same drag that lays track, so a touch screen gets a Slide tool.
It leaves out extra/data_table, since the bill is a chart on one time axis, with nothing to sort.
It leaves out extra/undo, whose history can't be saved or read from storage.
A halt's card isn't a dialog, which would shut off the board and Undo, or a floating panel, which
would cover the board or the bill.
