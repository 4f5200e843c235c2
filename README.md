# Last Train to the Jam

This page is a model railway that makes music. Walter is playing the bass alone on the junction
platform, and you lay the railway that brings him a band from the villages around. You hear the band
change as each train comes and goes. The page synthesizes all of its sound.

Begin with [running it](#running-it) and [your first duet](#your-first-duet). After those come
[what is proved](#what-is-proved-and-what-is-only-tested), [the rules](#the-rules), and a map of
[the code](#the-code).

## Running it

The page is written in Stet, whose pages are experimental, and it has been tried only in Chromium.

    stet run --watch     # serves the page, and needs Node 22.15 or later
    stet prove           # proves the claims
    stet test            # runs the tests, some of them in Chromium
    stet test --scripts  # also runs the built page, using `chromium` or CHROME_PATH
    stet release         # writes the site to site/dist

## Your first duet

Run `stet run --watch`, and open the address that it prints. The page remembers your railway, so use
a private window if you've been there before. Nell the fiddler lives beside Bowfield halt, whose
line stops three squares short of the junction.

1. Before you press anything else, drag along the arrow, from the end of the track to the junction.
   Bowfield gets a train, and the band starts at 7:00.
2. Look at *Tonight's bill*, which charts who plays when. Nell's row gives a journey of 10 minutes,
   and has a bar for each of her visits: 7:16 to 8:04, 8:44 to 9:24, and 10:04 to 10:44.
3. Eight seconds after the drag, the clock says 7:16, and the page says "Duet. Nell has the solo,
   and Walter is next." You've met the first goal.
4. Press **Start again**. This time her line is there as the evening begins, so her first visit is
   from 7:12 to 8:04.

For a bigger band, build more halts and cottages, or choose **Lay the sample railway** from the More
menu. Help lists the keys.

## What is proved, and what is only tested

It's proved that a musician plays only between arriving and leaving, and joins on a whole bar. It's
also proved that two trains never share a section of track, and that the next solo goes to whoever
has waited longest. Each subject below says just which of its rules are proved. Every other rule is
only tested, and so is the music.

The proofs cover every evening, whatever is built or lifted during it. But they rely on four things
that are only tested:

- The page's controls, clock, drawing and Web Audio do as the rules tell them.
- The board is read correctly. That means finding every halt, cottage and line, counting the squares
  round a cottage and to a halt, saying who lives in each cottage, and looking up someone's halt.
- A train can tell that someone is in the middle of a solo.
- An evening doesn't end by itself until everyone is home.

The proofs say nothing of code that stops with an error. Some indexes and sums, and that a route can
always find its next square, are checked as the page runs.

## The rules

### Building

Drag to lay track, which makes its own curves, points, bridges and cuttings. Put halts beside the
track, and build cottages near the halts. The box holds eight halts and twelve cottages, and nobody
settles in open meadow.

**These rules are proved:**

- The commonest landscape in the eight squares round a cottage decides who lives there. Woods bring
  a fiddler, water a horn player, and hills a drummer. In a tie, woods beat water and water beats
  hills.
- A cottage is given the nearest halt within two squares, preferring one that has a line.
- A tool never removes a piece, except for Lift on its own square.

### Trains

A halt gets a train once a line joins it to one of the junction's four platforms. Musicians play
while their train goes home, rests and comes back, so a longer line makes a later and longer visit.

**These rules are proved:**

- Two trains never occupy one section of track. A section is a square, and a moving train occupies
  both of the squares that it's on.
- Every route runs square by square over laid track, from a halt to a platform. A train that has
  left its halt moves along its route one square at a time, so none jumps past another.
- A change to the track, the buildings or a timetable sends no train out, unless it begins the
  evening again. Nor does it move, turn back or take off one that's out, so long as that still has
  its halt and its route.

**These are only tested:**

- A train has three seats, which go to whoever has waited longest.
- A halt is a dead end, and its train runs to the nearest platform. A train that's out keeps its
  route, and its halt turns to face a shorter line only once it's home.
- A train waits at a signal until it can have all the shared track ahead, and trains never jam.
- If you lift a train's halt or any of its route, even behind it, the train is taken off and its
  passengers go home.
- Trains are drawn on their own squares and on joined rails, and the stage shows one at a time at
  each platform.

### Arriving and leaving

**These rules are proved:**

- Someone comes to the session only on the beat when her train stops at a platform, and nobody is
  left aboard.
- The band changes only on a bar line, where it takes in everyone who arrived before that beat.
  Everyone in the band is Walter or is at the session.
- Someone leaves only on a bar line, and in one of three ways. She boards her own halt's train at
  the platform, or her cottage is gone, or it's 11:00 or later and she has no line. No train takes
  her home before she has joined the band.
- Building brings nobody to the session, and takes nobody from it in the middle of a bar.
- After 10:00, nobody sets out whose row on the bill shows a visit this evening, however her cottage
  has come and gone.

**These are only tested:**

- After 10:00, those who haven't been yet do still set out. So does someone who lost her cottage
  before she could play, and has one again.
- No train takes someone home in the middle of her solo.
- Someone whose cottage is lifted leaves at the end of the bar, unless she moves house. Someone
  whose line is cut while she's at the session is stranded. She plays on until it's mended, or from
  11:00 walks home. Either may leave in the middle of a solo.
- Everyone who has a line plays and gets home, whatever the timetables are and however they change,
  so long as the requests stop some time.

### Solos

**These rules are proved:**

- A solo goes on until its four-bar phrase ends or its player leaves. The next begins on that bar
  line, and goes to whoever present has waited longest, who may be Walter.
- A wait begins when one's train arrives, and again when one's solo ends. Nothing else changes
  anyone's place in the queue.
- Nobody takes two solos running while there's anyone else in the band.

**These are only tested:**

- Walter opens the evening.
- Of those who arrive together, the first to have moved in solos first. On a new evening, that's the
  first on the bill.

### Timetables

Choose the Timetable tool (key 5), and then a halt. Its card opens under the bill, and stays open
while you use other tools. It closes by Escape or its button, or when its halt goes. If the board is
replaced, it stays only if the same halt is on the same square. Using it doesn't start the band.

| Setting | Usual | Other choices |
|-|-|-|
| First train | 7:00 | Up to 10:00, by four minutes |
| Layover | 16 minutes | Up to 64 minutes, by four |
| Wait for solos | Off | On |

**These rules are proved:**

- A train never sets out, to bring or to fetch, until its First train has come and it has rested.
  The rest is its Layover if anyone who uses its halt is at the session, and otherwise 16 minutes.
- While Wait for solos is on, nobody boards the train home who hasn't begun a solo on this visit.
- A timetable that changes while the clock says 7:00 counts as set before the evening began.
- A halt that's lifted forgets its timetable.
- A timetable reads back unchanged from the text that it's saved as.

**These are only tested:**

- A rest counts from the train's coming home, and a newly supplied train has already rested.
- With Wait for solos, the train stands at the platform, and keeps its track, until everyone it
  would take home has finished a solo. A solo counts even if it came before the switch was on. Those
  whom the train has just brought, or has no seat for, don't hold it.
- A train sets out, and leaves the platform, as soon as it may, by its timetable as it then stands.
  It counts as gone once its passengers have boarded. So a new timetable doesn't hold one that's
  waiting at a signal, even a signal right outside its halt.
- The rule for 7:00 holds however the timetable changes. Undo, Redo and another tab can change one,
  and so can lifting a halt that has an unusual timetable, or bringing it back.
- A halt with an unusual timetable has a small clock on the board. Until its First train, the bill
  gives that time for those who are at home there and have a line.
- Timetables are part of the railway, so they're saved and tabs share them. Each value that a
  setting takes is a step of Undo, including each that an arrow key steps to.
- New halts, the sample and older saves have the usual timetable. So does a halt whose saved one
  can't be read or is out of range.

### Requests

While a villager's row on the bill says "Playing", her name is a button with a ring round it. Press
it to ask her for a solo, even if she has had one on this visit. Until the solo begins, the ring is
filled, her row says "Asked", and pressing her name again takes the request back. You can ask
several people, and a paused band stays paused.

**These rules are proved:**

- A villager can be asked if, and only if, she's in the band, has a line and isn't soloing. Walter
  never can.
- Asking her, or taking it back, changes nothing but her own request. So it moves no train, and
  doesn't move her up the queue, even in a tie.
- While her request stands, she boards no train. She stays in the band, unless her cottage is gone,
  or it's 11:00 or later and she has no line.
- The request ends only when her solo begins, she leaves, you take it back or an evening begins.

**These are only tested:**

- Her turn does come, and she takes an ordinary solo.
- If her train would take her home first, it stands at the platform until that solo is over,
  whatever its timetable says. It keeps its track, and those who'd ride with her play on. She
  doesn't hold a train that has just brought her, or has no seat for her.
- So a request may cost others a visit, or her own next one. Asking two of a train's passengers in
  turn holds it, and any train behind it, for as long as you keep that up.
- A train that was waiting only for a request that's taken back leaves on the next bar line.
- A request doesn't keep someone whose cottage is lifted, or who walks home at closing time. If her
  line is cut, her row says "Stranded", but the request stands, and her name still takes it back.
- A request isn't saved, shared between tabs or a step of Undo.

### Moving house

Each of the twelve cottages has its own tenant's name. A cottage is *just lifted* if it has gone
since the last bar line, and no bar line passes while you're paused. If its tenant is given a
cottage again in that time, she has moved house. She doesn't leave the session, and so keeps her
request and her place in the queue.

**These rules are proved,** given the list of cottages that were just lifted:

- A cottage that's put back on a square goes to the last tenant to be lifted from there, unless her
  name is on another cottage.
- No new cottage takes a name that's in use. A name that was just lifted goes to the player of
  another instrument only if the box has no other cottage.

**These are only tested:**

- The page keeps that list. It empties it on each bar line, when an evening begins or starts again,
  and on a reload.
- A cottage also counts as lifted if Undo, Redo or another tab takes it away. Of several that go in
  one such step, the last in reading order was lifted last.
- If nobody is waiting for its square, a new cottage goes to someone who plays its instrument, and
  whose own was just lifted. Of several, it goes to the one whose cottage was lifted last.
- Failing that, it gets a newcomer, with the first name that's neither in use nor just lifted.
- If all that's left in the box was just lifted, the newcomer takes the first of those names. Its
  owner then leaves at the bar line, unless the newcomer's cottage is lifted and she's given one
  again.

### Beginning and ending an evening

A beat is a minute on the station clock. An evening begins at 7:00, and ends when everyone is home,
but not before 11:00. That usually takes two or three real minutes. Four tunes take turns.

**Start again** takes this evening back to 7:00 on the same railway, and isn't a step of Undo.
**Clear the board**, **Lay the sample railway** and **Hear a full railway** replace the board, and
then start again, even if the board was already like that.

**This rule is proved:**

- Starting again tells the speaker to hush, and begins an evening at 7:00 with nobody but Walter in
  the band or at the session. So nobody else plays until a train has brought her.

**These are only tested:**

- All four of those buttons do start again. The old sound really stops, and the new evening is the
  one that a reload would give.
- They keep the tune, Mute, Pause and the goals, except that Hear a full railway starts the band.
- Clear the board and Lay the sample railway don't ask first. If they change the board, a passing
  message says that Undo brings it back.
- Undo, Redo and a change in another tab, even one that replaces the board, only change the railway
  under the evening, unless they change a timetable at 7:00.

### The sound

**These rules are proved:**

- Every note that's sent to the speaker belongs to someone who's in the band at that moment, and is
  for her own instrument.
- No note is written across a bar line.

**These are only tested:**

- Everyone in the band has notes to play, and the notes are in time.
- Pause, Mute and Next evening cut the sound, and beats don't pile up while the audio clock is
  stopped.
- The canopy's 0.55-second echo dies away before a train pulls out and, at the usual lag, before
  anyone who leaves has walked off the stage.

The picture doesn't wait for the sound, which runs about 0.1 seconds behind it, and up to 0.3 after
a hiccup, besides any delay in the device. With a slow one such as wireless headphones, someone's
echo can outlast her walk off the stage.

### The bill and the goals

**This rule is proved,** of any chart:

- Whoever is called next is the first to take over the solo on the chart. Nobody is called only if
  the soloist keeps the solo into the next phrase, or the chart ends.

**These are only tested:**

- The page asks who's next about the right solo and bar, and shows the answer.
- The chart follows every change to the railway, a timetable or a request at once. If you change
  nothing more, the evening goes just as it shows.
- The first goal's hint says when the next villager is due to play. If nobody is, it says what's
  lacking for whoever lacks the least, or that a cottage is lacking.

### Undo, saving and tabs

The railway, its Undo and your goals are saved in the browser.

**These rules are proved,** of Undo's history alone:

- Undo and Redo each move one step, and lose or reorder no railway.
- A change forgets only what could be redone, and steps that are more than 1,000 back.
- A history that's cut short to save room keeps the nearest steps each way.
- A history reads back unchanged from the text that it's saved as.

**These are only tested:**

- A stroke is one step of Undo, and so is a board that's replaced.
- A whole railway reads back from its saved text, and after a reload Undo and Redo give the same
  railways in the same order.
- All tabs share the railway and its steps. A change in another tab ends a stroke that's in
  progress.
- If storage is short, 50 steps each way are saved, or failing that just the railway. The open tab
  still has them all, until another tab changes something.
- A railway with no history, or with one that can't be read, opens with nothing to undo.

### Pointing and touch

**These rules are only tested:**

- The first stroke on the board starts the band, unless it's with the Timetable tool. A tap with
  Slide starts it as the last chosen tool would. A right or middle click there does nothing.
- The preview is on the square under the mouse, even after the page scrolls or is resized, unless
  the keyboard has moved it since. Pressing the mouse brings it back, and the click builds there.
- Neither pointing nor choosing a tool moves the board. Tests try windows from 480 to 1,400 pixels
  wide.
- On a touch screen, the toolbar stays at the top of the screen for as long as the board is in view.
  Tests try six sizes of screen.

There are two known limits. In a window about 1024 pixels wide, the board scrolls sideways. In one
that's 700 pixels wide or less, building or lifting a cottage can resize the stage, and so move the
board.

## The code

| In site/src | What it holds |
|-|-|
| rules/ | The valley, the railway, its timetables, the band, the evening and Undo's history, with no vars or views |
| music/ | The tunes, the players' parts and the synthesizer, also with no vars or views |
| state/ | The layout, the tools, strokes, Undo, saving, tonight's evening, the clock, the keys and Web Audio |
| board/, stage/, panels/ | The views |
| *.tests | The page's tests, with a file for each subject |
| helpers/ | The steps and readings that those tests share |

The rules' own tests are beside them. rules/random_evenings.tests plays random evenings, whose
track, timetables and requests change under the trains, and compares them with the chart bar by bar.
tenants.tests moves cottages at random, by drags, Undo, Redo and another tab.

Four scripts in site/test run the built page in Chromium. listen.mjs records its Web Audio on a
simulated clock, and checks the bass's pitch and timing, and that a drummer is heard only during her
visit. No test uses a sound card. longest.mjs tries the slowest timetables on a very long line, asks
everyone for solos, and lifts all twelve cottages and puts them back. mouse.mjs tries other buttons
and lost releases. storage.mjs tries 1,000 steps of Undo, and storage that's nearly full.

The page uses Stet's look, icons, dialog, menus, toasts, tooltips and shortcuts. It leaves out
extra/zoomable, which pans by the same drag that lays track, so a touch screen gets a Slide tool.
It leaves out extra/data_table, since the bill is a chart on one time axis, with nothing to sort.
It leaves out extra/undo, whose history can't be saved or read from storage.
A halt's card isn't a dialog, which would shut off the board and Undo, or a floating panel, which
would cover the board or the bill.
