# Reviews

Nothing below is still open. The four bugs have been fixed, a phone on its side now keeps its tools in
view, and the owner has settled both questions about requests as they were built.

## 2027-01-08, at 8eb6145

Squares are (column, row), from (0, 0) at the top left. Each case begins on a first visit, and
"at 8:28" means playing until then and pausing.

**What I tried,** all on the built page in Chromium, mostly with a simulated clock:
- Requests by mouse, keyboard and emulated touch at 360 pixels, over a reload, and while a second tab
  changed a timetable, laid the sample, cleared the board and undid that.
- 90 whole evenings with random requests, 60 of them with random building, lifting, Undo and
  timetables too. None lifted a cottage. On every beat the rows matched the chart, requests stood, the
  solo went to the longest wait, people joined on a bar line and trains were drawn apart.
- Lifting cottages and putting them back, saves that were cut short or damaged, storage that refuses
  every write (the page says so), and a stroke on the longest line with the slowest timetables (0.3 s).
- I didn't listen to the sound or record it, and used no screen reader.

### Bugs, worst first

**1. A cottage that's lifted and put straight back can lose its tenant, and her request.**
- Input: lay the sample railway. At 8:28, lift Nell's cottage at (2, 4), and ask Kofi for a solo. Still
  paused, lift Kofi's cottage at (4, 10), and build a cottage on that same square.
- Right answer: Kofi still lives there, his row says "Asked", and he solos from 8:36. README.md says
  that a cottage "lifted and put down again within a bar, or while paused, keeps a tenant who plays the
  same instrument", and that a request stays with someone who moves house. That's just what happens if
  Nell's cottage is left standing.
- What it did: Kofi's row vanished, and the cottage went to "Nell", now a horn player, who was
  "At home" and first due at 9:36. Kofi left without his solo, and at 8:36 Walter was playing alone.
- It needs no request. Drag track from (4, 5) to (7, 5), build at (1, 4), lift (2, 4), pause, and press
  Start again. At 7:14, lift (1, 4) and build there again. Otis should solo from 7:16, but he's gone by
  then, and a "Nell" is at home in his cottage.

**2. The line above the bill names the wrong next soloist once the soloist's cottage is lifted.** This
is small: it lasts until the next bar line, or for as long as the band is paused.
- Input: lay the sample railway. At 7:34, while Joss is soloing, lift his cottage at (17, 5).
- Right answer: "Joss has the solo, and Walter is next." Walter has waited longest, the chart gives him
  the solo from 7:36, and he does take it then.
- What it did: it said "Joss has the solo, and Ida is next." Ida's solo comes after Walter's, at 7:48.

### For the owner to decide

README.md gives both of these as deliberate.
- **Should one request be able to cost other people a visit?** The ticket says "as soon as she can", and
  she waits for her turn. On the sample, ask Nell at 7:32, just after her solo. Her next is at 8:52, and
  her train keeps the shared line until 9:08. Otis and Kofi lose their second visit, and she loses her
  third. The chart shows this at once, and the request can be taken back.
- **Should requests be able to hold a train for ever?** On the sample, ask Otis and Kofi whenever they
  can be asked. At 1:00 their train was still at the platform, and Nell had been "At a signal" behind it
  for over four hours on the station clock. Once the asking stopped, the chart had everyone get home.

## 2027-01-08, a second review, at 96f0f6c

The code hasn't changed since the review above. I looked where that one didn't, and didn't try its
bugs again. Squares and cases are given in the same way.

**What I tried,** all on the built page in Chromium:
- The sound. I recorded a whole evening of each tune with a band that reaches thirteen, and nothing
  clipped or fell silent. On the real clock I tried a hidden tab, a frozen one, and muting 60 times,
  which leaked nothing. With the processor slowed four times, a tenth of the notes were late, by 0.13 s
  at most.
- 100 whole evenings in which cottages and halts were lifted, put back and moved at random, among new
  track, Undo, Redo, timetables and requests. On every beat the rows and the stage matched the chart,
  no train carried more than three, and nothing stopped with an error. Each ended with everyone home.
- Goals in two tabs, and with storage that's damaged, full or denied. Coming back by the browser's
  Back button after another tab's change.
- Windows from 320 to 1920 pixels wide, a phone on its side, forced colors, the buttons' names in the
  accessibility tree, and shortcuts in the card, in Help and on other keyboard layouts.
- A drag over eleven squares beside the longest line, which took 2.4 s.
- I heard nothing through a speaker, and used no real phone, screen reader or other browser.

### Bugs, worst first

**1. In a window about 1024 pixels wide, a cottage can go on a different square from its preview.**
With the Cottage tool, the whole board jumps up and down by 9 pixels as the mouse moves between squares
that can take a cottage and ones that can't. I saw that at every width from 1021 to 1074, though the
range may depend on the font. At 1024 by 600 the jump is 25 pixels.
- Input: at 1024 by 768, choose Cottage. Move the mouse from off the board straight to the bottom
  quarter of (2, 6), which was pixel (106, 416). The preview is on (2, 6), and the page says "A fiddler
  would live here." Click without moving.
- Right answer: a fiddler's cottage on (2, 6), as the page promised, and as it does at 1280 by 800.
- What it did: it built on (2, 7), for a horn player, with no warning.
- It needs no quick move. Slide the mouse slowly down from the middle of (13, 3). Near the square's
  lower edge, the board and the preview flip with every pixel, and a click does the opposite of what's
  shown. With a cottage previewed on (13, 3), it was refused with "Buildings need open meadow". With
  (13, 4) marked as refused, it built on (13, 3).

**2. Someone who has already been sets out after 10:00, if her cottage is lifted and that's undone.**
This is small.
- Input: lay the sample railway. At 10:26 Ida is at home for the night, having played 7:20 to 8:20 and
  9:12 to 10:04. Lift her cottage at (15, 1), and press Undo at 10:29.
- Right answer: she stays at home, and the evening ends at 11:36 as before. README.md and Help say that
  after ten, only those who haven't been yet set out. She's the same Ida, as Nell is in the ticket's
  case 6, and her row still shows both visits.
- What it did: she set out again and played from 10:56, and the chart ran on to 12:24. If she's meant
  to count as a newcomer, then it's her row that's wrong.

### For the owner to decide

- **Should a phone on its side keep the tools in view?** At 844 by 390 the board is taller than the
  screen, so the tools are out of sight whenever its bottom row shows. With the page scrolled to where
  the board fills the screen, a swipe back toward Slide and Undo laid six squares of track and didn't
  scroll. Only a strip of 16 pixels at each side is off the board, and a swipe there did scroll.
