# Reviews

## 2027-01-08, at 8eb6145

Squares are (column, row), from (0, 0) at the top left. Each case begins on a first visit, and
"at 8:28" means playing until then and pausing.

**What I tried,** all on the built page in Chromium, mostly with a simulated clock:
- Requests by mouse, keyboard and emulated touch at 360 pixels, over a reload, and while a second tab
  changed a timetable, laid the sample, cleared the board and undid that.
- 90 whole evenings with random requests, 60 of them with random building, lifting, Undo and
  timetables too. None lifted a cottage. On every beat the rows matched the chart, requests stood, the
  solo went to the longest wait, people joined on a bar line and trains were drawn apart.
- Lifting cottages and putting them back, saves that were cut short or damaged, storage that refuses
  every write (the page says so), and a stroke on the longest line with the slowest timetables (0.3 s).
- I didn't listen to the sound or record it, and used no screen reader.

### Bugs, worst first

**1. A cottage that's lifted and put straight back can lose its tenant, and her request.**
- Input: lay the sample railway. At 8:28, lift Nell's cottage at (2, 4), and ask Kofi for a solo. Still
  paused, lift Kofi's cottage at (4, 10), and build a cottage on that same square.
- Right answer: Kofi still lives there, his row says "Asked", and he solos from 8:36. README.md says
  that a cottage "lifted and put down again within a bar, or while paused, keeps a tenant who plays the
  same instrument", and that a request stays with someone who moves house. That's just what happens if
  Nell's cottage is left standing.
- What it did: Kofi's row vanished, and the cottage went to "Nell", now a horn player, who was
  "At home" and first due at 9:36. Kofi left without his solo, and at 8:36 Walter was playing alone.
- It needs no request. Drag track from (4, 5) to (7, 5), build at (1, 4), lift (2, 4), pause, and press
  Start again. At 7:14, lift (1, 4) and build there again. Otis should solo from 7:16, but he's gone by
  then, and a "Nell" is at home in his cottage.

**2. The line above the bill names the wrong next soloist once the soloist's cottage is lifted.** This
is small: it lasts until the next bar line, or for as long as the band is paused.
- Input: lay the sample railway. At 7:34, while Joss is soloing, lift his cottage at (17, 5).
- Right answer: "Joss has the solo, and Walter is next." Walter has waited longest, the chart gives him
  the solo from 7:36, and he does take it then.
- What it did: it said "Joss has the solo, and Ida is next." Ida's solo comes after Walter's, at 7:48.

### For the owner to decide

README.md gives both of these as deliberate.
- **Should one request be able to cost other people a visit?** The ticket says "as soon as she can", and
  she waits for her turn. On the sample, ask Nell at 7:32, just after her solo. Her next is at 8:52, and
  her train keeps the shared line until 9:08. Otis and Kofi lose their second visit, and she loses her
  third. The chart shows this at once, and the request can be taken back.
- **Should requests be able to hold a train for ever?** On the sample, ask Otis and Kofi whenever they
  can be asked. At 1:00 their train was still at the platform, and Nell had been "At a signal" behind it
  for over four hours on the station clock. Once the asking stopped, the chart had everyone get home.
