# Reviews

## 2027-01-08, at 9d78738

"4/II" is a round of 4 m with class II. Each input starts from a new drive, and was played on the
built page in Chromium.

### One bug: a squeeze is ignored if the section that shows it was first dug too light

- **Input.** Mountain 1. Dig 4/II three times, read, 4/II, 3/II, read, probe, 3/II (that's S6, in
  schist). Read twice, give S6 long bolts, and read three times (69 h). Follow the advice twice,
  which adds a closed ring and reads (81 h). Press U.
- **Right answer.** Load 38, "S6 showed that this band squeezes", and 3/IV recommended. README.md
  says "Once a reinforced section has shown that its band squeezes, the planner and the advice add
  8 to that band's load". With its bolts, S6 has strength 34 against a load of 30. The advice asks
  for three late readings to tell whether this schist squeezes, and they show S6 accelerating,
  which only a squeeze can explain. If S6 is dug as 3/III, which is also 34, the page gets it right.
- **What it did.** It shows load 30 and strength 34, says nothing of a squeeze, and recommends 3/III,
  which is too light. Following the advice from there grouts, and then digs 5/II and 3/II under
  "Clear to advance". Both accelerate and need bolts (holds at 113 h and 121 h). Nothing caves in.

### For the owner to decide

README.md names both of these gaps.

1. **The planner recommends a round while a wall is really speeding up, unseen.** On mountain 1,
   follow the advice 13 times (79 h). The advice says "If this schist squeezes, S6 has begun to speed
   up by now", and it has. Beside that, the planner stars 3/III, and Advance asks for no
   confirmation. The hold comes at 85 h. This happens in the advised drive of 9,626 of the 9,999
   mountains. The brief says that advancing is never recommended while a section's movement is
   accelerating, and the ticket wants the round shown while the advice has another job. Digging
   every recommended round at once caused no cave-in on 2,000 mountains. Should the round be hidden
   while the advice suspects a squeeze?
2. **With several sections in trouble, the advice can lose a tunnel that could be saved.** On
   mountain 2, do "6/II, 6/II, read" three times (66 h), which ignores no hold. Follow the advice
   four times. It spends 40 h on new linings for S3 and S4 with no reading, and S5 caves in at 109 h.
   Give S3 a closed ring at 66 h instead, follow the advice, and the tunnel is handed over at 458 h.
   Should the advice weigh all the sections together, or warn that it doesn't?

### Tried, with nothing found

- **The rules, through tests that aren't committed.** The advice on all 9,999 mountains had no
  cave-in or late reading, and never advanced while a wall was speeding up. It survived each of the
  24 rounds at every step of 150 mountains (the next 14 orders were followed). In 2,500 drives that
  mixed it with random orders, it never advanced past a wall that was speeding up. None of those
  drives, nor dashes for the portal on 214 mountains, handed over such a wall. No wall caved in
  after its handover, in 18,783 late rescues of the last section.
- **The page.** About 3,000 random steps on 24 mountains kept the hatching, holds, classes, stars
  and "Use it" right. So did two tabs, a tab that missed a save, cleared or full storage, odd
  mountain numbers, a double click on Advance during a hold, and keys in a dialog or a list box.
  The tables sort properly.
- **Size and layout.** With 119 sections that have every remedy, an order takes 0.3 s. Nothing
  overflows from 320 to 1920 px wide. At 1280×800 with a scroll bar, Advance ends at 785 px or above
  throughout four advised drives.

## 2027-01-08, second review, at f20e480

The code hasn't changed since the review above, so its bug and its questions still stand. Each input
starts from a new drive, and was played on the built page in Chromium.

### Bug 1: the advice loses a lone section that was read on time, and that a new lining would save

- **Input.** Mountain 5. Follow the advice five times, and dig 2/I (that's S4, in a wet fault).
  Probe, dig the recommended round, read, and dig two more recommended rounds (70 h). All three are
  2/IV. There has been no hold and no late reading, and no other section is in trouble. Now follow
  the advice five times.
- **Right answer.** S4 is saved. README.md says "If one section has been read all along but left to
  run away, the advice saves it whenever a new lining would", and here one would. Give S4 a new
  lining at 70 h and follow the advice, and S4 settles at 137.8 mm. The tunnel is handed over at
  443 h.
- **What it did.** It says "S4 has less support than its rock calls for", but asks for a reading
  first. It orders the lining at 72 h, which is too late, and S4 caves in at 99 h.
- **How often.** It lost 196 of 41,395 generated positions with one such section. In each of those,
  the section had fewer than three readings when the advice took over. If "read all along" was meant
  as more often than the 24 hours that the page asks for, README.md doesn't say so.

### Bug 2: a wall that's safely reinforced is said to be heading for a cave-in

- **Input.** Mountain 8. Follow the advice four times, dig 1/III (S3), read and probe. Follow the
  advice four times, which reads, gives S3 long bolts and reads twice (46 h).
- **Right answer.** S3 is settling at about 38 mm, and needs nothing more. It has strength 44
  against a load of 40, in rock that can't squeeze. Its three readings since the bolts were begun
  are 11.4, 19.3 and 21.4 mm, and they have no noise. If it's only read from there on, it stops at
  37.5 mm.
- **What it did.** It shows "Not settling" and "Levels off at 154.7 mm". The advice is a closed
  ring, for 10 h, since "its curve says that it would cave in first".
- **A costlier one.** Mountain 5. Follow the advice five times, dig 1/III, probe, grout, read, drain
  and dig 2/IV. Follow the advice four times (79 h). With its closed ring, S4 would stop at
  121.1 mm, but the page says 449.8 mm. The advice goes on to add long bolts and a new lining, which
  take 24 h. This never came up in the advised drives of mountains 1 to 1,500, so their par is safe.

### Bug 3, a small one: the chosen class's name can't be read in dark high contrast

- **Input.** Have Chromium emulate forced colors and a dark scheme. On mountain 1, follow the advice
  21 times, and look at the planner.
- **Right answer.** "Shotcrete", the chosen class, can be read as the other three can.
- **What it did.** The name is black on dark teal, with a contrast of 1.5 to 1. Its numeral can
  still be read. The load and strength bars are empty outlines, with their numbers beside them.

### For the owner to decide

**The planner recommends a round while the page itself foresees a cave-in.** README.md says that
only a hold or a short probe hides the round, and a wall that's slowing too late isn't a hold. On
mountain 1, probe, dig 4/I, read 33 times, give S1 long bolts and read twice (85 h). The advice is a
new lining, since S1 "would cave in first", and this time that's true. The planner stars 4/II, and
Advance asks for no confirmation. Dig two recommended rounds, and S1 caves in at 98 h. Following the
advice instead hands the tunnel over at 519 h. Should such a wall hide the round, or hold the face?

### Tried, with nothing found

- **The fit against the true walls, through tests that aren't committed.** In 500 drives that mixed
  the advice with random orders, about 91,000 fits said "Settling" or "Settled". No "Settled" wall
  had over 2 mm left to move, and no curve leveled off even 0.1 mm below its last reading.
- **Whether the advice ends.** After 500 random starts, it always reached an ending, and never asked
  for more than four readings in a row. In the advised drives of 1,500 mountains, every section that
  it reinforced would otherwise have caved in.
- **The page.** Keys with Ctrl, Alt, Command, Shift or Caps Lock. Enter held down on "New drive".
  Double clicks on the ending's buttons, and on those that start a drive or confirm an advance, at
  five widths. Clicking or tapping a section while zoomed in. Print styles, and the hatching in
  forced colors. With storage blocked, the drive goes on, and the page says that it isn't saved.
- **Long records.** Scrolling reaches all 357 reinforcements and all 952 diary lines of one drive.
  After 3,000 readings of one section, the next takes 0.1 s.
