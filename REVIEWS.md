# Reviews

## 2027-01-08, at 9d78738

"4/II" is a round of 4 m with class II. Each input starts from a new drive, and was played on the
built page in Chromium.

### One bug: a squeeze is ignored if the section that shows it was first dug too light

- **Input.** Mountain 1. Dig 4/II three times, read, 4/II, 3/II, read, probe, 3/II (that's S6, in
  schist). Read twice, give S6 long bolts, and read three times (69 h). Follow the advice twice,
  which adds a closed ring and reads (81 h). Press U.
- **Right answer.** Load 38, "S6 showed that this band squeezes", and 3/IV recommended. README.md
  says "Once a reinforced section has shown that its band squeezes, the planner and the advice add
  8 to that band's load". With its bolts, S6 has strength 34 against a load of 30. The advice asks
  for three late readings to tell whether this schist squeezes, and they show S6 accelerating,
  which only a squeeze can explain. If S6 is dug as 3/III, which is also 34, the page gets it right.
- **What it did.** It shows load 30 and strength 34, says nothing of a squeeze, and recommends 3/III,
  which is too light. Following the advice from there grouts, and then digs 5/II and 3/II under
  "Clear to advance". Both accelerate and need bolts (holds at 113 h and 121 h). Nothing caves in.

### For the owner to decide

README.md names both of these gaps.

1. **The planner recommends a round while a wall is really speeding up, unseen.** On mountain 1,
   follow the advice 13 times (79 h). The advice says "If this schist squeezes, S6 has begun to speed
   up by now", and it has. Beside that, the planner stars 3/III, and Advance asks for no
   confirmation. The hold comes at 85 h. This happens in the advised drive of 9,626 of the 9,999
   mountains. The brief says that advancing is never recommended while a section's movement is
   accelerating, and the ticket wants the round shown while the advice has another job. Digging
   every recommended round at once caused no cave-in on 2,000 mountains. Should the round be hidden
   while the advice suspects a squeeze?
2. **With several sections in trouble, the advice can lose a tunnel that could be saved.** On
   mountain 2, do "6/II, 6/II, read" three times (66 h), which ignores no hold. Follow the advice
   four times. It spends 40 h on new linings for S3 and S4 with no reading, and S5 caves in at 109 h.
   Give S3 a closed ring at 66 h instead, follow the advice, and the tunnel is handed over at 458 h.
   Should the advice weigh all the sections together, or warn that it doesn't?

### Tried, with nothing found

- **The rules, through tests that aren't committed.** The advice on all 9,999 mountains had no
  cave-in or late reading, and never advanced while a wall was speeding up. It survived each of the
  24 rounds at every step of 150 mountains (the next 14 orders were followed). In 2,500 drives that
  mixed it with random orders, it never advanced past a wall that was speeding up. None of those
  drives, nor dashes for the portal on 214 mountains, handed over such a wall. No wall caved in
  after its handover, in 18,783 late rescues of the last section.
- **The page.** About 3,000 random steps on 24 mountains kept the hatching, holds, classes, stars
  and "Use it" right. So did two tabs, a tab that missed a save, cleared or full storage, odd
  mountain numbers, a double click on Advance during a hold, and keys in a dialog or a list box.
  The tables sort properly.
- **Size and layout.** With 119 sections that have every remedy, an order takes 0.3 s. Nothing
  overflows from 320 to 1920 px wide. At 1280×800 with a scroll bar, Advance ends at 785 px or above
  throughout four advised drives.
