# Ahead of the Tunnel Face

A tunneling console that runs in the browser, with no server. You're the site geologist on a 120 m
Alpine tunnel, with a forecast that misplaces the bands of rock, misses a fault and shows no water.
It's written in Stet, whose pages are experimental, and has only been tried in Chromium.

    stet run --watch       # serves it at http://127.0.0.1:8080, with Node 22.15 or later
    stet test --scripts    # needs Chromium, and Python 3.9 or later to read its screenshots
    stet prove

- **Drill a probe** (P) to see the next 20 m. The cross-section slides the forecast to fit it.
- **Drain** (D) or **grout** (G) the probed ground ahead, so that it needs less support.
- **Advance** (A) by 1 to 6 m, with one of four support classes. Heavier support takes longer.
  The planner recommends a round, and **Use it** (U) chooses that one.
- **Read the markers** (R). The page fits a creep curve to each section, to see if it's settling.
  Click a section for its chart, and **reinforce** it there if it speeds up.
- Or **follow the advice** (F). Par is the time that it takes to follow all of it.

The true rock is revealed when the tunnel is through and every section is settling, when a section
caves in, or when you stop early under "New drive". There are 9,999 numbered mountains, and the
drive is saved in the browser. The rock mechanics are a toy: the numbers are made up for play.

## Treating the ground

| Order | Takes | Treats each probed meter that's | And then that meter |
|-|-|-|-|
| Drain | 4 h | wet, among the next 12 m | loses the 6 points of load that water adds |
| Grout | 8 h | dry or drained, among the next 8 m | has 10 less load, and a longest round that's 2 m longer, up to 6 m |

- A treatment lasts, and no meter gets the same one twice. One with nothing to treat can't be
  ordered. It can be ordered during a hold, and isn't recorded if a cave-in interrupts it.
- A round's walls go by its meter of highest load after treatment. In a tie, the weaker rock counts,
  and then the nearer meter.
- Grout doesn't stop a squeeze, and schist that was found wet never squeezes. Once a reinforced
  section has shown that its band squeezes, the planner and the advice add 8 to that band's load.
- A section shows that by accelerating over three readings, all taken since it has had the strength
  for its load, whatever class it was dug with.
- The advice recommends a treatment only when it saves more hours of digging than it takes, on
  ground that's already probed. A drain may count the grouting that it allows.

## The recommended round

- It's the round that the advice would choose for the probed ground as it stands, with finished
  treatments and a known squeeze. It's still shown when the advice is a treatment, or a reading
  that's only coming due.
- **There's none during a hold,** since advancing is never recommended while a section is
  accelerating or its reading is overdue. Nor is there one if the probe doesn't reach far enough.
- **There's none while the advice is about a wall in doubt:** one that may be squeezing, is being
  watched until it has a trend, isn't settling, or is being reinforced. The line names that section.
  That isn't a hold, so Advance needs no confirmation.
- With no round, the line gives the reason, and also says if the probe is short. Nothing is marked,
  and U does nothing.
- A star marks its length and its class. "Use it" sets the planner to them, and is disabled when the
  planner has them already. The planner never switches by itself.
- Once the tunnel is through, there's no line.

## The rules

The proofs cover what the program works out. For every rule below, these are only tested: what the
page draws, which order a button gives, that the page never crashes, and that saving and replaying
your orders gives the drive that you played.

**Rock that hasn't been probed or dug is always drawn as inferred.** Inferred rock is hatched, as is
all the rock above and below the tunnel's walls and the probe's core.

- Proved: a meter of the tunnel's line is marked as inferred exactly when no section or probe hole
  covers it. Every other meter has the ground in the logbook, which is the true ground. Only a
  finished probe records a hole, and that's the next 20 m, or as far as the portal.
- Only tested: drawing those marks, and choosing the mark for the picture of the face. Screenshots
  are checked for stripes that can be seen on inferred rock, and for none on known rock. They cover
  the cross-section, the face and the legend in light and dark, and in light only, the section at
  two narrow widths and the ending. These tests need `--scripts`.

**Advancing is never recommended while any section's movement is accelerating or its reading is
overdue.** This goes by the readings.

- Proved: the face is on hold exactly when a marker's last three readings show acceleration, or a
  reading is overdue. Neither the advice nor the planner recommends a round during a hold. All of a
  recommended round has been probed, and its class carries that ground's load, counting finished
  treatments but no squeeze. Until the tunnel is fit to hand over, there's always advice that the
  crew can carry out.
- Only tested: working out a load, and confirming and recording an advance against a hold.

**Nor is a round recommended while the advice is about a wall in doubt.**

- Proved: the planner has a round only when the advice's reason is that all is clear, that the
  ground needs probing or is worth treating, or that a reading is coming due.
- Only tested: finding the walls to doubt, so that none is really speeding up, unseen, when the
  advice or the planner recommends a round.

**When the advice is to advance, the planner recommends that same round.**

- Proved: that rule. Unless the advice is about a hold or a wall in doubt, the planner also has a
  round to recommend whenever the next 6 m, or all that's left to dig, has been probed.
- Only tested: which round it is when the advice has another job first. So are the line, the stars,
  and that "Use it" gives no order, takes no time and changes nothing that's saved. Screenshots
  check the stars in light and dark, chosen or not. Tests in Chromium check that Advance is on the
  first screen at 1280×800, and that the line fits at 390 px. With high contrast emulated, in dark
  and light, a script checks that the buttons can be read and that the chosen class stands out.

**A section is said to show a squeeze only if its rock squeezes.**

- Proved: in an hour when a wall has the strength for its load, only a squeeze can speed it up.
- Only tested: telling that from the readings, and adding the squeeze to the band's load.

**Only a reading clears an alarm.**

- Proved: a marker starts at zero. A finished reading adds every wall's true closure at that hour to
  its own marker. No other order changes a marker, or ends its acceleration or its being overdue.
- Only tested: how the walls move between readings.

**Each dug meter has exactly one recorded initial support class, with later reinforcement listed
separately.**

- Proved: every logbook has exactly one section for each dug meter and none for any other. Any round
  that fits is recorded with the length and class that were ordered, unless there's a cave-in. A
  remedy goes in its own list as it was ordered, and no other order touches that list. Nothing later
  changes or drops a section or a reinforcement. Each has one row in its own table, with the right
  section and meters, and its class or its remedy.
- Only tested: what the tables draw from those rows, up to 120 of them.

**Only probed, undug meters are ever treated, and neither a treatment nor the offer of one says
anything about rock that's only inferred.**

- Proved: the meters on offer are exactly the probed, undug ones that the treatment reaches and
  suits. They're worked out from the logbook, which has no inferred rock. A treatment adds no hole
  and changes none of the logbook's ground. No meter gets the same one twice, and none changes a
  meter that's dug or raises a load.
- Only tested: the words of the offer, and the marks in the cross-section. Screenshots check that
  the marks can be seen in light and dark, dug or not.

**A treatment is listed on its own, and never counts as initial support or as a reinforcement.**

- Proved: unless there's been a cave-in, the crew takes a treatment exactly when there's something
  for it to treat. A finished one is listed with the meters that were on offer and the hour that it
  ended, and no other order touches that list. It leaves the sections and the reinforcements as they
  were, and nothing later changes or drops it. Each has one table row, with its kind and hour.
- Only tested: writing its meters as stretches, and what the table, the diary and the tally show.

**A treatment is recommended only when it saves more hours of digging than it takes.**

- Proved: the saving that the advice states is more than the treatment's hours, plus those of any
  grouting that it counts. No treatment is recommended during a hold. A round's worst meter is the
  one with the highest load.
- Only tested: that the stated saving is right, so that the advice's own rounds save at least that
  much. It leaves out a squeeze that isn't known yet. The treated loads, and the walls that go by
  them, are compared with a slow model.

**A tunnel is handed over when it's through and every section is settling.**

- Proved: it's handed over exactly when it's through, nothing has caved in, no reading is overdue,
  and every section is "Settling" or "Settled". A section has one of those trends exactly when it has
  at least three readings, isn't accelerating, and has a fitted curve that levels off below 150 mm.
  The rows for the markers' table have each section's own trend and deadline.
- Only tested: fitting the curve and finding where it levels off, telling "Settling" from "Settled",
  and that the walls really do hold after a handover. So is working out whether a wall will stop,
  and that one which will isn't said to be caving in, or given another remedy.

**The true rock appears only when no more orders can be given.**

- Proved: the true rock is revealed exactly when the drive accepts no more orders. A drive ends only
  at a handover, at a cave-in or when you stop. There's a cave-in exactly when a wall has closed by
  150 mm. Once a saved drive's rock is revealed, no tab can add an order to it. An order, a stop or
  a new drive is refused if what's saved isn't the drive that the tab shows.
- Checked by the compiler: the mountain is private to the drive's history, and package.stet stops a
  view from generating one or replaying a drive.
- Only tested: that the page saves only through those checks.

Also only tested: the guess at the rock ahead, the mountains, times and par, loading a drive that
was saved before there were treatments, the reasons that the advice gives, and that following it
gets through with no cave-in and no late reading. It avoids a cave-in even after one rash round,
though not always after several. If one section has been read all along but left to run away, the
advice saves it whenever a new lining would. "All along" means that no reading was overdue, however
few there have been.

Checked at run time: a save that can't be read, or whose mountain number or round length is out of
range, gives a fresh drive and a warning. A saved order that couldn't be carried out is skipped.

## Where the brief was open

- **"Accelerating" goes by the readings,** since the console can't see into the mountain. A section
  is accelerating if it moved faster between its last two readings than between the two before, by
  any amount. Reinforcing doesn't clear an alarm, and only a reading does. Readings have no noise.
- **The advice also waits for a wall that may be speeding up unseen.** Squeezing schist looks
  "Settling" until the squeeze outgrows its support. From that hour, the advice asks for three
  readings before it advances, which settle it for the whole band. That's not a hold, so you can dig
  on without confirming. A wall can still turn while a recommended round is being dug.
- **The advice reinforces one section at a time,** starting with the one that has closed the most.
  It takes the lightest remedy that would stop that wall, and assumes that dry schist squeezes. If
  several are running away, it can lose one that quicker remedies for the others would have saved.
- **The advice skips a reading that a wall can't wait for.** It works out where each wall would stop
  from its rock and its support, which needs no trend. If the strongest remedy that's left would
  come too late after a reading, it orders that remedy at once, unless that wall's reading is
  overdue.
- **A reinforced wall's curve starts at its latest remedy,** once it has three readings from that
  hour on. Until then the curve takes in earlier readings, and may level off too high. If the rock
  and the support say that the wall will stop, no curve that points to a cave-in is shown or acted
  on. The wall is "Not settling" until a reading sharpens it. An alarm keeps its curve.
- **Where the logbook can't settle it, the page errs toward safety.** Dry schist is taken to squeeze
  until a reading shows that its wall has closed less than it would have then. So a wall there that
  hasn't been read since its remedy may be said to be caving in, or get remedies that it turns out
  not to need. Those take hours from any other section that's running away.
- **A reading is overdue** after more than 24 hours, even on a section that has settled.
- **You may advance against a hold,** once you've confirmed it. The diary records that, and your
  time doesn't count.
- **The final reveal is the one exception to the first rule.** It's labeled as the true rock, it's
  only there when no more orders can be given, and "What you knew" still shows the hatched section.
- **A reinforcement is listed from the hour that it's begun,** even if a cave-in interrupts it. An
  interrupted round, probe, reading or treatment isn't recorded.
- **A treatment's saving is a cautious figure.** It compares the advice's rounds through the treated
  ground with the quickest rounds that would hold the untreated ground without loosening it, both as
  far as the probe went. The advice puts a treatment off while the next round would be the same
  without it, and a drain counts grouting only if that would be advised next.
- **A section's "worst ground" is the meter that its walls go by,** named as it was found. So a
  round through grouted fault and untreated schist can be listed as schist.
- **A known squeeze counts as far as its band is drawn,** so the planner adds it to inferred meters
  of that band too. The advice only ever plans on probed ones.
- **Tabs share one drive.** A tab that has missed another's save, as a frozen one can, drops its
  next order, stop or new drive. It says so, and shows the drive as it now is.
- **The drive is in the browser's local storage,** so a browser that's killed can lose its last
  minute of orders.

## The code, in site/src

| Files | What they have |
|-|-|
| ground, treatment, condition, support, wall, marker, logbook, records | What the geologist knows and records |
| creep, prognosis, squeeze, outlook, planning, treating, reinforcing, advice, par | What's worked out from that, and the time to beat |
| mountain, drive | The hidden truth, and the orders that are carried out against it |
| history, session | The saved orders, their replay, and the page's state |
| scene, chart, wording, explanation | Geometry and words for the views |
| app, \*_view and the rest | The views, with their style sheets beside them |

It uses Stet's look, data tables, tabs, dialogs, toasts, shortcuts, icons and zoomable. It leaves
out tooltips, since each control shows its cost and the field guide has the rest. Stet has no chart
part here, so the chart is drawn by hand.
