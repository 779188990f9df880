# Ahead of the Tunnel Face

This is a tunneling game that runs in the browser, with no server. You're the site geologist on a
120 m Alpine tunnel, and your forecast misplaces the bands of rock, misses a fault and shows no
water. You try to get through quickly without a cave-in, by probing the rock ahead and watching the
walls behind. The rock mechanics are a toy, with numbers that are made up for play.

## Starting it

Run `stet run --watch`, which needs Node 22.15 or later, and open http://127.0.0.1:8080. The page is
written in Stet, whose pages are experimental, and has only been tried in Chromium.

`stet prove` checks the proofs, and `stet test --scripts` runs the tests. They need Chromium, and
Python 3.9 or later. Without `--scripts`, the tests that read screenshots are left out.

## Playing a drive

A *drive* is one attempt on one of 9,999 numbered mountains. The *face* is the end of the tunnel,
where you dig. You give the crew one order at a time, and each takes some hours.

- **Drill a probe** (P) to see the next 20 m. The cross-section slides the forecast to fit it.
- **Advance** (A) to dig a *round*, which is 1 to 6 m long and has one of four *classes* of support.
  The class needs enough *strength* for the ground's *load*, but a heavier one takes longer. You
  choose both in the *planner*, where **Use it** (U) takes the round that it recommends.
- **Drain** (D) or **grout** (G) the probed ground. These *treatments* lower its load.
- **Read the markers** (R). Each round leaves a *section* (S1, S2 and so on) with a *marker*, which
  measures how far its walls have closed. After three readings, a fitted curve gives its *trend*.
- **Reinforce** a section that speeds up. Click it for its chart, and choose a *remedy* there.
- Or **follow the advice** (F). *Par* is the time that it takes to follow all of it.

The face is on *hold* while a section is accelerating or its reading is overdue, which means that
you shouldn't dig. Some dry schist *squeezes*: it slowly presses harder than any probe can show. The
"Field guide" on the page has the loads and strengths.

### An example

The page first opens on mountain 1, and "New drive" gets you back there.

1. Press P. The probe finds gneiss for 19 m, and the planner recommends 4 m with class II.
2. Make a mistake on purpose: choose class I, and press A. The advice says "S1 has less support than
   its rock calls for."
3. Press R twice. You've used 15 h, and the page says "Hold the face" and "Accelerating: S1."
4. Press F twice, which gives S1 long bolts and reads it again. It's now "Settling", and the advice
   says "Clear to advance".
5. Press U and then A to dig the recommended round. The face is at 8 m after 29 h, and par for the
   whole tunnel is 423 h.

## The rules, and what's proved

The first three rules come from the brief, SPEC.md. The proofs cover what the program works out.
What the page draws, which order a button gives, and that the page never crashes are only tested.
So are the mountains, the loads, how the walls move, the times and par.

### 1. Rock that hasn't been probed or dug is always drawn as inferred

Inferred rock is hatched, as is all the rock above and below the tunnel's walls and the probe's
core. The one exception is the true rock at the end. It's labeled as that, and "What you knew" still
shows the hatched section.

- **Proved:** A meter of the tunnel's line is marked as inferred exactly when no section or probe
  hole covers it, and every other meter has its true ground. Only a finished probe records a hole,
  which is the next 20 m, or as far as the tunnel's end.
- **Only tested:** Tests cover the guess at the rock ahead. Screenshots check the hatching in the
  cross-section, the picture of the face and the legend, in light and dark. They check two narrow
  widths and the ending in light only.

### 2. Advancing is never recommended while a section is accelerating or its reading is overdue

This goes by the readings, which have no noise. A section is accelerating if it moved faster between
its last two readings than between the two before, by any amount. A reading is overdue after more
than 24 hours, even on a section that has settled.

- **Proved:** The face is on hold exactly when there's such an alarm, and then neither a round nor a
  treatment is recommended. A marker starts at zero, and a finished reading adds its wall's true
  closure. No other order, not even a remedy, changes a marker or clears an alarm.
- **Only tested:** You may advance against a hold once you've confirmed it, but the diary records
  that, and your time doesn't count.

### 3. Each dug meter has exactly one initial support class, with reinforcement listed separately

A reinforcement is listed from the hour that it's begun, even if a cave-in interrupts it. Any other
order that's interrupted isn't recorded.

- **Proved:** Each dug meter is in exactly one section, and no other meter is in any. Short of a
  cave-in, any round that fits is recorded as it was ordered. So is a remedy, in a list that no
  other order touches. Nothing later changes or drops either. Each has one row in its own table,
  with the right section and meters, and its class or its remedy.
- **Only tested:** Tests read back what the tables draw, for up to 120 rows.

### 4. The planner recommends the round that the advice would choose

That's the round for the probed ground as it stands, with finished treatments and a known squeeze,
even if the advice is first to treat it or to take a reading that's coming due. A star marks its
length and its class. "Use it" sets the planner to them, and is disabled if they're already chosen.
It takes no time and saves nothing. The planner never switches by itself.

Besides a hold, two things leave you with no round: a probe that doesn't reach far enough, and
advice about a *wall in doubt*. That's one that may be squeezing, is being watched until it has a
trend, isn't settling, or needs reinforcing. A doubt isn't a hold, so Advance needs no confirmation.
With no round, nothing is starred and U does nothing. The planner's line gives the reason, names any
section in doubt, and says if the probe is short. Once the tunnel is through, there's no line.

- **Proved:** When the advice is to advance, the planner has that same round. All of a recommended
  round has been probed, and its class carries the load, counting treatments but no squeeze. There's
  never one beside advice about a wall in doubt. With no hold or doubt, there's always one if the
  next 6 m, or all that's left to dig, has been probed.
- **Only tested:** Tests cover which round it is when the advice has another job first, and finding
  the walls to doubt, so that none is speeding up unseen when a round is recommended.

### 5. Only probed, undug ground is treated, and a treatment is listed on its own

| Order | Takes | Treats each probed meter that's | And then that meter |
|-|-|-|-|
| Drain | 4 h | wet, among the next 12 m | loses the 6 points of load that water adds |
| Grout | 8 h | dry or drained, among the next 8 m | has 10 less load, and a longest round that's 2 m longer, up to 6 m |

A round's walls go by its meter of highest load after treatment. In a tie the weaker rock counts,
and then the nearer meter. The page names that "worst ground" as it was found, so a round through
grouted fault and untreated schist can be listed as schist.

- **Proved:** The meters on offer are exactly the undug ones that the table gives, and none gets the
  same treatment twice. Short of a cave-in, you can order one exactly when it has something to
  treat, even during a hold. It shows no new rock, raises no load, changes no dug meter, and never
  counts as support or reinforcement. A finished one lasts, and is listed with the offer's meters
  and the hour that it ended. No other order touches that list, and each entry has one table row
  with its kind and hour. The worst meter is chosen as above.
- **Only tested:** A slow model checks the treated loads, and the walls that go by them. Tests check
  that an offer's words say nothing about inferred rock.

### 6. A treatment is recommended only when it saves more hours of digging than it takes

The saving is a cautious figure. It compares the advice's rounds through the treated ground with the
quickest rounds that would hold the untreated ground without loosening it, both as far as the probe
went. It leaves out a squeeze that isn't known yet. A drain counts the grouting that it allows, if
that would be advised next. A treatment waits while the next round would be the same without it.

- **Proved:** The stated saving is more than the treatment takes, with any grouting that it counts.
- **Only tested:** The advice's own rounds really do save that much.

### 7. A section is said to show a squeeze only if its rock squeezes

Grout doesn't stop a squeeze, and schist that was found wet never squeezes. A squeezing wall looks
"Settling" until the squeeze outgrows its support. From the hour that this could happen, the advice
asks for three readings before it advances, which settle the question for the whole band. A wall can
still turn while a recommended round is being dug.

A reinforced section shows a squeeze if it has accelerated over three readings, all taken since it
had the strength for its load, whatever class it was dug with. The squeeze is then *known*, and adds
8 to the load as far as its band is drawn. So the planner adds it to inferred meters too, though the
advice only plans on probed ones.

- **Proved:** In an hour when a wall has the strength for its load, only a squeeze can speed it up.
- **Only tested:** Tests cover telling that from the readings, and adding it to the band's load.

### 8. The advice tends the walls before it digs

It reinforces one section at a time, starting with the accelerating one that has closed the most,
and takes the lightest remedy that would stop that wall. It also works out where each wall would
stop from its rock and its support, which needs no trend. If the strongest remedy that's left would
come too late after a reading, it orders that remedy at once, unless that wall's reading is overdue.

A reinforced wall's curve starts at its latest remedy, once it has three readings from that hour on.
Until then it takes in earlier readings, and may level off too high. So if the rock and the support
say that a wall will stop, no curve that points to a cave-in is shown or acted on, and the wall is
"Not settling" until a reading sharpens it. An accelerating wall keeps its curve.

The advice has two limits. If several sections are running away, it can lose one that quicker
remedies for the others would have saved. And it chooses remedies as if all dry schist squeezes, and
expects a squeeze until a reading shows that the wall has closed too little for one. So a wall there
that hasn't been read since its remedy may wrongly be said to be caving in, or get needless remedies
that take hours from other sections.

- **Proved:** Until the drive ends, there's always advice that the crew can carry out.
- **Only tested:** Following the advice gets through with no cave-in and no late reading. It avoids
  a cave-in after one rash round, though not always after several. It saves a lone runaway section
  whenever a new lining would, if no reading was overdue, however few there have been. Tests also
  cover the reasons that it gives, and working out whether a wall will stop.

### 9. The true rock appears only when no more orders can be given

- **Proved:** It's revealed exactly when the drive ends, which is at a cave-in, at a *handover*, or
  when you stop early under "New drive". There's a cave-in exactly when a wall has closed by 150 mm.
  The tunnel is handed over exactly when it's through, nothing has caved in, no reading is overdue,
  and every section is "Settling" or "Settled". Those trends mean that it has at least three
  readings, isn't accelerating, and has a curve that levels off below 150 mm. Each row for the
  markers' table has its section's own trend and deadline.
- **Checked by the compiler:** The mountain is private to the drive's history, and package.stet
  stops a view from generating one or replaying a drive.
- **Only tested:** Tests cover fitting the curve, finding where it levels off, telling "Settling"
  from "Settled", and that the walls really do hold after a handover.

### 10. The drive is saved in the browser, and its tabs share it

It's in local storage, so a browser that's killed can lose its last minute of orders.

- **Proved:** An order, a stop or a new drive is refused if the tab has missed another's save, as a
  frozen one can. Once a saved drive's rock is revealed, no tab can add an order to it.
- **Checked at run time:** A save that can't be read, or whose mountain number or round length is
  out of range, gives a fresh drive and a warning. An impossible saved order is skipped.
- **Only tested:** The page saves only through those checks. A tab that's refused says so, and shows
  the drive as it now is. A save replays to the drive that you played, even from an older version.

### 11. The page can be read on a laptop, on a phone and in high contrast

- **Only tested:** Advance is on the first screen at 1280×800, and the planner's line fits at
  390 px. In light and dark, the stars and the treatments' marks can be seen, and with high contrast
  emulated, the buttons can be read and the chosen class stands out.

## The code, in site/src

| Files | What they have |
|-|-|
| ground, treatment, condition, support, wall | The rock, what holds it, and how a wall moves |
| marker, logbook, records | What the geologist has seen and done |
| creep, prognosis | The forecasts of a wall, which the top of creep.stet tells apart |
| outlook, squeeze | The likely rock ahead, and suspecting and showing a squeeze |
| planning, treating, reinforcing | Choosing a round, a treatment and a remedy |
| advice, par | The advice's order of priority, and the time to beat |
| mountain, drive | The hidden truth, and the orders that are carried out against it |
| history, session | The saved orders, their replay, and the page's state |
| scene, chart, wording, explanation | Geometry and words for the views |
| app, \*_view and the other .stet files | The views and their keys, with their style sheets beside them |
| advice_safety.tests, ground_model.tests | The advice against the real walls, and the slow model |
| planner_\*.tests | The planner's tests, by subject |
| helpers, page_helpers, real_walls, detours and neglect.tests | Shared helpers, and generated drives |

Every other .tests file is named for the module that it tests.

The page uses Stet's look, data tables, tabs, dialogs, toasts, shortcuts, icons and zoomable. It
leaves out tooltips, since each control shows its cost and the field guide has the rest. Stet has no
chart part here, so the chart is drawn by hand.
