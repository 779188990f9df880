# Ahead of the Tunnel Face

A tunneling console that runs in the browser, with no server. You're the site geologist on a 120 m
Alpine tunnel, with a forecast that misplaces the bands of rock, misses a fault and shows no water.
It's written in Stet, whose pages are experimental, and has only been tried in Chromium.

    stet run --watch    # serves it at http://127.0.0.1:8080, with Node 22.15 or later
    stet test           # the page tests need Chromium
    stet prove

- **Drill a probe** (P) to see the next 20 m. The cross-section slides the forecast to fit it.
- **Advance** (A) by 1 to 6 m, with one of four support classes. Heavier support takes longer.
- **Read the markers** (R). The page fits a creep curve to each section, to see if it's settling.
  Click a section for its chart, and **reinforce** it there if it speeds up.
- Or **follow the advice** (F). Par is the time that it takes to follow all of it.

The true rock is revealed when the tunnel is through and every section is settling, when a section
caves in, or when you stop early under "New drive". There are 9,999 numbered mountains, and the
drive is saved in the browser. The rock mechanics are a toy: the numbers are made up for play.

## The rules

**Rock that hasn't been probed or dug is always drawn as inferred.** It's proved that a meter of the
tunnel's line is marked as inferred exactly when no section or probe hole covers it, that every
other meter has the ground in the logbook, and that the logbook's ground is the true ground.
Drawing those marks is only tested. Inferred rock is hatched, as is all the rock above and below
the tunnel's walls and the probe's core.

**Advancing is never recommended while any section's movement is accelerating or its reading is
overdue.** That's proved of the advice, for any readings, and so is that a tunnel isn't handed over
in that state. It's also proved that a recommended round has all been probed, that its class
carries the load of the ground that the probe found, and that an unfinished tunnel always has
advice that the crew can carry out. Taking the readings and showing the advice are only tested.

**Each dug meter has exactly one recorded initial support class, with later reinforcement listed
separately.** It's proved that every logbook has exactly one section for each dug meter and none
for any other, that nothing later changes a section's record, that a reinforcement goes in its own
list, and that the rows for the initial support table match the sections. That the class is the
one you chose, and what the tables draw, are only tested.

Also only tested: the creep model and its fit, the guess at the rock ahead, the mountains, times
and par, saving, and that following the advice gets through without a cave-in, even after one rash
round.

## Where the brief was open

- **"Accelerating" goes by the readings,** since the console can't see into the mountain. A section
  is accelerating if it moved faster between its last two readings than between the two before, by
  any amount. So a wall can speed up unseen between readings, and the advice may be to advance
  meanwhile. That's why it asks for extra readings in weak or lightly supported rock. Reinforcing
  doesn't clear an alarm, and only a reading does. Readings have no noise.
- **A reading is overdue** after more than 24 hours, even on a section that has settled.
- **You may advance against a hold,** once you've confirmed it. The diary records that, and your
  time doesn't count.
- **The final reveal is the one exception to the first rule.** It's labeled as the true rock, it's
  only there when no more orders can be given, and "What you knew" still shows the hatched section.

## The code, in site/src

| Files | What they have |
|-|-|
| ground, support, marker, logbook, records | What the geologist knows and records |
| creep, outlook, planning, advice, par | What's worked out from that, and the time to beat |
| mountain, wall, drive | The hidden truth, and the orders that are carried out against it |
| history, session | The saved orders, their replay, and the page's state |
| scene, chart, wording, explanation | Geometry and words for the views |
| app, \*_view and the rest | The views, with their style sheets beside them |

It uses Stet's look, data tables, tabs, dialogs, shortcuts, icons and zoomable. It leaves out
toasts, since every order has news and that stays in the advice panel, and tooltips, since each
control shows its cost and the field guide has the rest. Stet has no chart part here, so the chart
is drawn by hand.
