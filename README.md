# Up the Greased Pole

This is a game of *panjat pinang*, the Indonesian festival contest, for one player in a web browser.
Six friends stand on one another's shoulders to reach the prizes on a greased pole, and you tell
each of them what to do as grips slip and legs tire. The round ends with a photo of the team and
whatever it brought down.

It's written in Stet, whose pages are experimental. It has only been tried in Chromium.

## Win a first prize

You need Stet, and Node 22.15 or later. Run this command in the project's folder:

    stet run --watch

Then open http://127.0.0.1:8080, and make these presses. Wait for what the page shows before you
make the next one. The tips will suggest some wiping on the way, but these low prizes don't need it.

| Press | What the page then shows |
|-|-|
| **Start climbing** | The round begins on Back Lane, with 3:00 on the clock. |
| **Climb** on Bambang's card | He goes to the foot of the pole, and his card says "86 kg, bracing". |
| **Climb** on Butet's card | She climbs onto his shoulders, and her card says "76 kg, bracing". |
| **Climb** on Dewi's card | She climbs to the top, and her card says "52 kg, bracing". |
| **Grab** on Dewi's card | The sandals come down after a second, and the scoreboard says "Rp 40,000" and "1 of 6 prizes". A second later the tin of kerupuk makes that "Rp 65,000" and "2 of 6 prizes". |
| **Call it a day**, which is the camera, and then **Take the photo** | The team poses, with one star and the words "Something to take home". |

## How to play

Pick one of the three poles, and give orders from the friends' cards. You can also pick a friend
with the keys 1 to 6, and press an order's first letter. P pauses the game, and you can still give
orders while it's paused.

| Order | What the friend does |
|-|-|
| Climb | They go up to the top of the tower. From the top, they shin on up the pole alone. |
| Brace | They lock their knees and hug the pole, which then takes some of the weight. This tires the arms. |
| Wipe | They rub the pole's grease onto their shirt. On the ground, they rub their shirt and hands clean. |
| Rest | They recover, with a looser grip. Someone who's hanging slides back to the shoulders. |
| Grab | They untie a prize that's in reach. |
| Swap | A tired friend in the tower changes places with a helper from the ground. |
| Down | They slide to the ground. Anyone above has to hang on alone. |
| Anchor | They shore up the base from the ground. |

Stack the heaviest first, and wipe before the weight comes on. A *striped* button is likely to make
someone slip. When someone does slip, those above are left hanging by their own grip, but a fall
cleans the pole a little, so the next attempt is easier. On the first pole, tips light up a good
next move.

## The rules

The rules work in whole kilograms, centimeters and milligrams, and there's no chance in them. A
*tick* is a twentieth of a second. The *stack* is those who stand on one another's shoulders, and
its lowest friend is the *base*. Someone who's partway up them is on the tower's *back*, and someone
who holds the pole above them is *hanging*.

A rule under **Proved** holds for any orders at any time, within the bounds that [Where the proofs
stop](#where-the-proofs-stop) gives. A rule under **Only tested** has been tried on examples or in
random rounds, and so has what the table above says of each order.

### Weight

**Proved**

- The load on someone in the stack is the weight of everyone who stands above them or is climbing
  over them, less what friction carries for each of those. Only a base who has anchors bears less.
  Someone who's hanging weighs on nobody.
- Friction helps only those who brace, and never carries more than their grip or their own weight.
- Each friend in the stack stands on the ground or on the shoulders underneath, and passes down
  their weight and their load, less their own friction. The one underneath, with any anchors, bears
  exactly that, unless someone is on the tower's back.

### Strength, grip and slips

**Proved**

- Someone starts to fall exactly when their load is more than their strength, or the grip that they
  need is more than they have. That goes for anchors too. Each fall is counted once, goes all the
  way down, and costs some of whatever stamina is left.
- Full strength takes fresh legs, and an order to brace or anchor. Tired legs never bear more.
- Everyone who's holding on above the ground needs some grip. Someone who's hanging needs their
  whole weight, and tires their arms in every tick.
- Full grip takes fresh arms, and can't be had while wiping, grabbing or resting in the stack.
  Tiredness and grease never add to it. An even coat gives the same grip at any height, right to the
  top.
- On the ground or in the stack, Rest has a higher rate of recovery than any other order, for both
  legs and arms.

**Only tested**

- A load is counted on top of those rates, so legs under a heavy one tire even at rest.
- Grease on the hands costs up to a quarter of the grip.

### Orders and movement

**Proved**

- An order that's allowed is taken up, by that friend alone. Until time passes it moves nobody, no
  grease and no prize, and changes nobody's stamina.
- Pressing an order's button twice in the same tick does no more than pressing it once.
- Nobody is ever below the ground, or has their shoulders past the top of the pole. While no swap is
  under way, nobody rises more than 4 cm in a tick, or drops more than 15.
- Starting a round, finding a button's order, giving an order and a tick of the rules never crash,
  for as long as memory lasts. A tick always ends.

**Only tested**

- Each button gives the order that it names, and each place allows just the orders that make sense
  there.
- A button is striped if its order would make someone slip at once. A swap is also striped if, once
  the helper was in, their legs would give way, or those of anyone who shares the base's load with
  an anchor.

### Grease

**Proved**

- What's on the pole, the shirts, the hands and the ground always adds up to what the round began
  with, and none of those is negative. No part of the pole ever gets greasier, and no shirt or hands
  hold more than they can.
- The four figures that are worked out for the page add up too, and each is right to within a gram.
- A wipe on the pole always takes some grease off, if there's any at that friend's shoulders and
  their shirt has room. Each tick of a fall or a slide does so even in a soaked shirt.
- A friend only cleans the pole within their arm's length, to the nearest 20 cm band, and dirties
  nobody else.
- Each tick of a rest in the stack, the base's included, takes 120 mg off that friend's hands, or
  all that's left, and nothing seeps onto them meanwhile. Their own shirt gains as much of it as
  fits, and the rest drops to the ground. This changes nothing on the pole, or on anyone else.
- Nothing else that a friend does cleans their hands, except a wipe on the ground. So resting on the
  ground, on the tower's back or while hanging doesn't.

**Only tested**

- Grease seeps from a shirt onto its wearer's hands.
- A soaked shirt can wipe no more, and what it scrapes off in a slide drops to the ground.
- Five seconds' rest in the stack is enough for any hands, and they stay clean until the friend
  takes another order or leaves the stack.

### Prizes and records

**Proved**

- A prize is taken once, and never changes hands. Whoever takes it is holding on, isn't slipping,
  and has its edge within an arm's length, measured from the pole at their shoulders.
- They have also been grabbing for as long as it takes to untie. Time spent on another prize doesn't
  count, so they start afresh if the best prize in reach becomes another one.
- Such a grab does bring down the most valuable prize in reach, though if two finish in the same
  tick only one gets it.
- Once a round is over, its team, prizes and clock stay as they are.
- A round earns no star exactly when nothing is won, and three exactly when everything is.
- A pole's best winnings are never lost or lowered by entering another round. Greater winnings
  become the record, and so does clearing the pole in fewer whole seconds.

**Only tested**

- In between, half of the prizes by value earn two stars, and less than that earns one.
- Your best round on each pole is kept in the browser, and outlasts a reload. Of two tabs' rounds,
  the better is kept.

### Anchors

**Proved**

- Anyone on the ground may anchor, while the tower has a base and there's a free place. There are
  never more than two, counting any on their way, and none without a base.
- The loads on the base and the anchors add up to exactly what the base would have borne alone, and
  none is negative. An anchor's share is in proportion to what their legs can bear when fresh and
  braced, rounded down, and the base takes the rest. Nobody higher up is affected.
- An anchor is as strong as if they were bracing, and their legs and arms tire at the rates of a
  braced base. They need no grip, pass no weight to the pole, and neither wipe it nor rub any grease
  off themselves.
- An anchor stays, through a swap too, until they get another order, fall, or lose the base. When a
  tick ends with no base, they go back to resting.

**Only tested**

- An anchor takes the same run-up as for Climb, and bears nothing until they arrive. Anyone who's
  still on the way when the base is lost goes back to resting too.
- Anchors add no height.
- An anchor's fall is like any other, and the load is then divided afresh.
- Climb, Wipe, Rest or Swap on an anchor's own card takes them out at once, and is striped if
  someone would slip for it.

### Who's too heavy, and whom Swap sends

A friend is *too heavy* if their whole weight on the tower's back, as things stand, would put
someone who'd bear it over 95% of their strength or past their grip. Anchors share it as usual, and
a helper climbs over only those below the tired friend. A helper is *safe* if they aren't too heavy
and their swap wouldn't be striped.

**Proved**

- As things stand, a friend from the ground who isn't too heavy makes none of the others slip, at
  any height on the way up.
- A tired friend's Swap finds a helper whenever someone is free and nobody is on the way. It never
  picks an anchor, or someone on the way to be one.
- It picks a safe helper whenever one is free.

**Only tested**

- A friend is *free* if they're resting or wiping on the ground.
- If no free friend is safe, Swap chooses among them all, and avoids one with whom the base or an
  anchor would slip.
- It next prefers one who could bear the load with a fifth of their strength to spare. For a base
  with anchors, each of those who'd share the load has to have that much to spare.
- Last, it prefers the nearest in weight.
- Swap's helper and its stripes go by the shares as they'd be afterward, when any anchor who's on
  the way will have arrived.

### Tips

**Proved**

- No tip tells a friend who's too heavy to climb the tower or to swap.

**Only tested**

- What a tip says is true when it's shown, with one exception under [Limits](#limits). Any order
  that it names has a button, and if it has no move to offer, it lights none. The tests check each
  tip in rounds that mix tips with random presses.
- Climb is lit for the heaviest friend who isn't too heavy. If everyone is, the tip says so.
- Someone who's hanging is called back if they're losing their hold, or have stopped climbing and
  have nothing to grab. They come back to the shoulders, or to the ground if there's no tower or
  they're too heavy for it. Nobody is told to climb while someone hangs.
- Grab is lit for someone who's hanging only if they can hold on until the knot is undone, and it
  isn't called off while that's so. Each prize's knot is judged by itself.
- The top friend is sent on alone only if there's a prize above them, and the tower is full or
  nobody is free to join it. They first rest until their arms are fresh, unless Rest is striped.
- When the base's load reaches 80% of their strength, Anchor comes before any other tip, for a
  friend on the ground who is fit and has no room on the tower. A friend is *fit*, for this as for a
  swap, if they have clean hands, and legs and arms at 90%.
- The tips rest an anchor who is close to slipping or is next to join the tower, but only if that
  leaves the others under 80%. They never call one away if someone would slip for it.
- Following the tips is enough to clear the first pole, and it can clear the other two.

## Limits

- **A fall weighs on nobody.** Someone who falls or slides passes the others without touching them,
  and two who hang pass through each other.
- **An order with no stripes can still end in a fall.** Sending Bambang up a tower of Dewi and Agus
  isn't striped, and brings all three down. Nor is sending an anchor who's too tired for their
  share.
- **A tower can still tire and fall during a climb,** even one that a tip suggested. Who's too heavy
  goes by how things stand when the friend sets off.
- **A tip to grab, wipe or rest in the stack looks only as far ahead as the stripes do.** It takes
  away the pole's help, so someone who's near their limit can slip a few seconds later.
- **Clearing the taller poles by the tips depends on your timing.** Even a quick player can miss a
  prize there.
- **The tips don't rebuild a tower for which everyone waiting is too heavy.** They leave that to the
  player.
- **The tips can miss a prize that's left below the top of the tower.** They don't take the tower
  down to get it.
- **The tips don't use anchors for a tower that has room for all six,** as on the Independence Cup.
- **One tip can be untrue for a tick.** If a swap moves a grabber out of reach of every prize just
  as they're left hanging, it says that they can't hang on much longer, however good their grip is.
- **Swap doesn't go by who's freshest.** It can send someone with tired arms or greasy hands while
  fresher friends stand by.
- **A swap takes no time** once the helper is there. It moves those above by up to 26 cm at once.
- **Someone on the tower's back can lean across a friend** to a prize on the far side, since their
  reach is measured from the pole too.
- **A round doesn't outlast a reload.** Its winnings are lost unless it had ended.
- **Two tabs can lose a record** if both finish within a few milliseconds, since a browser has no
  lock on its storage.

## How it's checked

    stet prove    # proves the claims
    stet test     # runs the tests, of which the page's need Chromium

### Where the proofs stop

- **Nothing is proved about the page.** That goes for what's shown or saved, for which orders are
  striped, and for whether the right score is entered as a record.
- **The amounts are only tested,** except where a proved rule gives the figure. The proofs say what
  follows from someone's strength, grip and the grip that they need, and which way those change.
  Tests check how much each order, load, coat of grease and fall gives or takes, how fast people
  move, and how much grease comes off the pole, is rubbed off on the ground or seeps onto hands.
- **The proofs take who's too heavy from the same code as the game does.** That the line is at 95%,
  and that nobody lighter is held back, is only tested, against the rule in plain sums.
- **They take where people are from the same code too,** with the sizes of the friends and prizes.
  Tests check those on examples.
- **Not all of the steps are proved to fit together.** The rules on wiping are proved of one
  friend's turn, and the rates of rest and tiring are proved of their table. A whole tick is proved
  to take grease off the pole for a wipe or a slide, to clean the hands of those who rest in the
  stack, and to tire those who hang. That it otherwise wipes, tires and rests each friend as it
  should is only tested.
- **Some of the bookkeeping is only tested.** The tests check that the time spent untying a prize is
  counted correctly, that Swap sends the helper who was found, and how the swap then goes.
- **A proof says nothing about a call that crashes.** That isn't ruled out for the tips, the
  stripes, the grease figures, the records, the wording or the drawing, whose sums and indexes are
  checked as they run.

### What else the tests cover

- They read back the figures on the cards, the ledger and the results, and sample the canvas for the
  wiped pole, a climber, the anchors, a prize, the bars and the photo. One of them plays the example
  at the top of this page.
- They check that a new round shows nothing of the last, and that only the finished photo can be
  saved.
- They compare twelve whole rounds of random presses with a record, stripes included, to catch a
  change that nobody meant. Those rounds leave out anchors, the tips and Swap's choice of helper.
  The top of recorded_rounds.tests says when to record them afresh.

No test listens to the sound.

## The code

The game itself is in site/src/rules, which has no vars or views. Start at round.stet.

| In site/src/rules | What it holds |
|-|-|
| round.stet | A round, the orders that it allows, its tick, and the untying of prizes |
| team.stet | The forces: loads, friction, grip, strength and slips |
| work.stet, rubbing.stet, motion.stet | The steps of a tick, in which friends tire, rub grease about and move |
| way_up.stet | Whether the tower could bear a friend on the way up, which is who's too heavy |
| after_swap.stet | How the tower would stand once a helper was in |
| commands.stet | The buttons, and whom Swap sends |
| coach.stet | The tips, and the round that's played behind the menu |
| tower.stet, climber.stet, grease.stet, prizes.stet | Where everyone is, their orders and stamina, where the grease is, and who has each prize |
| friends.stet, poles.stet | The tables of the six friends and the three poles |
| events.stet, records.stet | What happened in a tick, and the best round on each pole |
| headroom.stet | The proof that nobody gets past the top of the pole |

| In site/src | What it holds |
|-|-|
| app.stet, views/ | The page, with its cards, menu, results and help |
| game.stet | The page's state, and its clock |
| art/ | Everything that's drawn on the canvas, starting from stage.stet |
| keys.stet, sound.stet, wording.stet | The keyboard, the sound, and the words for the round's facts |

A module's tests are beside it, in a .tests file of the same name. The steps that tests share are in
rules/helpers.tests for the rules, and in helpers.tests for the page. Spec functions, the figures in
claims and the tests' plain models repeat the rules on purpose, so keep them apart from the code
that they check.

The page uses Stet's look, icons, dialog, toasts, tooltips and shortcuts. It leaves out the
shortcuts' `Sheet`, since the help gives each key beside a sentence on its order.
