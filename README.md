# Up the Greased Pole

A game of *panjat pinang*, drawn on a canvas. Six friends stand on one another's shoulders to reach
the prizes on a greased pole, and you tell each of them what to do. The round ends with a photo of
the team and whatever it brought down.

It's written in Stet, whose pages are experimental. It has only been tried in Chromium.

    stet run --watch    # serves it at http://127.0.0.1:8080, with Node 22.15 or later
    stet prove
    stet test           # the page's tests need Chromium

## How to play

Pick one of three poles, and give orders from the friends' cards. Or pick a friend with the keys
1 to 6, and press an order's first letter. P pauses, and you can still give orders. On the first
pole, tips light up a good next move.

| Order | What it does |
|-|-|
| Climb | Goes up to the top of the tower. From the top, shins on up the pole alone |
| Brace | Locks the knees and hugs the pole, which then takes some of the weight. It tires the arms |
| Wipe | Rubs the pole's grease onto a shirt. On the ground, rubs the shirt and hands clean |
| Rest | Recovers, with a looser grip, though legs under a heavy load tire even so. In the stack, wipes the hands on the shirt. Someone who's hanging slides back to the shoulders |
| Grab | Unties the most valuable prize in reach, and starts afresh if that becomes another one |
| Swap | Changes a tired friend in the tower for one from the ground |
| Down | Slides to the ground. Anyone above has to hang on alone |
| Anchor | From the ground, shores up the base and takes a share of their load |

Stack the heaviest first, and wipe before the weight comes on. When someone slips, those above are
left hanging by their own grip, and whoever slides down takes grease with them, so the next attempt
is easier. A soaked shirt can wipe no more, and what it scrapes off in a slide drops to the ground.

Grease seeps from a shirt onto the hands, where it costs up to a quarter of the grip. A friend who
rests in the stack, the base included, wipes 120 mg a tick back onto their own shirt, and nothing
seeps meanwhile. Hands come clean on a soaked shirt too, and what it can't take drops to the ground.
So five seconds' rest cleans any hands, and they stay clean until the friend takes another order or
leaves the stack. Resting on the ground, on the tower's back or while hanging cleans nothing.

Winning anything earns a star, half by value earns two, and everything earns three. Your best round
on each pole is kept in the browser.

### Whom Swap sends

A friend is *too heavy* if their whole weight on the tower's back, as things stand, would put someone
who'd bear it over 95% of their strength or past their grip. Anchors share it as usual, and a helper
climbs over only those below the tired friend.

A tired friend's Swap chooses among the free friends who aren't too heavy, and whose swap wouldn't be
striped. If there are none, it chooses among all who are free. It prefers one who could bear the load
with a fifth of their strength to spare, and then the nearest in weight.

### Tips

- **What a tip says is true when it's shown.** If it has no move to offer, it lights no button.
- **No tip sends up a friend who's too heavy,** to climb or to swap. Climb is lit for the heaviest
  who isn't. If everyone is, the tip says so.
- **Someone who's hanging** is called back if they're losing their hold, or have stopped climbing and
  have nothing to grab. They come back to the shoulders, or to the ground if there's no tower or
  they're too heavy for it. Nobody is told to climb while someone hangs.
- **Grab is lit for someone who's hanging** only if they can hold on until the knot is undone, and
  isn't called off while that's so. Each prize's knot is judged by itself.
- **The top friend is sent on alone** only if there's a prize above them, and the tower is full or
  nobody is free to join it. They first rest until their arms are fresh, unless Rest is striped.

### Anchors

- **Who can.** Anyone on the ground, while the tower has a base. There are two at most, counting any
  on their way. They take the same run-up as for Climb, and bear nothing until they arrive.
- **Sharing.** What the base would have borne alone is divided among the base and the anchors, in
  proportion to what their legs can bear when fresh and braced. An anchor's share is rounded down,
  and the base takes the rest. Nobody higher up is affected. Anchors add no height, need no grip,
  pass nothing to the pole, and neither wipe it nor clean themselves.
- **Tiring and slipping.** An anchor is as strong as a braced base, and their legs and arms tire as
  fast. They slip when their share is more than their strength. It's a fall like any other, so it's
  counted, bruises them and scrapes the pole. The load is then divided afresh.
- **Leaving.** Climb, Wipe, Rest or Swap on their own card takes an anchor out at once, and is
  striped if someone would slip for it. When a tick ends with no base, the anchors and any on their
  way go back to resting.
- **Swaps.** Anchors stay through a swap, and a tired friend's Swap never picks one, or someone on
  the way to be one. Its helper and its stripes go by the shares as they'd be afterward, when any
  anchor who's on the way will have arrived. It avoids a helper with whom the base or an anchor
  would slip, and for the base it prefers one who leaves each share within 80% of that friend's
  strength.
- **Tips.** When the base's load reaches 80% of their strength, Anchor comes before any other tip,
  for a friend on the ground who is fit and has no room on the tower. Fit means what it does for a
  swap: clean hands, and legs and arms at 90%. The tips rest an anchor who is close to slipping or
  is next to join the tower, but only if that leaves the others under 80%.

### Limits

- **A fall weighs on nobody.** Someone who falls or slides passes the others without touching them,
  and two who hang pass through each other.
- **An order with no stripes can still end in a fall.** Stripes warn of a slip at once, and of a swap
  that's too heavy for the helper's legs or for those who share the base's load with an anchor.
  Sending Bambang up a tower of Dewi and Agus isn't striped, and brings all three down. Nor is
  sending an anchor who's too tired for their share.
- **A tower can still tire and fall during a climb,** even one that a tip suggested. Who's too heavy
  goes by how things stand when the friend sets off.
- **A tip to grab, wipe or rest in the stack looks only as far ahead as the stripes do.** It takes
  away the pole's help, so someone who's near their limit can slip a few seconds later.
- **Clearing the taller poles by the tips depends on timing.**
- **The tips can miss a prize that's left below the top of the tower.** They don't take the
  tower down to get it.
- **The tips don't use anchors for a tower that has room for all six,** as on the Independence Cup.
- **Swap doesn't go by who's freshest.** It can send someone with tired arms or greasy hands while
  fresher friends stand by.
- **A swap takes no time** once the helper is there. It moves those above by up to 26 cm at once.
- **Reach is measured from the pole,** on the tower's back as in the stack, so someone there can lean
  across a friend to a prize on the far side.
- **A round doesn't outlast a reload.** Its winnings are lost unless it had ended.
- **Two tabs can lose a record,** if both finish within a few milliseconds.

## The rules, and how they're checked

The rules are in site/src/rules, in whole kilograms, centimeters and milligrams, with no chance in
them. A *tick* is a twentieth of a second. The *stack* is those who stand on one another's shoulders,
the base included. Someone who's partway up them is on the tower's *back*, and someone who holds the
pole above them is *hanging*.

### Proved, for any orders at any time

- **Load.** The load on someone in the stack is the weight of everyone who stands above them or is
  climbing over them, less what friction carries for each of those. Only a base who has anchors
  bears less. Friction helps only those who brace, and never carries more than their grip or their
  own weight. Someone who's hanging weighs on nobody.
- **Weight passes down.** Each friend in the stack stands on the ground or on the shoulders
  underneath, and passes down their weight and their load, less their own friction. The one
  underneath, with any anchors, bears exactly that, unless someone is on the tower's back.
- **Sharing with anchors.** The loads on the base and the anchors add up to exactly what the base
  would have borne alone, and none is negative. An anchor's share is in proportion to what their
  legs can bear when fresh, rounded down. They're as strong as if they were bracing. They need no
  grip, pass no weight to the pole, and neither wipe it nor rub any grease off.
- **Who anchors.** Anyone on the ground may, while there's a base and a free place. There are never
  more than two, counting any on their way, and none without a base. An anchor stays until they get
  another order, fall, or lose the base and go back to resting. The helper who's picked for a tired
  friend is never an anchor, or on the way to be one.
- **Slips.** Someone starts to fall exactly when their load is more than their strength, or the grip
  that they need is more than they have. That goes for anchors too. Each fall is counted once, goes
  all the way down, and costs some of whatever stamina is left.
- **Strength.** Full strength takes fresh legs, and an order to brace or anchor. Tired legs never
  bear more.
- **Grip.** Everyone who's holding on above the ground needs some grip. Someone who's hanging needs
  their whole weight, and tires their arms in every tick. Full grip takes fresh arms, and can't be
  had while wiping, grabbing or resting in the stack. Tiredness and grease never add to it. An even
  coat gives the same grip at any height, right to the top.
- **Rates of rest and tiring.** On the ground or in the stack, Rest has a higher rate of recovery
  than any other order, for both legs and arms. An anchor's rates are those of a braced base. A load
  is counted on top of these rates, so legs under a heavy one tire even at rest.
- **Orders.** An order that's allowed is taken up, by that friend alone. Until time passes it moves
  nobody, no grease and no prize, and changes nobody's stamina. Pressing an order's button twice in
  the same tick does no more than pressing it once. A helper is found for a tired friend whenever
  someone is free and nobody is on the way.
- **Who's sent up.** No tip tells a friend who's too heavy to climb the tower or to swap. A tired
  friend's Swap picks nobody who's too heavy, or whose swap would be striped, while another who's
  neither is free. As things stand, a friend from the ground who isn't too heavy makes none of the
  others slip, at any height on the way up.
- **Movement.** Nobody is ever below the ground, or has their shoulders past the top of the pole.
  While no swap is under way, nobody rises more than 4 cm in a tick, or drops more than 15.
- **Grease.** What's on the pole, the shirts, the hands and the ground always adds up to what the
  round began with, and none of those is negative. No part of the pole ever gets greasier, and no
  shirt or hands hold more than they can. The four figures that are worked out for the page add up
  too, and each is right to within a gram.
- **Wiping the pole.** A wipe on the pole always takes some grease off, if there's any at that
  friend's shoulders and their shirt has room. Each tick of a fall or a slide does so even in a
  soaked shirt. A friend only cleans the pole within their arm's length, to the nearest 20 cm band,
  and dirties nobody else.
- **Wiping one's hands.** Each tick of a rest in the stack takes 120 mg off that friend's hands, or
  all that's left, so it never makes them greasier. Their own shirt gains as much of it as fits.
  Wiping them changes nothing on the pole, or on anyone else. Nothing else that a friend does cleans
  their hands, except a wipe on the ground.
- **Prizes.** A prize is taken once, and never changes hands. Whoever takes it is holding on, isn't
  slipping, and has its edge within an arm's length, measured from the pole at their shoulders. They
  have also been grabbing for as long as it takes to untie, and time spent on another prize doesn't
  count. Such a grab does bring down the most valuable prize in reach, though if two finish in the
  same tick only one gets it.
- **The end.** Once a round is over, its team, prizes and clock stay as they are.
- **Records.** A pole's best winnings are never lost or lowered by entering another round. Greater
  winnings become the record, and so does clearing the pole in fewer whole seconds.
- **Four things never crash:** starting a round, finding a button's order, giving an order, and a
  tick of the rules, for as long as memory lasts. A tick always ends.

### Where the proofs stop

- **The page, the tips and the stripes.** Nothing is proved about what's shown or saved, or that the
  right score is entered as a record. Of the tips, it's only proved whom they don't send up.
- **Who's too heavy.** The proofs take that from the same code as the game does. That the line is at
  95%, and that nobody lighter is held back, is only tested, against the rule in plain sums.
- **The amounts.** The proofs say what follows from someone's strength, grip and the grip that they
  need, and which way those change. How large they are is only tested.
- **Putting the steps together.** The rules on wiping are proved of one friend's turn, and the rates
  of rest and tiring are proved of their table. A whole tick is proved to take grease off the pole
  for a wipe or a slide, to clean the hands of those who rest in the stack, and to tire those who
  hang. That it otherwise wipes, tires and rests each friend as it should is only tested.
- **Timing.** It's only tested that the time spent untying a prize is counted correctly, and that an
  anchor arrives after the same run-up as a climber's.
- **Buttons.** It's only tested that each button gives the order that it names, who counts as free to
  help, and that Swap sends the helper who was found.
- **Where people are.** The proofs take everyone's place and height, and the sizes of the friends and
  prizes, from the same code and tables as the game does. Tests check those on examples.
- **Other crashes.** A proof says nothing about a call that crashes. That isn't ruled out for the
  tips, the stripes, the grease figures, the records, the wording or the drawing, whose sums and
  indexes are checked as they run.

### Only tested

- The amounts: how much strength, grip and stamina each order, load, coat of grease and fall gives
  or takes, how fast people move, and how much grease comes off the pole, is rubbed off on the
  ground or seeps onto hands.
- Which orders besides Anchor are allowed where, how a swap goes, and which helper Swap prefers.
- That a round in which nobody rests in the stack goes as it did before a rest wiped the hands. Six
  whole rounds of random presses are compared with a record of how they went then, stripes included.
  Six more with such rests were recorded afterward. None of the twelve has an anchor, and in all of
  them Swap's helper is chosen as it was then, among all who are free.
- That half by value earns the second star, and which orders are striped as reckless.
- That each pole can be cleared. The tests play all three by following the tips. That's enough on
  the first pole. On the others it depends on your timing, and even a quick player can miss a prize.
- That what a tip says is true, and that any order it names has a button, whatever the player has
  done. Tests check each tip in rounds that mix tips with random presses.
- When the tips light or call off the Grab of someone who's hanging, call them back, or send the top
  friend on alone.
- When the tips suggest Anchor, and that they never call an anchor away if someone would slip for it.
- What the page shows. Tests read back the figures on the cards, the ledger and the results, and
  sample the canvas for the wiped pole, a climber, the anchors, a prize, the bars and the photo.
- That a new round shows nothing of the last, and that only the finished photo can be saved.
- That records outlast a reload, and that of two tabs' rounds the better is kept. A browser has no
  lock on its storage, so a record can be lost if two tabs save within a few milliseconds.

No test listens to the sound.

## The code

| In site/src | |
|-|-|
| rules/ | The game, with no vars or views. Start at round.stet, and then team.stet for the forces. headroom.stet is all proof |
| art/ | Everything that's drawn on the canvas. Start at stage.stet |
| views/ | The cards, the menu, the results and the help |
| game.stet | The page's state, and its clock |

The page uses Stet's look, icons, dialog, toasts, tooltips and shortcuts. It leaves out the
shortcuts' `Sheet`, since the help gives each key beside a sentence on its order.
