# Up the Greased Pole

A game of *panjat pinang*, drawn on a canvas. Six friends stand on one another's shoulders to reach
the prizes on a greased pole, and you tell each of them what to do. The round ends with a photo of
the team and whatever it brought down.

It's written in Stet, whose pages are experimental. It has only been tried in Chromium.

    stet run --watch    # serves it at http://127.0.0.1:8080, with Node 22.15 or later
    stet prove
    stet test           # the page's tests need Chromium

## How to play

Pick one of three poles, and give orders from the friends' cards. Or pick a friend with the keys
1 to 6, and press an order's first letter. P pauses, and you can still give orders. On the first
pole, tips light up a good next move.

| Order | What it does |
|-|-|
| Climb | Goes up to the top of the tower. From the top, shins on up the pole alone |
| Brace | Locks the knees and hugs the pole, which then takes some of the weight. It tires the arms |
| Wipe | Rubs the pole's grease onto a shirt. On the ground, rubs the shirt and hands clean |
| Rest | Recovers, with a looser grip. Someone who's hanging slides back to the shoulders |
| Grab | Unties the most valuable prize in reach |
| Swap | Changes a tired friend in the tower for one from the ground |
| Down | Slides to the ground. Anyone above has to hang on alone |

Stack the heaviest first, and wipe before the weight comes on. When someone slips, those above are
left hanging by their own grip, and whoever slides down takes grease with them, so the next attempt
is easier. Winning anything earns a star, half by value earns two, and everything earns three. Your
best round on each pole is kept in the browser. A round that's under way isn't.

## The rules, and how they're checked

The rules are in site/src/rules, in whole kilograms, centimeters and milligrams, with no chance in
them. These are proved, for any orders at any time:

- **Load.** The load on someone in the stack is the weight of everyone who stands above them or is
  climbing over them, less what friction carries for each of those. Friction never carries more than
  a climber's grip or their own weight. Someone who hangs from the pole alone weighs on nobody.
- **Weight passes down.** Each friend in the stack stands on the ground or on the shoulders
  underneath, and passes down their weight and their load, less their own friction.
- **Slips.** In a tick of the round, someone starts to fall exactly when their load is more than
  their strength, or the grip that they need is more than they have. Giving an order moves nobody by
  itself.
- **Grease.** What's on the pole, the shirts, the hands and the ground always adds up to what the
  round began with, and none of those is negative. The four figures that are worked out for the page
  add up too, and each is within a gram.
- **Prizes.** A prize that has been taken is never taken again, and never changes hands. Whoever
  takes one is holding on, isn't slipping, and has its edge within an arm's length, measured from the
  pole at the height of their shoulders.
- **Records.** A pole's best winnings are never lost or lowered by entering another round.

These are only tested:

- How grease, tiredness and orders set someone's strength, their grip and the grip that they need.
- How people move, including that nobody leaps or climbs past the top.
- That wiping and sliding do take grease off the right part of the pole, that it seeps onto hands,
  and that a grab does win its prize.
- That each pole can be cleared. The tests play all three by following the tips, which is enough on
  the first pole, and on the others if you're quick.
- What the page shows. Tests read back the figures on the cards, the ledger and the results, and
  sample the canvas for the wiped pole, a climber, a prize, a bar and the photo.

No test listens to the sound.

## The code

| In site/src | |
|-|-|
| rules/ | The game, with no vars or views. Start at round.stet, and then team.stet for the forces |
| art/ | Everything that's drawn on the canvas. Start at stage.stet |
| views/ | The cards, the menu, the results and the help |
| game.stet | The page's state, and its clock |

The page uses Stet's look, icons, dialog, toasts, tooltips and shortcuts. It leaves out the
shortcuts' `Sheet`, since the help gives each key beside a sentence on its order.
