# Reviews

## 2027-01-09, of commit 0fbca3d

Three bugs, all in the tips. None was found in the loads, slips, grease, prizes or records.

**Tried, on the rules.** 450 whole rounds that mix tips with random presses, with the loads, slips,
grease, hand wiping and prizes worked out separately at every tick. Another 1,080 rounds, to check
the tips and stripes against what came next. Every tower of four on Back Lane.

**Tried, in Chromium.** A round in real time, won by the tips. The ticket's case 6, and a rest in a
soaked shirt. Double clicks, Caps Lock, keys behind a dialog, full storage (it warns), a reload, and
a phone both ways up. The sound wasn't heard, and two tabs weren't made to save at the same moment.

### Bugs

Each was seen on the page, in a new round on Back Lane, where tips are on. "Stack" means pressing
Climb for each friend in turn, and waiting until they brace.

1. **A Swap tip brings down the tower that it's meant to save.**
   - Input: stack Butet, Agus, Wayan and Dewi, and wait a second. The tip is "Agus is close to
     slipping. Swap Bambang in!" Press Swap on Agus's card, which is lit and has no stripes.
   - Right: a tip that's safe to follow, or none. README.md says that on this pole "tips light up a
     good next move". Butet's card already shows Load 145/223, and Bambang weighs 86 kg.
   - Seen: within a second, "Butet's legs gave way under 231 kg. They could bear 223." Five friends
     fall, and no swap happens. If the tip is ignored, the tower stands for over 20 seconds more.
     In the rules, 44 towers of four built this way get a Swap tip, and following it causes a fall
     within 3 seconds in 18. Left alone, each of those 18 stands for over 6.
2. **A tip says that the tower is full when it's one friend high.**
   - Input: stack Wayan, have Wayan wipe for 8 seconds, and then rest. Stack Ujang, and have him
     wipe for 6 seconds. Press his Climb and, 0.4 seconds later, his Brace, so that he hangs just
     above Wayan's shoulders. Wait 2 seconds.
   - Right: a tip that's true. The tower is 136 cm high on a 6 m pole, and four fresh friends are on
     the ground.
   - Seen: "There's no room for another. Wayan has to climb on alone!" Wayan's Climb is lit, and
     pressing it takes away the only shoulders under Ujang. In the rules, a player who only follows
     the tips, every 0.7 seconds, is told the same on the Village Square while there's room.
3. **A tip says to wait for arms to recover while they're tiring.**
   - Input: stack Wayan, and tell Bambang and Butet to anchor. Stack Dewi, Ujang and Agus, and then
     press nothing.
   - Right: a tip to wait for that only if waiting restores them. Agus is bracing, which README.md
     says "tires the arms".
   - Seen: from 2:41 to 2:31 the tip is "Let Agus's arms recover.", with no button lit. His Arms
     meter drops from 89% to 81%, and then he and Ujang fall.

### For the owner to decide

- **Should a rest under a heavy load still tire the legs?** Stack Agus, Butet and Wayan, have the
  upper two wipe for 5 seconds and rest, and rest Agus. Under 136 kg his Legs meter drops from 88%
  to 82% in 20 seconds. The tooltip says only "Recover", and README.md called it proved that resting
  restores the legs.
- **Should the tips clear the Independence Cup at an ordinary pace?** Followed at each interval from
  0.05 to 3 seconds, they clear it 33 times in 60, and never from 1.3 to 2 seconds. README.md says
  that it depends on timing, and the ticket that each pole can be cleared by following them.
- **Can hands be wiped on a soaked shirt?** This is README.md's open question. With both full, five
  seconds' rest moved 10 g from Hands to Ground, where the ticket says "onto their own shirt".
- **Two limits that are already settled can still cost a player a round.** Bambang's Climb up Dewi
  and Agus has no stripes and fells all three, and a reload drops a round without asking.

## 2027-01-09, a second look, of commit 15b8d17

Three more bugs, again all in the tips. The program hasn't changed since the review above.

**Tried, on the rules.** The tips on Back Lane at 120 steady paces and in 200 rounds at uneven ones:
each clears it with no fall. On the Village Square they clear it at 59 of 60 paces. Then the tips
after the player's own start: every tower of up to four, and 500 rounds that begin with stray
presses. Whom Swap picks, against every other free friend, in 150 rounds.

**Tried, in Chromium, with no bug.** Both taller poles played to the end, with their photos,
records and a saved picture. The sound, measured but not heard: it doesn't clip, and the menu and
Mute are silent. Keys after the focused button is disabled or removed, clicks on the canvas, ten
window sizes, a processor six times slower, blocked storage (it warns), a double click on "Take the
photo", and Pause and the help in the two seconds after time runs out. No other browser was tried.

### Bugs

Each was seen on the page in real time, in a new round on Back Lane, where README.md says that "tips
light up a good next move". "Stack" is as above, and "follow" means pressing only the lit button.

4. **A tip sends Bambang up a friend who can't bear him.**
   - Input: stack Ujang. The tip is "Add another pair of shoulders. Tell Bambang to climb." Follow it.
   - Right: a tip that doesn't bring the tower down. Ujang's card shows Load 0/70, and Bambang's
     86 kg. README.md's limit excuses the lack of stripes on such a climb, and not recommending it.
   - Seen: "Ujang's legs gave way under 86 kg. They could bear 70.", and both fall. The tips do the
     same to a tower of Dewi and Agus. In the rules, 92 towers of up to three get this tip, and the
     climb causes a fall in 48. Left alone, each of those stands for 10 seconds or more.
5. **The tips lead away from the last prize until time runs out.**
   - Input: stack Wayan, and tell Agus and Dewi to anchor. Stack Bambang, Butet and Ujang, and have
     each wipe for 5 seconds and brace before the next climbs. Then follow the tips once a second.
   - Right: tips that lead to the kettle, the only prize left from 2:12. It's in Butet's reach if
     she shins up 4 cm.
   - Seen: Ujang is left hanging above it for 20 seconds, with nothing to take. For the last 7 the
     tip is "Catch your breath.", while his Arms meter drops from 44% to 27%. After a collapse, the
     tips stand Agus above the kettle, and from 1:00 keep saying "Agus has to climb on alone!", which
     takes him further from it. The round ends with two stars. In the rules the kettle is also missed
     with wipes of 4 or 6 seconds, and at paces of 0.5 and 1.5 seconds.
6. **The tips call off their own Grab, over and over.**
   - Input: stack Butet. Stack Bambang, Ujang and Wayan, and have each wipe for 3 seconds and brace
     before the next climbs. Then follow the tips twice a second.
   - Right: a Grab tip that can be carried out, or a tip that makes it possible.
   - Seen: from 2:02, "Wayan has to climb on alone!", "Wayan can reach the flag. Grab it!", and within
     about a second "Wayan can't hang on much longer. Rest". The knot takes 2 seconds. That goes
     round 11 times and wins nothing, until Bambang's grip fails at 1:37. It depends on timing: in the
     rules it goes round 7 to 16 times at six paces from 0.4 to 1.2 seconds, and in one real-time
     round at a pace of 1 second Wayan fell just after the first Grab.

### For the owner to decide

- **Should Swap prefer a fresh friend?** Its tooltip promises "a fresh one from the ground". Stack
  Bambang and Butet, have her wipe for 60 seconds, and press her Swap. Once she's down, press Agus's.
  It sends Butet back, with Arms at 28% and Hands full, while three fresh friends stand by. I found no
  round in which the chosen helper was the first to slip, and another would have held.
- **Should Swap's choice and stripes count the helper's weight on the way up?** Stack Wayan and
  Butet, rest her for 2 seconds, and press her Swap, which has no stripes. It sends Agus, and all
  three fall: "Wayan's legs gave way under 144 kg. They could bear 142." Dewi is free and 16 kg
  lighter. README.md's limit on stripes covers this, but here it's the game that picks who goes.
- **The limit on two tabs is real.** With both made to finish in the same millisecond, Rp 40,000
  replaced Rp 65,000 in 3 tries of 6, and both tabs said "New best". A player is unlikely to meet it.
