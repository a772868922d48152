# Reviews

## 2027-01-09, of commit 0fbca3d

Three bugs, all in the tips. None was found in the loads, slips, grease, prizes or records.

**Tried, on the rules.** 450 whole rounds that mix tips with random presses, with the loads, slips,
grease, hand wiping and prizes worked out separately at every tick. Another 1,080 rounds, to check
the tips and stripes against what came next. Every tower of four on Back Lane.

**Tried, in Chromium.** A round in real time, won by the tips. The ticket's case 6, and a rest in a
soaked shirt. Double clicks, Caps Lock, keys behind a dialog, full storage (it warns), a reload, and
a phone both ways up. The sound wasn't heard, and two tabs weren't made to save at the same moment.

### Bugs

Each was seen on the page, in a new round on Back Lane, where tips are on. "Stack" means pressing
Climb for each friend in turn, and waiting until they brace.

1. **A Swap tip brings down the tower that it's meant to save.**
   - Input: stack Butet, Agus, Wayan and Dewi, and wait a second. The tip is "Agus is close to
     slipping. Swap Bambang in!" Press Swap on Agus's card, which is lit and has no stripes.
   - Right: a tip that's safe to follow, or none. README.md says that on this pole "tips light up a
     good next move". Butet's card already shows Load 145/223, and Bambang weighs 86 kg.
   - Seen: within a second, "Butet's legs gave way under 231 kg. They could bear 223." Five friends
     fall, and no swap happens. If the tip is ignored, the tower stands for over 20 seconds more.
     In the rules, 44 towers of four built this way get a Swap tip, and following it causes a fall
     within 3 seconds in 18. Left alone, each of those 18 stands for over 6.
2. **A tip says that the tower is full when it's one friend high.**
   - Input: stack Wayan, have Wayan wipe for 8 seconds, and then rest. Stack Ujang, and have him
     wipe for 6 seconds. Press his Climb and, 0.4 seconds later, his Brace, so that he hangs just
     above Wayan's shoulders. Wait 2 seconds.
   - Right: a tip that's true. The tower is 136 cm high on a 6 m pole, and four fresh friends are on
     the ground.
   - Seen: "There's no room for another. Wayan has to climb on alone!" Wayan's Climb is lit, and
     pressing it takes away the only shoulders under Ujang. In the rules, a player who only follows
     the tips, every 0.7 seconds, is told the same on the Village Square while there's room.
3. **A tip says to wait for arms to recover while they're tiring.**
   - Input: stack Wayan, and tell Bambang and Butet to anchor. Stack Dewi, Ujang and Agus, and then
     press nothing.
   - Right: a tip to wait for that only if waiting restores them. Agus is bracing, which README.md
     says "tires the arms".
   - Seen: from 2:41 to 2:31 the tip is "Let Agus's arms recover.", with no button lit. His Arms
     meter drops from 89% to 81%, and then he and Ujang fall.

### For the owner to decide

- **Should a rest under a heavy load still tire the legs?** Stack Agus, Butet and Wayan, have the
  upper two wipe for 5 seconds and rest, and rest Agus. Under 136 kg his Legs meter drops from 88%
  to 82% in 20 seconds. The tooltip says only "Recover", and README.md called it proved that resting
  restores the legs.
- **Should the tips clear the Independence Cup at an ordinary pace?** Followed at each interval from
  0.05 to 3 seconds, they clear it 33 times in 60, and never from 1.3 to 2 seconds. README.md says
  that it depends on timing, and the ticket that each pole can be cleared by following them.
- **Can hands be wiped on a soaked shirt?** This is README.md's open question. With both full, five
  seconds' rest moved 10 g from Hands to Ground, where the ticket says "onto their own shirt".
- **Two limits that are already settled can still cost a player a round.** Bambang's Climb up Dewi
  and Agus has no stripes and fells all three, and a reload drops a round without asking.
