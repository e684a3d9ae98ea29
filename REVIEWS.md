# Reviews

## 2027-01-08, of 327b82a
One bug was found.

### Bug: typing a move's whole name and pressing Enter can link a different move
- **Input.** Load the starter guide. As a coach, open Lunge, which already has Squat as its lead-up. Type `Squat` in "Add an easier move", and press Enter.
- **Right answer.** The links stay as they are. NOTES.md says that when a coach types a move's whole name, "that move is offered first, so Enter links it", and Squat is linked already.
- **What it did.** It saved Jump squat as a lead-up for Lunge, with no question or message. Lunge went from level 2 to 3, and left "Ready to try here" for a member who had ticked Squat.

It also happened in three other ways:
- **Two coaches at once.** One types `Push-up` in Tuck sit's "Add an easier move", and sees Push-up offered first. The other saves that same link. Five seconds later the first presses Enter, and Incline push-up becomes a lead-up too.
- **A repeat.** On Pull-up, `Squat` and Enter, twice, links Squat and then Jump squat.
- **A link that would make a circle.** On Knee push-up, `Push-up` in "Add an easier move" should be refused, but links Incline push-up. On Lunge, `Squat` in "Add a harder move" links Jump squat.

### For the owner to decide
These were seen too, and aren't counted as bugs.
1. **"Start with" can run out with no explanation.** This is the open question in NOTES.md. At a park with only a high bar, a beginner stars Pull-up and presses "I can do it" twice. The card then says only "Tick first: Negative pull-up", which she can't try, and not that she needs other bars. The ticket asks for a move on every such card. With random ticks and parks, 142 of 4,497 had none.
2. **On a phone, Undo covers the bottom bar.** At 360 by 740 pixels, the message after "I can do it" lies over Today, Moves and Parks for 10 seconds. Its Undo is over the Parks link, so a press there takes her tick back.
3. **Anyone who joins can pass for a coach.** A stranger joined as "Head coach" and took the high bar off a park. A member's Today then said "Checked by Head coach". Only coaches are shown the address. NOTES.md allows this.
4. **A park can be listed twice.** Оболонь was added again with a Latin O and other equipment, and the two look the same. README.md allows this.
5. **"Change park" cuts off long names on a phone.** At 360 pixels, "Голосіївський парк імені Максима Рильського, біля озера" and "…, біля метро" look the same until the menu is scrolled sideways.
6. **A reload empties a new move's form once a lead-up is picked.** The typed text is quoted in a notice, but the equipment and lead-ups have to be chosen again.

### What else was tried, and held
- **Suggestions,** on the built server: "Ready to try here" and "Start with" matched a separate model for 300 random sets of ticks and equipment, with the whole starter guide starred.
- **Access:** a visitor's and a member's calls to what isn't theirs, inviting a taken address or a higher role's, and signing in as someone else after a session ends. The log named no ticked move.
- **Repeats and races:** a repeated request, 46 ticks at once, two links that would make a circle, two head coaches demoting each other, two coaches editing one move's setups, and races past the 100 changes and the 500 parks.
- **Failures:** a killed server, lost and late replies, going offline, Undo after a restart, and removing a move while its tick is on the way.
- **Odd input:** emoji, control and invisible characters, markup, names of 60 characters, and bad values in an address.
- **Size:** with 500 parks and 346 moves, all starred, Today's plan took up to 1 second, and was 24 MB before compression.
